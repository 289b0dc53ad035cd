"""Reads the pulls when nearly all volumes are in a few titles. slow/run runs this."""
from crowd import psql, run
from new_depot import expect_pulls
from restored_depot import restore


def runs_of_journals(library, _desk):
    restore(f"""
        insert into title (library_id, record_number, name, search_text)
          select {library}, n, n, n from generate_series(1, 250) n;
        insert into volume (barcode, owner_id, tray)
          select id || '-' || n, {library}, 'T' from title, generate_series(2, 1601) n;
        insert into volume_title select barcode, split_part(barcode, '-', 1)::bigint, 0 from volume;
        insert into hold (title_id, library_id, reader) select id, {library}, id from title order by id desc""")
    psql("analyze title, volume, volume_title, hold")
    expect_pulls(3, [(title, f"{title}-10") for title in range(250, 150, -1)])


run([runs_of_journals])
