"""Reads the pulls when nearly all volumes are in a few titles. slow/run runs this."""
import random

from support.harness import run
from support.rows import numbered_titles, psql, restore, stop_counting_rows
from support.timed import expect_pulls


def set_up(_library, _desk):
    stop_counting_rows()


def runs_of_journals(library, _desk):
    restore(f"""
        {numbered_titles(library, 250)};
        insert into volume (barcode, owner_id, tray)
          select id || '-' || n, {library}, 'T' from title, generate_series(2, 1601) n;
        insert into volume_title select barcode, split_part(barcode, '-', 1)::bigint, 0 from volume;
        insert into hold (title_id, library_id, reader) select id, {library}, id from title order by id desc""")
    expected = [(title, f"{title}-10") for title in range(250, 150, -1)]
    expect_pulls(3, expected)
    psql("analyze title, volume, volume_title, hold")
    expect_pulls(3, expected)


def runs_of_any_shape(library, _desk):
    """Draws which copies of each run are withdrawn, and which are bound with an index of their own."""
    for seed, (titles, copies) in enumerate([(2, 60_000), (40, 4000), (250, 1600), (250, 1600), (4000, 100)]):
        rng = random.Random(seed)
        gone, bound = rng.choice([0, copies // 2]), rng.choice([0, copies - 1, copies])
        first = 10_000 * (seed + 1)
        runs = f"generate_series({first}, {first + titles - 1}) id"
        each_copy = f"{runs}, generate_series(0, {copies - 1}) n, concat(id, '-', 100000 + n) barcode"
        restore(f"""
            delete from hold;
            insert into title (id, library_id, record_number, name, search_text)
              select id + extra, {library}, id + extra, id, id from {runs}, unnest(array[0, 5000]) extra;
            insert into volume (barcode, owner_id, tray, withdrawn_at)
              select barcode, {library}, 'T', case when n < {gone} then now() end from {each_copy};
            insert into volume_title select barcode, id, 0 from {each_copy};
            insert into volume_title select barcode, id + 5000, 1 from {each_copy} where n < {bound};
            insert into hold (title_id, library_id, reader)
              select id, {library}, reader from generate_series(1, 3) reader, {runs} order by reader, id""")
        if rng.random() < 0.5:
            psql("analyze title, volume, volume_title, hold")

        print(f"  {titles} titles of {copies} copies, with {gone} withdrawn and {bound} bound")
        best = gone if bound == copies else max(gone, bound)
        expect_pulls(3, [(title, f"{title}-{100000 + best}") for title in range(first, first + titles)][:100])


run([runs_of_journals, runs_of_any_shape], set_up=set_up)
