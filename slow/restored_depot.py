"""Uses a large depot just after it's loaded, with no step by hand. slow/run runs this."""
from crowd import psql, run
from new_depot import every_route_is_quick, expect_pulls, nothing_is_counted


def restore(statements):
    """Loads rows as pg_restore does, without the database's rules."""
    tables = ["title", "volume", "volume_title", "hold"]
    off, on = ["".join(f"alter table {table} {verb} trigger user;" for table in tables) for verb in ["disable", "enable"]]
    psql(f"{off} {statements}; {on}")


def a_large_depot_is_restored(library, _desk):
    restore(f"""
        insert into title (library_id, record_number, name, search_text)
          select {library}, n, n, n from generate_series(1, 1000000) n;
        insert into volume (barcode, owner_id, tray)
          select 'single-' || n, {library}, 'T' from generate_series(1, 600000) n;
        insert into volume_title select 'single-' || n, n, 0 from generate_series(1, 600000) n;
        insert into hold (title_id, library_id, reader)
          select n, {library}, n from generate_series(1, 20000) n""")
    expect_pulls(2, [(n, f"single-{n}") for n in range(1, 101)])


if __name__ == "__main__":
    run([nothing_is_counted, a_large_depot_is_restored, every_route_is_quick])
