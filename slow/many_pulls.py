"""Reads the pulls with a million titles and 20,000 holds, in several shapes. slow/run runs this."""
import time

from support.harness import ADMIN, call, list_all, run
from support.rows import numbered_titles, psql


def add_titles_of_each_shape(library, _desk):
    """Titles 1 to 300,000 have a copy each, and those from 400,001 are bound, 1,000 to a volume."""
    psql(f"""
        {numbered_titles(library, 1_000_000)};
        create temporary table arrival as
          select 'single-' || n as barcode, n as title_id from generate_series(1, 300000) n
          union all select 'popular-' || n, 1 + n % 20000 from generate_series(1, 100000) n
          union all select 'bound-' || n / 1000, 400001 + n from generate_series(0, 99999) n
          union all select 'second-' || n / 1000, 400001 + n from generate_series(0, 19999) n;
        insert into volume (barcode, owner_id, tray) select distinct barcode, {library}, 'T' from arrival;
        insert into volume_title select barcode, title_id, 0 from arrival;
        analyze title, volume, volume_title, loan""")


def wait_and_pull(library, title, expected_titles):
    """Has reader n wait for `title`, in place of all other holds. Then lends the first pull."""
    psql(f"""
        update hold set ended_by = library_id;
        delete from hold;
        insert into hold (title_id, library_id, reader)
          select {title}, {library}, n from generate_series(1, 20000) n""")

    # Postgres may plan a statement differently once it has been sent a few times.
    times = []
    for _ in range(20):
        started = time.monotonic()
        items = call(ADMIN, "GET", "/pulls")["items"]
        times.append(time.monotonic() - started)
        assert [item["title_id"] for item in items] == list(expected_titles)

    print(f"  a page took {min(times):.2f} to {max(times):.2f} s")
    assert max(times) < 3, times
    call(ADMIN, "POST", f"/titles/{items[0]['title_id']}/loans", {"barcode": items[0]["barcode"]})


def most_titles_have_no_copy(library, _desk):
    wait_and_pull(library, "case when n <= 19900 then 900000 + n else 200000 + n end", range(219901, 220001))


def most_copies_are_out(library, desk):
    psql(f"""
        with lent as (
          insert into loan (barcode, title_id, library_id, reader, due_at)
            select 'single-' || n, n, {library}, n, now() from generate_series(100001, 119900) n
          returning barcode)
        update volume set due_at = now() where barcode in (select barcode from lent)""")
    wait_and_pull(library, "100000 + n", range(119901, 120001))
    assert len(list_all(desk, "/loans")) == 19902


def most_readers_wait_behind_another_in_a_bound_volume(library, _desk):
    wait_and_pull(library, "500001 - n", range(500000, 480000, -1000))


def every_bound_work_has_a_spare(library, _desk):
    wait_and_pull(library, "400000 + n", range(400001, 400101))


def every_title_has_six_copies(library, _desk):
    wait_and_pull(library, "n", range(1, 101))


def everyone_is_in_one_line(library, _desk):
    wait_and_pull(library, "2", [2])


run([
    most_titles_have_no_copy,
    most_copies_are_out,
    most_readers_wait_behind_another_in_a_bound_volume,
    every_bound_work_has_a_spare,
    every_title_has_six_copies,
    everyone_is_in_one_line,
], set_up=add_titles_of_each_shape)
