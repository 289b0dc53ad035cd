"""Withdraws lists of 500 volumes from a depot with a million titles. slow/run runs this."""
import os
import subprocess
import time

from crowd import call, run, send


def psql(statements):
    subprocess.run(["psql", "-q", os.environ["DATABASE_URL"], "-c", statements], check=True)


def a_million_titles_arrive(library, _desk):
    """Titles 1 to 600,000 have a copy each."""
    psql(f"""
        insert into title (library_id, record_number, name, search_text)
          select {library}, n, n, n from generate_series(1, 1000000) n;
        insert into volume (barcode, owner_id, tray)
          select 'single-' || n, {library}, 'T' from generate_series(1, 600000) n;
        insert into volume_title select 'single-' || n, n, 0 from generate_series(1, 600000) n""")


def add_volumes(library, name, works, title):
    """Adds 500 volumes, of which the nth has `title` as its kth work, and returns their barcodes."""
    barcode = f"lpad('{name}-' || to_char(n, 'fm000'), 64, 'x')"
    psql(f"""
        insert into volume (barcode, owner_id, tray)
          select {barcode}, {library}, 'T' from generate_series(0, 499) n;
        insert into volume_title
          select {barcode}, {title}, k from generate_series(0, 499) n, generate_series(0, {works - 1}) k;
        analyze title, volume, volume_title""")
    return [f"{name}-{n:03}".rjust(64, "x") for n in range(500)]


def expect_withdrawn(desk, barcodes, expected):
    # Postgres may plan a statement differently once it has been sent a few times.
    times = []
    for is_trial in [True] * 16 + [False]:
        started = time.monotonic()
        reply = call(desk, "POST", "/withdrawals", {"barcodes": barcodes, "is_trial": is_trial})
        times.append(time.monotonic() - started)
        assert reply["withdrawn"] == expected

    print(f"  a trial took up to {max(times[:-1]):.2f} s, and the real list {times[-1]:.2f} s")


def every_volume_has_a_spare(library, desk):
    barcodes = add_volumes(library, "plain", 1, "1 + n")
    expect_withdrawn(desk, barcodes, barcodes)


def every_copy_of_one_title(library, desk):
    barcodes = add_volumes(library, "set-text", 1, "600001")
    expect_withdrawn(desk, barcodes, barcodes[:-1])


def every_volume_has_a_thousand_works(library, desk):
    barcodes = add_volumes(library, "bound", 1000, "1 + n * 1000 + k")
    expect_withdrawn(desk, barcodes, barcodes)


def a_list_that_runs_out_of_time_withdraws_nothing(library, desk):
    """The database's check of 500 copies of the same 1,000 works would take about ten minutes."""
    barcodes = add_volumes(library, "same", 1000, "700001 + k")
    status, reply = send(desk, "POST", "/withdrawals", {"barcodes": barcodes})
    assert (status, reply) == (503, {"error": "it can't be done now"}), (status, reply)
    assert len(call(desk, "GET", "/titles/700001")["copies"]) == 500
    assert call(desk, "POST", "/withdrawals", {"barcodes": barcodes[:50]})["withdrawn"] == barcodes[:50]


run([
    a_million_titles_arrive,
    every_volume_has_a_spare,
    every_copy_of_one_title,
    every_volume_has_a_thousand_works,
    a_list_that_runs_out_of_time_withdraws_nothing,
])
