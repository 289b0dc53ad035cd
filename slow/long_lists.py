"""Withdraws lists of 500 volumes from a depot with a million titles. slow/run runs this."""
import time

from support.harness import call, run
from support.rows import add_copies, large_depot, psql


def add_a_large_depot(library, _desk):
    psql(large_depot(library))


def add_volumes(library, name, works, title):
    """Adds 500 volumes, of which the nth has `title` as its kth work, and returns their barcodes."""
    barcode = f"lpad('{name}-' || to_char(n, 'fm000'), 64, 'x')"
    psql(f"""
        insert into volume (barcode, owner_id, tray)
          select {barcode}, {library}, 'T' from generate_series(0, 499) n;
        insert into volume_title
          select {barcode}, {title}, k from generate_series(0, 499) n, generate_series(0, {works - 1}) k;
        analyze title, volume, volume_title""")
    return [f"{name}-{n:03}".rjust(64, "x") for n in range(500)]


def expect_withdrawn(desk, barcodes, expected, seconds=15):
    # Postgres may plan a statement differently once it has been sent a few times.
    times, replies = [], []
    for is_trial in [True] * 16 + [False]:
        started = time.monotonic()
        reply = call(desk, "POST", "/withdrawals", {"barcodes": barcodes, "is_trial": is_trial})
        times.append(time.monotonic() - started)
        replies.append(reply)

    print(f"  a trial took up to {max(times[:-1]):.2f} s, and the real list {times[-1]:.2f} s")
    assert replies[0]["withdrawn"] == expected and all(reply == replies[0] for reply in replies)
    assert max(times) < seconds, times


def every_volume_has_a_spare(library, desk):
    barcodes = add_volumes(library, "plain", 1, "1 + n")
    expect_withdrawn(desk, barcodes, barcodes)


def every_copy_of_one_title(library, desk):
    barcodes = add_volumes(library, "set-text", 1, "600001")
    expect_withdrawn(desk, barcodes, barcodes[:-1])


def every_volume_has_a_thousand_works(library, desk):
    barcodes = add_volumes(library, "bound", 1000, "1 + n * 1000 + k")
    expect_withdrawn(desk, barcodes, barcodes)


def every_copy_of_an_anthology(library, desk):
    barcodes = add_volumes(library, "anthology", 60, "650001 + k")
    expect_withdrawn(desk, barcodes, barcodes[:-1], seconds=2)


def ten_thousand_copies_of_an_anthology_have_gone(library, desk):
    for start in range(0, 10000, 2000):
        barcodes = [f"gone-{start + n}" for n in range(2000)]
        add_copies(library, barcodes, list(range(660001, 660061)), "withdrawn")
    barcodes = add_volumes(library, "reprint", 60, "660001 + k")
    expect_withdrawn(desk, barcodes, barcodes[:-1], seconds=2)


def every_copy_of_the_same_thousand_works(library, desk):
    barcodes = add_volumes(library, "same", 1000, "700001 + k")
    expect_withdrawn(desk, barcodes, barcodes[:-1])


run([
    every_volume_has_a_spare,
    every_copy_of_one_title,
    every_volume_has_a_thousand_works,
    every_copy_of_an_anthology,
    ten_thousand_copies_of_an_anthology_have_gone,
    every_copy_of_the_same_thousand_works,
], set_up=add_a_large_depot)
