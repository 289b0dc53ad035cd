#!/usr/bin/env python3
"""Withdraws many copies of the same works, on the built server. It needs psql."""
import contextlib
import random
import subprocess

from support.harness import ADMIN, add_title, call, call_within, run, send, together
from support.rows import add_copies, numbered_titles, psql


def add_other_volumes(library, _desk):
    """In an empty depot, Postgres finds a spare quickly by looking through all that's on the shelf."""
    psql(f"""
        {numbered_titles(library, 5000)};
        insert into volume (barcode, owner_id, tray) select id, {library}, 'T' from title;
        insert into volume_title select id, id, 0 from title;
        analyze title, volume, volume_title""")


def expect_reply(desk, barcodes, expected):
    for is_trial in [True, False]:
        body = {"barcodes": barcodes, "is_trial": is_trial}
        assert call_within(2, desk, "POST", "/withdrawals", body) == expected


def every_copy_of_an_anthology(library, desk):
    titles = [add_title(library, f"story-{n}") for n in range(60)]
    barcodes = [f"W{n:03}" for n in range(500)]
    add_copies(library, barcodes, titles)
    refused = [{"barcode": "W499", "reason": "last_copy", "last_copy_of": titles}]
    expect_reply(desk, barcodes, {"withdrawn": barcodes[:-1], "refused": refused})


def twelve_thousand_copies_go_in_order(library, desk):
    title = add_title(library, "primer")
    lists = [[f"C{start + n:05}" for n in range(500)] for start in range(0, 12000, 500)]
    for barcodes in lists + [["C12000"]]:
        add_copies(library, barcodes, [title])

    for barcodes in lists:
        expect_reply(desk, barcodes, {"withdrawn": barcodes, "refused": []})

    status, reply = send(desk, "POST", "/volumes/C12000/withdrawal")
    assert (status, reply["code"]) == (409, "last_copy"), (status, reply)
    assert len(call(desk, "GET", f"/titles/{title}")["copies"]) == 1


def the_database_checks_every_work_of_a_large_withdrawal(library, desk):
    """Only the last of 1,200 works has no spare, until one is added."""
    titles = sorted(together(lambda n: add_title(library, f"tract-{n}"), range(1200)))
    for barcode, works in [("T1", titles[:600]), ("T2", titles[600:]), ("T3", titles[:600]), ("T4", titles[600:-1])]:
        add_copies(library, [barcode], works)
    add_copies(library, ["T5"], titles[-1:], "out")

    refused = [{"barcode": "T2", "reason": "last_copy", "last_copy_of": titles[-1:]}]
    body = {"barcodes": ["T1", "T2"], "is_trial": True}
    assert call(desk, "POST", "/withdrawals", body) == {"withdrawn": ["T1"], "refused": refused}
    with contextlib.suppress(subprocess.CalledProcessError):
        psql("update volume set withdrawn_at = now() where barcode in ('T1', 'T2')")
    assert "withdrawn_at" not in call(desk, "GET", "/volumes/T2")

    call(ADMIN, "POST", "/volumes/T5/return")
    expect_reply(desk, ["T1", "T2"], {"withdrawn": ["T1", "T2"], "refused": []})


def lists_of_any_shape(library, desk):
    """Draws how many works the copies share, how many others have left, and which works have a spare."""
    for seed in range(8):
        rng = random.Random(seed)
        works = [1, 10, 40, 200][seed % 4]
        titles = together(lambda n: add_title(library, f"shape-{seed}-{n}"), range(works))
        size, gone = min(500, 12_000 // works), min(4000, 12_000 // works)

        # A search for a spare goes by barcode, so it meets these in the order drawn.
        groups = dict(zip(["listed", "left", "spares"], rng.sample("abc", 3)))
        barcodes = [f"{seed}{groups['listed']}{n:04}" for n in range(size)]
        left = [f"{seed}{groups['left']}{n:04}" for n in range(gone)]
        spared = rng.sample(titles, rng.choice([0, min(works, 10)]))
        add_copies(library, left, titles, rng.choice(["withdrawn", "out"]))
        add_copies(library, barcodes, titles)
        for title in spared:
            add_copies(library, [f"{seed}{groups['spares']}{title}"], [title])
        if rng.random() < 0.5:
            psql("analyze volume, volume_title")

        rng.shuffle(barcodes)
        needed = [title for title in titles if title not in spared]
        refused = [{"barcode": barcodes[-1], "reason": "last_copy", "last_copy_of": needed}] if needed else []
        expect_reply(desk, barcodes, {"withdrawn": barcodes[:size - len(refused)], "refused": refused})


if __name__ == "__main__":
    run([
        every_copy_of_an_anthology,
        twelve_thousand_copies_go_in_order,
        the_database_checks_every_work_of_a_large_withdrawal,
        lists_of_any_shape,
    ], set_up=add_other_volumes)
