#!/usr/bin/env python3
"""Withdraws many copies of the same works, on the built server. It needs psql."""
from crowd import add_title, call, call_within, psql, run, send


def add_copies(library, barcodes, titles):
    """Adds volumes that each hold all of the titles."""
    listed = f"unnest(array{barcodes}) barcode"
    psql(f"""
        insert into volume (barcode, owner_id, tray) select barcode, {library}, 'T' from {listed};
        insert into volume_title
          select barcode, id, at from {listed}, unnest(array{titles}) with ordinality work (id, at)""")


def other_volumes_arrive(library, _desk):
    """In an empty depot, Postgres finds a spare quickly by looking through all that's on the shelf."""
    psql(f"""
        insert into title (library_id, record_number, name, search_text)
          select {library}, n, n, n from generate_series(1, 5000) n;
        insert into volume (barcode, owner_id, tray) select id, {library}, 'T' from title;
        insert into volume_title select id, id, 0 from title;
        analyze title, volume, volume_title""")


def expect_reply(desk, barcodes, expected):
    for is_trial in [True, False]:
        body = {"barcodes": barcodes, "is_trial": is_trial}
        assert call_within(2, desk, "POST", "/withdrawals", body) == expected


def every_copy_of_an_anthology(library, desk):
    titles = [add_title(library, f"story-{n}") for n in range(60)]
    barcodes = [f"W{n:03}" for n in range(500)]
    add_copies(library, barcodes, titles)
    refused = [{"barcode": "W499", "reason": "last_copy", "last_copy_of": titles}]
    expect_reply(desk, barcodes, {"withdrawn": barcodes[:-1], "refused": refused})


def twelve_thousand_copies_go_in_order(library, desk):
    title = add_title(library, "primer")
    lists = [[f"C{start + n:05}" for n in range(500)] for start in range(0, 12000, 500)]
    for barcodes in lists + [["C12000"]]:
        add_copies(library, barcodes, [title])

    for barcodes in lists:
        expect_reply(desk, barcodes, {"withdrawn": barcodes, "refused": []})

    status, reply = send(desk, "POST", "/volumes/C12000/withdrawal")
    assert (status, reply["code"]) == (409, "last_copy"), (status, reply)
    assert len(call(desk, "GET", f"/titles/{title}")["copies"]) == 1


if __name__ == "__main__":
    run([other_volumes_arrive, every_copy_of_an_anthology, twelve_thousand_copies_go_in_order])
