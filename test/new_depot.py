#!/usr/bin/env python3
"""Uses a depot that has just been filled, before Postgres has counted its rows. It needs psql."""
from crowd import ADMIN, add_hold, add_title, add_volume, call_within, psql, run


def nothing_is_counted(_library, _desk):
    """Otherwise Postgres would do that within a minute, and hide a slow plan."""
    for table in ["title", "volume", "volume_title", "hold", "loan"]:
        psql(f"alter table {table} set (autovacuum_enabled = false)")


def expect_pulls(seconds, expected):
    """`expected` has each pull's title and barcode."""
    items = call_within(seconds, ADMIN, "GET", "/pulls")["items"]
    assert [(item["title_id"], item["barcode"]) for item in items] == expected, items


def titles_arrive_through_the_routes(library, desk):
    for n in range(1, 3001):
        title = add_title(library, str(n))
        add_volume(f"single-{n}", library, [title])
        add_hold(desk, title, f"reader-{n}")
        if n % 1000 == 0:
            expect_pulls(2, [(first, f"single-{first}") for first in range(1, 101)])


if __name__ == "__main__":
    run([nothing_is_counted, titles_arrive_through_the_routes])
