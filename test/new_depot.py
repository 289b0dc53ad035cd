#!/usr/bin/env python3
"""Uses a depot that has just been filled, before Postgres has counted its rows. It needs psql."""
from support.harness import add_hold, add_title, add_volume, run
from support.rows import count_rows, stop_counting_rows
from support.timed import every_route_is_quick, expect_pulls


def set_up(_library, _desk):
    stop_counting_rows()


def the_pulls_are_quick_while_titles_arrive(library, desk):
    for n in range(1, 3001):
        title = add_title(library, str(n))
        add_volume(f"single-{n}", library, [title])
        add_hold(desk, title, f"reader-{n}")
        if n % 1000 == 0:
            expect_pulls(2, [(first, f"single-{first}") for first in range(1, 101)])


def every_route_is_quick_with_stale_counts(library, desk):
    """The rows that the check adds come after the count."""
    count_rows()
    every_route_is_quick(library, desk)


if __name__ == "__main__":
    run([
        the_pulls_are_quick_while_titles_arrive,
        every_route_is_quick,
        every_route_is_quick_with_stale_counts,
    ], set_up=set_up)
