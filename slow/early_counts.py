"""Fills a depot whose rows Postgres last counted when it was nearly empty. slow/run runs this."""
from support.harness import add_hold, add_title, add_volume, run
from support.rows import count_rows, stop_counting_rows
from support.timed import every_route_is_quick, expect_pulls


def count_a_few_titles(library, desk):
    stop_counting_rows()
    for n in range(1, 61):
        add_volume(f"early-{n}", library, [add_title(library, f"early-{n}")])
        add_hold(desk, n, "ann")
    count_rows()


def the_pulls_are_read_often(_library, _desk):
    """Postgres may keep a statement's plan once it has been sent a few times."""
    for _ in range(200):
        expect_pulls(2, [(n, f"early-{n}") for n in range(1, 61)])


run([the_pulls_are_read_often] + [every_route_is_quick] * 3, set_up=count_a_few_titles)
