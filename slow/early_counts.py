"""Fills a depot whose rows Postgres last counted when it was nearly empty. slow/run runs this."""
from crowd import add_hold, add_title, add_volume, run
from new_depot import every_route_is_quick, expect_pulls, nothing_is_counted, rows_are_counted


def a_few_titles_arrive(library, desk):
    for n in range(1, 61):
        add_volume(f"early-{n}", library, [add_title(library, f"early-{n}")])
        add_hold(desk, n, "ann")


def the_pulls_are_read_often(_library, _desk):
    """Postgres may keep a statement's plan once it has been sent a few times."""
    for _ in range(200):
        expect_pulls(2, [(n, f"early-{n}") for n in range(1, 61)])


run([nothing_is_counted, a_few_titles_arrive, rows_are_counted, the_pulls_are_read_often] + [every_route_is_quick] * 3)
