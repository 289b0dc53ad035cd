"""Uses a large depot just after it's loaded, with no step by hand. slow/run runs this."""
from support.harness import run
from support.rows import large_depot, restore, stop_counting_rows
from support.timed import every_route_is_quick, expect_pulls


def restore_a_large_depot(library, _desk):
    stop_counting_rows()
    restore(f"""
        {large_depot(library)};
        insert into hold (title_id, library_id, reader)
          select n, {library}, n from generate_series(1, 20000) n""")


def the_pulls_are_quick(_library, _desk):
    expect_pulls(2, [(n, f"single-{n}") for n in range(1, 101)])


run([the_pulls_are_quick, every_route_is_quick], set_up=restore_a_large_depot)
