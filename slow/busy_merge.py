"""Merges titles as large as README.md's while the depot goes on working. slow/run runs this."""
import itertools
import os
import subprocess
import time
from concurrent.futures import ThreadPoolExecutor

from crowd import ADMIN, add_title, call, run

READERS = 66_000
COPIES = 60_000


def add_large_titles(library, name):
    """Returns two titles that share the copies between them, with every reader in both lines."""
    one, other = add_title(library, name), add_title(library, f"{name}-too")
    rows = f"""
        insert into hold (title_id, library_id, reader)
          select title, {library}, n
          from generate_series(1, {READERS}) n, unnest(array[{one}, {other}]) title;
        insert into volume (barcode, owner_id, tray)
          select '{name}-' || n, {library}, 'T' from generate_series(1, {COPIES}) n;
        insert into volume_title (barcode, title_id, position)
          select '{name}-' || n, case n % 2 when 0 then {one} else {other} end, 0
          from generate_series(1, {COPIES}) n;
        analyze hold, volume, volume_title"""
    subprocess.run(["psql", "-q", os.environ["DATABASE_URL"], "-c", rows], check=True)
    return one, other


def merge_beside(write, survivor, duplicate):
    """Calls write(1), write(2) and so on until the merge is answered, and returns how many."""
    with ThreadPoolExecutor(1) as pool:
        body = {"duplicate_id": duplicate}
        merge = pool.submit(call, ADMIN, "POST", f"/titles/{survivor}/merge", body)
        for n in itertools.count(1):
            write(n)
            time.sleep(0.5)
            if merge.done():
                assert len(merge.result()["dropped_hold_ids"]) == READERS
                return n


def readers_keep_joining_the_line(library, desk):
    survivor, duplicate = add_large_titles(library, "wanted")

    def join(n):
        call(desk, "POST", f"/titles/{duplicate}/holds", {"reader": f"late-{n}"})

    joined = merge_beside(join, survivor, duplicate)
    view = call(desk, "GET", f"/titles/{survivor}")
    late = [hold["reader"] for hold in view["line"][READERS:]]
    assert late == [f"late-{n + 1}" for n in range(joined)]
    assert len(view["copies"]) == COPIES


run([readers_keep_joining_the_line])
