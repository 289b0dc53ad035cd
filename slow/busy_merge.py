"""Merges titles as large as README.md's while the depot goes on working. slow/run runs this."""
import itertools
import time
from concurrent.futures import ThreadPoolExecutor

from support.harness import ADMIN, PORTS, add_library, add_title, add_volume, call, run, send
from support.rows import psql

READERS = 66_000
COPIES = 60_000


def add_large_titles(library, name):
    """Returns two titles that share the copies between them, with every reader in both lines."""
    one, other = add_title(library, name), add_title(library, f"{name}-too")
    psql(f"""
        insert into hold (title_id, library_id, reader)
          select title, {library}, n
          from generate_series(1, {READERS}) n, unnest(array[{one}, {other}]) title;
        insert into volume (barcode, owner_id, tray)
          select '{name}-' || n, {library}, 'T' from generate_series(1, {COPIES}) n;
        insert into volume_title (barcode, title_id, position)
          select '{name}-' || n, case n % 2 when 0 then {one} else {other} end, 0
          from generate_series(1, {COPIES}) n;
        analyze hold, volume, volume_title""")
    return one, other


def merge_beside(write, survivor, duplicate):
    """Calls write(1), write(2) and so on until the merge is answered, and returns how many."""
    with ThreadPoolExecutor(1) as pool:
        body = {"duplicate_id": duplicate}
        merge = pool.submit(call, ADMIN, "POST", f"/titles/{survivor}/merge", body)
        for n in itertools.count(1):
            write(n)
            time.sleep(0.5)
            if merge.done():
                assert len(merge.result()["dropped_hold_ids"]) == READERS
                return n


def readers_keep_joining_the_line(library, desk):
    survivor, duplicate = add_large_titles(library, "wanted")

    def join(n):
        call(desk, "POST", f"/titles/{duplicate}/holds", {"reader": f"late-{n}"})

    joined = merge_beside(join, survivor, duplicate)
    view = call(desk, "GET", f"/titles/{survivor}")
    late = [hold["reader"] for hold in view["line"][READERS:]]
    assert late == [f"late-{n + 1}" for n in range(joined)]
    assert len(view["copies"]) == COPIES


def holds_that_wait_for_a_merge_keep_their_turn(library, _desk):
    survivor, duplicate = add_large_titles(library, "crowded")
    third = add_title(library, "third")
    _, desk = add_library("South")

    with ThreadPoolExecutor(128) as pool:
        merge = pool.submit(send, ADMIN, "POST", f"/titles/{survivor}/merge", {"duplicate_id": duplicate}, PORTS[0])
        holds = []
        while not merge.done():
            holds.append(pool.submit(send, desk, "POST", f"/titles/{third}/holds", {"reader": f"r{len(holds)}"}, PORTS[0]))
            time.sleep(1)

    assert merge.result()[0] == 200, merge.result()
    told = [(status, reply.get("place")) for status, reply in (hold.result() for hold in holds)]
    assert told == [(201, n + 1) for n in range(len(holds))], told
    line = call(desk, "GET", f"/titles/{third}")["line"]
    assert [hold["reader"] for hold in line] == [f"r{n}" for n in range(len(holds))]


def every_kind_of_write_goes_on_elsewhere(library, desk):
    survivor, duplicate = add_large_titles(library, "quiet")

    def write_each_kind(n):
        one, other = add_title(library, f"new-{n}"), add_title(library, f"new-{n}-too")
        add_volume(f"kept-{n}", library, [one])
        add_volume(f"gone-{n}", library, [one])
        call(ADMIN, "PUT", f"/volumes/kept-{n}/tray", {"tray": "T2"})
        call(ADMIN, "PUT", f"/volumes/kept-{n}/titles", {"title_ids": [one, other]})
        call(ADMIN, "POST", f"/volumes/gone-{n}/relink", {"from_title_id": one, "to_title_id": other})
        call(desk, "POST", f"/volumes/gone-{n}/withdrawal")
        call(desk, "POST", f"/titles/{other}/holds", {"reader": "ann"})
        call(ADMIN, "POST", f"/titles/{one}/merge", {"duplicate_id": other})
        call(desk, "DELETE", f"/titles/{one}/holds/ann")
        call(desk, "POST", f"/titles/{one}/holds", {"reader": "bo"})
        call(ADMIN, "POST", f"/titles/{one}/loans", {"barcode": f"kept-{n}"})
        call(ADMIN, "POST", f"/volumes/kept-{n}/return")

    merge_beside(write_each_kind, survivor, duplicate)
    view = call(desk, "GET", f"/titles/{survivor}")
    assert (len(view["line"]), len(view["copies"])) == (READERS, COPIES)


run([
    holds_that_wait_for_a_merge_keep_their_turn,
    every_kind_of_write_goes_on_elsewhere,
    readers_keep_joining_the_line,
])
