"""Lends a volume while a hold on another of its works has an id but isn't saved. slow/run runs this."""
import time
from concurrent.futures import ThreadPoolExecutor

from support.harness import ADMIN, PORTS, add_hold, add_library, add_title, add_volume, run, send
from support.rows import psql


def a_slow_hold_isnt_ahead_of_a_reader_who_took_its_only_copy(library, desk):
    south, south_desk = add_library("South")
    a, between, b = [add_title(library, name) for name in "ACB"]
    add_volume("bound", library, [a, b])

    # In a small table, Postgres would see a conflict between any two writes.
    psql(f"""
        insert into hold (title_id, library_id, reader)
          select {between}, {library}, n from generate_series(1, 20000) n;
        analyze hold""")

    # While South's row is locked, a hold of its own gets an id and then has to wait. The
    # next goes to the other server, since on the same one it would wait its turn.
    with ThreadPoolExecutor(2) as pool:
        lock = pool.submit(psql, f"select id from library where id = {south} for update; select pg_sleep(3)")
        time.sleep(1)
        slow_hold = pool.submit(add_hold, south_desk, b, "bo", PORTS[0])
        time.sleep(0.5)
        served = add_hold(desk, a, "ann", PORTS[1])
        status, loan = send(ADMIN, "POST", f"/titles/{a}/loans", {"barcode": "bound"})
        assert not slow_hold.done()
        lock.result()

    assert status == 201, loan
    assert served < slow_hold.result(), "bo asked first, and the only copy went to ann"


run([a_slow_hold_isnt_ahead_of_a_reader_who_took_its_only_copy])
