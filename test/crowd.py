#!/usr/bin/env python3
"""Sends crowds of callers and large requests to two built servers that share a database."""
import http.client
import secrets
import time
import urllib.parse
from concurrent.futures import ThreadPoolExecutor

from support.harness import (
    ADMIN, PORTS, add_hold, add_library, add_title, add_volume, call, list_all, run, send, together,
)


def every_owner_withdraws_at_once(library, desk):
    title = add_title(library, "wanted-by-nobody")
    barcodes = [f"spare-{n}" for n in range(64)]
    together(lambda barcode: add_volume(barcode, library, [title]), barcodes)

    replies = together(lambda barcode: send(desk, "POST", f"/volumes/{barcode}/withdrawal"), barcodes)
    refusals = [(status, reply.get("code")) for status, reply in replies if status != 200]
    assert refusals == [(409, "last_copy")], refusals
    assert len(call(desk, "GET", f"/titles/{title}")["copies"]) == 1


def a_crowd_joins_two_lines_that_are_then_merged(library, desk):
    titles = [add_title(library, "popular"), add_title(library, "popular-too")]
    requests = [(title, f"reader-{n}") for n in range(300) for title in titles]

    def place(request):
        return call(desk, "POST", f"/titles/{request[0]}/holds", {"reader": request[1]})

    holds = together(place, requests)
    for at, title in enumerate(titles):
        told = sorted(holds[at::2], key=lambda hold: hold["place"])
        assert call(desk, "GET", f"/titles/{title}")["line"] == told

    call(ADMIN, "POST", f"/titles/{titles[0]}/merge", {"duplicate_id": titles[1]})
    earliest = {}
    for hold in sorted(holds, key=lambda hold: hold["id"]):
        earliest.setdefault(hold["reader"], hold["id"])

    line = call(desk, "GET", f"/titles/{titles[1]}")["line"]
    assert [(hold["reader"], hold["id"]) for hold in line] == list(earliest.items())


def two_long_lines_are_merged_whole(library, desk):
    titles = [add_title(library, "bestseller"), add_title(library, "bestseller-too")]
    readers = [f"reader-{n}" for n in range(1100)]

    def join_lines(first):
        """Sends the readers to the two lines by turns, and returns their holds' ids."""
        paths = [f"/titles/{titles[(first + n) % 2]}/holds" for n in range(len(readers))]
        return [call(desk, "POST", path, {"reader": reader})["id"] for path, reader in zip(paths, readers)]

    earlier, later = join_lines(0), join_lines(1)
    merged = call(ADMIN, "POST", f"/titles/{titles[0]}/merge", {"duplicate_id": titles[1]})
    assert sorted(merged["dropped_hold_ids"]) == later
    assert [hold["id"] for hold in call(desk, "GET", f"/titles/{titles[0]}")["line"]] == earlier


def the_largest_bound_volume(library, desk):
    heading = "\U0001d504" * 2000
    titles = together(lambda n: add_title(library, f"pamphlet-{n}", heading), range(1000))
    barcode = "B" * 64
    assert [work["id"] for work in add_volume(barcode, library, titles)["titles"]] == titles
    assert call(desk, "GET", f"/volumes/{barcode}/withdrawal")["last_copy_of"] == titles
    assert len(call(desk, "GET", "/titles?q=pamphlet")["items"]) == 100

    add_volume("second-set", library, titles[:1])
    assert send(ADMIN, "PUT", "/volumes/second-set/titles", {"title_ids": titles + [1]})[0] == 400
    call(ADMIN, "PUT", "/volumes/second-set/titles", {"title_ids": titles[:-1]})
    status, reply = send(desk, "POST", f"/volumes/{barcode}/withdrawal")
    assert (status, reply.get("code")) == (409, "last_copy"), (status, reply)

    call(ADMIN, "PUT", "/volumes/second-set/titles", {"title_ids": titles})
    call(desk, "POST", f"/volumes/{barcode}/withdrawal")

    relink = {"from_title_id": titles[0], "to_title_id": titles[1]}
    reply = call(ADMIN, "POST", "/volumes/second-set/relink", relink)
    assert reply["left_without_copies"] == titles[:1]


def slow_searches_hold_up_no_reader(library, desk):
    # The ligature folds to three letters, and the search all but matches at each of them.
    titles = together(lambda n: add_title(library, f"long-{n}", "\ufb03" * 2000), range(400))
    path = "/titles?q=" + urllib.parse.quote("\ufb03" * 199 + "z")
    _, other_desk = add_library("South")

    searches = [http.client.HTTPConnection("127.0.0.1", port) for port in PORTS * 32]
    for search in searches:
        search.request("GET", path, headers={"Authorization": f"Bearer {desk}"})
    time.sleep(1)

    started = time.monotonic()
    call(other_desk, "POST", f"/titles/{titles[0]}/holds", {"reader": "ann"})
    assert len(call(other_desk, "GET", "/titles?q=long-399")["items"]) == 1
    waited = time.monotonic() - started
    assert waited < 10, waited
    for search in searches:
        search.close()


def a_crowd_wants_one_name(library, desk):
    def add(name):
        return call(ADMIN, "POST", "/libraries", {"name": name})["id"]

    def ask(request):
        method, path, name, port = request
        return send(ADMIN, method, path, {"name": name}, port)

    branches = together(add, [f"Branch {n}" for n in range(32)])
    for turn in range(20):
        name = f"West {turn}"
        routes = [("POST", "/libraries")] * 8
        routes += [("PUT", f"/libraries/{branch}/name") for branch in branches[:8]]
        spellings = [name, name, name.upper(), f" {name}"]
        requests = [(*route, secrets.choice(spellings), PORTS[n % 2]) for n, route in enumerate(routes)]

        replies = together(ask, requests[::-1] if turn % 2 else requests)
        refusals = [(status, reply.get("code")) for status, reply in replies if status >= 300]
        assert refusals == [(409, "name_taken")] * 15, refusals


def a_library_is_renamed_while_its_readers_join_a_line(library, desk):
    title = add_title(library, "much-wanted")
    longest = "\U0001d160" * 199  # Each of these is three characters once it's normalized.

    def act(n):
        if n % 30:
            return call(desk, "POST", f"/titles/{title}/holds", {"reader": f"reader-{n}"})
        name = longest + str(n // 30)
        assert call(ADMIN, "PUT", f"/libraries/{library}/name", {"name": name})["name"] == name

    holds = sorted(filter(None, together(act, range(300))), key=lambda hold: hold["place"])
    assert call(desk, "GET", f"/titles/{title}")["line"] == holds

    _, other_desk = add_library("East")
    for hold in holds:
        del hold["reader"]
    assert call(other_desk, "GET", f"/titles/{title}")["line"] == holds


def every_copy_is_lent_twice_and_withdrawn_at_once(library, desk):
    title = add_title(library, "set-text")
    barcodes = [f"set-text-{n}" for n in range(48)]
    together(lambda barcode: add_volume(barcode, library, [title]), barcodes + ["set-text-spare"])
    holds = [add_hold(desk, title, f"pupil-{n}") for n in range(60)]

    def act(n):
        barcode, port = barcodes[n // 3], PORTS[n % 2]
        if n % 3 == n // 3 % 3:
            return send(desk, "POST", f"/volumes/{barcode}/withdrawal", None, port)
        return send(ADMIN, "POST", f"/titles/{title}/loans", {"barcode": barcode}, port)

    replies = together(act, range(3 * len(barcodes)))
    for at in range(0, len(replies), 3):
        outcomes = sorted((status, reply.get("code")) for status, reply in replies[at:at + 3])
        lent = [(201, None)] + [(409, "on_loan")] * 2
        withdrawn = [(200, None)] + [(409, "already_withdrawn")] * 2
        assert outcomes in (lent, withdrawn), outcomes

    loans = sorted((reply for status, reply in replies if status == 201), key=lambda loan: loan["id"])
    assert [loan.pop("served_hold_ids") for loan in loans] == [[hold] for hold in holds[:len(loans)]]
    assert [loan for loan in list_all(desk, "/loans") if loan["title_id"] == title] == loans
    assert [hold["id"] for hold in call(desk, "GET", f"/titles/{title}")["line"]] == holds[len(loans):]


def two_loans_at_once_leave_an_earlier_reader_a_copy(library, desk):
    for turn in range(20):
        wanted, *others = [add_title(library, f"bound-{turn}-{n}") for n in range(3)]
        add_hold(desk, wanted, "early")
        for other in others:
            add_volume(f"bound-{other}", library, [wanted, other])
            add_hold(desk, other, "late")

        def lend(n):
            body = {"barcode": f"bound-{others[n]}"}
            status, reply = send(ADMIN, "POST", f"/titles/{others[n]}/loans", body, PORTS[n])
            return status, reply.get("code")

        outcomes = sorted(together(lend, range(2)))
        assert outcomes == [(201, None), (409, "earlier_reader")], outcomes


def the_largest_loan(library, desk):
    titles = together(lambda n: add_title(library, f"tract-{n}", "\U0001d504" * 2000), range(1000))
    barcode, reader = "L" * 64, "R" * 64
    add_volume(barcode, library, titles)
    holds = [add_hold(desk, title, reader) for title in reversed(titles)]
    pulled = [pull["hold_id"] for pull in list_all(ADMIN, "/pulls") if pull["barcode"] == barcode]
    assert pulled == holds

    loan = call(ADMIN, "POST", f"/titles/{titles[0]}/loans", {"barcode": barcode})
    assert loan["served_hold_ids"] == holds
    assert len(call(ADMIN, "POST", f"/volumes/{barcode}/return")["titles"]) == 1000
    assert all(pull["barcode"] != barcode for pull in list_all(ADMIN, "/pulls"))


def two_libraries_send_the_longest_lists_at_once(library, desk):
    other, other_desk = add_library("Far South")
    titles = together(lambda n: add_title(library, f"surplus-{n}"), range(500))

    # JSON escapes each quote, so one of these lists is over the other routes' 64 KiB.
    digits = str.maketrans("01", '"\\')
    ours, theirs = [[f"{start + n:064b}".translate(digits) for n in range(500)] for start in (0, 500)]
    for owner, barcodes in [(library, ours), (other, theirs)]:
        for barcode, title in zip(barcodes, titles):
            add_volume(barcode, owner, [title])

    trial = call(desk, "POST", "/withdrawals", {"barcodes": ours, "is_trial": True})
    assert trial == {"withdrawn": ours, "refused": []}

    def send_list(n):
        token, barcodes = [(desk, ours), (other_desk, theirs)][n // 4]
        body = {"barcodes": barcodes[::-1] if n % 2 else barcodes}
        status, reply = send(token, "POST", "/withdrawals", body, PORTS[n % 2])
        assert status == 200, (status, reply)
        return reply

    replies = together(send_list, range(8))
    assert sorted(len(reply["withdrawn"]) for reply in replies) == [0] * 7 + [500]
    reasons = sorted(item["reason"] for reply in replies for item in reply["refused"])
    assert reasons == ["already_withdrawn"] * 1500 + ["last_copy"] * 2000

    gone = {barcode for reply in replies for barcode in reply["withdrawn"]}
    for title, *pair in zip(titles, ours, theirs):
        copies = call(desk, "GET", f"/titles/{title}")["copies"]
        assert [copy["barcode"] for copy in copies] == list(set(pair) - gone)


def a_list_goes_while_other_volumes_arrive(library, desk):
    title, other = add_title(library, "overstocked"), add_title(library, "arriving")
    barcodes = [f"overstocked-{n}" for n in range(500)]
    for barcode in barcodes:
        add_volume(barcode, library, [title])

    with ThreadPoolExecutor(1) as pool:
        sent = pool.submit(call, desk, "POST", "/withdrawals", {"barcodes": barcodes})
        while not sent.done():
            add_volume(secrets.token_hex(8), library, [other])

    refused = [{"barcode": barcodes[-1], "reason": "last_copy", "last_copy_of": [title]}]
    assert sent.result() == {"withdrawn": barcodes[:-1], "refused": refused}


if __name__ == "__main__":
    run([
        every_owner_withdraws_at_once,
        a_crowd_joins_two_lines_that_are_then_merged,
        two_long_lines_are_merged_whole,
        the_largest_bound_volume,
        a_crowd_wants_one_name,
        a_library_is_renamed_while_its_readers_join_a_line,
        every_copy_is_lent_twice_and_withdrawn_at_once,
        two_loans_at_once_leave_an_earlier_reader_a_copy,
        the_largest_loan,
        two_libraries_send_the_longest_lists_at_once,
        a_list_goes_while_other_volumes_arrive,
        slow_searches_hold_up_no_reader,
    ])
