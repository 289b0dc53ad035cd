"""The checks against the clock that several scripts make, each on a depot of its own shape."""
import secrets

from .harness import ADMIN, add_title, call_within, together
from .rows import add_copies, psql


def expect_pulls(seconds, expected):
    """`expected` has each pull's title and barcode."""
    items = call_within(seconds, ADMIN, "GET", "/pulls")["items"]
    assert [(item["title_id"], item["barcode"]) for item in items] == expected, items


def every_route_is_quick(library, desk):
    """Adds a large bound volume, a long run and long lines, and then calls what reads or changes them."""
    name = secrets.token_hex(4)
    journal, twin, *works = together(lambda n: add_title(library, f"{name}-{n}"), range(1002))
    bound, issues = [f"{name}-bound-{n}" for n in range(6)], [f"{name}-issue-{n}" for n in range(4000)]
    add_copies(library, bound, works)
    add_copies(library, issues[:2000], [journal])
    add_copies(library, issues[2000:3500], [twin])
    add_copies(library, issues[3500:], [twin], "out")
    psql(f"""
        insert into hold (title_id, library_id, reader)
          select id, {library}, 'ann' from unnest(array{works}) id
          union all select id, {library}, n::text from unnest(array{[journal, twin]}) id, generate_series(1, 1000) n""")

    for token, method, path, body in [
        (ADMIN, "GET", "/pulls", None),
        (ADMIN, "GET", "/loans", None),
        (desk, "GET", f"/titles/{journal}", None),
        (desk, "GET", f"/volumes/{bound[0]}", None),
        (desk, "GET", f"/volumes/{bound[0]}/withdrawal", None),
        (desk, "POST", f"/volumes/{bound[0]}/withdrawal", None),
        (desk, "POST", "/withdrawals", {"barcodes": bound[1:3] + issues[:498]}),
        (ADMIN, "POST", f"/titles/{works[0]}/loans", {"barcode": bound[3]}),
        (ADMIN, "POST", f"/volumes/{bound[3]}/return", None),
        (ADMIN, "PUT", f"/volumes/{bound[4]}/titles", {"title_ids": works[::-1]}),
        (ADMIN, "POST", f"/volumes/{bound[5]}/relink", {"from_title_id": works[0], "to_title_id": twin}),
        (ADMIN, "PUT", f"/volumes/{bound[5]}/tray", {"tray": "T2"}),
        (desk, "POST", f"/titles/{journal}/holds", {"reader": "bo"}),
        (desk, "DELETE", f"/titles/{journal}/holds/bo", None),
        (ADMIN, "POST", f"/titles/{journal}/merge", {"duplicate_id": twin}),
    ]:
        call_within(2, token, method, path, body)
