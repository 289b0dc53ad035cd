// No write is carried out while its query or its body is ignored.
import server/scenarios { TestClient, anonymous }
import server/test_db
import ./helpers {
  Depot, admin, list_body, loan_body, new_depot, new_holds, new_volume, volume_body, with_server,
}

with scenarios

const trial: Str = `{"is_trial": true}`

// Any one of its volumes could be withdrawn.
fn depot_with_spares() -> Depot {
  depot = new_depot()
  new_volume("N1", depot.north, [depot.a])
  new_volume("S1", depot.south, [depot.a])
  for barcode in ["M1", "M2"] { new_volume(barcode, depot.north, [depot.c]) }
  depot
}

test "a trial that's asked for in the wrong place is refused, and changes nothing" {
  with_server(() => {
    Depot { north, south, cataloger, a, b, .. } = depot_with_spares()
    expect north.desk.post("/withdrawals?is_trial=true", list_body(["N1"])).status() == 400
    expect north.desk.post("/withdrawals?trial=1", list_body(["N1"])).status() == 400
    expect north.desk.post("/volumes/N1/withdrawal?is_trial=true", "").status() == 400
    expect north.desk.post("/volumes/N1/withdrawal", trial).status() == 400
    expect not admin().get("/volumes/N1").body.contains("withdrawn_at")
    expect cataloger.post("/titles/{a}/merge?is_trial=true", `{"duplicate_id":2}`).status() == 400
    expect admin().get("/titles/{b}").int_at("id") == b

    new_holds(south, a, ["bo"])
    expect cataloger.post("/titles/{a}/loans", loan_body("S1")).status() == 201
    expect cataloger.post("/volumes/S1/return", trial).status() == 400
    expect admin().get("/volumes/S1").body.contains("due_at")
    expect cataloger.post("/volumes/S1/return", "").status() == 200
    expect north.desk.post("/volumes/N1/withdrawal", `{}`).status() == 200
    expect north.desk.get("/titles/{a}?x=1").status() == 200
  })
}

test "a write that's refused for its query doesn't use up its idempotency key" {
  with_server(() => {
    Depot { north, a, .. } = new_depot()
    desk = north.with_key("k3").desk
    expect desk.post("/titles/{a}/holds?x=1", `{"reader":"ann"}`).status() == 400
    expect desk.post("/titles/{a}/holds", `{"reader":"ann"}`).status() == 201
  })
}

test "a query is refused after the caller is checked, and before the title is looked up" {
  with_server(() => {
    Depot { north, cataloger, .. } = new_depot()
    body: Str = `{"duplicate_id":1}`
    expect anonymous().post("/titles/9/merge?x=1", body).status() == 401
    expect north.desk.post("/titles/9/merge?x=1", body).status() == 403
    expect cataloger.post("/titles/9/merge?x=1", body).status() == 400
    expect cataloger.post("/titles/9/merge", body).status() == 404
  })
}

// A request that the depot would carry out. `body` is empty if its route takes none.
data Write { by: TestClient, method: Str, route: Str, path: Str, body: Text = "" }

fn Write.status(self, query: Str, body: Str) -> Int {
  @by.call(@method, "{@path}{query}", body).status()
}

// One for each route that writes. Each works once those before it have been made.
fn every_write(depot: Depot) -> List<Write> {
  (staff, desk) = (admin(), depot.north.desk)
  record = `{"library_id":1,"record_number":"D","name":"D"}`
  relink = `{"from_title_id":4,"to_title_id":2}`
  writes: List<(TestClient, Str, Str, Str, Text)> = [
    (staff, "POST", "/libraries", "/libraries", `{"name":"East"}`),
    (staff, "PUT", "/libraries/:id/name", "/libraries/3/name", `{"name":"West"}`),
    (staff, "POST", "/accounts", "/accounts", `{"name":"Di","role":"admin"}`),
    (staff, "POST", "/accounts/:id/token", "/accounts/5/token", ""),
    (staff, "DELETE", "/accounts/:id/token", "/accounts/5/token", ""),
    (desk, "POST", "/titles", "/titles", record),
    (staff, "POST", "/volumes", "/volumes", volume_body("N2", 1, [1])),
    (staff, "PUT", "/volumes/:barcode*/tray", "/volumes/N2/tray", `{"tray":"T2"}`),
    (staff, "PUT", "/volumes/:barcode*/titles", "/volumes/N2/titles", `{"title_ids":[4]}`),
    (staff, "POST", "/volumes/:barcode*/relink", "/volumes/N2/relink", relink),
    (staff, "POST", "/titles/:id/merge", "/titles/1/merge", `{"duplicate_id":2}`),
    (desk, "POST", "/titles/:id/holds", "/titles/1/holds", `{"reader":"ann"}`),
    (desk, "POST", "/titles/:id/holds", "/titles/1/holds", `{"reader":"bo"}`),
    (desk, "DELETE", "/titles/:id/holds/:reader*", "/titles/1/holds/ann", ""),
    (staff, "POST", "/titles/:id/loans", "/titles/1/loans", loan_body("S1")),
    (staff, "POST", "/volumes/:barcode*/return", "/volumes/S1/return", ""),
    (desk, "POST", "/volumes/:barcode*/withdrawal", "/volumes/N1/withdrawal", ""),
    (desk, "POST", "/withdrawals", "/withdrawals", list_body(["M1"])),
  ]
  writes.map(((by, method, route, path, body)) => Write { by, method, route, path, body })
}

fn saved_rows() -> List<List<Text?>> {
  test_db.rows("""
    select library::text from library union all select account::text from account
    union all select title::text from title union all select volume::text from volume
    union all select volume_title::text from volume_title
    union all select hold::text from hold union all select loan::text from loan order by 1
    """)
}

test "every write refuses any query, and any part of a body that it wouldn't read" {
  set_time_limit(5m)
  nothing = each("", `{}`, " \{ }\n")
  with_server(() => {
    writes = every_write(depot_with_spares())

    // A route that's added later has to join the list.
    for (method, route) in scenarios.served_routes() {
      expect method == "GET" or writes.any(write => write.method == method and write.route == route)
    }

    for write in writes {
      before = saved_rows()
      for query in ["?dry_run=1", "?x", "?x=", "?=", "?&limit=1", "?%78"] {
        expect write.status(query, write.body) == 400
      }

      unread: List<Text> = if write.body.is_empty() {
        [`{"x":null}`, "[]", "null", `""`, "x=1", `{}{}`]
      } else {
        [`{"x":null,` + write.body[1..], write.body + `{}`]
      }

      for body in unread { expect write.status("", body) == 400 }
      expect saved_rows() == before

      // A question mark alone has no parameter after it.
      expect write.status("?", if write.body.is_empty() { nothing } else { write.body[..] }) < 300
      expect saved_rows() != before
    }
  })
}
