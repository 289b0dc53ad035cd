// What has to hold across all of the routes.
import server/access_test { Customer }
import server/scenarios { anonymous, set_peer }
import server/test_db
import server/two_worlds
import ./helpers {
  admin, copies_of, new_cataloger, new_holds, new_library, new_title, new_volume, readers_of,
  send_contents, send_hold, send_list, send_loan, send_merge, send_relink, send_return,
  send_withdrawal, with_server,
}

with scenarios

test "whatever fails, a merge is whole or not made, and its retry gets the same reply" {
  set_time_limit(5m)
  with_server(() => {
    north = new_library("North")
    (a, b) = (new_title(north, "A"), new_title(north, "B"))
    new_volume("v1", north, [b])
    new_holds(north, b, ["ann", "bo"])
    new_holds(north, a, ["bo"])

    cataloger = new_cataloger().with_header("idempotency-key", "k")
    _ = simulate(() => cataloger.post("/titles/{a}/merge", `{"duplicate_id":2}`))
    is_merged = admin().get("/titles/{b}").int_at("id") == a
    expect readers_of(a) == if is_merged { ["ann", "bo"] } else { ["bo"] }
    expect copies_of(a).size == if is_merged { 1 } else { 0 }
    expect readers_of(b) == ["ann", "bo"] and copies_of(b) == ["v1"]

    retry = cataloger.post("/titles/{a}/merge", `{"duplicate_id":2}`)
    expect retry.body == `{"id":1,"dropped_hold_ids":[3]}`
    expect readers_of(a) == ["ann", "bo"] and copies_of(a) == ["v1"]
  })
}

test "the health check doesn't look at the database" {
  with_server(() => {
    set_peer("sql", :down)
    expect anonymous().get("/healthz").status() == 200
    expect admin().get("/libraries").status() == 503
  })
}

test "every list refuses a limit that's out of range, and an `after` that it didn't give" {
  with_server(() => {
    for list in ["/libraries", "/accounts", "/titles", "/loans", "/pulls"] {
      for query in ["limit=0", "limit=101", "after=zz"] {
        expect admin().get("{list}?{query}").status() == 400
      }
    }
  })
}

// North tries every route, including any that are added later, and each reply has to be the same
// whichever code South sent. One of the two is also the code of North's own reader.
test "no route tells a librarian which code another library's reader has" {
  set_time_limit(5m)
  is_merged = each(false, true)
  two_worlds.run(with_server, worlds => {
    (north, south) = (new_library("North"), new_library("South"))
    (a, b) = (new_title(north, "A"), new_title(south, "B"))
    for barcode in ["v1", "v2"] { new_volume(barcode, north, [a, b]) }
    new_holds(north, a, ["ann"])
    _ = worlds.secretly_either(
      owner: south.desk,
      outsiders: [north.desk],
      () => send_hold(south, b, "ann"),
      () => send_hold(south, b, "bo"),
    )
    if is_merged { expect send_merge(a, b).status() == 200 }

    _ = north.desk.delete("/titles/{b}/holds/bo")
    _ = send_hold(north, b, "bo")
    _ = send_withdrawal(north, "v1")
    _ = send_list(north, ["v1", "v2"])
  })
}

// The same, once South's reader has borrowed one of North's volumes.
test "no route tells a librarian which code another library's borrower has" {
  set_time_limit(5m)
  two_worlds.run(with_server, worlds => {
    (north, south) = (new_library("North"), new_library("South"))
    (a, b) = (new_title(north, "A"), new_title(south, "B"))
    for barcode in ["v1", "v2", "v3"] { new_volume(barcode, north, [a, b]) }
    _ = worlds.secretly_either(
      owner: south.desk,
      outsiders: [north.desk],
      () => send_hold(south, b, "ann"),
      () => send_hold(south, b, "bo"),
    )
    new_holds(north, a, ["ann", "cy"])
    expect send_loan(b, "v1").status() == 201
    expect send_loan(a, "v2").status() == 201

    _ = north.desk.delete("/titles/{b}/holds/bo")
    _ = send_hold(north, b, "bo")
    _ = send_withdrawal(north, "v1")
    _ = send_list(north, ["v1", "v2"])
  })
}

// This tries every route that a librarian could, including any that are added later.
test "no route lets a library change another's volumes, readers or records" {
  set_time_limit(5m)
  access_test.run(with_server, set_up_library, [:shared("/*")], read_rows: test_db.rows)
}

fn set_up_library(name: Str) -> Customer {
  (library, other) = (new_library(name), new_library("{name}-other"))
  (title, duplicate) = (new_title(library, name), new_title(other, name))
  for copy_name in ["a", "b", "c", "d"] {
    new_volume("{name}-{copy_name}", library, [title])
    new_volume("{name}-other-{copy_name}", other, [title])
  }

  new_holds(library, title, ["{name}-1", "{name}-2"])
  new_holds(other, title, ["{name}-1", "{name}-3"])
  _ = send_relink("{name}-c", title, duplicate)
  _ = send_contents("{name}-c", [title, duplicate])
  _ = admin().put("/volumes/{name}-c/tray", `{"tray":"T2"}`)
  _ = send_merge(title, duplicate)
  _ = send_withdrawal(library, "{name}-a")
  _ = send_list(library, ["{name}-d", "{name}-other-d"])
  _ = library.desk.delete("/titles/{title}/holds/{name}-2")
  _ = library.desk.get("/volumes/{name}-b")
  _ = library.desk.get("/volumes/{name}-b/withdrawal")
  _ = admin().post("/accounts", `{"name":"Deputy","role":"admin"}`)

  lent = new_title(library, "{name}-lent")
  for at, borrower in [library, library, other, other, other] {
    new_volume("{name}-lent-{at}", library, [lent])
    new_holds(borrower, lent, ["{name}-borrower-{at}"])
  }

  for at in 0..4 { _ = send_loan(lent, "{name}-lent-{at}") }

  // The test copies these requests, so leave a loan and a return that would work again.
  _ = send_return("{name}-lent-2")
  _ = send_loan(lent, "{name}-lent-2")
  new_holds(other, lent, ["{name}-borrower-5", "{name}-borrower-6"])
  _ = send_return("{name}-lent-3")

  _ = new_title(library, "{name}-second")
  for list in ["/libraries", "/titles", "/loans"] {
    _ = library.desk.get("{list}?after={library.desk.get("{list}?limit=1").text_at("next")}")
  }

  desk = [library.desk]
  Customer {
    people: desk,
    staff: [admin(), new_cataloger()],
    staff_only: [
      "/accounts/*",
      "GET /pulls",
      "POST /libraries",
      "PUT /libraries/:id/name",
      "POST /titles/:id/merge",
      "POST /titles/:id/loans",
      "POST /volumes",
      "PUT /volumes/*",
      "POST /volumes/:barcode*/relink",
      "POST /volumes/:barcode*/return",
    ],
    never_changes: [
      (desk, "select * from volume where owner_id <> {library.id}"),
      (desk, "select * from hold where library_id <> {library.id}"),
      (desk, "select * from title where library_id <> {library.id}"),
      (desk, "select * from volume_title"),
      (desk, "select * from loan"),
      (desk, "select * from library"),
      (desk, "select id, role, library_id, token_hash::text from account"),
    ],
  }
}
