import tasks
import server/scenarios { Reply, TestClient }
import ./helpers {
  Depot, admin, column, loan_body, new_cataloger, new_depot, new_holds, new_library, new_title,
  new_volume, pulls, readers_of, refusal, send_contents, send_loan, send_merge, send_relink,
  send_return, send_withdrawal, with_server, with_upgraded_server,
}

with scenarios

test "a volume goes to the first in line for 28 days, even if it's the last copy" {
  with_server(() => {
    (north, south) = (new_library("North"), new_library("South"))
    a = new_title(north, "A")
    new_volume("v1", north, [a])
    new_holds(south, a, ["bo", "ann"])

    reply = new_cataloger().post("/titles/{a}/loans", loan_body("v1"))
    (lent_at, due_at) = (reply.text_at("lent_at"), reply.text_at("due_at"))
    expect reply.status() == 201
    expect reply.body
      == `{"id":1,"barcode":"v1","title_id":1,"library_id":2,"reader":"bo",`
        + "\"lent_at\":\"{lent_at}\",\"due_at\":\"{due_at}\",\"served_hold_ids\":[1]}"
    expect lent_at.starts_with("2027-03-01T09:")
    expect due_at == lent_at.replace("03-01", "03-29")
    expect readers_of(a) == ["ann"]
  })
}

test "a loan ends its reader's holds on each of the volume's works, and no others" {
  with_server(() => {
    (north, south) = (new_library("North"), new_library("South"))
    (a, b, c) = (new_title(north, "A"), new_title(north, "B"), new_title(north, "C"))
    new_volume("bound", north, [a, b])
    new_volume("spare", north, [b])
    new_holds(south, b, ["ann"])
    for title in [b, c, a] { new_holds(north, title, ["ann", "Ann"]) }

    expect send_loan(a, "bound").json_at("served_hold_ids") == "[2,6]"
    expect readers_of(a) == ["Ann"] and readers_of(c) == ["ann", "Ann"]
    expect readers_of(b) == ["ann", "Ann"]
    expect admin().get("/titles/{b}").int_at("line.0.library_id") == south.id
  })
}

test "a loan's refusals come in order, and change nothing" {
  with_server(() => {
    north = new_library("North")
    (a, b, c) = (new_title(north, "A"), new_title(north, "B"), new_title(north, "C"))
    for barcode in ["gone", "out", "last"] { new_volume(barcode, north, [a, b]) }
    _ = send_withdrawal(north, "gone")
    new_holds(north, b, ["ann", "bo"])
    expect send_loan(b, "out").status() == 201

    expect north.desk.post("/titles/9/loans", loan_body("X9")).status() == 403
    expect send_loan(9, "X9").status() == 404
    for barcode in ["X9", "LAST", "", "no such\u{0}thing"] {
      expect refusal(send_loan(c, barcode)) == "422 unknown_volume"
    }

    expect refusal(send_loan(c, "gone")) == "409 already_withdrawn"
    expect refusal(send_loan(c, "out")) == "409 on_loan"
    expect refusal(send_loan(c, "last")) == "409 not_linked"
    expect refusal(send_loan(a, "last")) == "409 nobody_waiting"

    // Neither the copy that's out nor the withdrawn one is a spare for bo.
    new_holds(north, a, ["cy"])
    expect refusal(send_loan(a, "last")) == "409 earlier_reader"
    expect readers_of(a) == ["cy"] and readers_of(b) == ["bo"]
    expect send_loan(b, "last").text_at("reader") == "bo"
  })
}

test "a merged title's id stands for the survivor in a loan" {
  with_server(() => {
    north = new_library("North")
    (a, b) = (new_title(north, "A"), new_title(north, "B"))
    new_volume("v1", north, [b])
    new_holds(north, a, ["ann"])
    _ = send_merge(a, b)
    expect send_loan(b, "v1").int_at("title_id") == a
  })
}

test "whatever fails, a loan is whole or not made, and its retry gets the same reply" {
  set_time_limit(5m)
  with_server(() => {
    north = new_library("North")
    (a, b) = (new_title(north, "A"), new_title(north, "B"))
    new_volume("v1", north, [a, b])
    for title in [a, b] { new_holds(north, title, ["ann", "bo"]) }

    cataloger = new_cataloger().with_header("idempotency-key", "k")
    _ = simulate(() => cataloger.post("/titles/{a}/loans", loan_body("v1")))
    is_lent = admin().get("/volumes/v1").body.contains("due_at")
    for title in [a, b] {
      expect readers_of(title) == if is_lent { ["bo"] } else { ["ann", "bo"] }
    }

    retry = cataloger.post("/titles/{a}/loans", loan_body("v1"))
    expect retry.text_at("reader") == "ann" and retry.json_at("served_hold_ids") == "[1,3]"
    expect cataloger.post("/titles/{a}/loans", loan_body("v1")).body == retry.body
    expect readers_of(a) == ["bo"] and readers_of(b) == ["bo"]
  })
}

test "a volume that's out is still a copy, and shows when it's due but not who has it" {
  with_server(() => {
    (north, south) = (new_library("North"), new_library("South"))
    a = new_title(north, "A")
    for barcode in ["v1", "v2"] { new_volume(barcode, north, [a]) }
    new_holds(south, a, ["bo"])
    due_at = send_loan(a, "v1").json_at("due_at")

    for client in [north.desk, south.desk, admin()] {
      expect client.get("/volumes/v1").body
        == `{"barcode":"v1","owner_id":1,"tray":"T1","due_at":`
          + due_at
          + `,"titles":[{"id":1,"name":"A"}]}`

      view = client.get("/titles/{a}")
      expect view.json_at("copies.0")
        == `{"barcode":"v1","owner_id":1,"owner":"North","tray":"T1","is_bound_with_others":false,`
          + "\"due_at\":{due_at}}"
      expect not view.json_at("copies.1").contains("due_at")
    }
  })
}

test "a return restores no hold and lends to nobody, and the volume can go out again" {
  with_server(() => {
    north = new_library("North")
    a = new_title(north, "A")
    new_volume("v/1", north, [a])
    new_holds(north, a, ["ann", "bo"])
    shelved = admin().get("/volumes/v%2F1").body
    expect refusal(send_return("v%2F1")) == "409 not_on_loan"
    expect send_return("v2").status() == 404

    for waiting in ["bo", "ann", "bo"] {
      borrower = send_loan(a, "v/1").text_at("reader")
      expect north.desk.post("/volumes/v%2F1/return", "").status() == 403
      expect send_return("v%2F1").body == shelved
      expect refusal(send_return("v%2F1")) == "409 not_on_loan"
      expect admin().get("/volumes/v%2F1").body == shelved
      expect not admin().get("/titles/{a}").body.contains("due_at")
      expect readers_of(a) == [waiting]
      new_holds(north, a, [borrower])
    }
  })
}

test "a librarian lists their own readers' loans, whoever owns the volumes, and staff list all" {
  with_server(() => {
    (north, south) = (new_library("North"), new_library("South"))
    a = new_title(north, "A")
    var lent = List<Text>()
    for (barcode, borrower) in [("v4", south), ("v3", north), ("v2", south), ("v1", south)] {
      new_volume(barcode, north, [a])
      new_holds(borrower, a, ["ann"])
      lent.push(send_loan(a, barcode).body)
    }

    _ = send_return("v2")
    expect column(north.desk.get("/loans"), "items", "barcode") == ["v3"]
    expect column(south.desk.get("/loans"), "items", "barcode") == ["v4", "v1"]

    all = new_cataloger().get("/loans")
    expect column(all, "items", "barcode") == ["v4", "v3", "v1"]
    expect all.json_at("items.0") == lent[0].replace(`,"served_hold_ids":[1]`, "")

    // A place in the staff's list opens none of it to a librarian.
    next = admin().get("/loans?limit=1").text_at("next")
    expect column(admin().get("/loans?after={next}"), "items", "barcode") == ["v3", "v1"]
    expect column(north.desk.get("/loans?after={next}"), "items", "barcode") == ["v3"]
  })
}

test "a loan follows its title through merges, and costs its reader no place" {
  with_server(() => {
    north = new_library("North")
    (a, b, c) = (new_title(north, "A"), new_title(north, "B"), new_title(north, "C"))
    new_volume("v1", north, [a])
    new_holds(north, a, ["ann"])
    _ = send_loan(a, "v1")
    new_holds(north, b, ["ann", "bo"])
    new_holds(north, a, ["ann"])

    expect send_merge(b, a).json_at("dropped_hold_ids") == "[4]"
    expect send_merge(c, b).json_at("dropped_hold_ids") == "[]"
    expect column(north.desk.get("/loans"), "items", "title_id") == ["{c}"]
    expect readers_of(c) == ["ann", "bo"]
    expect send_return("v1").status() == 200
  })
}

test "a volume and a line from an older build can be lent" {
  rows: List<Sql> = [
    "insert into library (name) values ('North')",
    "insert into title (library_id, record_number, name, search_text) values (1, 'A', 'A', 'a')",
    """
      with added as (insert into volume (barcode, owner_id, tray) values ('v1', 1, 'T1'))
      insert into volume_title values ('v1', 1, 0)
      """,
    "insert into hold (title_id, library_id, reader) values (1, 1, 'bo'), (1, 1, 'ann')",
  ]
  with_upgraded_server(20, rows, () => {
    expect send_loan(1, "v1").text_at("reader") == "bo"
    expect readers_of(1) == ["ann"]
  })
}

// ## Two lines that share a bound volume

fn lend_at(depot: Depot, title_id: Int, barcode: Str) -> Reply {
  depot.cataloger.post("/titles/{title_id}/loans", loan_body(barcode))
}

fn return_at(depot: Depot, barcode: Str) -> Reply {
  depot.cataloger.post("/volumes/{barcode}/return", "")
}

fn loans_of(client: TestClient) -> List<Text> { column(client.get("/loans"), "items", "barcode") }

// ann and then cy wait for A, and bo-7731 and then ann for B. S1 holds both, and is B's only copy.
fn depot_with_two_lines() -> Depot {
  depot = new_depot()
  Depot { north, south, a, b, c, .. } = depot
  new_volume("N1", north, [a])
  new_volume("N2", north, [c])
  new_volume("S1", south, [a, b])
  new_holds(north, a, ["ann"])
  new_holds(south, b, ["bo-7731"])
  new_holds(south, a, ["cy"])
  new_holds(north, b, ["ann"])
  depot
}

// Later, ann has N1 and bo-7731 has S1. B has been merged into A, for which cy and ann wait.
fn depot_with_both_copies_out() -> Depot {
  depot = depot_with_two_lines()
  expect lend_at(depot, depot.a, "N1").status() == 201
  expect lend_at(depot, depot.b, "S1").status() == 201
  expect send_merge(depot.a, depot.b).json_at("dropped_hold_ids") == "[]"
  depot
}

test "only the depot's staff lend, and only a copy of a title that someone waits for" {
  with_server(() => {
    depot = depot_with_two_lines()
    Depot { north, a, c, .. } = depot
    expect pulls() == ["A N1", "B S1"]
    expect refusal(lend_at(depot, c, "N2")) == "409 nobody_waiting"
    expect refusal(lend_at(depot, a, "N2")) == "409 not_linked"
    expect refusal(lend_at(depot, a, "X9")) == "422 unknown_volume"
    expect north.desk.post("/titles/{a}/loans", loan_body("N1")).status() == 403
    expect north.desk.post("/volumes/N1/return", "").status() == 403
    expect north.desk.get("/pulls").status() == 403
  })
}

test "the first reader gets a copy, and the next can't have the one that an earlier reader needs" {
  with_server(() => {
    depot = depot_with_two_lines()
    Depot { north, cataloger, a, b, .. } = depot
    loan = lend_at(depot, a, "N1")
    expect loan.status() == 201
    expect loan.int_at("library_id") == north.id and loan.text_at("reader") == "ann"
    expect loan.text_at("lent_at").starts_with("2027-03-01")
    expect loan.text_at("due_at") == loan.text_at("lent_at").replace("03-01", "03-29")
    expect loan.json_at("served_hold_ids") == "[1]"
    expect readers_of(a) == ["cy"] and readers_of(b) == ["bo-7731", "ann"]

    view = cataloger.get("/titles/{a}")
    expect column(view, "copies", "barcode") == ["N1", "S1"]
    expect view.text_at("copies.0.due_at") == loan.text_at("due_at")
    expect not view.json_at("copies.1").contains("due_at")

    expect refusal(lend_at(depot, a, "N1")) == "409 on_loan"
    expect refusal(lend_at(depot, a, "S1")) == "409 earlier_reader"
    expect pulls() == ["B S1"]
  })
}

test "a volume that's lent can't be withdrawn or relinked, and is no spare for a bound one" {
  with_server(() => {
    depot = depot_with_two_lines()
    Depot { north, south, cataloger, a, b, c } = depot
    expect south.desk.get("/volumes/S1/withdrawal").json_at("last_copy_of") == "[{b}]"
    expect lend_at(depot, a, "N1").status() == 201

    expect refusal(send_withdrawal(north, "N1")) == "409 on_loan"
    expect north.desk.get("/volumes/N1/withdrawal").text_at("reason") == "on_loan"
    expect refusal(send_withdrawal(south, "N1")) == "403 not_owner"

    answer = south.desk.get("/volumes/S1/withdrawal")
    expect answer.text_at("reason") == "last_copy" and answer.json_at("last_copy_of") == "[{a},{b}]"

    expect refusal(send_relink("N1", a, c)) == "409 on_loan"
    expect refusal(send_contents("N1", [c])) == "409 on_loan"
    expect cataloger.put("/volumes/N1/tray", `{"tray":"T9"}`).status() == 200
  })
}

test "a bound volume serves two of a reader's holds, and no other library learns who has it" {
  with_server(() => {
    depot = depot_with_two_lines()
    Depot { north, south, cataloger, a, b, .. } = depot
    expect lend_at(depot, a, "N1").status() == 201
    new_holds(south, a, ["bo-7731"])

    loan = lend_at(depot, b, "S1")
    expect loan.status() == 201 and loan.text_at("reader") == "bo-7731"
    expect loan.json_at("served_hold_ids") == "[2,5]"
    expect readers_of(a) == ["cy"] and readers_of(b) == ["ann"] and pulls().is_empty()

    expect loans_of(north.desk) == ["N1"] and loans_of(south.desk) == ["S1"]
    expect loans_of(cataloger) == ["N1", "S1"]
    for path in ["/loans", "/titles/{a}", "/titles/{b}", "/volumes/S1"] {
      view = north.desk.get(path)
      expect view.status() == 200 and not view.contains("bo-7731")
    }
  })
}

test "a merge ends neither title's loan" {
  with_server(() => {
    Depot { cataloger, a, .. } = depot_with_both_copies_out()
    expect readers_of(a) == ["cy", "ann"]
    expect column(cataloger.get("/loans"), "items", "title_id") == ["{a}", "{a}"]
  })
}

test "a volume comes back to its latest tray, and is then a spare and can be pulled" {
  with_server(() => {
    depot = depot_with_both_copies_out()
    Depot { north, cataloger, a, .. } = depot
    expect cataloger.put("/volumes/N1/tray", `{"tray":"T9"}`).status() == 200

    returned = return_at(depot, "N1")
    expect returned.status() == 200 and returned.text_at("tray") == "T9"
    expect not returned.body.contains("due_at")
    expect refusal(return_at(depot, "N1")) == "409 not_on_loan"
    expect loans_of(north.desk).is_empty() and readers_of(a) == ["cy", "ann"]
    expect refusal(send_withdrawal(north, "N1")) == "409 last_copy"

    expect return_at(depot, "S1").status() == 200
    expect north.desk.get("/volumes/N1/withdrawal").json_at("is_allowed") == "true"
    expect pulls() == ["A N1"] and cataloger.get("/pulls").int_at("items.0.hold_id") == 3
  })
}

test "a volume that's out is listed for its reader's library, and a relink counts it as a copy" {
  with_server(() => {
    depot = depot_with_two_lines()
    Depot { north, south, a, c, .. } = depot
    new_volume("N3", north, [c])
    new_holds(south, c, ["dee"])
    expect lend_at(depot, c, "N3").status() == 201
    expect loans_of(south.desk) == ["N3"] and loans_of(north.desk).is_empty()
    expect send_relink("N2", c, a).json_at("left_without_copies") == "[]"
  })
}

test "of two loans of a volume at once, or a loan and its withdrawal, just one goes ahead" {
  set_time_limit(5m)
  with_server(() => {
    depot = depot_with_both_copies_out()
    Depot { south, a, c, .. } = depot
    for barcode in ["N1", "S1"] { expect return_at(depot, barcode).status() == 200 }
    expect send_relink("N2", c, a).status() == 200  // So that S1 has a spare once N1 is out.

    loans = simulate(only: [], () => tasks.map_index(2, _ => lend_at(depot, a, "N1")))
    expect loans.filter(loan => loan.status() == 201).map(loan => loan.text_at("reader")) == ["cy"]
    expect loans.filter(loan => loan.status() != 201).map(refusal) == ["409 on_loan"]
    expect readers_of(a) == ["ann"]

    (loan, withdrawal) = simulate(
      only: [],
      () => tasks.all(() => lend_at(depot, a, "S1"), () => send_withdrawal(south, "S1")),
    )
    if loan.status() == 201 {
      expect refusal(withdrawal) == "409 on_loan"
    } else {
      expect refusal(loan) == "409 already_withdrawn" and withdrawal.status() == 200
    }
  })
}
