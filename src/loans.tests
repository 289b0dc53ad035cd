import server/scenarios
import ./helpers {
  admin, column, loan_body, new_cataloger, new_holds, new_library, new_title, new_volume,
  readers_of, refusal, send_loan, send_merge, send_return, send_withdrawal, with_server,
  with_upgraded_server,
}

with scenarios

test "a volume goes to the first in line for 28 days, even if it's the last copy" {
  with_server(() => {
    (north, south) = (new_library("North"), new_library("South"))
    a = new_title(north, "A")
    new_volume("v1", north, [a])
    new_holds(south, a, ["bo", "ann"])

    reply = new_cataloger().post("/titles/{a}/loans", loan_body("v1"))
    (lent_at, due_at) = (reply.text_at("lent_at"), reply.text_at("due_at"))
    expect reply.status() == 201
    expect reply.body
      == `{"id":1,"barcode":"v1","title_id":1,"library_id":2,"reader":"bo",`
        + "\"lent_at\":\"{lent_at}\",\"due_at\":\"{due_at}\",\"served_hold_ids\":[1]}"
    expect lent_at.starts_with("2027-03-01T09:")
    expect due_at == lent_at.replace("03-01", "03-29")
    expect readers_of(a) == ["ann"]
  })
}

test "a loan ends its reader's holds on each of the volume's works, and no others" {
  with_server(() => {
    (north, south) = (new_library("North"), new_library("South"))
    (a, b, c) = (new_title(north, "A"), new_title(north, "B"), new_title(north, "C"))
    new_volume("bound", north, [a, b])
    new_volume("spare", north, [b])
    new_holds(south, b, ["ann"])
    for title in [b, c, a] { new_holds(north, title, ["ann", "Ann"]) }

    expect send_loan(a, "bound").json_at("served_hold_ids") == "[2,6]"
    expect readers_of(a) == ["Ann"] and readers_of(c) == ["ann", "Ann"]
    expect readers_of(b) == ["ann", "Ann"]
    expect admin().get("/titles/{b}").int_at("line.0.library_id") == south.id
  })
}

test "a loan's refusals come in order, and change nothing" {
  with_server(() => {
    north = new_library("North")
    (a, b, c) = (new_title(north, "A"), new_title(north, "B"), new_title(north, "C"))
    for barcode in ["gone", "out", "last"] { new_volume(barcode, north, [a, b]) }
    _ = send_withdrawal(north, "gone")
    new_holds(north, b, ["ann", "bo"])
    expect send_loan(b, "out").status() == 201

    expect north.desk.post("/titles/9/loans", loan_body("X9")).status() == 403
    expect send_loan(9, "X9").status() == 404
    for barcode in ["X9", "LAST", "", "no such\u{0}thing"] {
      expect refusal(send_loan(c, barcode)) == "422 unknown_volume"
    }

    expect refusal(send_loan(c, "gone")) == "409 already_withdrawn"
    expect refusal(send_loan(c, "out")) == "409 on_loan"
    expect refusal(send_loan(c, "last")) == "409 not_linked"
    expect refusal(send_loan(a, "last")) == "409 nobody_waiting"

    // Neither the copy that's out nor the withdrawn one is a spare for bo.
    new_holds(north, a, ["cy"])
    expect refusal(send_loan(a, "last")) == "409 earlier_reader"
    expect readers_of(a) == ["cy"] and readers_of(b) == ["bo"]
    expect send_loan(b, "last").text_at("reader") == "bo"
  })
}

test "a merged title's id stands for the survivor in a loan" {
  with_server(() => {
    north = new_library("North")
    (a, b) = (new_title(north, "A"), new_title(north, "B"))
    new_volume("v1", north, [b])
    new_holds(north, a, ["ann"])
    _ = send_merge(a, b)
    expect send_loan(b, "v1").int_at("title_id") == a
  })
}

test "whatever fails, a loan is whole or not made, and its retry gets the same reply" {
  set_time_limit(5m)
  with_server(() => {
    north = new_library("North")
    (a, b) = (new_title(north, "A"), new_title(north, "B"))
    new_volume("v1", north, [a, b])
    for title in [a, b] { new_holds(north, title, ["ann", "bo"]) }

    cataloger = new_cataloger().with_header("idempotency-key", "k")
    _ = simulate(() => cataloger.post("/titles/{a}/loans", loan_body("v1")))
    is_lent = admin().get("/volumes/v1").body.contains("due_at")
    for title in [a, b] {
      expect readers_of(title) == if is_lent { ["bo"] } else { ["ann", "bo"] }
    }

    retry = cataloger.post("/titles/{a}/loans", loan_body("v1"))
    expect retry.text_at("reader") == "ann" and retry.json_at("served_hold_ids") == "[1,3]"
    expect cataloger.post("/titles/{a}/loans", loan_body("v1")).body == retry.body
    expect readers_of(a) == ["bo"] and readers_of(b) == ["bo"]
  })
}

test "a volume that's out is still a copy, and shows when it's due but not who has it" {
  with_server(() => {
    (north, south) = (new_library("North"), new_library("South"))
    a = new_title(north, "A")
    for barcode in ["v1", "v2"] { new_volume(barcode, north, [a]) }
    new_holds(south, a, ["bo"])
    due_at = send_loan(a, "v1").json_at("due_at")

    for client in [north.desk, south.desk, admin()] {
      expect client.get("/volumes/v1").body
        == `{"barcode":"v1","owner_id":1,"tray":"T1","due_at":`
          + due_at
          + `,"titles":[{"id":1,"name":"A"}]}`

      view = client.get("/titles/{a}")
      expect view.json_at("copies.0")
        == `{"barcode":"v1","owner_id":1,"owner":"North","tray":"T1","is_bound_with_others":false,`
          + "\"due_at\":{due_at}}"
      expect not view.json_at("copies.1").contains("due_at")
    }
  })
}

test "a return restores no hold and lends to nobody, and the volume can go out again" {
  with_server(() => {
    north = new_library("North")
    a = new_title(north, "A")
    new_volume("v/1", north, [a])
    new_holds(north, a, ["ann", "bo"])
    shelved = admin().get("/volumes/v%2F1").body
    expect refusal(send_return("v%2F1")) == "409 not_on_loan"
    expect send_return("v2").status() == 404

    for waiting in ["bo", "ann", "bo"] {
      borrower = send_loan(a, "v/1").text_at("reader")
      expect north.desk.post("/volumes/v%2F1/return", "").status() == 403
      expect send_return("v%2F1").body == shelved
      expect refusal(send_return("v%2F1")) == "409 not_on_loan"
      expect admin().get("/volumes/v%2F1").body == shelved
      expect not admin().get("/titles/{a}").body.contains("due_at")
      expect readers_of(a) == [waiting]
      new_holds(north, a, [borrower])
    }
  })
}

test "a librarian lists their own readers' loans, whoever owns the volumes, and staff list all" {
  with_server(() => {
    (north, south) = (new_library("North"), new_library("South"))
    a = new_title(north, "A")
    var lent = List<Text>()
    for (barcode, borrower) in [("v4", south), ("v3", north), ("v2", south), ("v1", south)] {
      new_volume(barcode, north, [a])
      new_holds(borrower, a, ["ann"])
      lent.push(send_loan(a, barcode).body)
    }

    _ = send_return("v2")
    expect column(north.desk.get("/loans"), "items", "barcode") == ["v3"]
    expect column(south.desk.get("/loans"), "items", "barcode") == ["v4", "v1"]

    all = new_cataloger().get("/loans")
    expect column(all, "items", "barcode") == ["v4", "v3", "v1"]
    expect all.json_at("items.0") == lent[0].replace(`,"served_hold_ids":[1]`, "")

    // A place in the staff's list opens none of it to a librarian.
    next = admin().get("/loans?limit=1").text_at("next")
    expect column(admin().get("/loans?after={next}"), "items", "barcode") == ["v3", "v1"]
    expect column(north.desk.get("/loans?after={next}"), "items", "barcode") == ["v3"]
  })
}

test "a loan follows its title through merges, and costs its reader no place" {
  with_server(() => {
    north = new_library("North")
    (a, b, c) = (new_title(north, "A"), new_title(north, "B"), new_title(north, "C"))
    new_volume("v1", north, [a])
    new_holds(north, a, ["ann"])
    _ = send_loan(a, "v1")
    new_holds(north, b, ["ann", "bo"])
    new_holds(north, a, ["ann"])

    expect send_merge(b, a).json_at("dropped_hold_ids") == "[4]"
    expect send_merge(c, b).json_at("dropped_hold_ids") == "[]"
    expect column(north.desk.get("/loans"), "items", "title_id") == ["{c}"]
    expect readers_of(c) == ["ann", "bo"]
    expect send_return("v1").status() == 200
  })
}

test "a volume and a line from an older build can be lent" {
  rows: List<Sql> = [
    "insert into library (name) values ('North')",
    "insert into title (library_id, record_number, name, search_text) values (1, 'A', 'A', 'a')",
    """
      with added as (insert into volume (barcode, owner_id, tray) values ('v1', 1, 'T1'))
      insert into volume_title values ('v1', 1, 0)
      """,
    "insert into hold (title_id, library_id, reader) values (1, 1, 'bo'), (1, 1, 'ann')",
  ]
  with_upgraded_server(20, rows, () => {
    expect send_loan(1, "v1").text_at("reader") == "bo"
    expect readers_of(1) == ["ann"]
  })
}
