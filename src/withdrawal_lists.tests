import server/scenarios
import server/test_db
import ./helpers {
  Depot, admin, column, copies_of, list_body, loan_body, new_depot, new_holds, new_library,
  new_title, new_volume, refusal, send_list, send_loan, send_return, with_server, withdrawn_in,
}

with scenarios

// Each of North's volumes has a spare in South's of the same number, except that only N2 holds C.
fn depot_with_four_pairs() -> Depot {
  depot = new_depot()
  Depot { north, south, a, b, c, .. } = depot
  (d, e) = (new_title(north, "D"), new_title(north, "E"))
  new_volume("N1", north, [a])
  new_volume("N2", north, [b, c])
  new_volume("N3", north, [d])
  new_volume("N4", north, [e])
  for at, title in [a, b, d, e] { new_volume("S{at + 1}", south, [title]) }
  depot
}

// Lends N4 to a reader of its work, and returns that work's id.
fn lend_n4(depot: Depot) -> Int {
  work = admin().get("/volumes/N4").int_at("titles.0.id")
  new_holds(depot.south, work, ["bo"])
  expect depot.cataloger.post("/titles/{work}/loans", loan_body("N4")).status() == 201
  work
}

fn norths_withdrawn() -> List<Text> {
  barcodes: List<Text> = ["N1", "N2", "N3", "N4"]
  barcodes.filter(barcode => admin().get("/volumes/{barcode}").body.contains("withdrawn_at"))
}

fn last_copy(barcode: Str, title_id: Int) -> Text {
  json.object()
    .put("barcode", barcode)
    .put("reason", "last_copy")
    .put("last_copy_of", [title_id])
    .finish()
}

test "a list withdraws the volumes that may go, in the order sent, and its trial withdraws none" {
  with_server(() => {
    Depot { north, a, c, .. } = depot_with_four_pairs()
    trial = send_list(north, ["N3", "N2", "N1"], is_trial: true)
    expect withdrawn_in(trial) == ["N3", "N1"]
    expect trial.json_at("refused") == "[{last_copy("N2", c)}]"
    expect norths_withdrawn().is_empty()

    expect send_list(north, ["N3", "N2", "N1"]).body == trial.body
    expect norths_withdrawn() == ["N1", "N3"]
    expect copies_of(a) == ["S1"]
  })
}

test "a list of which no volume can go still gets 200, with the reason for each" {
  with_server(() => {
    depot = depot_with_four_pairs()
    expect withdrawn_in(send_list(depot.north, ["N1"])) == ["N1"]
    _ = lend_n4(depot)

    barcodes: List<Text> = ["X9", "S2", "N1", "N4", "a b"]
    reply = send_list(depot.north, barcodes)
    expect reply.status() == 200 and withdrawn_in(reply).is_empty()
    expect column(reply, "refused", "barcode") == barcodes
    expect column(reply, "refused", "reason")
      == ["unknown_volume", "not_owner", "already_withdrawn", "on_loan", "unknown_volume"]
    expect not reply.body.contains("last_copy_of")
  })
}

test "a barcode that's sent twice counts once, and a copy that's out is no spare" {
  with_server(() => {
    depot = depot_with_four_pairs()
    work = lend_n4(depot)
    reply = send_list(depot.south, ["S2", "S4", "S2"])
    expect withdrawn_in(reply) == ["S2"]
    expect reply.json_at("refused") == "[{last_copy("S4", work)}]"
  })
}

test "only a librarian sends a list, and it has 1 to 500 barcodes" {
  with_server(() => {
    Depot { north, cataloger, .. } = depot_with_four_pairs()
    for staff in [cataloger, admin()] {
      for is_trial in [true, false] {
        expect staff.post("/withdrawals", list_body(["N2"], is_trial)).status() == 403
      }
    }

    for size in [0, 501] {
      expect send_list(north, List.filled_by(size, _ => "N2")).status() == 400
    }
  })
}

test "a volume that has come back can go, and only a repeat with the same key is told so again" {
  with_server(() => {
    depot = depot_with_four_pairs()
    _ = lend_n4(depot)
    expect send_return("N4").status() == 200
    for _ in 0..2 {
      expect withdrawn_in(send_list(depot.north.with_key("k"), ["N4"])) == ["N4"]
    }

    expect send_list(depot.north, ["N4"]).body
      == `{"withdrawn":[],"refused":[{"barcode":"N4","reason":"already_withdrawn"}]}`
  })
}

test "the longest list goes" {
  set_time_limit(5m)
  with_server(() => {
    Depot { north, south, .. } = new_depot()
    titles = List.filled_by(500, at => new_title(north, "more-{at}"))
    for at, title in titles {
      new_volume("north-{at}", north, [title])
      new_volume("south-{at}", south, [title])
    }

    barcodes = List.filled_by(500, at => "north-{at}")
    for is_trial in [true, false] {
      expect withdrawn_in(send_list(north, barcodes, is_trial)) == barcodes
    }

    for at, title in titles { expect copies_of(title) == ["south-{at}"] }
  })
}

test "of a work's only two copies, the one that's sent last stays, whatever its barcode" {
  with_server(() => {
    Depot { north, c, .. } = new_depot()
    for barcode in ["M1", "M2"] { new_volume(barcode, north, [c]) }
    reply = send_list(north, ["M2", "M1"])
    expect withdrawn_in(reply) == ["M2"]
    expect reply.json_at("refused") == "[{last_copy("M1", c)}]"
  })
}

test "a list with all of a work's copies leaves the last one sent, and its trial says so" {
  with_server(() => {
    north = new_library("North")
    emma = new_title(north, "Emma")
    for barcode in ["v1", "v2", "v3"] { new_volume(barcode, north, [emma]) }

    trial = send_list(north, ["v3", "v1", "v2", "v3"], is_trial: true)
    expect withdrawn_in(trial) == ["v3", "v1"]
    expect trial.json_at("refused") == `[{"barcode":"v2","reason":"last_copy","last_copy_of":[1]}]`
    expect copies_of(emma) == ["v1", "v2", "v3"]

    expect send_list(north, ["v3", "v1", "v2", "v3"]).body == trial.body
    expect copies_of(emma) == ["v2"]
  })
}

test "a list finds a spare behind any number of copies that are out, withdrawn or in the list" {
  with_server(() => {
    Depot { north, south, a, .. } = new_depot()
    new_volume("A1", south, [a])
    for n in 1..=6 { new_volume("B{n}", north, [a]) }
    new_holds(south, a, ["bo"])
    expect send_loan(a, "B6").status() == 201

    expect withdrawn_in(send_list(north, ["B2", "B3", "B4", "B5"])) == ["B2", "B3", "B4", "B5"]
    expect withdrawn_in(send_list(north, ["B1"])) == ["B1"]
    expect send_list(south, ["A1"]).body
      == `{"withdrawn":[],"refused":[{"barcode":"A1","reason":"last_copy","last_copy_of":[1]}]}`
  })
}

test "any text that's no volume's barcode is refused as it was sent, and holds up nothing" {
  with_server(() => {
    north = new_library("North")
    emma = new_title(north, "Emma")
    odd = `{"a,b"}\`
    for barcode in ["v1", "NULL", odd] { new_volume(barcode, north, [emma]) }

    unknown: List<Text> = ["", "V1", "v1 ", "..", "no such\u{0}thing", "é", "x".repeat(70_000)]
    reply = send_list(north, unknown + [odd, "NULL"] + unknown)
    expect withdrawn_in(reply) == [odd, "NULL"]
    expect reply.json_at("refused")
      == json.encode(unknown.map(barcode => Refused { barcode, reason: "unknown_volume" }))
    expect withdrawn_in(send_list(north, unknown)).is_empty() and copies_of(emma) == ["v1"]
  })
}

test "a request that may have been meant as a trial withdraws nothing" {
  with_server(() => {
    north = new_library("North")
    emma = new_title(north, "Emma")
    for barcode in ["v1", "v2"] { new_volume(barcode, north, [emma]) }

    for flag in [`"is_trial":"true"`, `"is_trial":1`, `"is_trial":null`, `"is_trail":true`] {
      expect north.desk.post("/withdrawals", `{"barcodes":["v1"],` + flag + "}").status() == 400
    }

    expect copies_of(emma) == ["v1", "v2"]
    _ = north.desk.post("/withdrawals", `{"barcodes":["v1"],"is_trial":false}`)
    expect copies_of(emma) == ["v2"]
  })
}

test "a trial doesn't use up its idempotency key, and is answered afresh each time" {
  with_server(() => {
    north = new_library("North")
    emma = new_title(north, "Emma")
    new_volume("v1", north, [emma])
    keyed = north.with_key("k")
    expect withdrawn_in(send_list(keyed, ["v1"], is_trial: true)).is_empty()

    new_volume("v2", north, [emma])
    expect withdrawn_in(send_list(keyed, ["v1"], is_trial: true)) == ["v1"]
    for _ in 0..2 { expect withdrawn_in(send_list(keyed, ["v1"])) == ["v1"] }
    expect copies_of(emma) == ["v2"]
    expect refusal(send_list(keyed, ["v1"], is_trial: true)) == "409 key_reused"
  })
}

test "whatever fails, a list goes whole or not at all, and its retry gets the same reply" {
  set_time_limit(5m)
  with_server(() => {
    north = new_library("North")
    emma = new_title(north, "Emma")
    barcodes: List<Text> = ["v1", "v2", "v3"]
    for barcode in barcodes { new_volume(barcode, north, [emma]) }

    keyed = north.with_key("k")
    first = simulate(() => send_list(keyed, barcodes))
    has_gone = copies_of(emma) != barcodes
    if has_gone { expect copies_of(emma) == ["v3"] }

    // If the answer to its commit is lost, the server can't tell, and says so or times out.
    if first.end is :status(status) and status != 504 and not first.contains("may have been done") {
      expect has_gone == (status == 200)
    }

    retry = send_list(keyed, barcodes)
    expect withdrawn_in(retry) == ["v1", "v2"] and copies_of(emma) == ["v3"]
    expect send_list(keyed, barcodes).body == retry.body
  })
}

fn read_candidate(works: [Int]) -> List<Candidate<TitleId>> {
  db.all<Candidate<TitleId>>("""
    select 'v1' as barcode, 1 as owner_id, 'T1' as tray, null::timestamptz as withdrawn_at,
      null::timestamptz as due_at, {works}::bigint[] as works
    """)
}

// The database has no such volume, so only a slip in the query could lead here.
test "a listed volume whose works can't be found is an error, and isn't free to go" {
  with_server(() => {
    with db.Pool = db.new_pool(), db.Db = test_db.of_scene() {
      expect read_candidate([1]).size == 1
      expect read_candidate([]) fails error.Error { status: 500, .. }
    }
  })
}
