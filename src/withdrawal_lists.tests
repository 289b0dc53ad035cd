import server/scenarios
import server/test_db
import ./helpers {
  Depot, copies_of, new_depot, new_holds, new_library, new_title, new_volume, refusal, send_list,
  send_loan, with_server, withdrawn_in,
}

with scenarios

test "a list with all of a work's copies leaves the last one sent, and its trial says so" {
  with_server(() => {
    north = new_library("North")
    emma = new_title(north, "Emma")
    for barcode in ["v1", "v2", "v3"] { new_volume(barcode, north, [emma]) }

    trial = send_list(north, ["v3", "v1", "v2", "v3"], is_trial: true)
    expect withdrawn_in(trial) == ["v3", "v1"]
    expect trial.json_at("refused") == `[{"barcode":"v2","reason":"last_copy","last_copy_of":[1]}]`
    expect copies_of(emma) == ["v1", "v2", "v3"]

    expect send_list(north, ["v3", "v1", "v2", "v3"]).body == trial.body
    expect copies_of(emma) == ["v2"]
  })
}

test "a list finds a spare behind any number of copies that are out, withdrawn or in the list" {
  with_server(() => {
    Depot { north, south, a, .. } = new_depot()
    new_volume("A1", south, [a])
    for n in 1..=6 { new_volume("B{n}", north, [a]) }
    new_holds(south, a, ["bo"])
    expect send_loan(a, "B6").status() == 201

    expect withdrawn_in(send_list(north, ["B2", "B3", "B4", "B5"])) == ["B2", "B3", "B4", "B5"]
    expect withdrawn_in(send_list(north, ["B1"])) == ["B1"]
    expect send_list(south, ["A1"]).body
      == `{"withdrawn":[],"refused":[{"barcode":"A1","reason":"last_copy","last_copy_of":[1]}]}`
  })
}

test "any text that's no volume's barcode is refused as it was sent, and holds up nothing" {
  with_server(() => {
    north = new_library("North")
    emma = new_title(north, "Emma")
    odd = `{"a,b"}\`
    for barcode in ["v1", "NULL", odd] { new_volume(barcode, north, [emma]) }

    unknown: List<Text> = ["", "V1", "v1 ", "..", "no such\u{0}thing", "é", "x".repeat(70_000)]
    reply = send_list(north, unknown + [odd, "NULL"] + unknown)
    expect withdrawn_in(reply) == [odd, "NULL"]
    expect reply.json_at("refused")
      == json.encode(unknown.map(barcode => Refused { barcode, reason: "unknown_volume" }))
    expect withdrawn_in(send_list(north, unknown)).is_empty() and copies_of(emma) == ["v1"]
  })
}

test "a request that may have been meant as a trial withdraws nothing" {
  with_server(() => {
    north = new_library("North")
    emma = new_title(north, "Emma")
    for barcode in ["v1", "v2"] { new_volume(barcode, north, [emma]) }

    for flag in [`"is_trial":"true"`, `"is_trial":1`, `"is_trial":null`, `"is_trail":true`] {
      expect north.desk.post("/withdrawals", `{"barcodes":["v1"],` + flag + "}").status() == 400
    }

    expect copies_of(emma) == ["v1", "v2"]
    _ = north.desk.post("/withdrawals", `{"barcodes":["v1"],"is_trial":false}`)
    expect copies_of(emma) == ["v2"]
  })
}

test "a trial doesn't use up its idempotency key, and is answered afresh each time" {
  with_server(() => {
    north = new_library("North")
    emma = new_title(north, "Emma")
    new_volume("v1", north, [emma])
    keyed = north.with_key("k")
    expect withdrawn_in(send_list(keyed, ["v1"], is_trial: true)).is_empty()

    new_volume("v2", north, [emma])
    expect withdrawn_in(send_list(keyed, ["v1"], is_trial: true)) == ["v1"]
    for _ in 0..2 { expect withdrawn_in(send_list(keyed, ["v1"])) == ["v1"] }
    expect copies_of(emma) == ["v2"]
    expect refusal(send_list(keyed, ["v1"], is_trial: true)) == "409 key_reused"
  })
}

test "whatever fails, a list goes whole or not at all, and its retry gets the same reply" {
  set_time_limit(5m)
  with_server(() => {
    north = new_library("North")
    emma = new_title(north, "Emma")
    barcodes: List<Text> = ["v1", "v2", "v3"]
    for barcode in barcodes { new_volume(barcode, north, [emma]) }

    keyed = north.with_key("k")
    first = simulate(() => send_list(keyed, barcodes))
    has_gone = copies_of(emma) != barcodes
    if has_gone { expect copies_of(emma) == ["v3"] }

    // If the answer to its commit is lost, the server can't tell, and says so or times out.
    if first.end is :status(status) and status != 504 and not first.contains("may have been done") {
      expect has_gone == (status == 200)
    }

    retry = send_list(keyed, barcodes)
    expect withdrawn_in(retry) == ["v1", "v2"] and copies_of(emma) == ["v3"]
    expect send_list(keyed, barcodes).body == retry.body
  })
}

// The database has no such volume, so only a slip in the query could lead here.
test "a listed volume whose works can't be found is an error, and isn't free to go" {
  with_server(() => {
    with db.Pool = db.new_pool(), db.Db = test_db.of_scene() {
      expect db.all<Listed>("""
        select 'v1' as barcode, 1 as owner_id, false as is_withdrawn, false as is_on_loan,
          array[]::bigint[] as title_ids
        """) fails error.Error { status: 500, .. }
    }
  })
}
