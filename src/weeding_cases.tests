// The seven cases that lists of withdrawals were specified by. Each goes on from the one before.
import json
import server/scenarios { TestClient }
import ./helpers {
  Branch, admin, column, copies_of, list_body, loan_body, new_cataloger, new_holds, new_library,
  new_title, new_volume, send_list, send_return, with_server, withdrawn_in,
}

with scenarios

data Depot { north: Branch, south: Branch, cataloger: TestClient, a: Int, c: Int, e: Int }

fn new_depot() -> Depot {
  (north, south) = (new_library("North"), new_library("South"))
  (a, b, c) = (new_title(north, "A"), new_title(north, "B"), new_title(north, "C"))
  (d, e) = (new_title(north, "D"), new_title(north, "E"))
  new_volume("N1", north, [a])
  new_volume("N2", north, [b, c])
  new_volume("N3", north, [d])
  new_volume("N4", north, [e])
  for at, title in [a, b, d, e] { new_volume("S{at + 1}", south, [title]) }
  Depot { north, south, cataloger: new_cataloger(), a, c, e }
}

fn norths_withdrawn() -> List<Text> {
  barcodes: List<Text> = ["N1", "N2", "N3", "N4"]
  barcodes.filter(barcode => admin().get("/volumes/{barcode}").body.contains("withdrawn_at"))
}

fn last_copy(barcode: Str, title_id: Int) -> Text {
  json.object()
    .put("barcode", barcode)
    .put("reason", "last_copy")
    .put("last_copy_of", [title_id])
    .finish()
}

test "the seven cases of withdrawing a list" {
  set_time_limit(5m)
  with_server(() => {
    depot = new_depot()
    a_list_is_tried_and_then_sent(depot)
    no_volume_can_go(depot)
    a_barcode_is_sent_twice(depot)
    requests_are_turned_away(depot)
    a_request_is_repeated(depot)
    the_longest_list_goes(depot)
  })
}

fn a_list_is_tried_and_then_sent(depot: Depot) {
  trial = send_list(depot.north, ["N3", "N2", "N1"], is_trial: true)
  expect withdrawn_in(trial) == ["N3", "N1"]
  expect trial.json_at("refused") == "[{last_copy("N2", depot.c)}]"
  expect norths_withdrawn().is_empty()

  expect send_list(depot.north, ["N3", "N2", "N1"]).body == trial.body
  expect norths_withdrawn() == ["N1", "N3"]
  expect copies_of(depot.a) == ["S1"]
}

fn no_volume_can_go(depot: Depot) {
  new_holds(depot.south, depot.e, ["bo"])
  expect depot.cataloger.post("/titles/{depot.e}/loans", loan_body("N4")).status() == 201

  barcodes: List<Text> = ["X9", "S2", "N1", "N4", "a b"]
  reply = send_list(depot.north, barcodes)
  expect reply.status() == 200 and withdrawn_in(reply).is_empty()
  expect column(reply, "refused", "barcode") == barcodes
  expect column(reply, "refused", "reason")
    == ["unknown_volume", "not_owner", "already_withdrawn", "on_loan", "unknown_volume"]
  expect not reply.body.contains("last_copy_of")
}

fn a_barcode_is_sent_twice(depot: Depot) {
  reply = send_list(depot.south, ["S2", "S4", "S2"])
  expect withdrawn_in(reply) == ["S2"]
  expect reply.json_at("refused") == "[{last_copy("S4", depot.e)}]"
}

fn requests_are_turned_away(depot: Depot) {
  for staff in [depot.cataloger, admin()] {
    for is_trial in [true, false] {
      expect staff.post("/withdrawals", list_body(["N2"], is_trial)).status() == 403
    }
  }

  for size in [0, 501] {
    expect send_list(depot.north, List.filled_by(size, _ => "N2")).status() == 400
  }
}

fn a_request_is_repeated(depot: Depot) {
  expect send_return("N4").status() == 200
  keyed = Branch { ..depot.north, desk: depot.north.desk.with_header("idempotency-key", "k") }
  for _ in 0..2 { expect withdrawn_in(send_list(keyed, ["N4"])) == ["N4"] }
  expect send_list(depot.north, ["N4"]).body
    == `{"withdrawn":[],"refused":[{"barcode":"N4","reason":"already_withdrawn"}]}`
}

fn the_longest_list_goes(depot: Depot) {
  titles = List.filled_by(500, at => new_title(depot.north, "more-{at}"))
  for at, title in titles {
    new_volume("north-{at}", depot.north, [title])
    new_volume("south-{at}", depot.south, [title])
  }

  barcodes = List.filled_by(500, at => "north-{at}")
  for is_trial in [true, false] {
    expect withdrawn_in(send_list(depot.north, barcodes, is_trial)) == barcodes
  }

  for at, title in titles { expect copies_of(title) == ["south-{at}"] }
}
