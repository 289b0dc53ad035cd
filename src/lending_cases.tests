// The eight cases that lending was specified by. Each goes on from the one before.
import tasks
import server/scenarios { Reply, TestClient }
import ./helpers {
  Branch, column, loan_body, new_cataloger, new_holds, new_library, new_title, new_volume, pulls,
  readers_of, refusal, send_contents, send_merge, send_relink, send_withdrawal, with_server,
}

with scenarios

data Depot { north: Branch, south: Branch, cataloger: TestClient, a: Int, b: Int, c: Int }

fn Depot.lend(self, barcode: Str, title_id: Int) -> Reply {
  @cataloger.post("/titles/{title_id}/loans", loan_body(barcode))
}

fn Depot.take_back(self, barcode: Str) -> Reply { @cataloger.post("/volumes/{barcode}/return", "") }

fn loans_of(client: TestClient) -> List<Text> { column(client.get("/loans"), "items", "barcode") }

fn new_depot() -> Depot {
  (north, south) = (new_library("North"), new_library("South"))
  (a, b, c) = (new_title(north, "A"), new_title(north, "B"), new_title(north, "C"))
  new_volume("N1", north, [a])
  new_volume("N2", north, [c])
  new_volume("S1", south, [a, b])
  Depot { north, south, cataloger: new_cataloger(), a, b, c }
}

test "the eight cases of lending" {
  set_time_limit(5m)
  with_server(() => {
    depot = new_depot()
    readers_join_the_lines(depot)
    the_first_reader_gets_a_copy(depot)
    a_volume_that_is_out_stays_as_it_is(depot)
    a_bound_volume_serves_two_holds(depot)
    a_merge_ends_no_loan(depot)
    the_volumes_come_back(depot)
    a_loan_is_listed_for_the_readers_library(depot)
    requests_arrive_at_once(depot)
  })
}

fn readers_join_the_lines(depot: Depot) {
  Depot { north, south, a, b, c, .. } = depot
  new_holds(north, a, ["ann"])
  new_holds(south, b, ["bo-7731"])
  new_holds(south, a, ["cy"])
  new_holds(north, b, ["ann"])

  expect pulls() == ["A N1", "B S1"]
  expect south.desk.get("/volumes/S1/withdrawal").json_at("last_copy_of") == "[{b}]"
  expect refusal(depot.lend("N2", c)) == "409 nobody_waiting"
  expect refusal(depot.lend("N2", a)) == "409 not_linked"
  expect refusal(depot.lend("X9", a)) == "422 unknown_volume"
  expect north.desk.post("/titles/{a}/loans", loan_body("N1")).status() == 403
  expect north.desk.post("/volumes/N1/return", "").status() == 403
  expect north.desk.get("/pulls").status() == 403
}

fn the_first_reader_gets_a_copy(depot: Depot) {
  Depot { north, cataloger, a, b, .. } = depot
  loan = depot.lend("N1", a)
  expect loan.status() == 201
  expect loan.int_at("library_id") == north.id and loan.text_at("reader") == "ann"
  expect loan.text_at("lent_at").starts_with("2027-03-01")
  expect loan.text_at("due_at") == loan.text_at("lent_at").replace("03-01", "03-29")
  expect loan.json_at("served_hold_ids") == "[1]"
  expect readers_of(a) == ["cy"] and readers_of(b) == ["bo-7731", "ann"]

  view = cataloger.get("/titles/{a}")
  expect column(view, "copies", "barcode") == ["N1", "S1"]
  expect view.text_at("copies.0.due_at") == loan.text_at("due_at")
  expect not view.json_at("copies.1").contains("due_at")

  expect refusal(depot.lend("N1", a)) == "409 on_loan"
  expect refusal(depot.lend("S1", a)) == "409 earlier_reader"
  expect pulls() == ["B S1"]
}

fn a_volume_that_is_out_stays_as_it_is(depot: Depot) {
  Depot { north, south, cataloger, a, b, c } = depot
  expect refusal(send_withdrawal(north, "N1")) == "409 on_loan"
  expect north.desk.get("/volumes/N1/withdrawal").text_at("reason") == "on_loan"
  expect refusal(send_withdrawal(south, "N1")) == "403 not_owner"

  verdict = south.desk.get("/volumes/S1/withdrawal")
  expect verdict.text_at("reason") == "last_copy" and verdict.json_at("last_copy_of") == "[{a},{b}]"

  expect refusal(send_relink("N1", a, c)) == "409 on_loan"
  expect refusal(send_contents("N1", [c])) == "409 on_loan"
  expect cataloger.put("/volumes/N1/tray", `{"tray":"T9"}`).status() == 200
}

fn a_bound_volume_serves_two_holds(depot: Depot) {
  Depot { north, south, cataloger, a, b, .. } = depot
  new_holds(south, a, ["bo-7731"])
  loan = depot.lend("S1", b)
  expect loan.status() == 201 and loan.text_at("reader") == "bo-7731"
  expect loan.json_at("served_hold_ids") == "[2,5]"
  expect readers_of(a) == ["cy"] and readers_of(b) == ["ann"] and pulls().is_empty()

  expect loans_of(north.desk) == ["N1"] and loans_of(south.desk) == ["S1"]
  expect loans_of(cataloger) == ["N1", "S1"]
  for path in ["/loans", "/titles/{a}", "/titles/{b}", "/volumes/S1"] {
    view = north.desk.get(path)
    expect view.status() == 200 and not view.contains("bo-7731")
  }
}

fn a_merge_ends_no_loan(depot: Depot) {
  Depot { cataloger, a, b, .. } = depot
  expect send_merge(a, b).json_at("dropped_hold_ids") == "[]"
  expect readers_of(a) == ["cy", "ann"]
  expect column(cataloger.get("/loans"), "items", "title_id") == ["{a}", "{a}"]
}

fn the_volumes_come_back(depot: Depot) {
  Depot { north, cataloger, a, .. } = depot
  returned = depot.take_back("N1")
  expect returned.status() == 200 and returned.text_at("tray") == "T9"
  expect not returned.body.contains("due_at")
  expect refusal(depot.take_back("N1")) == "409 not_on_loan"
  expect loans_of(north.desk).is_empty() and readers_of(a) == ["cy", "ann"]
  expect refusal(send_withdrawal(north, "N1")) == "409 last_copy"

  expect depot.take_back("S1").status() == 200
  expect north.desk.get("/volumes/N1/withdrawal").json_at("is_allowed") == "true"
  expect pulls() == ["A N1"] and cataloger.get("/pulls").int_at("items.0.hold_id") == 3
}

fn a_loan_is_listed_for_the_readers_library(depot: Depot) {
  Depot { north, south, a, c, .. } = depot
  new_volume("N3", north, [c])
  new_holds(south, c, ["dee"])
  expect depot.lend("N3", c).status() == 201
  expect loans_of(south.desk) == ["N3"] and loans_of(north.desk).is_empty()
  expect send_relink("N2", c, a).json_at("left_without_copies") == "[]"
}

fn requests_arrive_at_once(depot: Depot) {
  Depot { south, a, .. } = depot
  loans = simulate(only: [], () => tasks.map_index(2, _ => depot.lend("N1", a)))
  expect loans.filter(loan => loan.status() == 201).map(loan => loan.text_at("reader")) == ["cy"]
  expect loans.filter(loan => loan.status() != 201).map(refusal) == ["409 on_loan"]
  expect readers_of(a) == ["ann"]

  (loan, withdrawal) = simulate(
    only: [],
    () => tasks.all(() => depot.lend("S1", a), () => send_withdrawal(south, "S1")),
  )
  if loan.status() == 201 {
    expect refusal(withdrawal) == "409 on_loan"
  } else {
    expect refusal(loan) == "409 already_withdrawn" and withdrawal.status() == 200
  }
}
