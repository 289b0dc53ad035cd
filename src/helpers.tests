// What the tests share. Most are scenes, which run the real server beside an empty database, on a
// simulated network and clock.
import json
import sql
import server/db { Schema }
import server/scenarios { Reply, TestClient, as_user, wait }
import server/test_db
import ./access { Barcode, LibraryId }
import ./database
import ./main
import ./shelf { Volume }

const admin_token: Str = "the-admin-token-for-tests"

pub fn with_server(scene: fn()) {
  test_db.run(main.main, database.Migrations.steps, settings: ["ADMIN_TOKEN={admin_token}"], scene)
}

// Starts the server on rows from a build that had only the first `step_count` migrations.
pub fn with_upgraded_server(step_count: Int, inserts: [Sql], scene: fn()) {
  steps = database.Migrations.steps[..step_count]
  test_db.run(main.main, steps, settings: ["ADMIN_TOKEN={admin_token}"], inserts: inserts, scene)
}

// Has another program take a lock, and keep it for a while. That's how a scene makes a statement
// wait, since they otherwise take no time.
pub fn keep_locked(lock: Sql, time: Duration) {
  var database = test_db.of_scene()
  database.idle_transaction_timeout = none
  with db.Pool = db.new_pool(), db.Db = database {
    db.transaction_no_retry(tx => {
      _ = tx.execute_and_count(db.unchecked(lock))
      wait(time)
    })
  }
}

pub fn with_token(name: Str, token: Str) -> TestClient {
  as_user(name).with_header("authorization", "Bearer {token}")
}

pub fn admin() -> TestClient { with_token("admin", admin_token) }

// The status and code of a refusal, as in "409 name_taken".
pub fn refusal(reply: Reply) -> Text { "{reply.status()} {reply.text_at("code")}" }

// A library, with a client for one of its librarians.
pub data Branch { id: Int, desk: TestClient }

// The same librarian, who sends this idempotency key with every request.
pub fn Branch.with_key(self, key: Str) -> Branch {
  Branch { id: @id, desk: @desk.with_header("idempotency-key", key) }
}

pub fn send_library(name: Str) -> Reply {
  admin().post("/libraries", json.object().put("name", name).finish())
}

pub fn new_library(name: Str) -> Branch {
  id = send_library(name).int_at("id")
  account = json.object().put("name", name).put("role", "librarian").put("library_id", id)
  Branch { id, desk: new_account(name, account.finish()) }
}

pub fn send_rename(library_id: Int, name: Str) -> Reply {
  admin().put("/libraries/{library_id}/name", json.object().put("name", name).finish())
}

pub fn library_names() -> List<Text> { column(admin().get("/libraries"), "items", "name") }

pub fn new_cataloger() -> TestClient {
  new_account("cataloger", `{"name":"Cat","role":"cataloger"}`)
}

fn new_account(name: Str, body: Str) -> TestClient {
  id = admin().post("/accounts", body).int_at("id")
  with_token(name, admin().post("/accounts/{id}/token", "").text_at("token"))
}

// Adds a record whose number is its name, and returns the title's id.
pub fn new_title(library: Branch, name: Str) -> Int {
  body = json.object().put("library_id", library.id).put("record_number", name).put("name", name)
  library.desk.post("/titles", body.finish()).int_at("id")
}

// Where many scenes begin: two libraries, a cataloger and three titles, with no volume or hold.
pub data Depot { north: Branch, south: Branch, cataloger: TestClient, a: Int, b: Int, c: Int }

pub fn new_depot() -> Depot {
  (north, south) = (new_library("North"), new_library("South"))
  (a, b, c) = (new_title(north, "A"), new_title(north, "B"), new_title(north, "C"))
  Depot { north, south, cataloger: new_cataloger(), a, b, c }
}

pub fn volume_body(barcode: Str, owner_id: Int, title_ids: [Int]) -> Text {
  json.object()
    .put("barcode", barcode)
    .put("owner_id", owner_id)
    .put("tray", "T1")
    .put("title_ids", title_ids)
    .finish()
}

pub fn new_volume(barcode: Str, owner: Branch, title_ids: [Int]) {
  expect admin().post("/volumes", volume_body(barcode, owner.id, title_ids)).status() == 201
}

// A volume as it would be loaded, for a test that has no server.
pub fn volume_row(
  barcode: Str,
  owner_id: Int = 1,
  is_withdrawn: Bool = false,
  is_on_loan: Bool = false,
) -> Volume {
  Volume {
    barcode: Barcode(barcode),
    owner_id: LibraryId(owner_id),
    tray: "T1",
    withdrawn_at: if is_withdrawn { Moment.epoch() } else { none },
    due_at: if is_on_loan { Moment.epoch() } else { none },
  }
}

// One field of each item in a list of the reply's.
pub fn column(reply: Reply, list: Str, field: Str) -> List<Text> {
  List.filled_by(reply.int_at("{list}.size"), at => reply.text_at("{list}.{at}.{field}"))
}

// The names of the works in a volume, in the order that they're bound.
pub fn works_in(barcode: Str) -> List<Text> {
  column(admin().get("/volumes/{barcode}"), "titles", "name")
}

pub fn copies_of(title_id: Int) -> List<Text> {
  column(admin().get("/titles/{title_id}"), "copies", "barcode")
}

pub fn send_relink(barcode: Str, from_id: Int, to_id: Int) -> Reply {
  body = json.object().put("from_title_id", from_id).put("to_title_id", to_id)
  admin().post("/volumes/{barcode}/relink", body.finish())
}

pub fn send_contents(barcode: Str, title_ids: [Int]) -> Reply {
  admin().put("/volumes/{barcode}/titles", json.object().put("title_ids", title_ids).finish())
}

pub fn send_hold(library: Branch, title_id: Int, reader: Str) -> Reply {
  library.desk.post("/titles/{title_id}/holds", json.object().put("reader", reader).finish())
}

pub fn new_holds(library: Branch, title_id: Int, readers: [Str]) {
  for reader in readers { expect send_hold(library, title_id, reader).status() == 201 }
}

pub fn readers_of(title_id: Int) -> List<Text> {
  column(admin().get("/titles/{title_id}"), "line", "reader")
}

data SeenPlace is json.Json { reader: Text? }

// The code at each place in a title's view, or none where it's left out.
pub fn readers_seen(view: Reply) -> List<Text?> {
  json.decode<List<SeenPlace>>(view.json_at("line")).map(place => place.reader)
}

pub fn send_merge(survivor_id: Int, duplicate_id: Int) -> Reply {
  body = json.object().put("duplicate_id", duplicate_id)
  admin().post("/titles/{survivor_id}/merge", body.finish())
}

pub fn send_withdrawal(library: Branch, barcode: Str) -> Reply {
  library.desk.post("/volumes/{barcode}/withdrawal", "")
}

pub fn list_body(barcodes: [Text], is_trial: Bool = false) -> Text {
  body = json.object().put("barcodes", barcodes)
  if is_trial { body.put("is_trial", true).finish() } else { body.finish() }
}

pub fn send_list(library: Branch, barcodes: [Text], is_trial: Bool = false) -> Reply {
  library.desk.post("/withdrawals", list_body(barcodes, is_trial))
}

pub fn withdrawn_in(reply: Reply) -> List<Text> {
  json.decode<List<Text>>(reply.json_at("withdrawn"))
}

pub fn loan_body(barcode: Str) -> Text { json.object().put("barcode", barcode).finish() }

pub fn send_loan(title_id: Int, barcode: Str) -> Reply {
  admin().post("/titles/{title_id}/loans", loan_body(barcode))
}

pub fn send_return(barcode: Str) -> Reply { admin().post("/volumes/{barcode}/return", "") }

// Each pull's title and copy, as in "Emma v1".
pub fn pulls() -> List<Text> {
  reply = admin().get("/pulls")
  (names, barcodes) = (column(reply, "items", "name"), column(reply, "items", "barcode"))
  List.filled_by(names.size, at => "{names[at]} {barcodes[at]}")
}
