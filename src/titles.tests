import tasks
import server/scenarios { TestClient, wait }
import ./helpers { admin, keep_locked, new_cataloger, new_library, new_title, refusal, with_server }

with scenarios

fn record(library_id: Int, number: Str, name: Str = "Emma", author: Str = "Austen") -> Text {
  json.object()
    .put("library_id", library_id)
    .put("record_number", number)
    .put("name", name)
    .put("author", author)
    .finish()
}

test "a librarian adds their own library's records, and a cataloger any library's" {
  with_server(() => {
    (north, south, cataloger) = (new_library("North"), new_library("South"), new_cataloger())
    expect north.desk.post("/titles", record(north.id, "b1")).body
      == `{"id":1,"library_id":1,"record_number":"b1","name":"Emma","author":"Austen"}`
    expect north.desk.post("/titles", record(south.id, "b1")).status() == 403
    expect cataloger.post("/titles", record(south.id, "b1")).status() == 201
    expect refusal(cataloger.post("/titles", record(9, "b1"))) == "422 unknown_library"
  })
}

test "a record needs a name, and a number that its library hasn't used" {
  with_server(() => {
    north = new_library("North")
    _ = new_title(north, "b1")
    expect refusal(north.desk.post("/titles", record(north.id, "b1"))) == "409 record_exists"
    for bad in [record(north.id, "b1 "), record(north.id, ""), record(north.id, "b2", name: " ")] {
      expect north.desk.post("/titles", bad).status() == 400
    }
  })
}

fn ids_found(client: TestClient, query: Str) -> List<Int> {
  reply = client.get("/titles?{query}")
  List.filled_by(reply.int_at("items.size"), at => reply.int_at("items.{at}.id"))
}

test "a search finds the records that have all of its words, in any case" {
  with_server(() => {
    desk = new_library("North").desk
    _ = desk.post("/titles", record(1, "b1", "Émile, ou De l'éducation", "Rousseau"))
    _ = desk.post("/titles", record(1, "b2", "Confessions", "Rousseau"))
    _ = desk.post("/titles", record(1, "b3", "Confessions", "Augustine"))

    expect ids_found(desk, "") == [1, 2, 3]
    expect ids_found(desk, "q=ROUSSEAU+confess") == [2]
    expect ids_found(desk, "q=%C3%A9mile") == [1]
    expect ids_found(desk, "q=b3") == [3]
    expect ids_found(desk, "q=%25").is_empty()

    next = desk.get("/titles?q=confessions&limit=1").text_at("next")
    expect ids_found(desk, "q=confessions&after={next}") == [3]
  })
}

test "any kind of space separates a search's words" {
  with_server(() => {
    desk = new_library("North").desk
    _ = desk.post("/titles", record(1, "b1", "吾輩は猫である", "夏目漱石"))
    for space in [" ", "\t", "\u{a0}", "\u{2009}", "\u{3000}"] {
      expect ids_found(desk, "q={"猫{space}漱石".percent_encode()}") == [1]
    }
  })
}

test "however slow searches are, and whoever sends them, they're answered and other work goes on" {
  set_time_limit(2m)
  library_count = each(1, 8)
  with_server(() => {
    desks = List.filled_by(library_count, n => new_library("L{n}").desk)
    _ = tasks.all(
      () => keep_locked("lock table title", 10s),
      () => {
        wait(1s)
        statuses = tasks.map_index(48, n => desks[n % desks.size].get("/titles?q=emma").status())
        expect statuses.all(status => status == 200)
      },
      () => {
        wait(3s)
        reply = admin().with_timeout(2s).post("/libraries", `{"name":"South"}`)
        expect reply.end is :status(201)
      },
    )
  })
}

test "a search that gets no turn in 25 s is refused" {
  with_server(() => {
    desk = new_library("North").desk
    (_, replies) = tasks.all(
      () => keep_locked("lock table title", 28s),
      () => {
        wait(1s)
        tasks.map_index(4, _ => desk.with_timeout(1m).get("/titles?q=emma"))
      },
    )

    expect replies.filter(reply => reply.status() != 200).map(refusal) == ["429 busy"]
  })
}
