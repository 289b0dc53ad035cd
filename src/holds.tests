import tasks
import server/scenarios { move_clock }
import ./helpers {
  Depot, column, new_cataloger, new_depot, new_holds, new_library, new_title, new_volume,
  readers_of, readers_seen, refusal, send_hold, send_loan, send_merge, with_server,
}

with scenarios

test "readers stand in the order that they asked, even if the clock is set back" {
  with_server(() => {
    (north, south) = (new_library("North"), new_library("South"))
    emma = new_title(north, "Emma")
    expect send_hold(south, emma, "zoe").int_at("place") == 1
    move_clock(-1h)
    expect send_hold(north, emma, "ann").int_at("place") == 2

    view = north.desk.get("/titles/{emma}")
    expect readers_of(emma) == ["zoe", "ann"]
    expect readers_seen(view) == [none, "ann"]
    expect column(view, "line", "place") == ["1", "2"]
    expect view.int_at("line.0.library_id") == south.id
    expect view.text_at("line.0.requested_at").starts_with("2027-03-01T09:")
  })
}

test "a reader has one place in a line, and another library's reader of that code has their own" {
  with_server(() => {
    (north, south) = (new_library("North"), new_library("South"))
    emma = new_title(north, "Emma")
    new_holds(north, emma, ["ann"])
    expect refusal(send_hold(north, emma, "ann")) == "409 already_in_line"
    expect send_hold(south, emma, "ann").int_at("place") == 2
    expect send_hold(north, emma, "ann ").status() == 400
    expect send_hold(north, 9, "ann").status() == 404
  })
}

test "only a reader's own library ends their hold, and those behind move up" {
  with_server(() => {
    (north, south, cataloger) = (new_library("North"), new_library("South"), new_cataloger())
    (emma, kim) = (new_title(north, "Emma"), new_title(north, "Kim"))
    new_holds(north, emma, ["ann", "bo"])
    new_holds(north, kim, ["ann"])

    expect south.desk.delete("/titles/{emma}/holds/ann").status() == 404
    expect cataloger.delete("/titles/{emma}/holds/ann").status() == 403
    expect cataloger.post("/titles/{emma}/holds", `{"reader":"cy"}`).status() == 403
    expect north.desk.delete("/titles/{emma}/holds/ann").status() == 204
    expect readers_of(emma) == ["bo"] and readers_of(kim) == ["ann"]

    new_holds(north, emma, ["ann"])
    expect readers_of(emma) == ["bo", "ann"]
  })
}

test "readers who ask at the same time each get the place that they're told" {
  with_server(() => {
    north = new_library("North")
    emma = new_title(north, "Emma")
    replies = simulate(only: [], () => tasks.map_index(3, i => send_hold(north, emma, "r{i}")))

    readers = readers_of(emma)
    expect readers.size == 3
    for i, reply in replies { expect readers[reply.int_at("place") - 1] == "r{i}" }
  })
}

test "a repeated hold gets its first reply, until a loan has served it" {
  with_server(() => {
    Depot { north, a, .. } = new_depot()
    new_volume("N1", north, [a])
    keyed = north.with_key("k1")
    first = send_hold(keyed, a, "ann")
    repeat = send_hold(keyed, a, "ann")
    expect first.status() == 201 and repeat.status() == 201 and repeat.body == first.body
    expect readers_of(a) == ["ann"]
    expect refusal(send_hold(keyed, a, "bo")) == "409 key_reused"

    expect send_loan(a, "N1").status() == 201
    expect refusal(send_hold(keyed, a, "ann")) == "409 already_done"
    expect readers_of(a).is_empty()
  })
}

test "a repeat of a hold that a merge has dropped is refused" {
  with_server(() => {
    Depot { north, a, b, .. } = new_depot()
    new_holds(north, a, ["ann"])
    new_holds(north.with_key("k2"), b, ["ann"])
    expect send_merge(a, b).status() == 200
    expect refusal(send_hold(north.with_key("k2"), b, "ann")) == "409 already_done"
    expect readers_of(a) == ["ann"]
  })
}
