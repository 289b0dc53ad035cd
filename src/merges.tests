import tasks
import server/scenarios
import ./helpers {
  admin, column, copies_of, new_holds, new_library, new_title, new_volume, readers_of, refusal,
  send_hold, send_merge, send_relink, with_server, works_in,
}

with scenarios

test "a merge interleaves the lines, and a reader in both keeps the earlier place" {
  with_server(() => {
    (north, south) = (new_library("North"), new_library("South"))
    (a, b) = (new_title(north, "A"), new_title(south, "B"))
    for (title, reader) in [(a, "ann"), (b, "bo"), (b, "cy"), (a, "di"), (a, "bo"), (b, "ann")] {
      new_holds(north, title, [reader])
    }

    bo_asked_at = admin().get("/titles/{b}").text_at("line.0.requested_at")
    expect send_merge(a, b).body == `{"id":1,"dropped_hold_ids":[5,6]}`
    expect readers_of(a) == ["ann", "bo", "cy", "di"]
    expect admin().get("/titles/{a}").text_at("line.1.requested_at") == bo_asked_at
  })
}

test "readers whose codes differ only in case both keep their places" {
  with_server(() => {
    north = new_library("North")
    (a, b) = (new_title(north, "A"), new_title(north, "B"))
    new_holds(north, b, ["ann"])
    new_holds(north, a, ["Ann"])
    _ = send_merge(a, b)
    expect readers_of(a) == ["ann", "Ann"]

    expect north.desk.delete("/titles/{a}/holds/ann").status() == 204
    expect readers_of(a) == ["Ann"]
  })
}

test "a merge gathers the copies and the records, and each volume keeps its owner" {
  with_server(() => {
    (north, south) = (new_library("North"), new_library("South"))
    (a, b, c) = (new_title(north, "A"), new_title(south, "B"), new_title(south, "C"))
    new_volume("v1", north, [a])
    new_volume("v2", south, [b, c])
    new_volume("v3", south, [a, c, b])

    _ = send_merge(a, b)
    view = admin().get("/titles/{a}")
    expect column(view, "records", "record_number") == ["A", "B"]
    expect column(view, "copies", "barcode") == ["v1", "v2", "v3"]
    expect column(view, "copies", "owner") == ["North", "South", "South"]
    expect works_in("v2") == ["A", "C"] and works_in("v3") == ["A", "C"]
  })
}

test "a merged title's id leads to the survivor, through any number of merges" {
  with_server(() => {
    north = new_library("North")
    (a, b) = (new_title(north, "A"), new_title(north, "B"))
    (c, d) = (new_title(north, "C"), new_title(north, "D"))
    _ = send_merge(b, a)
    expect send_merge(c, a).int_at("id") == c
    expect admin().get("/titles/{a}").body == admin().get("/titles/{c}").body
    expect column(admin().get("/titles/{a}"), "records", "name") == ["A", "B", "C"]

    new_holds(north, a, ["ann", "bo"])
    expect refusal(send_hold(north, c, "ann")) == "409 already_in_line"
    expect north.desk.delete("/titles/{b}/holds/ann").status() == 204
    expect readers_of(c) == ["bo"]

    new_volume("v1", north, [a, b])
    expect works_in("v1") == ["C"]
    _ = send_relink("v1", a, d)
    expect works_in("v1") == ["D"]

    expect column(admin().get("/titles"), "items", "name") == ["C", "D"]
    expect column(admin().get("/titles?q=a"), "items", "name") == ["C"]
  })
}

test "only a cataloger merges, and only two different titles" {
  with_server(() => {
    north = new_library("North")
    (a, b) = (new_title(north, "A"), new_title(north, "B"))
    expect north.desk.post("/titles/1/merge", `{"duplicate_id":2}`).status() == 403
    expect refusal(send_merge(a, a)) == "409 same_title"
    expect refusal(send_merge(a, 9)) == "422 unknown_title"
    expect send_merge(9, a).status() == 404
    expect send_merge(a, b).status() == 200
    expect refusal(send_merge(b, a)) == "409 same_title"
  })
}

test "when two catalogers merge a pair in opposite ways, one title survives" {
  with_server(() => {
    north = new_library("North")
    ids = [new_title(north, "A"), new_title(north, "B")]
    statuses =
      simulate(only: [], () => tasks.map_index(2, i => send_merge(ids[i], ids[1 - i]).status()))
    expect statuses.sorted() == [200, 409]
    expect admin().get("/titles").int_at("items.size") == 1
  })
}

test "a hold and a copy that arrive during a merge end up on the survivor" {
  with_server(() => {
    north = new_library("North")
    (a, b) = (new_title(north, "A"), new_title(north, "B"))
    _ = simulate(
      only: [],
      () => tasks.all(
        () => new_holds(north, b, ["ann"]),
        () => { expect send_merge(a, b).status() == 200 },
        () => new_volume("v1", north, [b]),
      ),
    )
    expect readers_of(a) == ["ann"] and copies_of(a) == ["v1"]
  })
}

test "two duplicates that are bound together can be merged into one title at once" {
  with_server(() => {
    north = new_library("North")
    a = new_title(north, "A")
    duplicates = [new_title(north, "B"), new_title(north, "C")]
    new_volume("v1", north, duplicates)
    statuses =
      simulate(only: [], () => tasks.map_index(2, i => send_merge(a, duplicates[i]).status()))
    expect statuses == [200, 200]
    expect works_in("v1") == ["A"]
  })
}
