import server/scenarios { Reply }
import ./helpers {
  Branch, admin, column, new_cataloger, new_holds, new_library, new_title, new_volume, readers_seen,
  send_hold, send_merge, with_server,
}

with scenarios

test "a title's view shows every copy, with its owner and its tray" {
  with_server(() => {
    (north, south) = (new_library("North"), new_library("South"))
    (emma, kim) = (new_title(north, "Emma"), new_title(north, "Kim"))
    expect south.desk.get("/titles/{emma}").int_at("copies.size") == 0

    new_volume("v1", north, [emma])
    new_volume("v2", south, [kim, emma])
    new_volume("v3", south, [kim])
    _ = admin().put("/volumes/v2/tray", `{"tray":"T2"}`)

    view = south.desk.get("/titles/{emma}")
    expect view.text_at("name") == "Emma"
    expect column(view, "copies", "barcode") == ["v1", "v2"]
    expect view.json_at("copies.0")
      == `{"barcode":"v1","owner_id":1,"owner":"North","tray":"T1","is_bound_with_others":false}`
    expect view.json_at("copies.1")
      == `{"barcode":"v2","owner_id":2,"owner":"South","tray":"T2","is_bound_with_others":true}`
    expect south.desk.get("/titles/9").status() == 404
  })
}

const card: Str = "21234000567890"

// Returns North's title and South's, each with a reader from both libraries.
fn two_mixed_lines(north: Branch, south: Branch) -> (Int, Int) {
  (a, b) = (new_title(north, "A"), new_title(south, "B"))
  new_holds(north, b, ["ann"])
  new_holds(south, a, [card])
  new_holds(north, a, ["ann"])
  new_holds(south, b, ["ann"])
  (a, b)
}

test "a librarian sees another library's place in a line, but nothing of its reader" {
  with_server(() => {
    (north, south) = (new_library("North"), new_library("South"))
    (a, _) = two_mixed_lines(north, south)

    view = north.desk.get("/titles/{a}")
    expect readers_seen(view) == [none, "ann"] and not view.contains(card)
    expect column(view, "line", "library_id") == ["{south.id}", "{north.id}"]
    expect view.json_at("line.0")
      == `{"place":1,"id":2,"library_id":2,"requested_at":`
        + view.json_at("line.0.requested_at")
        + "}"
  })
}

fn places_in(view: Reply) -> List<List<Text>> {
  ["place", "id", "library_id", "requested_at"].map(field => column(view, "line", field))
}

test "after a merge, everyone sees the same places, and only the staff see every code" {
  with_server(() => {
    (north, south, cataloger) = (new_library("North"), new_library("South"), new_cataloger())
    (a, b) = two_mixed_lines(north, south)
    expect send_merge(a, b).json_at("dropped_hold_ids") == "[3]"

    for path in ["/titles/{a}", "/titles/{b}"] {
      expect readers_seen(north.desk.get(path)) == ["ann", none, none]
      expect readers_seen(south.desk.get(path)) == [none, card, "ann"]
      expect readers_seen(cataloger.get(path)) == ["ann", card, "ann"]
      expect readers_seen(admin().get(path)) == ["ann", card, "ann"]
      for client in [north.desk, south.desk, cataloger] {
        expect places_in(client.get(path)) == places_in(admin().get(path))
      }
    }
  })
}

test "a librarian can't tell whether a guessed code is in a line" {
  with_server(() => {
    (north, south) = (new_library("North"), new_library("South"))
    (a, b) = two_mixed_lines(north, south)
    _ = send_merge(a, b)

    right = north.desk.delete("/titles/{a}/holds/{card}")
    wrong = north.desk.delete("/titles/{a}/holds/nobody")
    expect right.status() == 404 and wrong.status() == 404 and right.body == wrong.body

    placed = send_hold(north, a, card)
    expect placed.status() == 201 and placed.int_at("place") == 4
    expect placed.text_at("reader") == card
    expect readers_seen(north.desk.get("/titles/{a}")) == ["ann", none, none, card]
  })
}
