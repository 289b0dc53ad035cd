import server/scenarios
import ./helpers {
  Depot, admin, copies_of, new_depot, new_holds, new_library, new_title, new_volume, refusal,
  send_contents, send_loan, send_relink, send_return, with_server, works_in,
}

with scenarios

test "a relink moves a copy to another title, and reports a title that has none left" {
  with_server(() => {
    (north, south) = (new_library("North"), new_library("South"))
    (emma, kim) = (new_title(north, "Emma"), new_title(south, "Kim"))
    new_volume("v1", north, [emma])
    new_volume("v2", north, [emma])

    reply = send_relink("v1", emma, kim)
    expect reply.json_at("left_without_copies") == "[]"
    expect reply.int_at("volume.owner_id") == north.id
    expect copies_of(emma) == ["v2"] and copies_of(kim) == ["v1"]

    expect send_relink("v2", emma, kim).json_at("left_without_copies") == "[{emma}]"
    expect copies_of(emma).is_empty()
  })
}

test "a relink in a bound volume leaves its other works where they are" {
  with_server(() => {
    north = new_library("North")
    (a, b) = (new_title(north, "A"), new_title(north, "B"))
    (c, d) = (new_title(north, "C"), new_title(north, "D"))
    new_volume("v1", north, [a, b, c])

    _ = send_relink("v1", b, d)
    expect works_in("v1") == ["A", "D", "C"]

    _ = send_relink("v1", c, a)
    expect works_in("v1") == ["A", "D"]
  })
}

test "a relink from a title to itself changes nothing, even in its only copy" {
  with_server(() => {
    Depot { north, a, b, .. } = new_depot()
    new_volume("N1", north, [b, a])
    reply = send_relink("N1", a, a)
    expect reply.status() == 200 and reply.json_at("left_without_copies") == "[]"
    expect works_in("N1") == ["B", "A"]
  })
}

test "a cataloger records the works that are bound in a volume" {
  with_server(() => {
    north = new_library("North")
    (emma, kim) = (new_title(north, "Emma"), new_title(north, "Kim"))
    new_volume("v1", north, [emma])

    expect send_contents("v1", [kim, emma]).json_at("left_without_copies") == "[]"
    expect works_in("v1") == ["Kim", "Emma"] and copies_of(kim) == ["v1"]
  })
}

test "a correction that's refused changes nothing" {
  with_server(() => {
    north = new_library("North")
    (emma, kim) = (new_title(north, "Emma"), new_title(north, "Kim"))
    new_volume("v1", north, [emma])

    expect refusal(send_relink("v1", kim, emma)) == "409 not_linked"
    expect refusal(send_relink("v1", emma, 9)) == "422 unknown_title"
    expect refusal(send_contents("v1", [kim, 9])) == "422 unknown_title"
    expect send_contents("v1", []).status() == 400
    expect send_contents("v2", [kim]).status() == 404
    expect north.desk.put("/volumes/v1/titles", `{"title_ids":[2]}`).status() == 403
    expect north.desk.post("/volumes/v1/relink", `{"from_title_id":1,"to_title_id":2}`).status()
      == 403
    expect works_in("v1") == ["Emma"]
  })
}

test "a volume that's out keeps its works and is still their copy, but can change trays" {
  with_server(() => {
    north = new_library("North")
    (emma, kim) = (new_title(north, "Emma"), new_title(north, "Kim"))
    for barcode in ["v1", "v2"] { new_volume(barcode, north, [emma]) }
    new_holds(north, emma, ["ann"])
    due_at = send_loan(emma, "v1").text_at("due_at")

    for reply in [send_relink("v1", emma, kim), send_contents("v1", [emma, kim])] {
      expect refusal(reply) == "409 on_loan"
    }

    moved = admin().put("/volumes/v1/tray", `{"tray":"T2"}`)
    expect moved.text_at("tray") == "T2" and moved.text_at("due_at") == due_at
    expect works_in("v1") == ["Emma"]
    expect send_relink("v2", emma, kim).json_at("left_without_copies") == "[]"

    _ = send_return("v1")
    expect send_relink("v1", emma, kim).json_at("left_without_copies") == "[{emma}]"
  })
}
