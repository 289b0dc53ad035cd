import server/scenarios
import ./helpers { admin, column, new_library, new_title, new_volume, with_server }

with scenarios

test "a title's view shows every copy, with its owner and its tray" {
  with_server(() => {
    (north, south) = (new_library("North"), new_library("South"))
    (emma, kim) = (new_title(north, "Emma"), new_title(north, "Kim"))
    expect south.desk.get("/titles/{emma}").int_at("copies.size") == 0

    new_volume("v1", north, [emma])
    new_volume("v2", south, [kim, emma])
    new_volume("v3", south, [kim])
    _ = admin().put("/volumes/v2/tray", `{"tray":"T2"}`)

    view = south.desk.get("/titles/{emma}")
    expect view.text_at("name") == "Emma"
    expect column(view, "copies", "barcode") == ["v1", "v2"]
    expect view.json_at("copies.0")
      == `{"barcode":"v1","owner_id":1,"owner":"North","tray":"T1","is_bound_with_others":false}`
    expect view.json_at("copies.1")
      == `{"barcode":"v2","owner_id":2,"owner":"South","tray":"T2","is_bound_with_others":true}`
    expect south.desk.get("/titles/9").status() == 404
  })
}
