// No write is carried out while its query or its body is ignored.
import json
import server/scenarios { TestClient }
import ./helpers {
  Branch, admin, list_body, loan_body, new_cataloger, new_holds, new_library, new_title, new_volume,
  send_list, with_server, withdrawn_in,
}

with scenarios

const trial: Str = `{"is_trial": true}`

data Depot { north: Branch, south: Branch, cataloger: TestClient, a: Int, b: Int, c: Int }

fn new_depot() -> Depot {
  (north, south) = (new_library("North"), new_library("South"))
  (a, b, c) = (new_title(north, "A"), new_title(north, "B"), new_title(north, "C"))
  new_volume("N1", north, [a])
  new_volume("S1", south, [a])
  for barcode in ["M1", "M2"] { new_volume(barcode, north, [c]) }
  Depot { north, south, cataloger: new_cataloger(), a, b, c }
}

test "a trial that's asked for in the wrong place is refused, and changes nothing" {
  with_server(() => {
    Depot { north, south, cataloger, a, b, c } = new_depot()
    expect north.desk.post("/withdrawals?is_trial=true", list_body(["N1"])).status() == 400
    expect north.desk.post("/withdrawals?trial=1", list_body(["N1"])).status() == 400
    expect north.desk.post("/volumes/N1/withdrawal?is_trial=true", "").status() == 400
    expect north.desk.post("/volumes/N1/withdrawal", trial).status() == 400
    expect not admin().get("/volumes/N1").body.contains("withdrawn_at")
    expect cataloger.post("/titles/{a}/merge?is_trial=true", `{"duplicate_id":2}`).status() == 400
    expect admin().get("/titles/{b}").int_at("id") == b

    new_holds(south, a, ["bo"])
    expect cataloger.post("/titles/{a}/loans", loan_body("S1")).status() == 201
    expect cataloger.post("/volumes/S1/return", trial).status() == 400
    expect admin().get("/volumes/S1").body.contains("due_at")
    expect cataloger.post("/volumes/S1/return", "").status() == 200
    expect north.desk.post("/volumes/N1/withdrawal", `{}`).status() == 200
    expect north.desk.get("/titles/{a}?x=1").status() == 200

    reply = send_list(north, ["M2", "M1"])
    expect withdrawn_in(reply) == ["M2"]
    expect reply.json_at("refused.0")
      == json.object()
        .put("barcode", "M1")
        .put("reason", "last_copy")
        .put("last_copy_of", [c])
        .finish()
    expect reply.int_at("refused.size") == 1
  })
}
