import server/scenarios
import ./helpers {
  admin, new_cataloger, new_library, new_title, new_volume, refusal, volume_body, with_server,
  works_in,
}

with scenarios

test "a cataloger shelves a volume, and moves it to another tray" {
  with_server(() => {
    (north, cataloger) = (new_library("North"), new_cataloger())
    body = volume_body("v1", north.id, [new_title(north, "Emma")])
    expect north.desk.post("/volumes", body).status() == 403
    expect cataloger.post("/volumes", body).status() == 201
    expect north.desk.get("/volumes/v1").body
      == `{"barcode":"v1","owner_id":1,"tray":"T1","titles":[{"id":1,"name":"Emma"}]}`

    expect north.desk.put("/volumes/v1/tray", `{"tray":"T2"}`).status() == 403
    expect cataloger.put("/volumes/v1/tray", `{"tray":"T2"}`).text_at("tray") == "T2"
    expect north.desk.get("/volumes/v1").text_at("tray") == "T2"
    expect north.desk.get("/volumes/v2").status() == 404
  })
}

test "a bound volume lists each of its works once, in order" {
  with_server(() => {
    north = new_library("North")
    (emma, kim) = (new_title(north, "Emma"), new_title(north, "Kim"))
    new_volume("v1", north, [kim, emma, kim])
    expect works_in("v1") == ["Kim", "Emma"]
  })
}

test "a volume needs a new barcode, an owner and a title" {
  with_server(() => {
    north = new_library("North")
    emma = new_title(north, "Emma")
    new_volume("v1", north, [emma])
    expect refusal(admin().post("/volumes", volume_body("v1", 1, [emma]))) == "409 barcode_taken"
    expect refusal(admin().post("/volumes", volume_body("v2", 9, [emma]))) == "422 unknown_library"
    expect refusal(admin().post("/volumes", volume_body("v2", 1, [emma, 9]))) == "422 unknown_title"
    expect admin().post("/volumes", volume_body("v2", 1, [])).status() == 400
    expect admin().get("/volumes/v2").status() == 404
  })
}

test "any barcode that can be saved can be looked up" {
  with_server(() => {
    north = new_library("North")
    emma = new_title(north, "Emma")
    for barcode in ["A/1", "$+%?#", "a\\b", "1.", "/", "%2e", "%2e%2e", "%2f.", "%2e."] {
      new_volume(barcode, north, [emma])
      expect admin().get("/volumes/{barcode.percent_encode()}").text_at("barcode") == barcode
    }

    for barcode in [".", "..", "1/../2", ";."] {
      expect admin().post("/volumes", volume_body(barcode, north.id, [emma])).status() == 400
    }
  })
}

table Mark  | text: Str {
  digit     | "1"
  dot       | "."
  slash     | "/"
  backslash | "\\"
  percent   | "%"
  semicolon | ";"
  hex_dot   | "2e"
}

test "a barcode of punctuation is either refused or can be looked up" (barcodes: List<List<Mark>>) {
  with_server(() => {
    north = new_library("North")
    emma = new_title(north, "Emma")
    for marks in Set.of(barcodes) {
      barcode = marks.map(mark => mark.text).join("")
      status = admin().post("/volumes", volume_body(barcode, north.id, [emma])).status()
      expect status == if PathCode.of(barcode) is none { 400 } else { 201 }
      if status == 201 {
        expect admin().get("/volumes/{barcode.percent_encode()}").text_at("barcode") == barcode
      }
    }
  })
}
