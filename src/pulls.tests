import server/scenarios
import ./helpers {
  Depot, admin, column, new_cataloger, new_depot, new_holds, new_library, new_title, new_volume,
  pulls, refusal, send_loan, send_return, send_withdrawal, with_server,
}

with scenarios

test "the pulls are the titles with a reader and a copy on the shelf, oldest request first" {
  with_server(() => {
    (north, south) = (new_library("North"), new_library("South"))
    (a, b) = (new_title(north, "A"), new_title(north, "B"))
    (unwanted, missing) = (new_title(north, "C"), new_title(north, "D"))
    for (barcode, title) in [("v1", a), ("v2", b), ("v3", b), ("v4", unwanted)] {
      new_volume(barcode, north, [title])
    }

    _ = send_withdrawal(north, "v2")
    _ = admin().put("/volumes/v3/tray", `{"tray":"T3"}`)
    for title in [missing, b, a] { new_holds(south, title, ["ann", "bo"]) }
    expect north.desk.get("/pulls").status() == 403
    expect new_cataloger().get("/pulls").json_at("items.0")
      == `{"title_id":2,"name":"B","hold_id":3,"library_id":2,"barcode":"v3","tray":"T3"}`
    expect pulls() == ["B v3", "A v1"]

    _ = send_loan(b, "v3")
    expect pulls() == ["A v1"]
    _ = send_return("v3")
    expect column(admin().get("/pulls"), "items", "hold_id") == ["4", "5"]
  })
}

test "a pull names the copy with the fewest works, and then the first barcode in ASCII order" {
  with_server(() => {
    north = new_library("North")
    (a, b, c) = (new_title(north, "A"), new_title(north, "B"), new_title(north, "C"))
    new_volume("1", north, [a, b, c])
    new_volume("2", north, [a, b])
    for barcode in ["a", "_", "Z9", "Z10"] { new_volume(barcode, north, [a]) }

    for barcode in ["Z10", "Z9", "_", "a", "2", "1"] {
      new_holds(north, a, ["ann"])
      expect pulls() == ["A {barcode}"]
      expect send_loan(a, barcode).status() == 201
    }
  })
}

test "a copy with no other work is chosen, however many bound or absent ones come before it" {
  ahead = each(7, 8, 9)
  with_server(() => {
    north = new_library("North")
    (a, b) = (new_title(north, "A"), new_title(north, "B"))
    for n in 0..ahead { new_volume("bound-{n}", north, [a, b]) }
    for barcode in ["a", "b", "y", "z"] { new_volume(barcode, north, [a]) }
    new_holds(north, a, ["ann", "bo"])
    expect send_withdrawal(north, "a").status() == 200 and send_loan(a, "b").status() == 201
    expect pulls() == ["A y"]
  })
}

test "of many copies that are all bound, the one with the fewest works is chosen" {
  with_server(() => {
    Depot { north, a, b, c, .. } = new_depot()
    for n in 1..=9 { new_volume("V{n}", north, [a, b, c]) }
    new_volume("W1", north, [a, b])
    new_holds(north, a, ["ann"])
    expect pulls() == ["A W1"]
    expect send_withdrawal(north, "W1").status() == 200
    expect pulls() == ["A V1"]
  })
}

test "a pull passes over a copy that an earlier reader needs, and may list a volume twice" {
  with_server(() => {
    (north, south) = (new_library("North"), new_library("South"))
    (a, b) = (new_title(north, "A"), new_title(north, "B"))
    new_volume("small", north, [a, b])
    new_holds(south, b, ["ann"])
    new_holds(north, a, ["ann"])
    expect pulls() == ["B small"]

    new_volume("large", north, [a, new_title(north, "C"), new_title(north, "D")])
    expect pulls() == ["B small", "A large"]

    new_volume("spare", north, [b, new_title(north, "E")])
    expect pulls() == ["B small", "A small"]
  })
}

test "a reader's own earlier hold keeps no title off the pulls, but one just behind it does" {
  (rival, is_rival_earlier) = (each("al", "zed"), each(false, true))
  with_server(() => {
    north = new_library("North")
    (a, b) = (new_title(north, "A"), new_title(north, "B"))
    new_volume("v1", north, [a, b])
    new_holds(north, b, ["bo"])
    if is_rival_earlier {
      new_holds(north, b, [rival])
      new_holds(north, a, ["bo"])
      expect pulls() == ["B v1"]
      expect refusal(send_loan(a, "v1")) == "409 earlier_reader"
    } else {
      new_holds(north, a, ["bo"])
      new_holds(north, b, [rival])
      expect pulls() == ["B v1", "A v1"]
      expect send_loan(a, "v1").status() == 201
    }
  })
}

test "each page of pulls is full, and takes account of the readers on earlier pages" {
  with_server(() => {
    north = new_library("North")
    works = ["A", "B", "C", "D", "E", "F"].map(name => new_title(north, name))
    new_volume("v1", north, [works[0], works[3]])
    for at in [2, 4, 5] { new_volume("v{at}", north, [works[at]]) }
    for work in works { new_holds(north, work, ["reader-{work}"]) }

    first = admin().get("/pulls?limit=2")
    expect column(first, "items", "name") == ["A", "C"]
    last = admin().get("/pulls?limit=2&after={first.text_at("next")}")
    expect column(last, "items", "name") == ["E", "F"] and not last.body.contains("next")
  })
}
