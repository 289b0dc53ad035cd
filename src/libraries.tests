import json
import tasks
import server/scenarios { anonymous }
import ./helpers {
  admin, column, library_names, new_cataloger, new_holds, new_library, new_title, new_volume,
  readers_of, refusal, send_library, send_rename, with_server, with_upgraded_server,
}

with scenarios

test "the admin adds a library, under a name of its own" {
  with_server(() => {
    expect anonymous().post("/libraries", `{"name":"North"}`).status() == 401
    expect admin().post("/libraries", `{"name":"North"}`).body == `{"id":1,"name":"North"}`
    expect refusal(admin().post("/libraries", `{"name":"North"}`)) == "409 name_taken"
    expect admin().post("/libraries", `{"name":" "}`).status() == 400
  })
}

test "a librarian lists the libraries, but can't add one" {
  with_server(() => {
    (north, _) = (new_library("North"), new_library("South"))
    expect north.desk.get("/libraries").text_at("items.1.name") == "South"
    expect north.desk.post("/libraries", `{"name":"East"}`).status() == 403
  })
}

test "a name that only looks like another library's is refused, and others are kept as sent" {
  with_server(() => {
    expect send_library("North Hill").status() == 201
    for twin in ["north hill", "North Hill ", " North  Hill", "North\u{a0}Hill"] {
      expect refusal(send_library(twin)) == "409 name_taken"
    }

    expect send_library("École").status() == 201
    for twin in ["école", "E\u{301}cole"] { expect refusal(send_library(twin)) == "409 name_taken" }

    others: List<Text> = ["NorthHill", "Ecole", " LYCE\u{301}E\u{a0} Sud "]
    for name in others { expect send_library(name).text_at("name") == name }
    expect refusal(send_library("lycée sud")) == "409 name_taken"
    expect library_names() == ["North Hill", "École"] + others
  })
}

test "names are the same in any case, and however a letter is encoded" {
  (one, other) = each(
    ("Straße", "STRASSE"),
    ("ΟΔΟΣ", "οδος"),
    ("\u{212b}bo", "åbo"),                     // The angstrom sign
    ("Vi\u{1ec7}t", "VIE\u{302}\u{323}T"),     // Two accents, in the other order
    ("\u{d55c}", "\u{1112}\u{1161}\u{11ab}"),  // A Korean syllable, and its letters
  )
  expect key_of(one) == key_of(other)
}

test "every kind of whitespace is one space between words, and nothing at either end" {
  spaces = "\t\n\u{b}\u{c}\r \u{85}\u{a0}\u{1680}\u{2000}\u{2001}\u{2002}\u{2003}\u{2004}\u{2005}"
    + "\u{2006}\u{2007}\u{2008}\u{2009}\u{200a}\u{2028}\u{2029}\u{202f}\u{205f}\u{3000}"
  for space in spaces.chars { expect key_of("{space}a{space}b {space}c{space}") == "a b c" }
}

test "of libraries that are added at once under one name, just one is" {
  second = each("West", "west ")
  with_server(() => {
    names = ["West", second, "East"]
    replies = simulate(only: [], () => tasks.map_index(3, i => send_library(names[i])))
    expect replies.map(reply => reply.status()).sorted() == [201, 201, 409]
    expect replies.filter(reply => reply.status() == 409).map(refusal) == ["409 name_taken"]
    expect library_names().size == 2 and library_names().has("East")
  })
}

test "a renamed library keeps all that it had, and its old name is free" {
  with_server(() => {
    (north, _) = (new_library("North"), new_library("South"))
    a = new_title(north, "A")
    new_volume("N1", north, [a])
    new_holds(north, a, ["ann", "bo"])

    expect refusal(send_rename(north.id, "SOUTH")) == "409 name_taken"
    expect library_names() == ["North", "South"]
    for name in ["North", "NORTH", "Northern College"] {
      renamed = send_rename(north.id, name)
      expect renamed.status() == 200 and renamed.body == "\{\"id\":1,\"name\":\"{name}\"}"
    }

    view = north.desk.get("/titles/{a}")
    expect column(view, "copies", "owner_id") == ["1"]
    expect column(view, "copies", "owner") == ["Northern College"]
    expect column(view, "records", "library_id") == ["1"]
    expect north.desk.delete("/titles/{a}/holds/ann").status() == 204
    expect readers_of(a) == ["bo"]

    expect refusal(send_library("northern college")) == "409 name_taken"
    added = send_library("North")
    expect added.status() == 201 and added.int_at("id") == 3
    expect library_names() == ["Northern College", "South", "North"]
  })
}

test "only an admin renames a library, and only within the limits on a name" {
  with_server(() => {
    north = new_library("North")
    for client in [north.desk, new_cataloger()] {
      expect client.put("/libraries/1/name", `{"name":"East"}`).status() == 403
    }

    for name in ["East", "North"] { expect send_rename(999999, name).status() == 404 }
    for name in [" ", "é".repeat(201)] { expect send_rename(north.id, name).status() == 400 }
    expect library_names() == ["North"]
    expect send_rename(north.id, "é".repeat(200)).status() == 200
  })
}

test "of a rename and another request for its name at once, just one succeeds" {
  (name, rival_renames) = (each("West", "west"), each(false, true))
  with_server(() => {
    (north, south) = (new_library("North"), new_library("South"))
    (rival, rename) = simulate(only: [], () => {
      tasks.all(
        () => if rival_renames { send_rename(north.id, "West") } else { send_library("West") },
        () => send_rename(south.id, name),
      )
    })

    if rename.status() == 200 {
      expect refusal(rival) == "409 name_taken"
      expect library_names() == ["North", name]
    } else {
      expect refusal(rename) == "409 name_taken"
      expect rival.status() == if rival_renames { 200 } else { 201 }
      expect library_names()
        == if rival_renames { ["West", "South"] } else { ["North", "South", "West"] }
    }
  })
}

test "twins from an older build both work, a third is refused, and either can be renamed" {
  (renamed, other) = each((2, 1), (1, 2))
  with_upgraded_server(19, ["insert into library (name) values ('East'), ('east')"], () => {
    expect library_names() == ["East", "east"]
    for id in [1, 2] {
      record = json.object().put("library_id", id).put("record_number", "A").put("name", "A")
      expect admin().post("/titles", record.finish()).status() == 201
    }

    expect refusal(send_library("EAST")) == "409 name_taken"
    for name in ["EAST", "East", "east"] {
      expect refusal(send_rename(renamed, name)) == "409 name_taken"
    }

    expect send_rename(renamed, "Eastern").status() == 200
    expect refusal(send_library("EAST")) == "409 name_taken"
    expect send_rename(other, "EAST").status() == 200
  })
}
