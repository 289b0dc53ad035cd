import tasks
import server/scenarios { anonymous }
import ./helpers { admin, library_names, new_library, refusal, send_library, with_server }

with scenarios

test "the admin adds a library, under a name of its own" {
  with_server(() => {
    expect anonymous().post("/libraries", `{"name":"North"}`).status() == 401
    expect admin().post("/libraries", `{"name":"North"}`).body == `{"id":1,"name":"North"}`
    expect refusal(admin().post("/libraries", `{"name":"North"}`)) == "409 name_taken"
    expect admin().post("/libraries", `{"name":" "}`).status() == 400
  })
}

test "a librarian lists the libraries, but can't add one" {
  with_server(() => {
    (north, _) = (new_library("North"), new_library("South"))
    expect north.desk.get("/libraries").text_at("items.1.name") == "South"
    expect north.desk.post("/libraries", `{"name":"East"}`).status() == 403
  })
}

test "a name that only looks like another library's is refused, and others are kept as sent" {
  with_server(() => {
    expect send_library("North Hill").status() == 201
    for twin in ["north hill", "North Hill ", " North  Hill", "North\u{a0}Hill"] {
      expect refusal(send_library(twin)) == "409 name_taken"
    }

    expect send_library("École").status() == 201
    for twin in ["école", "E\u{301}cole"] { expect refusal(send_library(twin)) == "409 name_taken" }

    others: List<Text> = ["NorthHill", "Ecole", " LYCE\u{301}E\u{a0} Sud "]
    for name in others { expect send_library(name).text_at("name") == name }
    expect refusal(send_library("lycée sud")) == "409 name_taken"
    expect library_names() == ["North Hill", "École"] + others
  })
}

test "names are the same in any case, and however a letter is encoded" {
  (one, other) = each(
    ("Straße", "STRASSE"),
    ("ΟΔΟΣ", "οδος"),
    ("\u{212b}bo", "åbo"),                     // The angstrom sign
    ("Vi\u{1ec7}t", "VIE\u{302}\u{323}T"),     // Two accents, in the other order
    ("\u{d55c}", "\u{1112}\u{1161}\u{11ab}"),  // A Korean syllable, and its letters
  )
  expect key_of(one) == key_of(other)
}

test "every kind of whitespace is one space between words, and nothing at either end" {
  spaces = "\t\n\u{b}\u{c}\r \u{85}\u{a0}\u{1680}\u{2000}\u{2001}\u{2002}\u{2003}\u{2004}\u{2005}"
    + "\u{2006}\u{2007}\u{2008}\u{2009}\u{200a}\u{2028}\u{2029}\u{202f}\u{205f}\u{3000}"
  for space in spaces.chars { expect key_of("{space}a{space}b {space}c{space}") == "a b c" }
}

test "of libraries that are added at once under one name, just one is" {
  second = each("West", "west ")
  with_server(() => {
    names = ["West", second, "East"]
    replies = simulate(only: [], () => tasks.map_index(3, i => send_library(names[i])))
    expect replies.map(reply => reply.status()).sorted() == [201, 201, 409]
    expect replies.filter(reply => reply.status() == 409).map(refusal) == ["409 name_taken"]
    expect library_names().size == 2 and library_names().has("East")
  })
}
