import server/scenarios { anonymous }
import ./helpers { new_library, admin, refusal, with_server }

with scenarios

test "the admin adds a library, under a name of its own" {
  with_server(() => {
    expect anonymous().post("/libraries", `{"name":"North"}`).status() == 401
    expect admin().post("/libraries", `{"name":"North"}`).body == `{"id":1,"name":"North"}`
    expect refusal(admin().post("/libraries", `{"name":"North"}`)) == "409 name_taken"
    expect admin().post("/libraries", `{"name":" "}`).status() == 400
  })
}

test "a librarian lists the libraries, but can't add one" {
  with_server(() => {
    (north, _) = (new_library("North"), new_library("South"))
    expect north.desk.get("/libraries").text_at("items.1.name") == "South"
    expect north.desk.post("/libraries", `{"name":"East"}`).status() == 403
  })
}
