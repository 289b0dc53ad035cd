import server/scenarios { anonymous }
import ./helpers { admin, refusal, with_server }

with scenarios

test "the admin adds a library, under a name of its own" {
  with_server(() => {
    expect anonymous().post("/libraries", `{"name":"North"}`).status() == 401
    expect admin().post("/libraries", `{"name":"North"}`).body == `{"id":1,"name":"North"}`
    expect refusal(admin().post("/libraries", `{"name":"North"}`)) == "409 name_taken"
    expect admin().post("/libraries", `{"name":" "}`).status() == 400
  })
}
