import tasks
import server/scenarios { start, wait }
import ./helpers { new_cataloger, new_library, admin, refusal, with_server, with_token }

with scenarios

test "only an admin manages accounts" {
  with_server(() => {
    for client in [new_library("North").desk, new_cataloger()] {
      expect client.post("/accounts", `{"name":"Eve","role":"admin"}`).status() == 403
      expect client.get("/accounts").status() == 403
      expect client.post("/accounts/1/token", "").status() == 403
      expect client.delete("/accounts/2/token").status() == 403
    }

    expect admin().get("/accounts").json_at("items.1")
      == `{"id":2,"name":"North","role":"librarian","library_id":1}`
  })
}

test "a token works until it's replaced or revoked" {
  with_server(() => {
    first = new_cataloger()
    expect first.get("/libraries").status() == 200

    second = with_token("second", admin().post("/accounts/2/token", "").text_at("token"))
    expect first.get("/libraries").status() == 401
    expect second.get("/libraries").status() == 200

    expect admin().delete("/accounts/2/token").status() == 204
    expect second.get("/libraries").status() == 401
    expect admin().post("/accounts/3/token", "").status() == 404
  })
}

test "a revoked admin gets no new token by a request that they had already begun" {
  with_server(() => {
    _ = admin().post("/accounts", `{"name":"Eve","role":"admin"}`)
    eve = with_token("eve", admin().post("/accounts/2/token", "").text_at("token"))
    (reply, _) = tasks.all(
      () => eve.with_slow_body(400ms).post("/accounts/2/token", `{    }`),
      () => {
        wait(100ms)
        expect admin().delete("/accounts/2/token").status() == 204
      },
    )

    expect reply.status() == 401
  })
}

test "a librarian has a library, and nobody else does" {
  with_server(() => {
    _ = new_library("North")
    expect admin().post("/accounts", `{"name":"A","role":"librarian"}`).status() == 400
    expect admin().post("/accounts", `{"name":"A","role":"admin","library_id":1}`).status() == 400
    expect refusal(admin().post("/accounts", `{"name":"A","role":"librarian","library_id":2}`))
      == "422 unknown_library"
  })
}

test "ADMIN_TOKEN is only revoked by changing that setting" {
  with_server(() => {
    expect admin().post("/accounts/1/token", "").status() == 201
    expect admin().delete("/accounts/1/token").status() == 204
    expect admin().get("/accounts").status() == 200

    start(["ADMIN_TOKEN=another-token-for-the-admin"])
    expect admin().get("/accounts").status() == 401
    expect with_token("new", "another-token-for-the-admin").get("/accounts").status() == 200
  })
}
