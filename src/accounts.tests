import tasks
import server/scenarios { fill_in_path, served_routes, start, wait }
import ./helpers { new_cataloger, new_library, admin, refusal, with_server, with_token }

with scenarios

test "only an admin manages accounts" {
  with_server(() => {
    for client in [new_library("North").desk, new_cataloger()] {
      expect client.post("/accounts", `{"name":"Eve","role":"admin"}`).status() == 403
      expect client.get("/accounts").status() == 403
      expect client.post("/accounts/1/token", "").status() == 403
      expect client.delete("/accounts/2/token").status() == 403
    }

    expect admin().get("/accounts").json_at("items.1")
      == `{"id":2,"name":"North","role":"librarian","library_id":1}`
  })
}

test "a token works until it's replaced or revoked" {
  with_server(() => {
    first = new_cataloger()
    expect first.get("/libraries").status() == 200

    second = with_token("second", admin().post("/accounts/2/token", "").text_at("token"))
    expect first.get("/libraries").status() == 401
    expect second.get("/libraries").status() == 200

    expect admin().delete("/accounts/2/token").status() == 204
    expect second.get("/libraries").status() == 401
    expect admin().post("/accounts/3/token", "").status() == 404
  })
}

test "a repeated request for a token gets a new one, which replaces the first" {
  with_server(() => {
    _ = new_cataloger()
    keyed = admin().with_header("idempotency-key", "k")
    first = keyed.post("/accounts/2/token", "").text_at("token")
    second = keyed.post("/accounts/2/token", "").text_at("token")
    expect first != second
    expect with_token("first", first).get("/libraries").status() == 401
    expect with_token("second", second).get("/libraries").status() == 200
  })
}

// Gives the account a token, and calls `end_token` while a request with it is sending its body.
fn status_if_cut_off(account_id: Int, method: Str, path: Str, end_token: concurrent fn()) -> Int {
  token = admin().post("/accounts/{account_id}/token", "").text_at("token")
  client = with_token("leaver", token).with_slow_body(400ms)
  (reply, _) = tasks.all(
    () => client.call(method, path, `{    }`),
    () => {
      wait(100ms)
      end_token()
    },
  )

  reply.status()
}

test "a revoked admin gets no new token by a request that they had already begun" {
  with_server(() => {
    _ = admin().post("/accounts", `{"name":"Eve","role":"admin"}`)
    status = status_if_cut_off(2, "POST", "/accounts/2/token", () => {
      expect admin().delete("/accounts/2/token").status() == 204
    })

    expect status == 401
  })
}

// This tries every route that writes, including any that are added later.
test "no write goes ahead on a token that was revoked or replaced after its request began" {
  set_time_limit(2m)
  ending = each("DELETE", "POST")
  with_server(() => {
    _ = new_library("North")
    _ = admin().post("/accounts", `{"name":"Eve","role":"admin"}`)
    writes = served_routes().filter(((method, _)) => method != "GET")
    expect not writes.is_empty()

    for (method, pattern) in writes {
      statuses = [2, 3].map(id => {
        status_if_cut_off(id, method, fill_in_path(pattern, ["9"])[0], () => {
          expect admin().call(ending, "/accounts/{id}/token", "").status() < 300
        })
      })

      // A route is for the librarian, the admin or both. The other is refused before the body.
      expect statuses.has(401) and statuses.all(status => status is 401 | 403)
    }
  })
}

test "a librarian has a library, and nobody else does" {
  with_server(() => {
    _ = new_library("North")
    expect admin().post("/accounts", `{"name":"A","role":"librarian"}`).status() == 400
    expect admin().post("/accounts", `{"name":"A","role":"admin","library_id":1}`).status() == 400
    expect refusal(admin().post("/accounts", `{"name":"A","role":"librarian","library_id":2}`))
      == "422 unknown_library"
  })
}

test "ADMIN_TOKEN is only revoked by changing that setting" {
  with_server(() => {
    expect admin().post("/accounts/1/token", "").status() == 201
    expect admin().delete("/accounts/1/token").status() == 204
    expect admin().get("/accounts").status() == 200

    start(["ADMIN_TOKEN=another-token-for-the-admin"])
    expect admin().get("/accounts").status() == 401
    expect with_token("new", "another-token-for-the-admin").get("/accounts").status() == 200
  })
}
