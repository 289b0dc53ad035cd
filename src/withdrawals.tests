import tasks
import server/scenarios
import server/test_db
import ./helpers {
  admin, copies_of, new_holds, new_library, new_title, new_volume, refusal, send_contents,
  send_loan, send_merge, send_relink, send_return, send_withdrawal, volume_body, volume_row,
  with_server, works_in,
}

with scenarios

test "an owner withdraws a spare copy, but not the last one" {
  with_server(() => {
    (north, south) = (new_library("North"), new_library("South"))
    emma = new_title(north, "Emma")
    new_volume("v1", north, [emma])
    new_volume("v2", south, [emma])

    expect south.desk.get("/volumes/v1/withdrawal").text_at("reason") == "not_owner"
    expect refusal(send_withdrawal(south, "v1")) == "403 not_owner"
    expect admin().post("/volumes/v1/withdrawal", "").status() == 403

    for client in [north.desk, admin()] {
      expect client.get("/volumes/v1/withdrawal").body == `{"is_allowed":true,"last_copy_of":[]}`
    }

    expect send_withdrawal(north, "v1").text_at("withdrawn_at").starts_with("2027-03-01T09:")
    expect copies_of(emma) == ["v2"]

    expect south.desk.get("/volumes/v2/withdrawal").body
      == `{"is_allowed":false,"reason":"last_copy","last_copy_of":[1]}`
    expect refusal(send_withdrawal(south, "v2")) == "409 last_copy"
    expect send_withdrawal(south, "v3").status() == 404
  })
}

test "a bound volume stays until each of its works has another copy, as a merge may give it" {
  with_server(() => {
    (north, south) = (new_library("North"), new_library("South"))
    (emma, kim, other_kim) =
      (new_title(north, "Emma"), new_title(north, "Kim"), new_title(south, "Kim"))
    new_volume("bound", north, [emma, kim])
    new_volume("v1", south, [emma])
    new_volume("v2", south, [other_kim])
    expect north.desk.get("/volumes/bound/withdrawal").json_at("last_copy_of") == "[{kim}]"
    expect refusal(send_withdrawal(north, "bound")) == "409 last_copy"

    _ = send_merge(other_kim, kim)
    expect refusal(send_withdrawal(south, "bound")) == "403 not_owner"
    expect send_withdrawal(north, "bound").status() == 200
  })
}

test "any one work without a spare keeps a bound volume, wherever it's bound" {
  with_server(() => {
    north = new_library("North")
    works = ["A", "B", "C", "D", "E"].map(name => new_title(north, name))
    for barcode in ["bound", "gone1", "gone2", "spare"] { new_volume(barcode, north, works) }
    for barcode in ["gone1", "gone2"] { expect send_withdrawal(north, barcode).status() == 200 }

    for rare in works {
      _ = send_contents("spare", works.filter(work => work != rare))
      expect north.desk.get("/volumes/bound/withdrawal").json_at("last_copy_of") == "[{rare}]"
      expect refusal(send_withdrawal(north, "bound")) == "409 last_copy"
    }

    _ = send_contents("spare", works)
    expect send_withdrawal(north, "bound").status() == 200
  })
}

// The database has no such volume, so only a slip in the query could lead here.
test "a volume whose works can't be found is an error, and isn't free to go" {
  with_server(() => {
    volume = volume_row("v1")
    with db.Pool = db.new_pool(), db.Db = test_db.of_scene() {
      expect db.snapshot(tx => load_candidate(edit tx, volume)) fails error.Error {
        status: 500,
        cause: :other,
        ..,
      }
    }
  })
}

test "a volume that was linked to both merged titles is still the only copy" {
  with_server(() => {
    north = new_library("North")
    (a, b) = (new_title(north, "A"), new_title(north, "B"))
    new_volume("v1", north, [a, b])
    _ = send_merge(a, b)
    expect refusal(send_withdrawal(north, "v1")) == "409 last_copy"
  })
}

test "a withdrawn volume stays on record, and is no longer a copy" {
  with_server(() => {
    north = new_library("North")
    (emma, kim) = (new_title(north, "Emma"), new_title(north, "Kim"))
    for barcode in ["v1", "v2"] { new_volume(barcode, north, [emma]) }
    _ = send_withdrawal(north, "v1")

    changes = [
      send_withdrawal(north, "v1"),
      send_relink("v1", emma, kim),
      send_contents("v1", [kim]),
      admin().put("/volumes/v1/tray", `{"tray":"T2"}`),
    ]
    for reply in changes { expect refusal(reply) == "409 already_withdrawn" }
    expect refusal(admin().post("/volumes", volume_body("v1", 1, [kim]))) == "409 barcode_taken"
    expect send_relink("v2", emma, kim).json_at("left_without_copies") == "[{emma}]"

    expect send_merge(kim, emma).status() == 200
    expect works_in("v1") == ["Kim"] and copies_of(kim) == ["v2"]
  })
}

test "when two libraries withdraw the last two copies at once, one copy stays" {
  with_server(() => {
    owners = [new_library("North"), new_library("South")]
    emma = new_title(owners[0], "Emma")
    for i, owner in owners { new_volume("v{i}", owner, [emma]) }

    replies = simulate(only: [], () => tasks.map_index(2, i => send_withdrawal(owners[i], "v{i}")))
    expect replies.filter(reply => reply.status() != 200).map(refusal) == ["409 last_copy"]
    expect copies_of(emma).size == 1
  })
}

test "a withdrawal and a relink of the other copy can't each miss the other" {
  with_server(() => {
    north = new_library("North")
    (emma, kim) = (new_title(north, "Emma"), new_title(north, "Kim"))
    for barcode in ["v1", "v2"] { new_volume(barcode, north, [emma]) }

    (withdrawal, relink) = simulate(only: [], () => {
      tasks.all(() => send_withdrawal(north, "v1"), () => send_relink("v2", emma, kim))
    })

    if withdrawal.status() == 200 {
      expect relink.json_at("left_without_copies") == "[{emma}]"
    } else {
      expect refusal(withdrawal) == "409 last_copy" and copies_of(emma) == ["v1"]
    }
  })
}

test "a volume that's out can't be withdrawn, and is no spare until it's back" {
  with_server(() => {
    (north, south) = (new_library("North"), new_library("South"))
    emma = new_title(north, "Emma")
    for barcode in ["v1", "v2"] { new_volume(barcode, north, [emma]) }
    new_holds(south, emma, ["ann", "bo"])
    _ = send_loan(emma, "v1")

    expect refusal(send_withdrawal(south, "v1")) == "403 not_owner"
    expect refusal(send_withdrawal(north, "v1")) == "409 on_loan"
    expect north.desk.get("/volumes/v1/withdrawal").body
      == `{"is_allowed":false,"reason":"on_loan","last_copy_of":[]}`
    expect refusal(send_withdrawal(north, "v2")) == "409 last_copy"

    _ = send_loan(emma, "v2")
    expect north.desk.get("/volumes/v1/withdrawal").body
      == `{"is_allowed":false,"reason":"on_loan","last_copy_of":[1]}`

    _ = send_return("v1")
    expect refusal(send_withdrawal(north, "v1")) == "409 last_copy"
    _ = send_return("v2")
    expect send_withdrawal(north, "v1").status() == 200
    expect refusal(send_return("v1")) == "409 not_on_loan"
  })
}
