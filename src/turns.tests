// Waiting for the depot doesn't cost a reader their turn.
import random
import tasks
import server/scenarios { TestClient, set_peer, wait }
import ./helpers {
  Branch, admin, keep_locked, new_library, new_title, readers_of, send_hold, send_merge,
  with_server, with_token,
}

with scenarios

test "a hold that has to wait stays ahead of one that came a second later" {
  with_server(() => {
    (north, south) = (new_library("North"), new_library("South"))
    emma = new_title(north, "Emma")
    (_, first, second) = tasks.all(
      () => keep_locked("select id from library where id = {south.id} for update", 5s),
      () => {
        wait(1s)
        send_hold(south, emma, "ann")
      },
      () => {
        wait(2s)
        send_hold(north, emma, "bo")
      },
    )
    expect (first.int_at("place"), second.int_at("place")) == (1, 2)
    expect readers_of(emma) == ["ann", "bo"]
  })
}

// Each keeps some holds waiting, at a different step, and lets others through.
type Delay = library_row | title_row | all_holds | sign_ins | slow_database

fn hold_up(delay: Delay, time: Duration) {
  match delay {
    :library_row => keep_locked("select id from library where id = 1 for update", time)
    :title_row => keep_locked("select id from title where id = 1 for update", time)
    :all_holds => keep_locked("lock table hold in share mode", time)
    :sign_ins => keep_locked("lock table account", time)
    :slow_database => {
      set_peer("sql", :slow(2s))
      wait(time)
      set_peer("sql", :ok)
    }
  }
}

test "whatever holds wait for, they stand in the order sent in any line that they come to share" {
  set_time_limit(5m)
  delay = each(Delay.all)
  var rng = random.new(each(0..2))
  asked = List.filled_by(5, _ => (rng.below(2), 1 + rng.below(2)))
  with_server(() => {
    libraries = [new_library("North"), new_library("South")]
    (a, b) = (new_title(libraries[0], "A"), new_title(libraries[0], "B"))

    (_, replies) = simulate(
      only: [],
      () => tasks.all(
        () => hold_up(delay, 4500ms),
        () => tasks.map_index(asked.size, n => {
          wait(200ms + 1s * n)
          send_hold(libraries[asked[n].0], asked[n].1, "r{n}")
        }),
      ),
    )

    // Each keeps the place that it was told, so none went ahead of one that had been answered.
    for n, reply in replies {
      expect reply.status() == 201
      expect readers_of(asked[n].1)[reply.int_at("place") - 1] == "r{n}"
    }

    expect send_merge(a, b).status() == 200
    expect readers_of(a) == ["r0", "r1", "r2", "r3", "r4"]
  })
}

fn time_to_hold(library: Branch, title_id: Int, reader: Str) -> Duration {
  started = Clock.monotonic()
  expect send_hold(library, title_id, reader).status() == 201
  Clock.monotonic() - started
}

test "a hold that's still being sent keeps nobody waiting, and goes behind those that have arrived" {
  with_server(() => {
    north = new_library("North")
    emma = new_title(north, "Emma")
    slow = Branch { ..north, desk: north.desk.with_slow_body(10s) }
    _ = tasks.all(
      () => expect send_hold(slow, emma, "ann").status() == 201,
      () => {
        wait(2s)
        expect time_to_hold(north, emma, "bo") < 200ms
      },
    )
    expect readers_of(emma) == ["bo", "ann"]
  })
}

test "a hold that's refused keeps nobody waiting" {
  with_server(() => {
    north = new_library("North")
    emma = new_title(north, "Emma")
    body: Text = `{"reader":"ann"}`
    refused: List<(TestClient, Str, Text, Int)> = [
      (with_token("stranger", "no-account-has-this-token"), "/titles/1/holds", body, 401),
      (admin(), "/titles/1/holds", body, 403),
      (north.desk, "/titles/9/holds", body, 404),
      (north.desk, "/titles/x/holds", body, 404),
      (north.desk, "/holds", body, 404),
      (north.desk, "/titles/1/holds?x", body, 400),
      (north.desk, "/titles/1/holds", " ".repeat(70_000), 413),
    ]
    for at, (client, path, sent, status) in refused {
      expect client.post(path, sent).status() == status
      wait(1s)
      expect time_to_hold(north, emma, "r{at}") < 200ms
    }

    expect north.desk.post("/titles/1/hold%73", body).status() == 201
  })
}

test "a hold that runs out of time isn't placed, and the next one then gets its turn" {
  with_server(() => {
    (north, south) = (new_library("North"), new_library("South"))
    emma = new_title(north, "Emma")
    (_, first, second) = tasks.all(
      () => keep_locked("select id from library where id = {south.id} for update", 40s),
      () => {
        wait(1s)
        send_hold(south, emma, "ann")
      },
      () => {
        wait(10s)
        send_hold(north, emma, "bo")
      },
    )
    expect (first.status(), second.status()) == (503, 201)
    expect readers_of(emma) == ["bo"]
  })
}
