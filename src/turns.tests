// Waiting for the depot doesn't cost a reader their turn.
import sql
import tasks
import server/db
import server/scenarios { wait }
import server/test_db
import ./helpers { new_library, new_title, readers_of, send_hold, with_server }

with scenarios

// Has another program take a lock, and keep it for a while.
fn keep_locked(lock: Sql, time: Duration) {
  var database = test_db.of_scene()
  database.idle_transaction_timeout = none
  with db.Pool = db.new_pool(), db.Db = database {
    db.transaction_no_retry(tx => {
      _ = tx.execute_and_count(db.unchecked(lock))
      wait(time)
    })
  }
}

test "a hold that has to wait stays ahead of one that came a second later" {
  with_server(() => {
    (north, south) = (new_library("North"), new_library("South"))
    emma = new_title(north, "Emma")
    (_, first, second) = tasks.all(
      () => keep_locked("select id from library where id = {south.id} for update", 5s),
      () => {
        wait(1s)
        send_hold(south, emma, "ann")
      },
      () => {
        wait(2s)
        send_hold(north, emma, "bo")
      },
    )
    expect (first.int_at("place"), second.int_at("place")) == (1, 2)
    expect readers_of(emma) == ["ann", "bo"]
  })
}
