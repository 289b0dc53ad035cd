// The database's own rules, tried with statements that no route sends.
import sql
import server/scenarios
import server/test_db
import ./helpers { new_holds, new_library, new_title, new_volume, send_merge, with_server }

with scenarios

// Returns why the database refused the statement, or none if it ran.
fn refusal_of(statement: Sql) -> Text? {
  with db.Pool = db.new_pool(), db.Db = test_db.of_scene() {
    db.transaction(tx => tx.execute(db.unchecked(statement))) catch e { return "{e}" }
  }

  none
}

test "the database refuses a write that breaks a rule" {
  with_server(() => {
    (north, _) = (new_library("North"), new_library("South"))
    (a, b, merged) = (new_title(north, "A"), new_title(north, "B"), new_title(north, "C"))
    new_volume("bound", north, [a, b])
    new_volume("spare", north, [a])
    new_holds(north, a, ["ann"])
    new_holds(north, b, ["ann"])
    _ = send_merge(a, merged)

    writes: List<(Sql, Str)> = [
      ("update volume set owner_id = 2", "owner_never_changes"),
      ("update volume set withdrawn_at = now() where barcode = 'bound'", "last_copy_stays"),
      ("delete from volume_title where barcode = 'spare'", "volume_holds_a_work"),
      ("update hold set id = 0 where id = 2", "hold_keeps_its_place"),
      ("update hold set title_id = 1", "it already exists"),  // The key one_place_in_line.
      ("update hold set title_id = 3 where id = 2", "merged_title_is_empty"),
      ("insert into volume_title values ('spare', 3, 1)", "merged_title_is_empty"),
      ("update title set merged_into = 1 where id = 2", "merged_title_is_empty"),
      ("update title set merged_into = 3 where id = 3", "merged_title_is_empty"),
    ]
    for (statement, rule) in writes { expect (refusal_of(statement) else "it ran").contains(rule) }

    expect refusal_of("update volume set withdrawn_at = now() where barcode = 'spare'") is none
  })
}
