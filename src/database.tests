// The database's own rules, tried with statements that no route sends.
import random
import sql
import tasks
import server/scenarios
import server/test_db
import ./helpers {
  copies_of, new_holds, new_library, new_title, new_volume, readers_of, send_loan, send_merge,
  send_return, send_withdrawal, with_server,
}

with scenarios

// Runs the statements as one transaction. Returns why the database refused it, or "it ran".
fn outcome_of(statements: [Sql]) -> Text {
  with db.Pool = db.new_pool(), db.Db = test_db.of_scene() {
    db.transaction(tx => {
      for statement in statements { tx.execute(db.unchecked(statement)) }
    }) catch e {
      return "{e}"
    }
  }

  "it ran"
}

test "the database refuses a write that breaks a rule" {
  with_server(() => {
    (north, _) = (new_library("North"), new_library("South"))
    (a, b, merged) = (new_title(north, "A"), new_title(north, "B"), new_title(north, "C"))
    new_volume("bound", north, [a, b])
    new_volume("spare", north, [a])
    new_holds(north, a, ["ann"])
    new_holds(north, b, ["ann"])
    _ = send_merge(a, merged)

    writes: List<(Sql, Str)> = [
      ("update volume set owner_id = 2", "owner_never_changes"),
      ("update volume set withdrawn_at = now() where barcode = 'bound'", "last_copy_stays"),
      ("delete from volume_title where barcode = 'spare'", "volume_holds_a_work"),
      ("update hold set id = 0 where id = 2", "hold_keeps_its_place"),
      ("update hold set title_id = 1", "it already exists"),  // The key one_place_in_line.
      ("update hold set title_id = 3 where id = 2", "merged_title_is_empty"),
      ("insert into volume_title values ('spare', 3, 1)", "merged_title_is_empty"),
      ("update title set merged_into = 1 where id = 2", "merged_title_is_empty"),
      ("update title set merged_into = 3 where id = 3", "merged_title_is_empty"),
    ]
    for (statement, rule) in writes { expect outcome_of([statement]).contains(rule) }

    expect outcome_of(["update volume set withdrawn_at = now() where barcode = 'spare'"])
      == "it ran"
  })
}

test "a withdrawn volume can't be put back or moved, and is no spare for the last copy" {
  with_server(() => {
    north = new_library("North")
    (a, b, c) = (new_title(north, "A"), new_title(north, "B"), new_title(north, "C"))
    new_volume("bound", north, [a, b, c])
    new_volume("spare", north, [a, b])
    new_volume("gone", north, [c])
    expect outcome_of(["update volume set withdrawn_at = now() where barcode <> 'spare'"])
      .contains("last_copy_stays")
    expect send_withdrawal(north, "gone").status() == 200

    writes: List<(Sql, Str)> = [
      ("update volume set withdrawn_at = null", "withdrawal_is_final"),
      ("update volume set withdrawn_at = withdrawn_at + interval '1 day'", "withdrawal_is_final"),
      ("update volume set tray = 'T2' where barcode = 'gone'", "withdrawal_is_final"),
      ("update volume set withdrawn_at = now() where barcode = 'bound'", "last_copy_stays"),
    ]
    for (statement, rule) in writes { expect outcome_of([statement]).contains(rule) }
  })
}

test "one statement can't withdraw every copy, even if the rules are checked before the commit" {
  with_server(() => {
    north = new_library("North")
    a = new_title(north, "A")
    for barcode in ["v1", "v2"] { new_volume(barcode, north, [a]) }
    expect outcome_of(["update volume set withdrawn_at = now()", "set constraints all immediate"])
      .contains("last_copy_stays")
  })
}

// Most copies leave in the end, so the spares come to be found behind many that are off the shelf.
test "the database refuses withdrawals exactly when they leave a work with no copy on the shelf" {
  set_time_limit(5m)
  var rng = random.new(each(0..6))
  works = List.filled_by(20, _ => List.filled_by(1 + rng.below(3), _ => 1 + rng.below(3)))
  picks = List.filled_by(40, _ => List.filled_by(1 + rng.below(4), _ => rng.below(20)))
  with_server(() => {
    north = new_library("North")
    for name in ["A", "B", "C"] { _ = new_title(north, name) }
    for at, titles in works { new_volume("{at}", north, titles) }

    var shelf = Set.of(List.filled_by(20, at => at))
    for at in [0, 10, 19] {
      new_holds(north, works[at][0], ["ann"])
      expect send_loan(works[at][0], "{at}").status() == 201
      shelf.swap_remove(at)
    }

    for pick in picks {
      leaving = pick.filter(at => shelf.has(at))
      staying = shelf.difference(Set.of(leaving))
      is_safe = leaving.all(at => works[at].all(id => staying.any(other => works[other].has(id))))

      // They go in two statements, which are judged together at the commit.
      half = leaving.size / 2
      outcome = outcome_of([withdrawal_of(leaving[..half]), withdrawal_of(leaving[half..])])
      expect if is_safe { outcome == "it ran" } else { outcome.contains("last_copy_stays") }
      if is_safe { shelf = staying }
    }
  })
}

fn withdrawal_of(numbers: [Int]) -> Sql {
  "update volume set withdrawn_at = now() where barcode::int = any({numbers})"
}

test "two programs can't each withdraw the other's spare, even at read committed" {
  with_server(() => {
    north = new_library("North")
    a = new_title(north, "A")
    for barcode in ["0", "1"] { new_volume(barcode, north, [a]) }

    with db.Pool = db.new_pool(), db.Db = test_db.of_scene() {
      _ = simulate(only: [], () => tasks.map_index(2, at => {
        db.read_committed(tx => {
          _ = tx.execute_and_count(db.unchecked(withdrawal_of([at])))
        }) catch _ {}
      }))
    }

    expect copies_of(a).size == 1
  })
}

test "a volume can't be replaced by one with its barcode and another owner" {
  with_server(() => {
    (north, _) = (new_library("North"), new_library("South"))
    new_volume("v1", north, [new_title(north, "A")])

    // db_rules refuses to truncate a table that has a rule, and doesn't say which.
    expect outcome_of(["truncate volume cascade"]) == "it failed"

    removals: List<(Sql, Str)> = [
      ("delete from volume", "volume_stays_on_record"),
      ("update volume set barcode = 'v2'", "barcode_never_changes"),
    ]
    for (removal, rule) in removals {
      outcome = outcome_of([
        "delete from volume_title",
        removal,
        "insert into volume (barcode, owner_id, tray) values ('v1', 2, 'T1')",
        "insert into volume_title select barcode, 1, 0 from volume",
      ])
      expect outcome.contains(rule)
    }
  })
}

test "a reader only leaves a line once their own library has ended their hold" {
  with_server(() => {
    (north, south) = (new_library("North"), new_library("South"))
    a = new_title(north, "A")
    new_holds(north, a, ["ann"])
    new_holds(south, a, ["bo"])

    as_north: Sql = "update hold set ended_by = 1"
    end_ann: Sql = "delete from hold where reader = 'ann'"
    expect outcome_of([end_ann]).contains("reader_stays_in_line")
    expect outcome_of([as_north, "delete from hold"]).contains("reader_stays_in_line")
    expect outcome_of([as_north, end_ann]) == "it ran"
    expect readers_of(a) == ["bo"]
  })
}

// Merges title 2 into title 1, with `drop` as its way to drop holds.
fn outcome_of_merge(drop: Sql) -> Text {
  outcome_of([
    drop,
    "update hold set title_id = 1 where title_id = 2",
    "update title set merged_into = 1 where id = 2",
  ])
}

test "a merge may only drop a hold whose reader keeps an earlier place in that line" {
  with_server(() => {
    (north, south) = (new_library("North"), new_library("South"))
    (a, b, other) = (new_title(north, "A"), new_title(north, "B"), new_title(north, "C"))
    new_holds(north, other, ["cy"])     // Hold 1
    new_holds(north, b, ["ann"])        // 2
    new_holds(north, a, ["bo", "ann"])  // 3 and 4
    new_holds(north, b, ["bo", "cy"])   // 5 and 6
    new_holds(south, b, ["ann"])        // 7

    wrong_drops: List<Sql> = [
      "delete from hold where id in (2, 5)",     // An earlier place, in the duplicate's line
      "delete from hold where id in (3, 4)",     // An earlier place, in the survivor's
      "delete from hold where id in (2, 4, 5)",  // Both of a reader's places
      "delete from hold where id in (4, 5, 6)",  // A reader who waits for another title too
      "delete from hold where id in (4, 5, 7)",  // Another library's reader of the same code
    ]
    for drop in wrong_drops {
      expect outcome_of_merge(drop).contains("reader_stays_in_line")
    }

    expect outcome_of_merge("delete from hold where id in (4, 5)") == "it ran"
    expect readers_of(a) == ["ann", "bo", "cy", "ann"]
  })
}

test "a volume is out to one reader at most, is never withdrawn then, and is no spare" {
  with_server(() => {
    north = new_library("North")
    a = new_title(north, "A")
    for barcode in ["out", "gone", "last"] { new_volume(barcode, north, [a]) }
    new_holds(north, a, ["ann"])
    _ = send_withdrawal(north, "gone")
    _ = send_loan(a, "out")

    failed_check = "a value is invalid"  // The only one on a volume is withdrawn_volume_is_not_out.
    second_loan: Sql = """
      insert into loan (barcode, title_id, library_id, reader, due_at)
      select 'out', 1, 1, 'bo', due_at from loan
      """
    writes: List<(Sql, Str)> = [
      (second_loan, "it already exists"),  // The key one_loan_at_a_time.
      ("update loan set barcode = 'gone'", "due_date_matches_loan"),
      ("update loan set returned_at = now()", "due_date_matches_loan"),
      ("update volume set due_at = null", "due_date_matches_loan"),
      ("update volume set due_at = now() where barcode = 'gone'", failed_check),
      ("update volume set withdrawn_at = now() where barcode = 'out'", failed_check),
      ("update volume set withdrawn_at = now() where barcode = 'last'", "last_copy_stays"),
    ]
    for (statement, rule) in writes { expect outcome_of([statement]).contains(rule) }

    expect outcome_of(["update loan set returned_at = now()", second_loan]) == "it ran"
  })
}

test "a hold may only be served by a loan to its own reader that's still open" {
  with_server(() => {
    (north, south) = (new_library("North"), new_library("South"))
    a = new_title(north, "A")
    for barcode in ["returned", "out"] {
      new_volume(barcode, north, [a])
      new_holds(north, a, ["ann"])
      _ = send_loan(a, barcode)
    }

    _ = send_return("returned")
    new_holds(north, a, ["ann", "bo"])  // Holds 3 and 4
    new_holds(south, a, ["ann"])        // 5

    expect outcome_of(["delete from hold where id = 3"]).contains("reader_stays_in_line")
    for (hold_id, loan_id) in [(3, 1), (4, 2), (5, 2)] {
      expect outcome_of_serving(hold_id, loan_id).contains("reader_stays_in_line")
    }

    expect outcome_of_serving(3, 2) == "it ran"
  })
}

fn outcome_of_serving(hold_id: Int, loan_id: Int) -> Text {
  outcome_of([
    "update hold set served_by = {loan_id} where id = {hold_id}",
    "delete from hold where id = {hold_id}",
  ])
}
