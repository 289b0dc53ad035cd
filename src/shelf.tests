import server/db
import server/scenarios
import server/test_db
import ./helpers {
  Depot, new_depot, new_holds, new_volume, send_loan, send_withdrawal, with_server,
}

with scenarios

// A new case has to join this match, so its test can't be forgotten.
fn send_to(whereabouts: Whereabouts, depot: Depot, barcode: Str) {
  match whereabouts {
    :on_shelf => {}
    :on_loan => {
      new_holds(depot.north, depot.a, ["ann"])
      expect send_loan(depot.a, barcode).status() == 201
    }
    :withdrawn => expect send_withdrawal(depot.north, barcode).status() == 200
  }
}

test "a statement finds a volume on the shelf exactly when its whereabouts say so" {
  whereabouts = each(Whereabouts.all)
  with_server(() => {
    depot = new_depot()
    for barcode in ["v1", "spare"] { new_volume(barcode, depot.north, [depot.a]) }
    send_to(whereabouts, depot, "v1")

    with db.Pool = db.new_pool(), db.Db = test_db.of_scene() {
      volume = db.one<Volume>("select * from {access.volumes()} where barcode = 'v1'")
      expect volume?.whereabouts() == some(whereabouts)

      shelved = db.all<Text>("select barcode from {shelved_links()} order by barcode")
      absent = db.all<Text>("select barcode from {absent_volumes()}")
      if whereabouts is :on_shelf {
        expect shelved == ["spare", "v1"] and absent.is_empty()
      } else {
        expect shelved == ["spare"] and absent == ["v1"]
      }
    }
  })
}
