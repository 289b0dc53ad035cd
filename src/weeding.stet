// Which volumes of a list a library may withdraw. Nothing here touches the database.
//
// Two copies of a work are each other's spare, so the volumes can't be judged one by one on the
// shelves as they stand. They take turns, and one that has gone is no spare for those after it.
import sql { Row }
import ./access { Barcode, LibraryId, TitleId }
import ./retention { Refusal }

// A volume with no works would seem to be the last copy of nothing, and so free to go.
pub type TitleIds = List<TitleId> where not it.is_empty()

pub data Listed is Row {
  barcode: Barcode,
  owner_id: LibraryId,
  is_withdrawn: Bool,
  is_on_loan: Bool,
  title_ids: TitleIds,
}

fn Listed.is_shelved(self) -> Bool { not @is_withdrawn and not @is_on_loan }

pub data Batch {
  volumes: List<Listed>,  // Each once, in the order sent.
  spared: Set<TitleId>,   // Their works that have a copy on the shelf which isn't in the list.
}

// A volume goes if there's no reason against it.
pub data Ruling { barcode: Barcode, reason: Refusal?, last_copy_of: List<TitleId> }

// Returns a ruling for each volume, in their order.
pub fn Batch.decide(self, library_id: LibraryId) -> List<Ruling> {
  last_turns = @last_turns()
  var safe = copy @spared  // The works with a copy that's known to stay on the shelf.
  var rulings = List<Ruling>()
  for turn, volume in @volumes {
    last_copy_of = volume.title_ids.filter(id => {
      not safe.has(id) and not (last_turns.get(id) is some(last) and last > turn)
    })

    is_owner = volume.owner_id == library_id
    reason = retention.first_refusal(is_owner, volume.is_withdrawn, volume.is_on_loan, last_copy_of)
    if reason is not none and volume.is_shelved() { safe.extend(volume.title_ids) }
    rulings.push(Ruling { barcode: volume.barcode, reason, last_copy_of })
  }

  rulings
}

// For each work, the position of the last volume in the list that has it on the shelf.
fn Batch.last_turns(self) -> Map<TitleId, Int> {
  var turns = Map<TitleId, Int>()
  for turn, volume in @volumes {
    if not volume.is_shelved() { continue }
    for id in volume.title_ids { turns[id] = turn }
  }

  turns
}
