// Which volumes of a list a library may withdraw. Nothing here touches the database, and
// withdrawal_lists.stet has the route.
//
// Two copies of a work are each other's spare, so the volumes can't be judged one by one on the
// shelves as they stand. They take turns, and one that has gone is no spare for those after it.
import ./access { Barcode, LibraryId, TitleId }
import ./shelf { Volume }
import ./withdrawal_rule { Candidate, Refusal }

pub data WithdrawalList {
  candidates: List<Candidate<TitleId>>,  // Each once, in the order sent.
  spared: Set<TitleId>,  // Their works that have a copy on the shelf which isn't in the list.
}

// A volume goes if there's no reason against it.
pub data Ruling { barcode: Barcode, reason: Refusal?, last_copy_of: List<TitleId> }

// Returns a ruling for each volume, in their order.
pub fn WithdrawalList.decide(self, library_id: LibraryId) -> List<Ruling> {
  claim result.size == @candidates.size
  claim every at in 0..result.size { is_explained(result[at], @candidates[at].volume, library_id) }

  // A volume is the last copy of exactly those of its works that have no spare when its turn comes.
  claim every at in 0..result.size {
    every id: TitleId {
      result[at].last_copy_of.has(id)
        == (@candidates[at].works.has(id) and not @has_spare(result, at, id))
    }
  }

  // Once the whole list has gone, each work of each volume that went can still be read.
  claim every at in 0..result.size {
    if result[at].reason is none {
      every id in @candidates[at].works { @is_kept(result, result.size, id) }
    }
  }

  last_turns = @last_turns()
  var safe = copy @spared  // The works with a copy that's known to stay on the shelf.
  var rulings = List<Ruling>()
  for turn, candidate in @candidates {
    invariant rulings.size == turn
    invariant every id: TitleId { safe.has(id) == @is_kept(rulings, turn, id) }

    // Each work of a volume that has gone is safe, or has a copy whose turn is still to come.
    invariant every at in 0..turn {
      if rulings[at].reason is none {
        every id in @candidates[at].works {
          safe.has(id) or (last_turns.get(id) is some(last) and last >= turn)
        }
      }
    }

    Candidate { volume, works } = candidate
    last_copy_of = works.filter(id => {
      not safe.has(id) and not (last_turns.get(id) is some(last) and last > turn)
    })

    reason = withdrawal_rule.first_refusal(volume, library_id, last_copy_of)
    if reason is not none and volume.whereabouts() is :on_shelf { safe.extend(works) }
    rulings.push(Ruling { barcode: volume.barcode, reason, last_copy_of })
  }

  rulings
}

// True if the ruling is for this volume, and gives the first reason that applies to it.
spec fn is_explained(ruling: Ruling, volume: Volume, library_id: LibraryId) -> Bool {
  is_own = volume.owner_id == library_id
  is_free = is_own and volume.is_shelved()
  ruling.barcode == volume.barcode and match ruling.reason {
    some(:not_owner) => not is_own
    some(:already_withdrawn) => is_own and volume.is_withdrawn()
    some(:on_loan) => is_own and not volume.is_withdrawn() and volume.is_on_loan()
    some(:last_copy) => is_free and not ruling.last_copy_of.is_empty()
    none => is_free and ruling.last_copy_of.is_empty()
  }
}

spec fn WithdrawalList.shelves(self, at: Int, id: TitleId) -> Bool {
  @candidates.get(at) is some(candidate)
    and candidate.volume.is_shelved()
    and candidate.works.has(id)
}

// True if the work has a copy on the shelf that isn't in the list, or was refused before this turn.
spec fn WithdrawalList.is_kept(self, rulings: [Ruling], turn: Int, id: TitleId) -> Bool {
  @spared.has(id) or any at in 0..turn {
    @shelves(at, id) and at < rulings.size and rulings[at].reason is not none
  }
}

spec fn WithdrawalList.has_spare(self, rulings: [Ruling], turn: Int, id: TitleId) -> Bool {
  @is_kept(rulings, turn, id) or any later in turn + 1..@candidates.size { @shelves(later, id) }
}

// For each work, the position of the last volume in the list that has it on the shelf.
fn WithdrawalList.last_turns(self) -> Map<TitleId, Int> {
  claim every id: TitleId {
    if result.get(id) is some(last) { @shelves(last, id) }
  }

  claim every at in 0..@candidates.size {
    every id: TitleId {
      if @shelves(at, id) { result.get(id) is some(last) and last >= at }
    }
  }

  var turns = Map<TitleId, Int>()
  for turn, candidate in @candidates {
    if candidate.volume.whereabouts() is not :on_shelf { continue }
    for id in candidate.works { turns[id] = turn }
  }

  turns
}
