// What happens to waiting lists when their titles are merged. Nothing here touches the database.
import sql { Row }
import ./access { HoldId, LibraryId }

// A hold's id is its number in the order of all the depot's requests, so a line is sorted by it.
// Times wouldn't do, since they can tie and a clock can be set back.
pub data Hold is Row { id: HoldId, library_id: LibraryId, reader: Text, requested_at: Moment }

pub spec fn is_in_request_order(line: [Hold]) -> Bool {
  every behind in 0..line.size {
    every ahead in 0..behind { line[ahead].id.value <= line[behind].id.value }
  }
}

// Libraries choose their readers' codes separately, so a code alone isn't a person.
pub data Reader { library_id: LibraryId, code: Text }

pub fn Hold.whose(self) -> Reader { Reader { library_id: @library_id, code: @reader } }

pub spec fn is_same_reader(a: Hold, b: Hold) -> Bool {
  a.library_id == b.library_id and a.reader == b.reader
}

// True if `ids` are those of the holds whose reader has an earlier one, and of no others.
pub spec fn are_later_places(ids: [HoldId], holds: [Hold]) -> Bool {
  every id: HoldId {
    ids.has(id) == any hold in holds {
      hold.id == id
        and any other in holds { is_same_reader(other, hold) and other.id.value < id.value }
    }
  }
}

// True if, once those holds have gone, each reader still has a place as early as any that they had.
pub spec fn costs_nobody_a_place(ids: [HoldId], holds: [Hold]) -> Bool {
  every hold in holds {
    any kept in holds {
      not ids.has(kept.id) and is_same_reader(kept, hold) and kept.id.value <= hold.id.value
    }
  }
}

// The table's primary key sees to this, which a proof can't know.
pub spec fn has_unique_ids(holds: [Hold]) -> Bool {
  every a in holds {
    every b in holds {
      if a.id == b.id { a == b }
    }
  }
}

// Returns the holds to drop when `holds`, in any order, become one line. The rest keep their ids,
// which interleaves them in the order that they were requested.
pub fn later_places(holds: [Hold]) -> List<Hold> {
  // A hold is dropped exactly when its reader has an earlier one.
  claim every hold in result { holds.has(hold) }
  claim every hold in holds {
    result.has(hold) == any other in holds {
      is_same_reader(other, hold) and other.id.value < hold.id.value
    }
  }

  // Nobody is put out of the line, or left with a later request than one that they had.
  claim every hold in holds {
    any kept in holds {
      not result.has(kept) and is_same_reader(kept, hold) and kept.id.value <= hold.id.value
    }
  }

  // Nobody is left with two places.
  claim every a in holds {
    every b in holds {
      if is_same_reader(a, b) and not result.has(a) and not result.has(b) { a.id == b.id }
    }
  }

  earliest = earliest_requests(holds)
  holds.filter(hold => earliest.get(hold.whose()) != some(hold.id.value))
}

// Returns the id of each reader's earliest hold.
fn earliest_requests(holds: [Hold]) -> Map<Reader, Int> {
  claim has_earliest(result, holds)

  var earliest = Map<Reader, Int>()
  for hold in holds {
    if earliest.get(hold.whose()) is some(id) and id <= hold.id.value { continue }
    earliest[hold.whose()] = hold.id.value
  }

  earliest
}

spec fn has_earliest(earliest: Map<Reader, Int>, holds: [Hold]) -> Bool {
  (every hold in holds {
    earliest.get(hold.whose()) is some(id) and id <= hold.id.value
  })
    and every reader, id in earliest {
      any hold in holds { hold.whose() == reader and hold.id.value == id }
    }
}
