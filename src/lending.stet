// Who a volume is lent to, if anyone, and which holds that ends. Nothing here touches the database,
// and loans.stet has the routes.
import sql { Row }
import ./access { HoldId, TitleId }
import ./lines { Hold, is_same_reader }
import ./shelf { Volume, Work }

// A hold, with the title that it's for.
pub data HoldInLine is Row { title_id: TitleId, hold: Hold }

// A volume that might be lent, all of its works, and every hold on any of them, in any order.
pub data Offer { volume: Volume, works: List<Work>, holds: List<HoldInLine> }

pub type Refusal = already_withdrawn | on_loan | not_linked | nobody_waiting | earlier_reader
pub type Decision = lend(Hold) | refuse(Refusal)

// Decides on a loan for one title. If it goes ahead, it's for the first hold in that title's line.
pub fn Offer.decide(self, title_id: TitleId) -> Decision {
  // A loan is of a volume on the shelf that holds the title, and goes to the first in line.
  claim if result is :lend(hold) {
    @volume.is_shelved()
      and @has_work(title_id)
      and @is_first(title_id, hold)
      and not @takes_last_copy(hold)
  }

  // A refusal gives the first reason that's true, so a loan with none against it goes ahead.
  claim if result is :refuse(reason) {
    match reason {
      :already_withdrawn => @volume.is_withdrawn()
      :on_loan => not @volume.is_withdrawn() and @volume.is_on_loan()
      :not_linked => @volume.is_shelved() and not @has_work(title_id)
      :nobody_waiting => @volume.is_shelved()
        and @has_work(title_id)
        and every waiting in @holds { waiting.title_id != title_id }
      :earlier_reader => @volume.is_shelved() and @has_work(title_id) and any first in @holds {
        @is_first(title_id, first.hold) and @takes_last_copy(first.hold)
      }
    }
  }

  // Once the volume has gone, everyone else who asked earlier for one of its works can still be
  // served.
  claim if result is :lend(hold) {
    every other in @holds {
      every work in @works {
        if work.id == other.title_id and is_earlier_rival(other.hold, hold) {
          work.copies.size - work.copies.count(barcode => barcode == @volume.barcode) >= 1
        }
      }
    }
  }

  // Readers can't all keep a volume from each other. Whoever asked first of all isn't turned away.
  claim if result is :refuse(:earlier_reader) {
    any ahead in @holds {
      every waiting in @holds {
        if waiting.title_id == title_id { ahead.hold.id.value < waiting.hold.id.value }
      }
    }
  }

  match @volume.whereabouts() {
    :withdrawn => return :refuse(:already_withdrawn)
    :on_loan => return :refuse(:on_loan)
    :on_shelf => {}
  }

  if not @works.any(work => work.id == title_id) { return :refuse(:not_linked) }

  first = @first_in_line(title_id) else return :refuse(:nobody_waiting)
  if @is_needed_before(first) { return :refuse(:earlier_reader) }
  :lend(first)
}

spec fn Offer.has_work(self, title_id: TitleId) -> Bool {
  any work in @works { work.id == title_id }
}

spec fn Offer.is_first(self, title_id: TitleId, hold: Hold) -> Bool {
  (any waiting in @holds { waiting.title_id == title_id and waiting.hold == hold })
    and every waiting in @holds {
      if waiting.title_id == title_id { hold.id.value <= waiting.hold.id.value }
    }
}

spec fn is_earlier_rival(other: Hold, hold: Hold) -> Bool {
  not is_same_reader(other, hold) and other.id.value < hold.id.value
}

// True if serving this hold would take a work's only copy on the shelf from an earlier reader.
spec fn Offer.takes_last_copy(self, hold: Hold) -> Bool {
  any other in @holds {
    is_earlier_rival(other.hold, hold) and any work in @works {
      work.id == other.title_id and not any spare in work.copies { spare != @volume.barcode }
    }
  }
}

fn Offer.first_in_line(self, title_id: TitleId) -> Hold? {
  line = @holds.filter(waiting => waiting.title_id == title_id)
  line.min_by(waiting => waiting.hold.id.value)?.hold
}

// True if someone else asked earlier for a work that has no other copy on the shelf.
fn Offer.is_needed_before(self, hold: Hold) -> Bool {
  scarce = @works.filter(work => work.copies.all(barcode => barcode == @volume.barcode))
  scarce_ids = Set.of(scarce.map(work => work.id))
  @holds.any(other => {
    other.hold.id.value < hold.id.value
      and other.hold.whose() != hold.whose()
      and scarce_ids.has(other.title_id)
  })
}

// Returns the holds that end when the volume goes to this hold's reader, in ascending order.
pub fn Offer.served_with(self, hold: Hold) -> List<HoldId> {
  claim every id: HoldId {
    result.has(id)
      == any waiting in @holds { waiting.hold.id == id and is_same_reader(waiting.hold, hold) }
  }

  claim every later in 0..result.size {
    every earlier in 0..later { result[earlier].value <= result[later].value }
  }

  var ids =
    @holds.filter(waiting => waiting.hold.whose() == hold.whose()).map(waiting => waiting.hold.id)
  ids.sort_by_int(id => id.value)
  ids
}
