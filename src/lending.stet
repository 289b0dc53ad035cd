// Who a volume is lent to, if anyone, and which holds that ends. Nothing here touches the database.
import sql { Row }
import ./access { Barcode, HoldId, TitleId }
import ./lines { Hold }
import ./retention { Work }

// A hold, with the title that it's for.
pub data Request is Row { title_id: TitleId, hold: Hold }

// A volume that might be lent, all of its works, and every hold on any of them, in any order.
pub data Offer {
  barcode: Barcode,
  is_withdrawn: Bool,
  is_on_loan: Bool,
  works: List<Work>,
  requests: List<Request>,
}

pub type Refusal = already_withdrawn | on_loan | not_linked | nobody_waiting | earlier_reader
pub type Decision = lend(Hold) | refuse(Refusal)

// Decides on a loan for one title. If it goes ahead, it's for the first hold in that title's line.
pub fn Offer.decide(self, title_id: TitleId) -> Decision {
  if @is_withdrawn { return :refuse(:already_withdrawn) }
  if @is_on_loan { return :refuse(:on_loan) }
  if not @works.any(work => work.id == title_id) { return :refuse(:not_linked) }

  first = @first_in_line(title_id) else return :refuse(:nobody_waiting)
  if @is_needed_before(first) { return :refuse(:earlier_reader) }
  :lend(first)
}

fn Offer.first_in_line(self, title_id: TitleId) -> Hold? {
  line = @requests.filter(request => request.title_id == title_id)
  line.min_by(request => request.hold.id.value)?.hold
}

// True if someone else asked earlier for a work that has no other copy on the shelf.
fn Offer.is_needed_before(self, hold: Hold) -> Bool {
  scarce = @works.filter(work => work.copies.all(barcode => barcode == @barcode))
  scarce_ids = Set.of(scarce.map(work => work.id))
  @requests.any(other => {
    other.hold.id.value < hold.id.value
      and other.hold.whose() != hold.whose()
      and scarce_ids.has(other.title_id)
  })
}

// Returns the holds that end when the volume goes to this hold's reader, in ascending order.
pub fn Offer.served_with(self, hold: Hold) -> List<HoldId> {
  var ids = @requests
    .filter(request => request.hold.whose() == hold.whose())
    .map(request => request.hold.id)
  ids.sort_by_int(id => id.value)
  ids
}
