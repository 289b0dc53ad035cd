import ./access { Barcode, LibraryId }
import ./helpers { volume_row }

const a = TitleId(0)
const b = TitleId(1)

fn in_line(id: Int, title_id: TitleId, reader: Str, library_id: Int = 1) -> HoldInLine {
  hold = Hold {
    id: HoldId(id),
    library_id: LibraryId(library_id),
    reader,
    requested_at: Moment.epoch(),
  }

  HoldInLine { title_id, hold }
}

// The volume v1, which is the only copy of a. It's bound with b, which has these on the shelf.
fn offer(holds: [HoldInLine], copies_of_b: List<Text> = ["v1"]) -> Offer {
  volume = volume_row("v1")
  works = [
    Work { id: a, copies: [volume.barcode] },
    Work { id: b, copies: copies_of_b.map(code => Barcode(code)) },
  ]
  Offer { volume, works, holds }
}

test "the earliest hold on the title is served, even by the last copy" {
  ann = in_line(2, a, "ann")
  expect offer([in_line(3, a, "bo"), ann, in_line(4, b, "cy")]).decide(a) == :lend(ann.hold)
}

test "the first refusal that applies is given" {
  out = Offer { ..offer([]), volume: volume_row("v1", is_on_loan: true) }
  gone = Offer { ..offer([]), volume: volume_row("v1", is_withdrawn: true, is_on_loan: true) }
  expect gone.decide(TitleId(9)) == :refuse(:already_withdrawn)
  expect out.decide(TitleId(9)) == :refuse(:on_loan)
  expect offer([]).decide(TitleId(9)) == :refuse(:not_linked)
  expect offer([in_line(1, b, "bo")]).decide(a) == :refuse(:nobody_waiting)
}

test "an earlier reader of another work keeps its only copy, but not one of two" {
  holds = [in_line(1, b, "bo"), in_line(2, a, "ann")]
  expect offer(holds).decide(a) == :refuse(:earlier_reader)
  expect offer(holds, ["v1", "v1"]).decide(a) == :refuse(:earlier_reader)
  expect offer(holds, ["v1", "v2"]).decide(a) == :lend(holds[1].hold)
}

test "a reader's own earlier hold doesn't stop their loan, but one just behind it does" {
  (for_b, for_a) = (in_line(1, b, "ann"), in_line(3, a, "ann"))
  expect offer([for_b, for_a]).decide(a) == :lend(for_a.hold)

  crowded = offer([for_b, in_line(2, b, "bo"), for_a])
  expect crowded.decide(a) == :refuse(:earlier_reader)
  expect crowded.decide(b) == :lend(for_b.hold)
}

test "two libraries' readers with one code are different people" {
  (north, south) = (in_line(1, b, "ann"), in_line(2, a, "ann", library_id: 2))
  expect offer([north, south]).decide(a) == :refuse(:earlier_reader)
  expect offer([north, south]).served_with(north.hold) == [HoldId(1)]
}

test "a loan serves its reader's holds on every work, wherever they stand" {
  ann = in_line(1, a, "ann")
  expect offer([in_line(3, b, "ann"), in_line(2, b, "bo"), ann]).served_with(ann.hold)
    == [HoldId(1), HoldId(3)]
}
