import ./helpers { volume_row }

const north = LibraryId(1)
const south = LibraryId(2)

fn copy_of(
  works: [Int],
  owner: LibraryId = north,
  is_withdrawn: Bool = false,
  is_on_loan: Bool = false,
) -> Candidate<TitleId> {
  volume = volume_row("v", owner.value, is_withdrawn, is_on_loan)
  Candidate { volume, works: works.map(id => TitleId(id)) }
}

// What North is told of each volume, as in "goes" or "last_copy [1]".
fn fates(candidates: [Candidate<TitleId>], spared: [Int] = []) -> List<Text> {
  list = WithdrawalList { candidates, spared: Set.of(spared.map(id => TitleId(id))) }
  list.decide(north).map(ruling => match ruling.reason {
    none => "goes"
    some(:last_copy) => "last_copy {ruling.last_copy_of.map(id => id.value)}"
    some(reason) => "{reason}"
  })
}

expect fates([]).is_empty()
expect fates([copy_of([3, 2, 1])], spared: [2]) == ["last_copy [3, 1]"]

test "of a work's copies in one list, the last stays unless there's another" {
  copies = List.filled(3, copy_of([1]))
  expect fates(copies) == ["goes", "goes", "last_copy [1]"]
  expect fates(copies, spared: [1]) == ["goes", "goes", "goes"]
}

test "a volume that stays on the shelf is a spare, wherever it is in the list" {
  (plain, bound) = (copy_of([1]), copy_of([1, 2]))
  expect fates([bound, plain]) == ["last_copy [2]", "goes"]
  expect fates([plain, bound]) == ["goes", "last_copy [1, 2]"]

  foreign = copy_of([1], south)
  expect fates([foreign, plain]) == ["not_owner", "goes"]
  expect fates([plain, foreign]) == ["goes", "not_owner"]
}

test "a volume that's out or withdrawn is no spare, wherever it is in the list" {
  plain = copy_of([1])
  (out, gone) = (copy_of([1], is_on_loan: true), copy_of([1], is_withdrawn: true))
  expect fates([out, plain, gone]) == ["on_loan", "last_copy [1]", "already_withdrawn"]
  expect fates([gone, plain, out]) == ["already_withdrawn", "last_copy [1]", "on_loan"]
  expect fates([plain, copy_of([1], south, is_on_loan: true)]) == ["last_copy [1]", "not_owner"]
}
