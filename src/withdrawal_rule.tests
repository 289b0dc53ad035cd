import ./access { Barcode }
import ./helpers { volume_row }

const owner = LibraryId(1)

// The volume v1, with the copies of each of its works. Their ids count from 0.
fn candidate(
  copies: [List<Text>],
  is_withdrawn: Bool = false,
  is_on_loan: Bool = false,
) -> Candidate<Work> {
  works = List.filled_by(copies.size, at => {
    Work { id: TitleId(at), copies: copies[at].map(code => Barcode(code)) }
  })

  Candidate { volume: volume_row("v1", owner.value, is_withdrawn, is_on_loan), works }
}

expect refusal(candidate([["v1", "v2"]]), owner) is none
expect refusal(candidate([["v1", "v2"]]), LibraryId(2)) == :not_owner
expect refusal(candidate([["v2"]], is_withdrawn: true), owner) == :already_withdrawn
expect refusal(candidate([[]], is_on_loan: true), owner) == :on_loan
expect refusal(candidate([["v1"]]), owner) == :last_copy

// A volume is no spare for itself, however often it's listed.
expect refusal(candidate([["v1", "v1"]]), owner) == :last_copy

test "one work without a spare keeps a whole bound volume" {
  bound = candidate([["v1", "v2"], ["v1"], ["v2", "v3"]])
  expect refusal(bound, owner) == :last_copy
  expect last_copy_of(bound) == [TitleId(1)]
}
