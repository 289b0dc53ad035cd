import ./helpers { volume_row }

const owner = LibraryId(1)

// The volume v1, with the copies of each of its works. Their ids count from 0.
fn candidate(
  copies: [List<Text>],
  is_withdrawn: Bool = false,
  is_on_loan: Bool = false,
) -> Candidate {
  works = List.filled_by(copies.size, at => {
    Work { id: TitleId(at), copies: copies[at].map(code => Barcode(code)) }
  })

  Candidate { volume: volume_row("v1", owner.value, is_withdrawn, is_on_loan), works }
}

expect candidate([["v1", "v2"]]).refusal(owner) is none
expect candidate([["v1", "v2"]]).refusal(LibraryId(2)) == :not_owner
expect candidate([["v2"]], is_withdrawn: true).refusal(owner) == :already_withdrawn
expect candidate([[]], is_on_loan: true).refusal(owner) == :on_loan
expect candidate([["v1"]]).refusal(owner) == :last_copy

// A volume is no spare for itself, however often it's listed.
expect candidate([["v1", "v1"]]).refusal(owner) == :last_copy

test "one work without a spare keeps a whole bound volume" {
  bound = candidate([["v1", "v2"], ["v1"], ["v2", "v3"]])
  expect bound.refusal(owner) == :last_copy
  expect bound.last_copy_of() == [TitleId(1)]
}
