// A library asks whether it may take a volume out of the depot, and takes it. The answer is
// decided in withdrawal_rule.stet.
import error
import json { Json }
import server/db { Tx }
import server/http { WithSlashes }
import server/row
import server/verbs { Verbs }
import ./access { Librarian, LibraryId, Login, Member, TitleId }
import ./shelf { Volume, Work }
import ./volumes { VolumeView }
import ./withdrawal_rule { Candidate, Refusal, Works }
import ./writes

pub fn add_routes(edit router: http.Router<Login>) {
  router.query("GET /volumes/:barcode*/withdrawal", check_withdrawal)
  writes.add(edit router, "POST /volumes/:barcode*/withdrawal", withdraw)
}

data WithdrawalCheck is Json { is_allowed: Bool, reason: Refusal?, last_copy_of: List<TitleId> }

// True if this request has loaded the volume, and `answer` is the rule's for the asker. The check
// and the withdrawal are both held to it, so they agree whenever they find the same rows.
spec fn is_answer(answer: Refusal?, barcode: Str, asker: LibraryId?) -> Bool {
  any volumes.find(_, named) returned volume {
    any load_candidate(_, checked) returned found {
      named == barcode
        and checked == volume
        and withdrawal_rule.refusal(found, asker else volume.owner_id) == answer
    }
  }
}

// A librarian asks for their own library, and the depot's staff for the volume's owner.
fn check_withdrawal(member: Member, edit tx: Tx, barcode: WithSlashes) -> WithdrawalCheck {
  claim if succeeds { is_answer(result.reason, barcode.text, member.library_id) }
  claim if succeeds { result.is_allowed == (result.reason is none) }

  // It lists the works that have no other copy on the shelf.
  claim if succeeds {
    last load_candidate returned found
      and result.last_copy_of == withdrawal_rule.last_copy_of(found)
  }

  // A library is never told that it may take a volume which is listed as a last copy.
  claim if succeeds and result.is_allowed { result.last_copy_of.is_empty() }

  volume = volumes.find(edit tx, barcode.text)
  candidate = load_candidate(edit tx, volume)
  reason = withdrawal_rule.refusal(candidate, member.library_id else volume.owner_id)
  WithdrawalCheck {
    is_allowed: reason is none,
    reason,
    last_copy_of: withdrawal_rule.last_copy_of(candidate),
  }
}

fn withdraw(librarian: Librarian, edit tx: Tx, barcode: WithSlashes) -> VolumeView {
  // A volume only leaves once the rule has allowed that for this volume and the caller's library.
  claim before mark_withdrawn(_, _, leaving) {
    any load_candidate(_, checked) returned found {
      checked == leaving and withdrawal_rule.refusal(found, librarian.library_id) is none
    }
  }

  // It's the volume that was named, and the check would have allowed it.
  claim before mark_withdrawn(_, _, leaving) {
    volumes.find(barcode: barcode.text) returned leaving
      and is_answer(none, barcode.text, librarian.library_id)
  }

  // What the check would allow goes ahead, and what it would refuse fails with the same reason.
  claim after load_candidate(_, checked) returned found {
    if withdrawal_rule.refusal(found, librarian.library_id) is some(reason) {
      fails error.Error { code, .. } and code == reason.name
    } else {
      mark_withdrawn(volume: checked) called
    }
  }

  // A withdrawal only succeeds once the volume is marked, or it would still count as a copy.
  claim if succeeds { mark_withdrawn returned _ }

  volume = volumes.find(edit tx, barcode.text)
  candidate = load_candidate(edit tx, volume)
  if withdrawal_rule.refusal(candidate, librarian.library_id) is some(reason) {
    fail error_for(reason)
  }

  withdrawn = mark_withdrawn(edit tx, librarian, volume)
  volumes.view(edit tx, withdrawn)
}

fn load_candidate(edit tx: Tx, volume: Volume) -> Candidate<Work> {
  // The rule is asked about this very volume, and all of the works that were found in it.
  claim if succeeds {
    result.volume == volume and last Tx.all<Work> returned rows and result.works == rows
  }

  works = shelf.works_with_copies(edit tx, volume)
  Candidate {
    volume,
    works: Works.of(works) else fail error.other("no works were found in a volume"),
  }
}

fn mark_withdrawn(edit tx: Tx, librarian: Librarian, volume: Volume) -> Volume {
  row.required(tx.execute_one<Volume>("""
    update {access.own_volumes(librarian)} set withdrawn_at = now()
    where barcode = {volume.barcode} returning *
    """))
}

fn error_for(reason: Refusal) -> error.Error {
  claim result.code == reason.name

  match reason {
    :not_owner => error.new(403, "Only its owner may withdraw a volume.", code: "not_owner")
    :already_withdrawn => volumes.already_withdrawn()
    :on_loan => volumes.on_loan()
    :last_copy =>
      error.conflict("That volume holds the last copy on the shelf of a work.", code: "last_copy")
  }
}
