// Whether a library may withdraw a volume. Nothing here touches the database, and withdrawals.stet
// has the routes.
import json { Json }
import sql { Row }
import ./access { LibraryId, TitleId }
import ./shelf { Volume, Work }

// A volume with no works would seem to be the last copy of nothing, and so free to go.
pub type Works<W> = List<W> where not it.is_empty()

// A volume that a library might withdraw, and all of the works that are bound in it. W is a Work if
// the volume is asked about alone. A list may have 500,000 works, so for speed it has only
// TitleIds.
pub data Candidate<W> { volume: Volume, works: Works<W> }
pub Candidate<W: Row> is Row

pub type Refusal = not_owner | already_withdrawn | on_loan | last_copy
pub Refusal is Json

// Returns the works in this volume that have no other copy on the shelf.
pub fn last_copy_of(candidate: Candidate<Work>) -> List<TitleId> {
  claim every id: TitleId {
    result.has(id)
      == any work in candidate.works { work.id == id and is_last_copy_of(candidate.volume, work) }
  }

  Candidate { volume, works } = candidate
  if volume.whereabouts() is :withdrawn { return [] }
  works.filter(work => work.copies.all(barcode => barcode == volume.barcode)).map(work => work.id)
}

spec fn is_last_copy_of(volume: Volume, work: Work) -> Bool {
  not volume.is_withdrawn() and not any other in work.copies { other != volume.barcode }
}

// Returns none if the library may withdraw the volume.
pub fn refusal(candidate: Candidate<Work>, library_id: LibraryId) -> Refusal? {
  claim (result is none)
    == (library_id == candidate.volume.owner_id
      and not candidate.volume.is_withdrawn()
      and not candidate.volume.is_on_loan()
      and every work in candidate.works { not is_last_copy_of(candidate.volume, work) })

  // A refusal gives a reason that's true.
  claim if result is some(reason) {
    match reason {
      :not_owner => library_id != candidate.volume.owner_id
      :already_withdrawn => candidate.volume.is_withdrawn()
      :on_loan => candidate.volume.is_on_loan()
      :last_copy => any work in candidate.works { is_last_copy_of(candidate.volume, work) }
    }
  }

  // The library is told that its volume is out, whether or not that's a last copy too.
  claim if library_id == candidate.volume.owner_id
      and not candidate.volume.is_withdrawn()
      and candidate.volume.is_on_loan() {
    result == :on_loan
  }

  // Once the volume has gone, each of its works can still be read.
  claim if result is none {
    every work in candidate.works {
      work.copies.size - work.copies.count(barcode => barcode == candidate.volume.barcode) >= 1
    }
  }

  // A volume never goes merely because nothing was found.
  claim if result is none {
    any work in candidate.works {
      any other in work.copies { other != candidate.volume.barcode }
    }
  }

  first_refusal(candidate.volume, library_id, last_copy_of(candidate))
}

// The reasons that a volume stays, in order, whether it's asked about alone or in a list.
// `unspared` has those of its works that have no other copy on the shelf.
pub fn first_refusal(volume: Volume, library_id: LibraryId, unspared: [TitleId]) -> Refusal? {
  if volume.owner_id != library_id { return :not_owner }
  match volume.whereabouts() {
    :withdrawn => :already_withdrawn
    :on_loan => :on_loan
    :on_shelf => if unspared.is_empty() { none } else { :last_copy }
  }
}
