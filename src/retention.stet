// Whether a library may withdraw a volume. Nothing here touches the database.
import json { Json }
import sql { Row }
import ./access { Barcode, LibraryId, TitleId }

// A work, with some of the volumes on the shelves that hold it. Any two are enough to decide by.
pub data Work is Row { id: TitleId, copies: List<Barcode> }

// A volume with no works would seem to be the last copy of nothing, and so free to go.
pub type Works = List<Work> where not it.is_empty()

// A volume that a library might withdraw, and all of the works that are bound in it.
pub data Candidate {
  barcode: Barcode,
  owner_id: LibraryId,
  is_withdrawn: Bool,
  is_on_loan: Bool,
  works: Works,
}

pub type Refusal = not_owner | already_withdrawn | on_loan | last_copy
pub Refusal is Json

// Returns the works in this volume that have no other copy on the shelf.
pub fn Candidate.last_copy_of(self) -> List<TitleId> {
  claim every id: TitleId {
    result.has(id) == any work in @works { work.id == id and @is_last_copy_of(work) }
  }

  if @is_withdrawn { return [] }
  @works.filter(work => work.copies.all(barcode => barcode == @barcode)).map(work => work.id)
}

spec fn Candidate.is_last_copy_of(self, work: Work) -> Bool {
  not @is_withdrawn and not any other in work.copies { other != @barcode }
}

// Returns none if the library may withdraw the volume.
pub fn Candidate.refusal(self, library_id: LibraryId) -> Refusal? {
  claim (result is none)
    == (library_id == @owner_id
      and not @is_withdrawn
      and not @is_on_loan
      and every work in @works { not @is_last_copy_of(work) })

  // A refusal gives a reason that's true.
  claim if result is some(reason) {
    match reason {
      :not_owner => library_id != @owner_id
      :already_withdrawn => @is_withdrawn
      :on_loan => @is_on_loan
      :last_copy => any work in @works { @is_last_copy_of(work) }
    }
  }

  // The library is told that its volume is out, whether or not that's a last copy too.
  claim if library_id == @owner_id and not @is_withdrawn and @is_on_loan { result == :on_loan }

  // Once the volume has gone, each of its works can still be read.
  claim if result is none {
    every work in @works {
      work.copies.size - work.copies.count(barcode => barcode == @barcode) >= 1
    }
  }

  // A volume never goes merely because nothing was found.
  claim if result is none {
    any work in @works {
      any other in work.copies { other != @barcode }
    }
  }

  first_refusal(library_id == @owner_id, @is_withdrawn, @is_on_loan, @last_copy_of())
}

// The reasons that a volume stays, in order, whether it's asked about alone or in a list.
pub fn first_refusal(
  is_owner: Bool,
  is_withdrawn: Bool,
  is_on_loan: Bool,
  last_copy_of: [TitleId],
) -> Refusal? {
  if not is_owner { return :not_owner }
  if is_withdrawn { return :already_withdrawn }
  if is_on_loan { return :on_loan }
  if not last_copy_of.is_empty() { return :last_copy }
  none
}
