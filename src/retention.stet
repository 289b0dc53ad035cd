// Whether a library may withdraw a volume. Nothing here touches the database.
import json { Json }
import sql { Row }
import ./access { Barcode, LibraryId, TitleId }
import ./shelf { Volume }

// A work, with some of the volumes on the shelves that hold it. Any two are enough to decide by.
pub data Work is Row { id: TitleId, copies: List<Barcode> }

// A volume with no works would seem to be the last copy of nothing, and so free to go.
pub type Works = List<Work> where not it.is_empty()

// A volume that a library might withdraw, and all of the works that are bound in it.
pub data Candidate { volume: Volume, works: Works }

pub type Refusal = not_owner | already_withdrawn | on_loan | last_copy
pub Refusal is Json

// Returns the works in this volume that have no other copy on the shelf.
pub fn Candidate.last_copy_of(self) -> List<TitleId> {
  claim every id: TitleId {
    result.has(id) == any work in @works { work.id == id and @is_last_copy_of(work) }
  }

  if @volume.whereabouts() is :withdrawn { return [] }
  @works.filter(work => work.copies.all(barcode => barcode == @volume.barcode)).map(work => work.id)
}

spec fn Candidate.is_last_copy_of(self, work: Work) -> Bool {
  not @volume.is_withdrawn() and not any other in work.copies { other != @volume.barcode }
}

// Returns none if the library may withdraw the volume.
pub fn Candidate.refusal(self, library_id: LibraryId) -> Refusal? {
  claim (result is none)
    == (library_id == @volume.owner_id
      and not @volume.is_withdrawn()
      and not @volume.is_on_loan()
      and every work in @works { not @is_last_copy_of(work) })

  // A refusal gives a reason that's true.
  claim if result is some(reason) {
    match reason {
      :not_owner => library_id != @volume.owner_id
      :already_withdrawn => @volume.is_withdrawn()
      :on_loan => @volume.is_on_loan()
      :last_copy => any work in @works { @is_last_copy_of(work) }
    }
  }

  // The library is told that its volume is out, whether or not that's a last copy too.
  claim if library_id == @volume.owner_id and not @volume.is_withdrawn() and @volume.is_on_loan() {
    result == :on_loan
  }

  // Once the volume has gone, each of its works can still be read.
  claim if result is none {
    every work in @works {
      work.copies.size - work.copies.count(barcode => barcode == @volume.barcode) >= 1
    }
  }

  // A volume never goes merely because nothing was found.
  claim if result is none {
    any work in @works {
      any other in work.copies { other != @volume.barcode }
    }
  }

  first_refusal(@volume, library_id, @last_copy_of())
}

// The reasons that a volume stays, in order, whether it's asked about alone or in a list.
pub fn first_refusal(volume: Volume, library_id: LibraryId, last_copy_of: [TitleId]) -> Refusal? {
  if volume.owner_id != library_id { return :not_owner }
  match volume.whereabouts() {
    :withdrawn => :already_withdrawn
    :on_loan => :on_loan
    :on_shelf => if last_copy_of.is_empty() { none } else { :last_copy }
  }
}
