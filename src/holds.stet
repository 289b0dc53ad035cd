// Libraries place and end their readers' holds.
import error
import json { Json }
import server/db { Tx }
import server/http { Created, WithSlashes }
import server/row
import ./access { HoldId, Librarian, LibraryId, Login, Member, TitleId }
import ./fields { PathCode }
import ./lines { Hold }
import ./titles
import ./turns
import ./writes

pub fn add_routes(edit router: http.Router<Login>) {
  // POST /titles/:id/holds, which waits for earlier holds before it calls its handler.
  turns.add_hold_route(edit router, place_hold)
  writes.add(edit router, "DELETE /titles/:id/holds/:reader*", end_hold)
}

// A hold, with where it stands in its line. The first place is 1.
pub data Place is Json {
  place: Int,
  id: HoldId,
  library_id: LibraryId,
  reader: Text?,  // Left out for a librarian of another library.
  requested_at: Moment,
}

// `viewer` is the caller's library, or none for the depot's staff.
fn placed(hold: Hold, place: Int, viewer: LibraryId?) -> Place {
  Hold { id, library_id, requested_at, .. } = hold
  reader: Text? = if viewer is none or viewer == some(library_id) { hold.reader } else { none }
  Place { place, id, library_id, reader, requested_at }
}

// The line is sorted here and not by the statement, since a proof can't see what SQL does.
pub fn line_of(edit tx: Tx, title_id: TitleId) -> List<Hold> {
  claim if succeeds { lines.is_in_request_order(result) }
  claim if succeeds {
    last Tx.all<Hold> returned rows and is_permutation(result, rows)
  }

  var line = tx.all<Hold>("select * from {access.holds()} where title_id = {title_id}")
  line.sort_by_int(hold => hold.id.value)
  line
}

pub fn places(line: [Hold], viewer: Member) -> List<Place> {
  claim shows_line(result, line, viewer)

  List.filled_by(line.size, at => placed(line[at], at + 1, viewer.library_id))
}

// True if each hold is shown where it stands, as it is, and numbered from 1. All that depends on
// the viewer is that a librarian doesn't get the codes of another library's readers.
pub spec fn shows_line(shown: [Place], line: [Hold], viewer: Member) -> Bool {
  shown.size == line.size and every at, hold in line {
    shown[at].place == at + 1
      and shown[at].id == hold.id
      and shown[at].library_id == hold.library_id
      and shown[at].requested_at == hold.requested_at
      and if viewer.library_id is some(own) and own != hold.library_id {
        shown[at].reader is none
      } else {
        shown[at].reader == some(hold.reader)
      }
  }
}

data NewHold is Json { reader: PathCode }

fn place_hold(librarian: Librarian, edit tx: Tx, id: TitleId, new: NewHold) -> Created<Place> {
  title = titles.find(edit tx, id)
  hold = tx.execute_one<Hold>("""
    insert into {access.own_holds(librarian)} (title_id, library_id, reader)
    values ({title.id}, {librarian.library_id}, {new.reader})
    on conflict (title_id, library_id, reader) do nothing returning *
    """)
    else fail error.conflict("That reader is in line already.", code: "already_in_line")

  // Counting the whole line makes two holds at once conflict, so that one is run again and takes a
  // later id. Otherwise a hold could be committed ahead of one that has been told its place.
  length = tx.one<Int>("select count(*) from {access.holds()} where title_id = {title.id}")
  Created(placed(hold, row.required(length), librarian.library_id))
}

// For a reader who has been served, or no longer wants the work.
fn end_hold(librarian: Librarian, edit tx: Tx, id: TitleId, reader: WithSlashes) {
  title = titles.find(edit tx, id)
  code = error.found(PathCode.of(reader.text))
  hold = access.own_holds(librarian).where("title_id = {title.id} and reader = {code}")

  // Without this mark, the database refuses to let a reader leave a line.
  tx.must_change("update {hold} set ended_by = {librarian.library_id}")
  tx.must_change("delete from {hold}")
}
