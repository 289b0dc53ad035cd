// A title's view, which shows all that the depot knows of one work at one moment.
import json { Json }
import sql { Row }
import server/db { Tx }
import server/http
import server/verbs { Verbs }
import ./access { Barcode, LibraryId, Login, Member, TitleId }
import ./holds { Place }
import ./titles { Record }

pub fn add_routes(edit router: http.Router<Login>) { router.query("GET /titles/:id", show_title) }

data CopyView is Json, Row {
  barcode: Barcode,
  owner_id: LibraryId,
  owner: Text,
  tray: Text,
  is_bound_with_others: Bool,
  due_at: Moment?,  // Only while it's out.
}

data TitleView is Json {
  id: TitleId,
  name: Text,
  author: Text?,
  records: List<Record>,
  copies: List<CopyView>,
  line: List<Place>,
}

fn show_title(member: Member, edit tx: Tx, id: TitleId) -> TitleView {
  // The view has the whole line of the title that it names, whoever asks.
  claim if succeeds {
    last holds.line_of(title_id: result.id) returned line
      and holds.shows_line(result.line, line, member)
  }

  // Nobody is given a place behind someone who asked later, whichever title each asked for.
  claim if succeeds {
    every a in result.line {
      every b in result.line {
        if a.id.value < b.id.value { a.place < b.place }
      }
    }
  }

  // A librarian is given no code but those of their own library's readers.
  claim if succeeds and member.library_id is some(own) {
    every place in result.line { place.reader is none or place.library_id == own }
  }

  title = titles.find(edit tx, id)
  TitleView {
    id: title.id,
    name: title.name,
    author: title.author,
    records: titles.records_in(edit tx, title.id),
    copies: copies_of(edit tx, title.id),
    line: holds.places(holds.line_of(edit tx, title.id), member),
  }
}

fn copies_of(edit tx: Tx, id: TitleId) -> List<CopyView> {
  tx.all<CopyView>("""
    select volume.barcode, volume.owner_id, library.name as owner, volume.tray, volume.due_at,
      exists (
        select 1 from {access.links()} other
        where other.barcode = volume.barcode and other.title_id <> {id}) as is_bound_with_others
    from {access.copy_links()} link
      join {access.volumes()} on volume.barcode = link.barcode
      join {access.libraries()} on library.id = volume.owner_id
    where link.title_id = {id} order by volume.barcode
    """)
}
