// Titles. Each begins as one library's catalog record of a work.
import error
import json { Json }
import sql { Row }
import unicode
import server/db { Page, Tx }
import server/http { Created, SignedIn }
import server/verbs { Verbs }
import ./access { LibraryId, Member, TitleId }
import ./fields { Code, Heading, Paging }
import ./libraries

pub fn add_routes(edit router: http.Router<Text>) {
  router.change("POST /titles", add_title)
  router.read("GET /titles", search_titles)
}

pub data Record is Json, Row {
  id: TitleId,
  library_id: LibraryId,
  record_number: Text,
  name: Text,
  author: Text?,
}

data NewRecord is Json {
  library_id: LibraryId,
  record_number: Code,
  name: Heading,
  author: Heading?,
}

fn add_title(member: Member, edit tx: Tx, new: NewRecord) -> Created<Record> {
  records = access.records_of(member, new.library_id)
  libraries.check_exists(edit tx, new.library_id)

  // Case is folded here, since what the database would fold depends on its locale.
  search_text = unicode.name_key("{new.name} {new.author else ""} {new.record_number}")
  added = tx.execute_one<Record>("""
    insert into {records} (library_id, record_number, name, author, search_text)
    values ({new.library_id}, {new.record_number}, {new.name}, {new.author}, {search_text})
    on conflict (library_id, record_number) do nothing returning *
    """)
  Created(added else fail error.conflict("That record is in the catalog.", code: "record_exists"))
}

type SearchWords = Text where it.char_count() <= 200
data Search is http.Query { q: SearchWords = "" }

// Lists the records that have every word of the search in their name, author or number.
fn search_titles(_: SignedIn<Text>, search: Search, paging: Paging) -> Page<Record> {
  patterns = unicode.name_key(search.q).words().map(word => "%{db.escape_like(word)}%")
  matches = access.titles().where("search_text like all({patterns}::text[])")
  db.page<Record>(matches, "id", paging.page())
}

// Returns the title that a request's path names.
pub fn find(edit tx: Tx, id: TitleId) -> Record {
  error.found(tx.find<Record>(access.titles(), id))
}

// Returns the titles that a request's body names, in the same order.
pub fn resolve_all(edit tx: Tx, ids: [TitleId]) -> List<TitleId> {
  known = Set.of(tx.all<TitleId>("select id from {access.titles()} where id = any({ids})"))
  for id in ids {
    if not known.has(id) {
      fail error.new(422, "There's no title {id.value}.", code: "unknown_title")
    }
  }

  copy ids
}

pub fn resolve(edit tx: Tx, id: TitleId) -> TitleId { resolve_all(edit tx, [id])[0] }
