// Titles. Each begins as one library's catalog record of a work. After a merge, the
// duplicate's id stands for the title that survived, so every id from a caller is looked up here.
import error
import json { Json }
import sql { Row }
import unicode
import server/db { Page, Tx }
import server/http { Created, SignedIn }
import server/slots
import server/verbs { Verbs }
import ./access { LibraryId, Login, Member, TitleId }
import ./fields { Code, Heading, Paging }
import ./libraries
import ./writes

pub fn add_routes(edit router: http.Router<Login>) {
  writes.add(edit router, "POST /titles", add_title)
  router.read("GET /titles", search_titles)
}

pub data Record is Json, Row {
  id: TitleId,
  library_id: LibraryId,
  record_number: Text,
  name: Text,
  author: Text?,
}

data NewRecord is Json {
  library_id: LibraryId,
  record_number: Code,
  name: Heading,
  author: Heading?,
}

fn add_title(member: Member, edit tx: Tx, new: NewRecord) -> Created<Record> {
  records = access.records_of(member, new.library_id)
  libraries.check_exists(edit tx, new.library_id)

  // Case is folded here, since what the database would fold depends on its locale.
  search_text = unicode.name_key("{new.name} {new.author else ""} {new.record_number}")
  added = tx.execute_one<Record>("""
    insert into {records} (library_id, record_number, name, author, search_text)
    values ({new.library_id}, {new.record_number}, {new.name}, {new.author}, {search_text})
    on conflict (library_id, record_number) do nothing returning *
    """)
  Created(added else fail error.conflict("That record is in the catalog.", code: "record_exists"))
}

type SearchWords = Text where it.char_count() <= 200
data Search is http.Query { q: SearchWords = "" }

// Lists the titles that have a record with every word of the search in its name, author or number.
fn search_titles(_: SignedIn<Login>, search: Search, paging: Paging) -> Page<Record> {
  words = Set.of(unicode.words(unicode.name_key(search.q)).map(word => db.escape_like(word)))
  patterns = words.map(word => "%{word}%")
  matches = access.titles().where("""
    merged_into is null and (
      search_text like all({patterns}::text[])
      or exists (
        select 1 from {access.titles()} merged
        where merged.merged_into = title.id and merged.search_text like all({patterns}::text[])))
    """)

  // A search may read every record, so only a few at once get one of the database's connections.
  slots.run_when_free("searches", () => 4, 25s, max_per_tenant: 3, () => {
    db.page<Record>(matches, "id", paging.page())
  }) else fail error.new(429, "Too many searches are waiting.", code: "busy")
}

// Returns the title that a request's path stands for.
pub fn find(edit tx: Tx, id: TitleId) -> Record {
  error.found(tx.one<Record>("""
    select * from {access.titles()}
    where id = (
      select coalesce(named.merged_into, named.id) from {access.titles()} named
      where named.id = {id})
    """))
}

data Alias is Row { id: TitleId, merged_into: TitleId? }

// Returns the titles that the ids in a request's body stand for, in the same order.
pub fn resolve_all(edit tx: Tx, ids: [TitleId]) -> List<TitleId> {
  aliases = tx.all<Alias>("select id, merged_into from {access.titles()} where id = any({ids})")
  survivors = Map.of(aliases, alias => (alias.id, alias.merged_into else alias.id))
  ids.map(id => {
    survivors.get(id)
      else fail error.new(422, "There's no title {id.value}.", code: "unknown_title")
  })
}

pub fn resolve(edit tx: Tx, id: TitleId) -> TitleId { resolve_all(edit tx, [id])[0] }

// Returns the title's own record, and all that have been merged into it.
pub fn records_in(edit tx: Tx, id: TitleId) -> List<Record> {
  tx.all<Record>(
    "select * from {access.titles()} where id = {id} or merged_into = {id} order by id"
  )
}
