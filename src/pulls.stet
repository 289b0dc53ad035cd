// What the depot's staff can fetch now. This asks lending.stet's question of every line at once,
// and does so in SQL, since a page may have to look past thousands of holds that can't be served.
import json { Json }
import sql { Row }
import server/db { Page, Tx }
import server/http
import server/verbs { Verbs }
import ./access { Barcode, Cataloger, HoldId, LibraryId, Login, TitleId }
import ./database
import ./fields { Paging }
import ./shelf

pub fn add_routes(edit router: http.Router<Login>) { router.query("GET /pulls", list_pulls) }

data Pull is Json, Row {
  title_id: TitleId,
  name: Text,
  hold_id: HoldId,
  library_id: LibraryId,
  barcode: Barcode,
  tray: Text,
}

// The pulls are one statement, which is built in three stages: `first_readers`, `with_unbound_copy`
// and `with_best_copy`. A stage has to be valid SQL by itself, so each selects from the one before.
// There are no more than that, since each one adds a little to the time that it takes to plan.
//
// For speed, the stages look rows up one at a time, and give Postgres no join to choose. They keep
// the first readers in the page's order, so that copies are only chosen until the page is full.
fn list_pulls(cataloger: Cataloger, edit tx: Tx, paging: Paging) -> Page<Pull> {
  database.plan_for_lookups(edit tx)
  tx.page<Pull>(with_best_copy(cataloger), "hold_id", paging.page())
}

// ## Who is waiting

data Waiting is Row {
  hold_id: HoldId,
  title_id: TitleId,
  library_id: LibraryId,
  who: Text,  // The library and the code, which together are a reader.
  place: Int,
}

// The first two in each line. They're different readers, so whoever is borrowing, one of them is
// the earliest who is someone else. More would give the same answer, but one wouldn't.
fn waiting(cataloger: Cataloger) -> sql.Rows<Waiting> {
  """
    select * from (
      select id as hold_id, title_id, library_id, library_id || ' ' || reader as who,
        row_number() over (partition by title_id order by id) as place
      from {access.every_hold(cataloger)}) placed
    where place <= 2
    """
}

data FirstReader is Row {
  waiting: Waiting,
  asker: Text,  // The same as JSON, to compare with `readers_by_last_copy`.
}

// The first reader of each title, in the order that they asked. `offset 0` has Postgres sort them
// before it looks anything up.
fn first_readers(cataloger: Cataloger) -> sql.Rows<FirstReader> {
  """
    select waiting.*, to_jsonb(waiting) as asker from {waiting(cataloger)} waiting
    where waiting.place = 1 order by waiting.hold_id offset 0
    """
}

// ## Which copy to fetch

// How many of a title's copies on the shelf the shortcut tries. This only affects the time.
const shortcut_copies = 8

data Tried is Row { reader: FirstReader, unbound: Barcode? }

// A shortcut, which saves ranking every copy of a long run. A copy with no other work in it can't
// be bettered, and no earlier reader can need it. So this looks for one among the title's first few
// on the shelf. `offset 0` has Postgres sort the barcodes first, and look up only those few.
//
// Titles with nothing on the shelf are dropped first, which only saves time too.
fn with_unbound_copy(cataloger: Cataloger) -> sql.Rows<Tried> {
  """
    select head.*, found.barcode as unbound
    from {first_readers(cataloger)} head left join lateral (
      select early.barcode
      from (
        select sorted.barcode
        from (
          select link.barcode from {access.links()} link
          where link.title_id = head.title_id order by link.barcode collate "C" offset 0) sorted
        where (
          select {shelf.is_on_shelf} from {access.volumes()} where volume.barcode = sorted.barcode)
        limit {shortcut_copies}) early
      where (
        select 1 from {access.links()} other
        where other.barcode = early.barcode and other.title_id <> head.title_id limit 1) is null
      limit 1) found on true
    where (
      select 1 from {shelf.shelved_links()} link
      where link.title_id = head.title_id limit 1) is not null
    """
}

// Of the copies on the shelf that no other reader needs earlier, takes the one with the fewest
// works, and then the first barcode. A title that has none is left out. If the shortcut found a
// copy, the last `limit` keeps the union's second half from being run.
fn with_best_copy(cataloger: Cataloger) -> sql.Rows<Pull> {
  """
    select head.title_id, head.hold_id, head.library_id, best.barcode,
      (select title.name from {access.titles()} where title.id = head.title_id) as name,
      (select volume.tray from {access.volumes()} where volume.barcode = best.barcode) as tray
    from {with_unbound_copy(cataloger)} head cross join lateral (
      (select head.unbound as barcode where head.unbound is not null)
      union all
      (select link.barcode from {shelf.shelved_links()} link
        where link.title_id = head.title_id
          and jsonb_path_exists(
            (select by_barcode from {readers_by_last_copy(cataloger)} readers) -> link.barcode,
            '$[*] ? (@.who != $who && @.hold_id < $hold_id)', head.asker) is not true
        order by (select count(*) from {access.links()} work where work.barcode = link.barcode),
          link.barcode collate "C"
        limit 1)
      limit 1) best
    """
}

// ## Which copies other readers need

data Need is Row { barcode: Barcode?, who: Text, hold_id: HoldId? }

// For each volume, the readers who wait for a work of which it's the only copy on the shelf, each
// with their earliest such hold. It takes two of a work's copies to tell, and more would add
// nothing.
fn last_copy_needs(cataloger: Cataloger) -> sql.Rows<Need> {
  """
    select found.barcodes[1] as barcode, waiting.who, min(waiting.hold_id) as hold_id
    from {waiting(cataloger)} waiting cross join lateral (
      select array_agg(shelved.barcode) as barcodes
      from (
        select link.barcode from {shelf.shelved_links()} link
        where link.title_id = waiting.title_id limit 2) shelved) found
    where cardinality(found.barcodes) = 1
    group by 1, 2
    """
}

data Readers is Row { by_barcode: Text? }

// The same as one JSON object, with each volume's readers oldest first. It isn't a table, so that
// Postgres has no join to plan. Searching the volume's works for each hold instead takes many
// seconds with large bound volumes.
fn readers_by_last_copy(cataloger: Cataloger) -> sql.Rows<Readers> {
  """
    select jsonb_object_agg(barcode, readers) as by_barcode
    from (
      select barcode,
        jsonb_agg(jsonb_build_object('who', who, 'hold_id', hold_id) order by hold_id) as readers
      from {last_copy_needs(cataloger)} need group by barcode) gathered
    """
}
