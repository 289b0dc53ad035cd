// What the depot's staff can fetch now. This asks lending.stet's question of every line at once,
// and does so in SQL, since a page may have to look past thousands of holds that can't be served.
import json { Json }
import sql { Row }
import server/db { Page, Tx }
import server/http
import server/verbs { Verbs }
import ./access { Barcode, Cataloger, HoldId, LibraryId, Login, TitleId }
import ./database
import ./fields { Paging }
import ./shelf

pub fn add_routes(edit router: http.Router<Login>) { router.query("GET /pulls", list_pulls) }

data Pull is Json, Row {
  title_id: TitleId,
  name: Text,
  hold_id: HoldId,
  library_id: LibraryId,
  barcode: Barcode,
  tray: Text,
}

// The first readers come in the page's order, so that copies are only chosen until it's full, and
// only for titles that have one on the shelf. Each `offset 0` has Postgres sort before it looks up.
//
// A copy with no other work in it can't be bettered, and no earlier reader can need it. So the
// union's first half looks for one among the first few on the shelf. The rest of a long run is only
// looked up if that finds none.
fn list_pulls(cataloger: Cataloger, edit tx: Tx, paging: Paging) -> Page<Pull> {
  database.plan_for_lookups(edit tx)

  pulls: sql.Rows<Pull> = """
    select head.title_id, head.hold_id, head.library_id, best.barcode,
      (select title.name from {access.titles()} where title.id = head.title_id) as name,
      (select volume.tray from {access.volumes()} where volume.barcode = best.barcode) as tray
    from (
      select waiting.*, to_jsonb(waiting) as asker from {waiting(cataloger)} waiting
      where waiting.place = 1 order by waiting.hold_id offset 0) head
      cross join lateral (
        (select early.barcode
          from (
            select sorted.barcode
            from (
              select link.barcode from {access.links()} link
              where link.title_id = head.title_id order by link.barcode collate "C" offset 0) sorted
            where (
              select {shelf.is_on_shelf}
              from {access.volumes()} where volume.barcode = sorted.barcode)
            limit 8) early
          where (
            select 1 from {access.links()} other
            where other.barcode = early.barcode and other.title_id <> head.title_id limit 1) is null
          limit 1)
        union all
        (select link.barcode from {shelf.shelved_links()} link
          where link.title_id = head.title_id
            and jsonb_path_exists(
              (select by_barcode from {claims(cataloger)} claims) -> link.barcode,
              '$[*] ? (@.who != $who && @.hold_id < $hold_id)', head.asker) is not true
          order by (select count(*) from {access.links()} work where work.barcode = link.barcode),
            link.barcode collate "C"
          limit 1)
        limit 1) best
    where (
      select 1 from {shelf.shelved_links()} link
      where link.title_id = head.title_id limit 1) is not null
    """
  tx.page<Pull>(pulls, "hold_id", paging.page())
}

data Waiting is Row {
  hold_id: HoldId,
  title_id: TitleId,
  library_id: LibraryId,
  who: Text,  // The library and the code, which together are a reader.
  place: Int,
}

// The first two in each line are enough. They're different readers, so whoever is borrowing, one of
// them is the earliest who is someone else.
fn waiting(cataloger: Cataloger) -> sql.Rows<Waiting> {
  """
    select * from (
      select id as hold_id, title_id, library_id, library_id || ' ' || reader as who,
        row_number() over (partition by title_id order by id) as place
      from {access.every_hold(cataloger)}) placed
    where place <= 2
    """
}

data Claims is Row { by_barcode: Text? }

// For each volume that's the only copy on the shelf of a work, who waits for such a work, oldest
// first. Searching the volume's works for each hold instead takes many seconds with large bound
// volumes. It's one JSON object and not a table, so that Postgres has no join to plan.
fn claims(cataloger: Cataloger) -> sql.Rows<Claims> {
  """
    select jsonb_object_agg(barcode, readers) as by_barcode
    from (
      select barcode,
        jsonb_agg(jsonb_build_object('who', who, 'hold_id', hold_id) order by hold_id) as readers
      from (
        select found.barcodes[1] as barcode, waiting.who, min(waiting.hold_id) as hold_id
        from {waiting(cataloger)} waiting
          cross join lateral (
            select array_agg(shelved.barcode) as barcodes
            from (
              select link.barcode from {shelf.shelved_links()} link
              where link.title_id = waiting.title_id limit 2) shelved) found
        where cardinality(found.barcodes) = 1
        group by 1, 2) claimed
      group by barcode) gathered
    """
}
