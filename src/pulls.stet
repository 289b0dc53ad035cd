// What the depot's staff can fetch now. This asks lending.stet's question of every line at once,
// and does so in SQL, since a page may have to look past thousands of holds that can't be served.
import json { Json }
import sql { Row }
import server/db { Page, Tx }
import server/http
import server/verbs { Verbs }
import ./access { Barcode, Cataloger, HoldId, LibraryId, Login, TitleId }
import ./database
import ./fields { Paging }

pub fn add_routes(edit router: http.Router<Login>) { router.query("GET /pulls", list_pulls) }

data Pull is Json, Row {
  title_id: TitleId,
  name: Text,
  hold_id: HoldId,
  library_id: LibraryId,
  barcode: Barcode,
  tray: Text,
}

fn list_pulls(cataloger: Cataloger, edit tx: Tx, paging: Paging) -> Page<Pull> {
  database.plan_for_lookups(edit tx)

  pulls: sql.Rows<Pull> = """
    select ready.title_id, title.name, ready.hold_id, ready.library_id, volume.barcode, volume.tray
    from {ready_lines(cataloger)} ready
      join {access.titles()} on title.id = ready.title_id
      cross join lateral (
        select choice.barcode from unnest(ready.barcodes) choice (barcode)
        order by (select count(*) from {access.links()} link where link.barcode = choice.barcode),
          choice.barcode collate "C"
        limit 1) best
      join {access.volumes()} on volume.barcode = best.barcode
    """
  tx.page<Pull>(pulls, "hold_id", paging.page())
}

// A title's first hold, with the copies whose loan wouldn't be refused.
data ReadyLine is Row {
  hold_id: HoldId,
  title_id: TitleId,
  library_id: LibraryId,
  barcodes: List<Barcode>,
}

// These come in the page's order, so that a copy is only chosen for the titles on that page.
//
// Each volume's matches are read once, oldest first. Those for which it's the only copy are its
// claimants, and if the least and the greatest so far are both this reader, there's no other.
// Searching the volume's works for each hold instead takes many seconds with large bound volumes.
fn ready_lines(cataloger: Cataloger) -> sql.Rows<ReadyLine> {
  """
    select hold_id, title_id, library_id, array_agg(barcode) as barcodes
    from (
      select matched.*,
        min(who) filter (where is_only_copy) over so_far as least_claimant,
        max(who) filter (where is_only_copy) over so_far as greatest_claimant
      from {matches(cataloger)} matched
      window so_far as (partition by barcode order by hold_id)) judged
    where is_first
      and (least_claimant is null or (least_claimant = who and greatest_claimant = who))
    group by hold_id, title_id, library_id order by hold_id
    """
}

// A hold, with one of its title's copies on the shelf.
data Match is Row {
  hold_id: HoldId,
  title_id: TitleId,
  library_id: LibraryId,
  who: Text,  // The library and the code, which together are a reader.
  is_first: Bool,
  barcode: Barcode,
  is_only_copy: Bool,
}

// The first two in each line are enough. They're different readers, so whoever is borrowing, one of
// them is the earliest who is someone else.
fn matches(cataloger: Cataloger) -> sql.Rows<Match> {
  """
    select waiting.id as hold_id, waiting.title_id, waiting.library_id,
      (waiting.library_id || ' ' || waiting.reader) collate "C" as who,
      waiting.place = 1 as is_first, shelved.barcode, shelved.is_only_copy
    from (
      select hold.*, row_number() over (partition by title_id order by id) as place
      from {access.every_hold(cataloger)}) waiting
      cross join lateral (
        select link.barcode, count(*) over () = 1 as is_only_copy
        from {access.shelved_links()} link where link.title_id = waiting.title_id) shelved
    where waiting.place <= 2
    """
}
