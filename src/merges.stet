// A cataloger merges a duplicate title into another. Its copies and its line move over, and its
// record stays, pointing to the title that survives. No volume's own row is written.
import error
import json { Json }
import server/db { Tx }
import server/http
import ./access { Cataloger, HoldId, Login, TitleId }
import ./holds
import ./lines { Hold }
import ./titles
import ./writes

pub fn add_routes(edit router: http.Router<Login>) {
  // A large merge may lose a few tries to other writes, before they're made to wait for it.
  router.with(http.Options { time_limit: 2m }, group => {
    writes.add(edit group, "POST /titles/:id/merge", merge)
  })
}

data Merge is Json { duplicate_id: TitleId }

// `id` is the title that survives.
data Merged is Json { id: TitleId, dropped_hold_ids: List<HoldId> }

fn merge(cataloger: Cataloger, edit tx: Tx, id: TitleId, request: Merge) -> Merged {
  // The lines that are joined are those of the two titles that were named.
  claim before move_line(_, _, from, to) {
    from != to
      and titles.resolve(id: request.duplicate_id) returned from
      and any titles.find(_, named) returned title { named == id and title.id == to }
  }

  // The records and the copies go the same way as the line.
  claim before move_line(_, _, from, to) {
    move_records(duplicate: from, survivor: to) called
      and move_copies(duplicate: from, survivor: to) called
  }

  // No merge leaves that out, and its reply says what was dropped.
  claim if succeeds {
    last move_line(survivor: result.id) returned ids and ids == result.dropped_hold_ids
  }

  survivor = titles.find(edit tx, id).id
  duplicate = titles.resolve(edit tx, request.duplicate_id)
  if duplicate == survivor {
    fail error.conflict("Those are one title already.", code: "same_title")
  }

  move_records(edit tx, cataloger, duplicate, survivor)
  move_copies(edit tx, cataloger, duplicate, survivor)
  dropped_hold_ids = move_line(edit tx, cataloger, duplicate, survivor)
  Merged { id: survivor, dropped_hold_ids }
}

// Records from earlier merges move too, so that any id is one step from its title.
//
// The survivor's row is written though it stays as it is, and this comes first, so that merges with
// a title in common take turns. Otherwise two could give one volume the same link, which Postgres
// reports as a duplicate key, and not as a conflict to be run again.
fn move_records(edit tx: Tx, cataloger: Cataloger, duplicate: TitleId, survivor: TitleId) {
  tx.must_change("""
    update {access.titles_to_merge(cataloger)} set merged_into = nullif({survivor}, id)
    where id in ({survivor}, {duplicate}) or merged_into = {duplicate}
    """)
}

fn move_copies(edit tx: Tx, cataloger: Cataloger, duplicate: TitleId, survivor: TitleId) {
  links = access.links_to_edit(cataloger)

  // A volume that's linked to both titles is one copy, and not two. Each is looked up, since in a
  // join Postgres may compare every pair if it last counted the links when there were few.
  tx.execute("""
    delete from {links} where title_id = {duplicate}
      and (
        select 1 from {access.links()} kept
        where kept.barcode = volume_title.barcode and kept.title_id = {survivor}) is not null
    """)
  tx.execute("update {links} set title_id = {survivor} where title_id = {duplicate}")
}

// Returns the holds that were dropped.
fn move_line(
  edit tx: Tx,
  cataloger: Cataloger,
  duplicate: TitleId,
  survivor: TitleId,
) -> List<HoldId> {
  // The holds that go are exactly the later places in both whole lines.
  claim before drop_holds(_, _, ids) {
    any holds.line_of(_, a) returned first {
      any holds.line_of(_, b) returned second {
        a == survivor and b == duplicate and is_right_to_drop(ids, first + second)
      }
    }
  }

  // The duplicate's other holds then join the survivor's line.
  claim before move_holds(_, _, from, to) {
    from == duplicate and to == survivor and drop_holds called
  }

  claim if succeeds { drop_holds(ids: result) called and move_holds called }

  both_lines = holds.line_of(edit tx, survivor) + holds.line_of(edit tx, duplicate)
  dropped = lines.later_places(both_lines).map(hold => hold.id)
  drop_holds(edit tx, cataloger, dropped)
  move_holds(edit tx, cataloger, duplicate, survivor)
  dropped
}

spec fn is_right_to_drop(ids: [HoldId], both_lines: [Hold]) -> Bool {
  lines.are_later_places(ids, both_lines)
    and if lines.has_unique_ids(both_lines) { lines.costs_nobody_a_place(ids, both_lines) }
}

fn drop_holds(edit tx: Tx, cataloger: Cataloger, ids: [HoldId]) {
  tx.execute("delete from {access.holds_to_merge(cataloger)} where id = any({ids})")
}

fn move_holds(edit tx: Tx, cataloger: Cataloger, from: TitleId, to: TitleId) {
  tx.execute(
    "update {access.holds_to_merge(cataloger)} set title_id = {to} where title_id = {from}"
  )
}
