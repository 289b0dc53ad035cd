// A cataloger merges a duplicate title into another. Its copies and its line move over, and its
// record stays, pointing to the title that survives. No volume's own row is written.
import error
import json { Json }
import server/db { Tx }
import server/http
import server/verbs { Verbs }
import ./access { Cataloger, HoldId, TitleId }
import ./holds
import ./lines
import ./titles

pub fn add_routes(edit router: http.Router<Text>) { router.change("POST /titles/:id/merge", merge) }

data Merge is Json { duplicate_id: TitleId }

// `id` is the title that survives.
data Merged is Json { id: TitleId, dropped_hold_ids: List<HoldId> }

fn merge(cataloger: Cataloger, edit tx: Tx, id: TitleId, request: Merge) -> Merged {
  survivor = titles.find(edit tx, id).id
  duplicate = titles.resolve(edit tx, request.duplicate_id)
  if duplicate == survivor {
    fail error.conflict("Those are one title already.", code: "same_title")
  }

  move_copies(edit tx, cataloger, duplicate, survivor)
  dropped_hold_ids = move_line(edit tx, cataloger, duplicate, survivor)

  // Records from earlier merges move too, so that any id is one step from its title.
  tx.must_change("""
    update {access.titles_to_merge(cataloger)} set merged_into = {survivor}
    where id = {duplicate} or merged_into = {duplicate}
    """)
  Merged { id: survivor, dropped_hold_ids }
}

fn move_copies(edit tx: Tx, cataloger: Cataloger, duplicate: TitleId, survivor: TitleId) {
  links = access.links_to_edit(cataloger)

  // A volume that's linked to both titles is one copy, and not two.
  tx.execute("""
    delete from {links} where title_id = {duplicate}
      and barcode in (
        select kept.barcode from {access.links()} kept where kept.title_id = {survivor})
    """)
  tx.execute("update {links} set title_id = {survivor} where title_id = {duplicate}")
}

// Returns the holds that were dropped.
fn move_line(
  edit tx: Tx,
  cataloger: Cataloger,
  duplicate: TitleId,
  survivor: TitleId,
) -> List<HoldId> {
  both_lines = holds.line_of(edit tx, survivor) + holds.line_of(edit tx, duplicate)
  dropped = lines.later_places(both_lines).map(hold => hold.id)

  rows = access.holds_to_merge(cataloger)
  tx.execute("delete from {rows} where id = any({dropped})")
  tx.execute("update {rows} set title_id = {survivor} where title_id = {duplicate}")
  dropped
}
