// A cataloger corrects which works a volume holds. The volume keeps its owner and its tray.
import error
import json { Json }
import server/db { Tx }
import server/http { WithSlashes }
import ./access { Cataloger, Login, TitleId }
import ./shelf { Volume }
import ./titles
import ./volumes { Contents, VolumeView }
import ./writes

pub fn add_routes(edit router: http.Router<Login>) {
  writes.add(edit router, "POST /volumes/:barcode*/relink", relink)
  writes.add(edit router, "PUT /volumes/:barcode*/titles", set_contents)
}

// A correction can show that the depot has no copy of a work. That's reported, and not refused.
data Relinked is Json { volume: VolumeView, left_without_copies: List<TitleId> }

data Relink is Json { from_title_id: TitleId, to_title_id: TitleId }

// Replaces one of the volume's works, and leaves any others that are bound with it.
fn relink(cataloger: Cataloger, edit tx: Tx, barcode: WithSlashes, change: Relink) -> Relinked {
  volume = volumes.find_shelved(edit tx, barcode.text)
  wrong = titles.resolve(edit tx, change.from_title_id)
  right = titles.resolve(edit tx, change.to_title_id)
  held = volumes.title_ids(edit tx, volume)
  if not held.has(wrong) {
    fail error.conflict("That volume doesn't hold title {wrong.value}.", code: "not_linked")
  }

  replace_links(edit tx, cataloger, volume, held.map(id => if id == wrong { right } else { id }))
}

data NewContents is Json { title_ids: Contents }

// Records all of the works that are bound in the volume.
fn set_contents(
  cataloger: Cataloger,
  edit tx: Tx,
  barcode: WithSlashes,
  new: NewContents,
) -> Relinked {
  volume = volumes.find_shelved(edit tx, barcode.text)
  title_ids = titles.resolve_all(edit tx, new.title_ids)
  replace_links(edit tx, cataloger, volume, title_ids)
}

fn replace_links(
  edit tx: Tx,
  cataloger: Cataloger,
  volume: Volume,
  title_ids: [TitleId],
) -> Relinked {
  unlinked = tx.execute_all<TitleId>("""
    delete from {access.links_to_edit(cataloger)} where barcode = {volume.barcode}
    returning title_id
    """)
  volumes.link(edit tx, cataloger, volume.barcode, title_ids)

  left_without_copies = tx.all<TitleId>("""
    select id from {access.titles()}
    where id = any({unlinked})
      and not exists (select 1 from {access.copy_links()} link where link.title_id = title.id)
    order by id
    """)
  Relinked { volume: volumes.view(edit tx, volume), left_without_copies }
}
