// Barcoded volumes: who owns each, where it's shelved, and which works are bound in it.
import error
import json { Json }
import sql { Row }
import server/db { Tx }
import server/http { Created, SignedIn, WithSlashes }
import server/verbs { Verbs }
import ./access { Barcode, Cataloger, LibraryId, Login, TitleId }
import ./fields { Code, PathCode }
import ./libraries
import ./shelf { Volume }
import ./titles
import ./writes

pub fn add_routes(edit router: http.Router<Login>) {
  writes.add(edit router, "POST /volumes", add_volume)
  router.query("GET /volumes/:barcode*", show_volume)
  writes.add(edit router, "PUT /volumes/:barcode*/tray", move_to_tray)
}

pub fn look_up(edit tx: Tx, barcode: Str) -> Volume? {
  code = try PathCode.of(barcode)
  tx.one<Volume>("select * from {access.volumes()} where barcode = {code}")
}

// Returns the volume that a request's path names.
pub fn find(edit tx: Tx, barcode: Str) -> Volume { error.found(look_up(edit tx, barcode)) }

// Like `find`, for a volume that's about to be changed.
fn find_kept(edit tx: Tx, barcode: Str) -> Volume {
  volume = find(edit tx, barcode)
  match volume.whereabouts() {
    :on_shelf | :on_loan => volume
    :withdrawn => fail already_withdrawn()
  }
}

// Like `find_kept`, for a change that has to wait until the volume is back.
pub fn find_shelved(edit tx: Tx, barcode: Str) -> Volume {
  volume = find(edit tx, barcode)
  match volume.whereabouts() {
    :on_shelf => volume
    :on_loan => fail on_loan()
    :withdrawn => fail already_withdrawn()
  }
}

pub fn already_withdrawn() -> error.Error {
  error.conflict("That volume has been withdrawn.", code: "already_withdrawn")
}

pub fn on_loan() -> error.Error {
  error.conflict("That volume is out on loan.", code: "on_loan")
}

pub data WorkView is Json, Row { id: TitleId, name: Text, author: Text? }

pub data VolumeView is Json {
  barcode: Barcode,
  owner_id: LibraryId,
  tray: Text,
  withdrawn_at: Moment?,
  due_at: Moment?,
  titles: List<WorkView>,
}

pub fn view(edit tx: Tx, volume: Volume) -> VolumeView {
  works = tx.all<WorkView>("""
    select title.id, title.name, title.author
    from {access.links()} join {access.titles()} on title.id = volume_title.title_id
    where volume_title.barcode = {volume.barcode} order by volume_title.position
    """)
  VolumeView {
    barcode: volume.barcode,
    owner_id: volume.owner_id,
    tray: volume.tray,
    withdrawn_at: volume.withdrawn_at,
    due_at: volume.due_at,
    titles: works,
  }
}

fn show_volume(_: SignedIn<Login>, edit tx: Tx, barcode: WithSlashes) -> VolumeView {
  volume = find(edit tx, barcode.text)
  view(edit tx, volume)
}

// The works in one volume, in the order that they're bound.
pub type Contents = List<TitleId> where 1 <= it.size <= 1000, "must have 1 to 1000 titles"

data NewVolume is Json { barcode: PathCode, owner_id: LibraryId, tray: Code, title_ids: Contents }

// A librarian can't add a volume, or they could make one up in order to withdraw a last copy.
fn add_volume(cataloger: Cataloger, edit tx: Tx, new: NewVolume) -> Created<VolumeView> {
  libraries.check_exists(edit tx, new.owner_id)
  works = titles.resolve_all(edit tx, new.title_ids)
  volume = tx.execute_one<Volume>("""
    insert into {access.volumes_to_shelve(cataloger)} (barcode, owner_id, tray)
    values ({new.barcode}, {new.owner_id}, {new.tray})
    on conflict (barcode) do nothing returning *
    """)
    else fail error.conflict("A volume has that barcode already.", code: "barcode_taken")

  link(edit tx, cataloger, volume.barcode, works)
  Created(view(edit tx, volume))
}

data Link is Row { barcode: Barcode, title_id: TitleId, position: Int }

// A work that's listed twice is linked once, at its first position.
pub fn link(edit tx: Tx, cataloger: Cataloger, barcode: Barcode, works: [TitleId]) {
  var links = List<Link>()
  for title_id in Set.of(works) { links.push(Link { barcode, title_id, position: links.size }) }
  _ = tx.insert_all(access.links_to_edit(cataloger), links)
}

// Returns the works in a volume, in the order that they're bound.
pub fn title_ids(edit tx: Tx, volume: Volume) -> List<TitleId> {
  tx.all<TitleId>(
    "select title_id from {access.links()} where barcode = {volume.barcode} order by position"
  )
}

data Move is Json { tray: Code }

fn move_to_tray(cataloger: Cataloger, edit tx: Tx, barcode: WithSlashes, move: Move) -> VolumeView {
  volume = find_kept(edit tx, barcode.text)
  tx.must_change("""
    update {access.volumes_to_shelve(cataloger)} set tray = {move.tray}
    where barcode = {volume.barcode}
    """)
  view(edit tx, Volume { ..volume, tray: move.tray })
}
