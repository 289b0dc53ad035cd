// Whether a volume is on the shelf. Only one that is can be lent, or be a spare for another, since
// one that's out may never come back.
//
// The database's own rules say this again, on purpose, so that one slip can't get past both. So a
// new way off the shelf also needs a migration, which replaces the rule
// last_copy_stays_for_each_work and the index off_the_shelf.
import sql { Row }
import server/db { Tx }
import ./access { Barcode, LibraryId, Links, TitleId, Volumes }

pub data Volume is Row {
  barcode: Barcode,
  owner_id: LibraryId,
  tray: Text,
  withdrawn_at: Moment?,
  due_at: Moment?,  // Only while it's out.
}

// Decide by a `match` on this, so that the compiler finds each place that a new case affects.
pub type Whereabouts = on_shelf | on_loan | withdrawn

pub fn Volume.whereabouts(self) -> Whereabouts {
  claim match result {
    :on_shelf => @is_shelved()
    :on_loan => @is_on_loan() and not @is_withdrawn()
    :withdrawn => @is_withdrawn()
  }

  if @withdrawn_at is not none { return :withdrawn }
  if @due_at is not none { return :on_loan }
  :on_shelf
}

// The claims' own words for the same, which are kept apart from the code that they check.
pub spec fn Volume.is_withdrawn(self) -> Bool { @withdrawn_at is not none }
pub spec fn Volume.is_on_loan(self) -> Bool { @due_at is not none }
pub spec fn Volume.is_shelved(self) -> Bool { not @is_withdrawn() and not @is_on_loan() }

// The case :on_shelf, for a statement that has the table `volume`.
pub const is_on_shelf: Sql = "volume.withdrawn_at is null and volume.due_at is null"

// The links of the copies that are on the shelf.
//
// This looks up each link's own volume, and leaves Postgres no join to plan. Until it has counted
// the volumes, it guesses that hardly any are on the shelf, and would read them all for each title.
pub fn shelved_links() -> sql.Rows<Links> {
  access.links().where(
    "(select {is_on_shelf} from {access.volumes()} where volume.barcode = volume_title.barcode)"
  )
}

// Postgres reads these from the index off_the_shelf, for as long as the two conditions agree.
pub fn absent_volumes() -> sql.Rows<Volumes> { access.volumes().where("not ({is_on_shelf})") }

// A work, with some of its copies on the shelf. Any two are enough to tell whether a volume is the
// last, but one wouldn't be.
pub data Work is Row { id: TitleId, copies: List<Barcode> }

// Returns the works in a volume, each with up to two of its copies on the shelf.
pub fn works_with_copies(edit tx: Tx, volume: Volume) -> List<Work> {
  tx.all<Work>("""
    select link.title_id as id,
      array(
        select shelved.barcode from {shelved_links()} shelved
        where shelved.title_id = link.title_id limit 2) as copies
    from {access.links()} link where link.barcode = {volume.barcode} order by link.position
    """)
}
