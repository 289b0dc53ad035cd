// Who is calling, and which rows they may reach. A statement takes each table from one of these
// functions, so a handler can only write what its caller may.

import error
import json { Json }
import keys
import sql { Row }
import server/auth
import server/db { Tx }
import server/http { SignedIn, Staff }
import server/row
import server/row_ids { Id }
import server/tables
import server/verbs

// ## Callers

// In order of rank, since the server library knows a role by its number.
pub type Role = librarian | cataloger | admin
pub Role is Json
pub Role is Row

pub type Admin = Staff<Text>

// An admin may do all that a cataloger may.
pub check Cataloger {}

pub Cataloger is verbs.Caller<Text> {
  checks = ["cataloger"]
  role = Int(Role.cataloger)
  fn admit(take _by: SignedIn<Text>, _given: (), edit _tx: Tx) -> Cataloger { Cataloger {} }
}

// Anyone with an account. The depot's own staff, who are catalogers and admins, have no library.
pub check Member { pub readonly library_id: LibraryId? }

pub Member is verbs.Caller<Text> {
  checks = ["member"]
  fn admit(take by: SignedIn<Text>, _given: (), edit tx: Tx) -> Member {
    Member { library_id: library_of(edit tx, by) }
  }
}

// Someone who acts for one library.
pub check Librarian { pub readonly library_id: LibraryId }

pub Librarian is verbs.Caller<Text> {
  checks = ["librarian"]
  fn admit(take by: SignedIn<Text>, _given: (), edit tx: Tx) -> Librarian {
    Librarian { library_id: library_of(edit tx, by) else fail error.forbidden() }
  }
}

fn library_of(edit tx: Tx, caller: SignedIn<Text>) -> LibraryId? {
  row.required(tx.one<Account>("select * from {Accounts.readable(caller.owner())}")).library_id
}

// A migration adds this account.
const admin_id: Str = "1"

data Account is Row { id: Int, role: Role, library_id: LibraryId? }

// The first admin's token is a setting. Every other is stored, as its hash.
pub fn sign_in(request: http.SignInRequest, admin_token: keys.Key) -> auth.SignIn<Text> {
  proof = auth.verify_key("ADMIN_TOKEN", request.bearer(), admin_token) catch e {
    return auth.key_unavailable(e)
  }

  if proof is not none {
    return auth.by_proof_lookup(proof, _ => :found(copy admin_id, Int(Role.admin)))
  }

  auth.by_hash(request.bearer(), hash => {
    account = Accounts.whole().find_by_token<Account>("token_hash", hash) else return :unknown
    :found("{account.id}", Int(account.role))
  })
}

// ## Accounts

pub type Accounts {}

Accounts is tables.OfMember {
  name = "account"
  member_column = "id"
}

pub fn accounts(admin: Admin) -> sql.Writable<Accounts, sql.Everyone> {
  Accounts.whole().for_staff(admin)
}

// ## Libraries

pub type Libraries {}
pub type LibraryId = Id<Libraries>
Libraries is tables.Shared { name = "library" }

pub Libraries is row_ids.Table {
  Key = Int
  fn column() -> row_ids.Column { Libraries.whole().ids_in("id") }
}

pub fn libraries() -> sql.Rows<Libraries> { Libraries.rows().read_only() }

pub fn libraries_to_edit(_: Admin) -> sql.Writable<Libraries, sql.Everyone> { Libraries.rows() }

// ## Titles

pub type Titles {}
pub type TitleId = Id<Titles>

Titles is tables.Shared {
  name = "title"
  fixed = ["library_id"]
}

pub Titles is row_ids.Table {
  Key = Int
  fn column() -> row_ids.Column { Titles.whole().ids_in("id") }
}

pub fn titles() -> sql.Rows<Titles> { Titles.rows().read_only() }

// A librarian adds their own library's records, and the depot's staff add any library's.
pub fn records_of(member: Member, library_id: LibraryId) -> sql.Writable<Titles, sql.Everyone> {
  if member.library_id is some(own) and own != library_id { fail error.forbidden() }
  Titles.rows().restrict_to("library_id = {library_id}")
}

pub fn titles_to_merge(_: Cataloger) -> sql.Writable<Titles, sql.Everyone> { Titles.rows() }

// ## Volumes

pub type Volumes {}
pub type Barcode = Id<Volumes>

Volumes is tables.Shared {
  name = "volume"
  fixed = ["barcode", "owner_id"]
}

pub Volumes is row_ids.Table {
  fn column() -> row_ids.Column { Volumes.whole().ids_in("barcode") }
}

pub fn volumes() -> sql.Rows<Volumes> { Volumes.rows().read_only() }

pub fn volumes_to_shelve(_: Cataloger) -> sql.Writable<Volumes, sql.Everyone> { Volumes.rows() }

pub fn own_volumes(librarian: Librarian) -> sql.Writable<Volumes, sql.Everyone> {
  Volumes.rows().restrict_to("owner_id = {librarian.library_id}")
}

// A link says that a volume holds a work. A bound volume has several.
pub type Links {}
Links is tables.Shared { name = "volume_title" }

pub fn links() -> sql.Rows<Links> { Links.rows().read_only() }

// The links that count as copies. A withdrawn volume keeps its links, as a record of what it held.
pub fn shelved_links() -> sql.Rows<Links> {
  links().where("""
    barcode in (select volume.barcode from {volumes()} where volume.withdrawn_at is null)
    """)
}

pub fn links_to_edit(_: Cataloger) -> sql.Writable<Links, sql.Everyone> { Links.rows() }

// ## Holds

pub type Holds {}
pub type HoldId = Id<Holds>

Holds is tables.Shared {
  name = "hold"
  fixed = ["id", "library_id", "reader", "requested_at"]
}

pub Holds is row_ids.Table {
  Key = Int
  fn column() -> row_ids.Column { Holds.whole().ids_in("id") }
}

pub fn holds() -> sql.Rows<Holds> { Holds.rows().read_only() }

pub fn own_holds(librarian: Librarian) -> sql.Writable<Holds, sql.Everyone> {
  Holds.rows().restrict_to("library_id = {librarian.library_id}")
}

pub fn holds_to_merge(_: Cataloger) -> sql.Writable<Holds, sql.Everyone> { Holds.rows() }
