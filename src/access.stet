// Who is calling, and which rows they may reach. A statement takes each table from one of these
// functions, so a handler can only write what its caller may.

import error
import json { Json }
import keys
import sql { Row }
import server/auth
import server/db { Tx }
import server/http { SignedIn, Staff }
import server/row_ids { Id }
import server/tables
import server/verbs
import ./turns { Ticket }

// ## Callers

// In order of rank, since the server library knows a role by its number.
pub type Role = librarian | cataloger | admin
pub Role is Json
pub Role is Row

// What a request signed in with. ADMIN_TOKEN is a setting, so it has no stored hash. The ticket is
// only carried here, for turns.stet.
pub type Login { account_id: Int, token_hash: [u8; 32]?, pub readonly ticket: Ticket? }

pub check Admin { staff: Staff<Login> }

pub Admin is verbs.Caller<Login> {
  checks = ["admin"]
  fn admit(take by: Staff<Login>, _given: (), edit tx: Tx) -> Admin {
    _ = current_account(edit tx, http.caller_of_staff(by))
    Admin { staff: by }
  }
}

// An admin may do all that a cataloger may.
pub check Cataloger {}

pub Cataloger is verbs.Caller<Login> {
  checks = ["cataloger"]
  role = Int(Role.cataloger)
  fn admit(take by: SignedIn<Login>, _given: (), edit tx: Tx) -> Cataloger {
    _ = current_account(edit tx, by)
    Cataloger {}
  }
}

// Anyone with an account. The depot's own staff, who are catalogers and admins, have no library.
pub check Member { pub readonly library_id: LibraryId? }

pub Member is verbs.Caller<Login> {
  checks = ["member"]
  fn admit(take by: SignedIn<Login>, _given: (), edit tx: Tx) -> Member {
    Member { library_id: current_account(edit tx, by).library_id }
  }
}

// Someone who acts for one library.
pub check Librarian { pub readonly library_id: LibraryId }

pub Librarian is verbs.Caller<Login> {
  checks = ["librarian"]
  fn admit(take by: SignedIn<Login>, _given: (), edit tx: Tx) -> Librarian {
    Librarian { library_id: current_account(edit tx, by).library_id else fail error.forbidden() }
  }
}

// A token can be revoked while its request is still arriving. So it's looked up again in the
// request's own transaction, which puts each write either before the revocation or after it.
fn current_account(edit tx: Tx, caller: SignedIn<Login>) -> Account {
  var account = Accounts.readable(caller.owner())
  if caller.id.token_hash is some(hash) { account = account.where("token_hash = {hash}") }
  tx.one<Account>("select * from {account}") else fail error.new(401, "That token was revoked.")
}

// A migration adds this account.
const admin_id = 1

data Account is Row { id: Int, role: Role, library_id: LibraryId? }

// The first admin's token is a setting. Every other is stored, as its hash.
pub fn identify(
  request: http.SignInRequest,
  admin_token: keys.Key,
  ticket: Ticket?,
) -> auth.SignIn<Login> {
  proof = auth.verify_key("ADMIN_TOKEN", request.bearer(), admin_token) catch e {
    return auth.key_unavailable(e)
  }

  if proof is not none {
    return auth.by_proof_lookup_with_id<Login>(
      proof,
      _ => :found(Login { account_id: admin_id, token_hash: none, ticket }, Int(Role.admin)),
      account_name,
    )
  }

  auth.by_hash_with_id(request.bearer(), hash => find_token(hash, ticket), account_name)
}

fn find_token(take hash: [u8; 32], ticket: Ticket?) -> auth.LookupResult<Login> {
  account = Accounts.whole().find_by_token<Account>("token_hash", hash) else return :unknown
  :found(Login { account_id: account.id, token_hash: hash, ticket }, Int(account.role))
}

// What the server library knows the account by.
fn account_name(login: Login) -> Text { "{login.account_id}" }

// ## Accounts

pub type Accounts {}

Accounts is tables.OfMember {
  name = "account"
  member_column = "id"
}

pub fn accounts(admin: Admin) -> sql.Writable<Accounts, sql.Everyone> {
  Accounts.whole().for_staff(admin.staff)
}

// ## Libraries

pub type Libraries {}
pub type LibraryId = Id<Libraries>
Libraries is tables.Shared { name = "library" }

pub Libraries is row_ids.Table {
  Key = Int
  fn column() -> row_ids.Column { Libraries.whole().ids_in("id") }
}

pub fn libraries() -> sql.Rows<Libraries> { Libraries.rows().read_only() }

pub fn libraries_to_edit(_: Admin) -> sql.Writable<Libraries, sql.Everyone> { Libraries.rows() }

// ## Titles

pub type Titles {}
pub type TitleId = Id<Titles>

Titles is tables.Shared {
  name = "title"
  fixed = ["library_id"]
}

pub Titles is row_ids.Table {
  Key = Int
  fn column() -> row_ids.Column { Titles.whole().ids_in("id") }
}

pub fn titles() -> sql.Rows<Titles> { Titles.rows().read_only() }

// A librarian adds their own library's records, and the depot's staff add any library's.
pub fn records_of(member: Member, library_id: LibraryId) -> sql.Writable<Titles, sql.Everyone> {
  if member.library_id is some(own) and own != library_id { fail error.forbidden() }
  Titles.rows().restrict_to("library_id = {library_id}")
}

pub fn titles_to_merge(_: Cataloger) -> sql.Writable<Titles, sql.Everyone> { Titles.rows() }

// ## Volumes

pub type Volumes {}
pub type Barcode = Id<Volumes>

Volumes is tables.Shared {
  name = "volume"
  fixed = ["barcode", "owner_id"]
}

pub Volumes is row_ids.Table {
  fn column() -> row_ids.Column { Volumes.whole().ids_in("barcode") }
}

pub fn volumes() -> sql.Rows<Volumes> { Volumes.rows().read_only() }

pub fn volumes_to_shelve(_: Cataloger) -> sql.Writable<Volumes, sql.Everyone> { Volumes.rows() }

pub fn volumes_to_lend(_: Cataloger) -> sql.Writable<Volumes, sql.Everyone> { Volumes.rows() }

pub fn own_volumes(librarian: Librarian) -> sql.Writable<Volumes, sql.Everyone> {
  Volumes.rows().restrict_to("owner_id = {librarian.library_id}")
}

// A link says that a volume holds a work. A bound volume has several.
pub type Links {}
Links is tables.Shared { name = "volume_title" }

pub fn links() -> sql.Rows<Links> { Links.rows().read_only() }

// The links that count as copies. A withdrawn volume keeps its links, as a record of what it held.
pub fn copy_links() -> sql.Rows<Links> {
  links().where("""
    barcode in (select volume.barcode from {volumes()} where volume.withdrawn_at is null)
    """)
}

pub fn links_to_edit(_: Cataloger) -> sql.Writable<Links, sql.Everyone> { Links.rows() }

// ## Holds

pub type Holds {}
pub type HoldId = Id<Holds>

Holds is tables.Shared {
  name = "hold"
  fixed = ["id", "library_id", "reader", "requested_at"]
}

pub Holds is row_ids.Table {
  Key = Int
  fn column() -> row_ids.Column { Holds.whole().ids_in("id") }
}

pub fn holds() -> sql.Rows<Holds> { Holds.rows().read_only() }

pub fn own_holds(librarian: Librarian) -> sql.Writable<Holds, sql.Everyone> {
  Holds.rows().restrict_to("library_id = {librarian.library_id}")
}

pub fn holds_to_merge(_: Cataloger) -> sql.Writable<Holds, sql.Everyone> { Holds.rows() }

pub fn every_hold(_: Cataloger) -> sql.Rows<Holds> { Holds.rows().read_only() }

pub fn holds_to_serve(_: Cataloger) -> sql.Writable<Holds, sql.Everyone> { Holds.rows() }

// ## Loans

pub type Loans {}
pub type LoanId = Id<Loans>

Loans is tables.Shared {
  name = "loan"
  fixed = ["id", "barcode", "library_id", "reader"]
}

pub Loans is row_ids.Table {
  Key = Int
  fn column() -> row_ids.Column { Loans.whole().ids_in("id") }
}

// The loans that aren't returned. A librarian gets only those of their own library's readers.
pub fn open_loans(member: Member) -> sql.Rows<Loans> {
  open = Loans.rows().read_only().where("returned_at is null")
  if member.library_id is some(own) { open.where("library_id = {own}") } else { open }
}

pub fn loans_to_edit(_: Cataloger) -> sql.Writable<Loans, sql.Everyone> { Loans.rows() }
