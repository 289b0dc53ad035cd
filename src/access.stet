// Who is calling, and which rows they may reach. A statement takes each table from one of these
// functions, so a handler can only write what its caller may.

import keys
import sql
import server/auth
import server/http { Staff }
import server/row_ids { Id }
import server/tables

// ## Callers

// In order of rank, since the server library knows a role by its number.
pub type Role = librarian | cataloger | admin

pub type Admin = Staff<Text>

pub fn sign_in(request: http.SignInRequest, admin_token: keys.Key) -> auth.SignIn<Text> {
  proof = auth.verify_key("ADMIN_TOKEN", request.bearer(), admin_token) catch e {
    return auth.key_unavailable(e)
  }

  auth.by_proof(proof, Int(Role.admin))
}

// ## Libraries

pub type Libraries {}
pub type LibraryId = Id<Libraries>
Libraries is tables.Shared { name = "library" }

pub Libraries is row_ids.Table {
  Key = Int
  fn column() -> row_ids.Column { Libraries.whole().ids_in("id") }
}

pub fn libraries_to_edit(_: Admin) -> sql.Writable<Libraries, sql.Everyone> { Libraries.rows() }
