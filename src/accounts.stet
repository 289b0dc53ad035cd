// An admin adds the accounts of librarians and catalogers, and hands out their tokens.
import error
import json { Json }
import sql { Row }
import server/auth
import server/db { Page, Tx }
import server/http { Created }
import server/row
import server/verbs { Verbs }
import ./access { Admin, LibraryId, Login, Role }
import ./fields { Name, Paging }
import ./libraries
import ./writes

pub fn add_routes(edit router: http.Router<Login>) {
  writes.add(edit router, "POST /accounts", add_account)
  router.read("GET /accounts", list_accounts)

  // A token is never stored, so a retry can't be sent the same one. It gets a new one.
  writes.add(edit router, "POST /accounts/:id/token", replace_token, key: :ignored)
  writes.add(edit router, "DELETE /accounts/:id/token", revoke_token)
}

data NewAccount is Json { name: Name, role: Role, library_id: LibraryId? }
data Added is Json, Row { id: Int }

fn add_account(admin: Admin, edit tx: Tx, new: NewAccount) -> Created<Added> {
  if (new.role is :librarian) != (new.library_id is not none) {
    fail error.bad_request("A librarian needs a library_id, and nobody else has one.")
  }

  if new.library_id is some(library_id) { libraries.check_exists(edit tx, library_id) }

  Created(row.required(tx.execute_one<Added>("""
    insert into {access.accounts(admin)} (name, role, library_id)
    values ({new.name}, {new.role}, {new.library_id}) returning *
    """)))
}

data Account is Json, Row { id: Int, name: Text, role: Role, library_id: LibraryId? }

fn list_accounts(admin: Admin, paging: Paging) -> Page<Account> {
  db.page<Account>(access.accounts(admin), "id", paging.page())
}

// The account's last token stops working.
fn replace_token(admin: Admin, edit tx: Tx, id: Int) -> http.Response {
  token = auth.new_token()
  tx.must_change("update {access.accounts(admin)} set token_hash = {token.hash} where id = {id}")
  http.json_with_token(201, "token", token)
}

fn revoke_token(admin: Admin, edit tx: Tx, id: Int) {
  tx.must_change("update {access.accounts(admin)} set token_hash = null where id = {id}")
}
