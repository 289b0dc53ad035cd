// The libraries that send books to the depot.
import error
import json { Json }
import sql { Row }
import server/db { Page, Tx }
import server/http { Created, SignedIn }
import server/verbs { Verbs }
import ./access { Admin, LibraryId, Login }
import ./fields { Name, Paging }

pub fn add_routes(edit router: http.Router<Login>) {
  router.change("POST /libraries", add_library)
  router.read("GET /libraries", list_libraries)
}

pub data Library is Json, Row { id: LibraryId, name: Text }
data NewLibrary is Json { name: Name }

fn add_library(admin: Admin, edit tx: Tx, new: NewLibrary) -> Created<Library> {
  added = tx.execute_one<Library>("""
    insert into {access.libraries_to_edit(admin)} (name) values ({new.name})
    on conflict (name) do nothing returning *
    """)
  Created(added else fail error.conflict("A library has that name already.", code: "name_taken"))
}

fn list_libraries(_: SignedIn<Login>, paging: Paging) -> Page<Library> {
  db.page<Library>(access.libraries(), "id", paging.page())
}

// For an id that came in a request's body.
pub fn check_exists(edit tx: Tx, id: LibraryId) {
  if tx.find<Library>(access.libraries(), id) is none {
    fail error.new(422, "There's no library {id.value}.", code: "unknown_library")
  }
}
