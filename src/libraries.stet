// The libraries that send books to the depot.
import error
import json { Json }
import sql { Row }
import unicode
import server/db { Page, Tx }
import server/http { Created, SignedIn }
import server/row
import server/verbs { Verbs }
import ./access { Admin, LibraryId, Login }
import ./fields { Name, Paging }
import ./writes

pub fn add_routes(edit router: http.Router<Login>) {
  writes.add(edit router, "POST /libraries", add_library)
  router.read("GET /libraries", list_libraries)
  writes.add(edit router, "PUT /libraries/:id/name", rename_library)
}

pub data Library is Json, Row { id: LibraryId, name: Text }
data NewName is Json { name: Name }

fn add_library(admin: Admin, edit tx: Tx, new: NewName) -> Created<Library> {
  // Nothing is written until no library at all has been found with the name.
  claim before access.libraries_to_edit(_) {
    check_name_is_free(name: new.name, renamed: none) returned _
  }

  check_name_is_free(edit tx, new.name, renamed: none)
  Created(
    row.required(
      tx.execute_one<Library>(
        "insert into {access.libraries_to_edit(admin)} (name) values ({new.name}) returning *"
      )
    )
  )
}

// Everything else refers to a library by its id, so only this row changes.
fn rename_library(admin: Admin, edit tx: Tx, id: LibraryId, new: NewName) -> Library {
  // Nothing is written until no other library has been found with the name.
  claim before access.libraries_to_edit(_) {
    check_name_is_free(name: new.name, renamed: some(id)) returned _
  }

  _ = error.found(tx.find<Library>(access.libraries(), id))
  check_name_is_free(edit tx, new.name, renamed: id)
  row.required(
    tx.execute_one<Library>(
      "update {access.libraries_to_edit(admin)} set name = {new.name} where id = {id} returning *"
    )
  )
}

// Fails if any library has the name, apart from the one that's being renamed.
//
// Names are compared here, since what the database would fold depends on its locale, and it may
// hold twins from before this rule. Reading every library also makes two requests at once conflict,
// so that one is run again and finds the other's name.
fn check_name_is_free(edit tx: Tx, name: Str, renamed: LibraryId?) {
  claim if succeeds { Tx.all<Library> returned _ }
  claim after Tx.all<Library> returned rows {
    if any other in rows {
      some(other.id) != renamed and key_of(other.name) == key_of(name)
    } {
      fails error.Error { status: 409, code, .. } and code == "name_taken"
    } else {
      succeeds
    }
  }

  key = key_of(name)
  libraries = tx.all<Library>("select * from {access.libraries()}")
  if libraries.any(library => some(library.id) != renamed and key_of(library.name) == key) {
    fail error.conflict("A library has that name already.", code: "name_taken")
  }
}

// Two names are the same if their keys are. `name_key` leaves the spaces between words as they are.
fn key_of(name: Str) -> Text { unicode.words(unicode.name_key(name)).join(" ") }

fn list_libraries(_: SignedIn<Login>, paging: Paging) -> Page<Library> {
  db.page<Library>(access.libraries(), "id", paging.page())
}

// For an id that came in a request's body.
pub fn check_exists(edit tx: Tx, id: LibraryId) {
  if tx.find<Library>(access.libraries(), id) is none {
    fail error.new(422, "There's no library {id.value}.", code: "unknown_library")
  }
}
