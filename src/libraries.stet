// The libraries that send books to the depot.
import error
import json { Json }
import sql { Row }
import server/db { Tx }
import server/http { Created }
import server/verbs { Verbs }
import ./access { Admin, LibraryId }
import ./fields { Name }

pub fn add_routes(edit router: http.Router<Text>) { router.change("POST /libraries", add_library) }

pub data Library is Json, Row { id: LibraryId, name: Text }
data NewLibrary is Json { name: Name }

fn add_library(admin: Admin, edit tx: Tx, new: NewLibrary) -> Created<Library> {
  added = tx.execute_one<Library>("""
    insert into {access.libraries_to_edit(admin)} (name) values ({new.name})
    on conflict (name) do nothing returning *
    """)
  Created(added else fail error.conflict("A library has that name already.", code: "name_taken"))
}
