// The companies that own imprints and enter books.
import error
import json { Json }
import server/db { Tx }
import server/http { Created }
import server/verbs { Verbs }
import ./access { Admin }
import ./wire { Added, Name }

pub fn add_routes(edit router: http.Router<Text>) {
  router.change("POST /publishers", add_publisher)
}

data NewPublisher is Json { name: Name }

fn add_publisher(admin: Admin, edit tx: Tx, new: NewPublisher) -> Created<Added> {
  added = tx.execute_one<Added>("""
    insert into {access.edit_publishers(admin)} (name) values ({new.name})
    on conflict (name) do nothing returning id
    """)
  Created(added else fail error.conflict("A publisher has that name.", code: "name_taken"))
}
