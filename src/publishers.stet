// The companies that own imprints and enter books.
import error
import json { Json }
import sql { Row }
import server/db { Page, Tx }
import server/http { Created, SignedIn }
import server/verbs { Verbs }
import ./access { Admin, Bearer }
import ./wire { Added, Name, Paging }

pub fn add_routes(edit router: http.Router<Bearer>) {
  router.change("POST /publishers", add_publisher)
  router.read("GET /publishers", list_publishers)
}

data NewPublisher is Json { name: Name }

fn add_publisher(admin: Admin, edit tx: Tx, new: NewPublisher) -> Created<Added> {
  added = tx.execute_one<Added>("""
    insert into {access.edit_publishers(admin)} (name) values ({new.name})
    on conflict (name) do nothing returning id
    """)
  Created(added else fail error.conflict("A publisher has that name.", code: "name_taken"))
}

data Publisher is Json, Row { id: Int, name: Text }

fn list_publishers(_: SignedIn<Bearer>, paging: Paging) -> Page<Publisher> {
  db.page<Publisher>(access.publishers(), "id", paging.page())
}

// For an id in a request's body.
pub fn check_exists(edit tx: Tx, id: Int) {
  if tx.find<Publisher>(access.publishers(), id) is none {
    fail error.new(422, "There is no publisher {id}.", code: "unknown_publisher")
  }
}

pub fn ids(edit tx: Tx) -> List<Int> {
  tx.all<Int>("select id from {access.publishers()} order by id")
}
