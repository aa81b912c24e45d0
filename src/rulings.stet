// An administrator's finding of when a book was first published. It overrides every date that
// publishers have stated, including a wrong one in a decided year, which can't be edited.
import error
import json { Json }
import sql { Row }
import time { Date }
import server/db { Page, Tx }
import server/http { Created }
import server/row
import server/verbs { Verbs }
import ./access { Admin, Bearer }
import ./marks
import ./wire { Added, Name, Paging }

pub fn add_routes(edit router: http.Router<Bearer>) {
  router.change("POST /rulings", add_ruling)
  router.read("GET /rulings", list_rulings)
  router.change("DELETE /rulings/:id", remove_ruling)
}

data NewRuling is Json { title: Name, author: Name, first_published: Date }

fn add_ruling(admin: Admin, edit tx: Tx, new: NewRuling) -> Created<Added> {
  mark = marks.of_title(new.title, new.author)
  made = tx.all<Ruling>("select * from {access.edit_rulings(admin)}")
  if made.any(ruling => marks.of_title(ruling.title, ruling.author) == mark) {
    fail error.conflict("That book has a ruling.", code: "already_ruled")
  }

  Created(row.required(tx.execute_one<Added>("""
    insert into {access.edit_rulings(admin)} (title, author, first_published)
    values ({new.title}, {new.author}, {new.first_published}) returning id
    """)))
}

data Ruling is Json, Row { id: Int, title: Text, author: Text, first_published: Date }

fn list_rulings(admin: Admin, paging: Paging) -> Page<Ruling> {
  db.page<Ruling>(access.edit_rulings(admin), "id", paging.page())
}

fn remove_ruling(admin: Admin, edit tx: Tx, id: Int) {
  tx.must_change("delete from {access.edit_rulings(admin)} where id = {id}")
}
