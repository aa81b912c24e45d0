// An administrator's ruling on when a book was first published. It overrides every date that
// publishers have stated, including a wrong one in a decided year, which can't be edited.
import error
import json { Json }
import sql { Row }
import time { Date }
import server/db { Page, Tx }
import server/http { Created }
import server/row
import server/verbs { Verbs }
import ./access { Admin, Bearer }
import ./books { Mention }
import ./marks { Mark }
import ./wire { Added, Name, Paging }

pub fn add_routes(edit router: http.Router<Bearer>) {
  router.change("POST /rulings", add_ruling)
  router.read("GET /rulings", list_rulings)
  router.change("DELETE /rulings/:id", remove_ruling)
}

pub data Ruling { id: Int, title: Text, author: Text, first_published: Date }
Ruling is Json
pub Ruling is Row

pub fn Ruling.mark(self) -> Mark { marks.of_title(@title, @author) }

pub fn Ruling.mention(self) -> Mention {
  Mention { marks: [@mark()], fact: :ruled_first_published(@first_published) }
}

data NewRuling is Json { title: Name, author: Name, first_published: Date }

fn add_ruling(admin: Admin, edit tx: Tx, new: NewRuling) -> Created<Added> {
  mark = marks.of_title(new.title, new.author)
  made = tx.all<Ruling>("select * from {access.edit_rulings(admin)}")
  if made.any(ruling => ruling.mark() == mark) {
    fail error.conflict("That book has a ruling.", code: "already_ruled")
  }

  Created(row.required(tx.execute_one<Added>("""
    insert into {access.edit_rulings(admin)} (title, author, first_published)
    values ({new.title}, {new.author}, {new.first_published}) returning id
    """)))
}

fn list_rulings(admin: Admin, paging: Paging) -> Page<Ruling> {
  db.page<Ruling>(access.edit_rulings(admin), "id", paging.page())
}

fn remove_ruling(admin: Admin, edit tx: Tx, id: Int) {
  tx.must_change("delete from {access.edit_rulings(admin)} where id = {id}")
}
