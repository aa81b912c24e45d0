// An administrator's finding that two names are of the same book, or of different ones.
import error
import json { AsText, Json }
import sql { Row }
import server/db { Page, Tx }
import server/http { Created }
import server/row
import server/verbs { Verbs }
import ./access { Admin, Bearer }
import ./marks { Mark }
import ./wire { Added, Name, Paging }
import ./years

pub fn add_routes(edit router: http.Router<Bearer>) {
  router.change("POST /findings", add_finding)
  router.read("GET /findings", list_findings)
  router.change("DELETE /findings/:id", remove_finding)
}

pub data BookName { title: Name, author: Name }
pub BookName is Json { is_saved = true }

pub fn BookName.mark(self) -> Mark { marks.of_title(@title, @author) }

data NewFinding is Json { first: BookName, second: BookName, same: Bool, reason: Name }

pub data Finding {
  id: Int,
  first: AsText<BookName>,
  second: AsText<BookName>,
  same: Bool,
  reason: Text,
}

pub Finding is Json, Row

// They're worked out as the row is read, so they follow a change to marks.stet.
pub fn Finding.marks(self) -> List<Mark> { [@first.value.mark(), @second.value.mark()] }

fn add_finding(admin: Admin, edit tx: Tx, new: NewFinding) -> Created<Added> {
  pair: List<Mark> = [new.first.mark(), new.second.mark()]
  error.check(pair[0] != pair[1], "first and second are the same name.")
  made = tx.all<Finding>("select * from {access.edit_findings(admin)}")
  if made.any(other => other.marks().all(mark => pair.has(mark))) {
    fail error.conflict("That pair has a finding.", code: "already_found")
  }

  years.conflict_with_decisions(edit tx)
  Created(row.required(tx.execute_one<Added>("""
    insert into {access.edit_findings(admin)} (first, second, same, reason)
    values ({AsText(new.first)}, {AsText(new.second)}, {new.same}, {new.reason}) returning id
    """)))
}

fn list_findings(admin: Admin, paging: Paging) -> Page<Finding> {
  db.page<Finding>(access.edit_findings(admin), "id", paging.page())
}

fn remove_finding(admin: Admin, edit tx: Tx, id: Int) {
  years.conflict_with_decisions(edit tx)
  tx.must_change("delete from {access.edit_findings(admin)} where id = {id}")
}
