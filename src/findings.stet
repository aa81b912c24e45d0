// An administrator's finding that two names are of the same book, or of different ones.
import error
import json { AsText, Json }
import sql { Row }
import server/db { Page, Tx }
import server/http { Created }
import server/row
import server/verbs { Verbs }
import ./access { Admin, Bearer, Findings }
import ./marks { Mark }
import ./wire { Added, Name, Paging }

pub fn add_routes(edit router: http.Router<Bearer>) {
  router.change("POST /findings", add_finding)
  router.read("GET /findings", list_findings)
  router.change("DELETE /findings/:id", remove_finding)
}

data BookName { title: Name, author: Name }
BookName is Json { is_saved = true }

fn BookName.mark(self) -> Mark { marks.of_title(@title, @author) }

data NewFinding is Json { first: BookName, second: BookName, same: Bool, reason: Name }

data Finding is Json, Row {
  id: Int,
  first: AsText<BookName>,
  second: AsText<BookName>,
  same: Bool,
  reason: Text,
}

// A finding's two names. A change to marks.stet may have made them equal since it was recorded.
pub data Pair { id: Int, marks: List<Mark> }

const batch_size = 50

// Returns them by id. Marks are worked out as rows are read, so they follow a change to marks.stet.
// It reads in batches, since many long names take more CPU time than a request gets between waits.
pub fn load(edit tx: Tx, rows: sql.Rows<Findings>) -> List<Pair> {
  var pairs = List<Pair>()
  loop {
    last = pairs.last()?.id else 0
    batch = tx.all<Finding>("select * from {rows} where id > {last} order by id limit {batch_size}")
    for one in batch {
      pairs.push(Pair { id: one.id, marks: [one.first.value.mark(), one.second.value.mark()] })
    }

    if batch.size < batch_size { return pairs }
  }
}

fn add_finding(admin: Admin, edit tx: Tx, new: NewFinding) -> Created<Added> {
  pair: List<Mark> = [new.first.mark(), new.second.mark()]
  error.check(pair[0] != pair[1], "first and second are the same name.")
  made = load(edit tx, access.edit_findings(admin).read_only())
  if made.any(other => pair.all(mark => other.marks.has(mark))) {
    fail error.conflict("That pair has a finding.", code: "already_found")
  }

  Created(row.required(tx.execute_one<Added>("""
    insert into {access.edit_findings(admin)} (first, second, same, reason)
    values ({AsText(new.first)}, {AsText(new.second)}, {new.same}, {new.reason}) returning id
    """)))
}

fn list_findings(admin: Admin, paging: Paging) -> Page<Finding> {
  db.page<Finding>(access.edit_findings(admin), "id", paging.page())
}

fn remove_finding(admin: Admin, edit tx: Tx, id: Int) {
  tx.must_change("delete from {access.edit_findings(admin)} where id = {id}")
}
