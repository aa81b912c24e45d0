// The register of imprints and their sales.
import error
import json { Json }
import sql { Row }
import time { Date }
import server/db { Page, Tx }
import server/http { Created, SignedIn }
import server/verbs { Verbs }
import ./access { Admin, Bearer }
import ./ownership { Imprint, Sale }
import ./publishers
import ./wire { Added, Name, Paging }

pub fn add_routes(edit router: http.Router<Bearer>) {
  router.change("POST /imprints", add_imprint)
  router.change("PUT /imprints/:id", correct_imprint)
  router.read("GET /imprints", list_imprints)
  router.query("GET /imprints/:id", show_imprint)
  router.change("PUT /imprints/:id/sales/:date", record_sale)
  router.change("DELETE /imprints/:id/sales/:date", remove_sale)
}

data NewImprint is Json { name: Name, first_owner_id: Int }

fn add_imprint(admin: Admin, edit tx: Tx, new: NewImprint) -> Created<Added> {
  publishers.check_exists(edit tx, new.first_owner_id)
  added = tx.execute_one<Added>("""
    insert into {access.edit_imprints(admin)} (name, first_owner_id)
    values ({new.name}, {new.first_owner_id}) on conflict (name) do nothing returning id
    """)
  Created(added else fail error.conflict("An imprint has that name.", code: "name_taken"))
}

fn correct_imprint(admin: Admin, edit tx: Tx, id: Int, new: NewImprint) {
  publishers.check_exists(edit tx, new.first_owner_id)
  tx.must_change("""
    update {access.edit_imprints(admin)}
    set name = {new.name}, first_owner_id = {new.first_owner_id} where id = {id}
    """)
}

data ImprintRow is Json, Row { id: Int, name: Text, first_owner_id: Int }

fn list_imprints(_: SignedIn<Bearer>, paging: Paging) -> Page<ImprintRow> {
  db.page<ImprintRow>(access.imprints(), "id", paging.page())
}

fn show_imprint(_: SignedIn<Bearer>, edit tx: Tx, id: Int) -> Imprint {
  error.found(load(edit tx, [id]).get(id))
}

data Buyer is Json { buyer_id: Int }

// A sale may be backdated, or agreed for a day to come. It replaces any other on the same day.
fn record_sale(admin: Admin, edit tx: Tx, id: Int, date: Date, buyer: Buyer) {
  _ = error.found(tx.find<ImprintRow>(access.imprints(), id))
  publishers.check_exists(edit tx, buyer.buyer_id)
  tx.execute("""
    insert into {access.edit_sales(admin)} (imprint_id, date, buyer_id)
    values ({id}, {date}, {buyer.buyer_id})
    on conflict (imprint_id, date) do update set buyer_id = excluded.buyer_id
    """)
}

fn remove_sale(admin: Admin, edit tx: Tx, id: Int, date: Date) {
  tx.must_change("delete from {access.edit_sales(admin)} where imprint_id = {id} and date = {date}")
}

// For ids in a request's body.
pub fn check_exist(edit tx: Tx, ids: [Int]) {
  known = tx.all<Int>("select id from {access.imprints()} where id = any({ids})")
  if ids.first_where(id => not known.has(id)) is some(unknown) {
    fail error.new(422, "There is no imprint {unknown}.", code: "unknown_imprint")
  }
}

data SaleRow is Row { imprint_id: Int, date: Date, buyer_id: Int }

// Returns those of the imprints that exist, by id.
pub fn load(edit tx: Tx, ids: [Int]) -> Map<Int, Imprint> {
  rows = tx.all<ImprintRow>("select * from {access.imprints()} where id = any({ids})")
  var imprints = Map.of(rows, row => {
    (row.id, Imprint { id: row.id, name: row.name, first_owner_id: row.first_owner_id, sales: [] })
  })

  for row in tx.all<SaleRow>(
    "select * from {access.sales()} where imprint_id = any({ids}) order by date"
  ) {
    edit imprint = imprints.get(row.imprint_id) else panic("a sale's imprint exists")
    imprint.sales.push(Sale { date: row.date, buyer_id: row.buyer_id })
  }

  imprints
}
