// Administrators add accounts, and hand out their tokens.
import error
import json { Json }
import sql { Row }
import server/auth
import server/db { Page, Tx }
import server/http { Created, SignedIn }
import server/row
import server/verbs { Verbs }
import ./access { Admin, Bearer, Role }
import ./publishers
import ./wire { Added, Name, Paging }

pub fn add_routes(edit router: http.Router<Bearer>) {
  router.change("POST /accounts", add_account)
  router.read("GET /accounts", list_accounts)
  router.change("DELETE /accounts/:id", remove_account)
  router.query("GET /me", show_caller)

  // A token is never stored, so a retry can't be sent the same one. It gets a new one.
  router.change("POST /accounts/:id/token", replace_token, key: :ignored)
}

data NewAccount is Json { name: Name, role: Role, publisher_id: Int? }

fn add_account(admin: Admin, edit tx: Tx, new: NewAccount) -> Created<Added> {
  error.check(
    (new.role is :publisher) == (new.publisher_id is not none),
    "A publisher's account needs a publisher_id, and no other may have one.",
  )
  if new.publisher_id is some(id) { publishers.check_exists(edit tx, id) }

  Created(row.required(tx.execute_one<Added>("""
    insert into {access.edit_accounts(admin)} (name, role, publisher_id)
    values ({new.name}, {new.role}, {new.publisher_id}) returning id
    """)))
}

data Account is Json, Row { id: Int, name: Text, role: Role, publisher_id: Int? }

fn list_accounts(admin: Admin, paging: Paging) -> Page<Account> {
  db.page<Account>(access.edit_accounts(admin), "id", paging.page())
}

fn remove_account(admin: Admin, edit tx: Tx, id: Int) {
  access.wait_for_writes_by(edit tx, id)
  tx.must_change("delete from {access.edit_accounts(admin)} where id = {id}")
}

fn show_caller(caller: SignedIn<Bearer>, edit tx: Tx) -> access.Identity {
  access.identify(edit tx, caller.id)
}

// The account's last token stops working.
fn replace_token(admin: Admin, edit tx: Tx, id: Int) -> http.Response {
  token = auth.new_token()
  access.wait_for_writes_by(edit tx, id)
  tx.must_change(
    "update {access.edit_accounts(admin)} set token_hash = {token.hash} where id = {id}"
  )
  http.json_with_token(201, "token", token)
}
