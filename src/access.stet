// Who is calling, and which rows they may reach. A statement takes each table from one of these
// functions, so a handler can't forget the check.

import error
import json { Json }
import keys
import sql { Row }
import server/auth
import server/db { Tx }
import server/http { SignedIn, Staff }
import server/tables
import server/verbs

// ## Callers

// In order of rank, since the library knows a role by its number.
pub type Role = publisher | judge | admin
pub Role is Json
pub Role is Row

pub type Admin = Staff<Text>
pub type Judge = verbs.HasRole<Text, 1>  // That's the rank of a judge, so it lets in an admin too.

// The id of whoever has ADMIN_TOKEN, which has no account.
const first_admin_id: Str = "admin"

pub type Accounts {}

Accounts is tables.Shared {
  name = "account"
  fixed = ["role", "publisher_id"]
}

pub fn edit_accounts(_: Admin) -> Editable<Accounts> { Accounts.rows() }

data TokenOwner is Row { id: Int, role: Role }

// ADMIN_TOKEN is a setting. Every other token is stored, as its hash.
pub fn sign_in(request: http.SignInRequest, admin_token: keys.Key) -> auth.SignIn<Text> {
  proof = auth.verify_key("ADMIN_TOKEN", request.bearer(), admin_token) catch e {
    return auth.key_unavailable(e)
  }

  if proof is not none {
    return auth.by_proof_lookup(proof, _ => :found(copy first_admin_id, Int(Role.admin)))
  }

  auth.by_hash(request.bearer(), hash => {
    owner = Accounts.whole().find_by_token<TokenOwner>("token_hash", hash) else return :unknown
    :found("{owner.id}", Int(owner.role))
  })
}

pub data Identity is Json, Row { role: Role, publisher_id: Int? }

// Fails with 401 if the account has been removed since the request signed in.
pub fn identify(edit tx: Tx, caller: SignedIn<Text>) -> Identity {
  if caller.id == first_admin_id { return Identity { role: :admin, publisher_id: none } }
  id = caller.id.to_int() else panic("sign_in gives every other caller an account's id")
  tx.one<Identity>("select * from {Accounts.rows()} where id = {id}") else fail error.new(401)
}

// A caller who may act for the publisher in the path: one of its own accounts, or an administrator.
pub check ForPublisher { pub readonly publisher_id: Int, pub readonly is_admin: Bool }

pub data PublisherInPath { publisher: Int }

pub ForPublisher is verbs.Caller<Text> {
  checks = ["own publisher or admin"]

  fn admit(take by: SignedIn<Text>, given: PublisherInPath, edit tx: Tx) -> ForPublisher {
    caller = identify(edit tx, by)
    is_admin = caller.role is :admin
    if not is_admin and caller.publisher_id != given.publisher { fail error.forbidden() }
    id = error.found(tx.one<Int>("select id from {publishers()} where id = {given.publisher}"))
    ForPublisher { publisher_id: id, is_admin }
  }
}

// ## The register
// Anyone who is signed in may read these, and only an administrator may change them.

pub type Editable<T> = sql.Writable<T, sql.Everyone>

pub type Publishers {}
Publishers is tables.Shared { name = "publisher" }
pub fn publishers() -> sql.Rows<Publishers> { Publishers.rows().read_only() }
pub fn edit_publishers(_: Admin) -> Editable<Publishers> { Publishers.rows() }

pub type Imprints {}
Imprints is tables.Shared { name = "imprint" }
pub fn imprints() -> sql.Rows<Imprints> { Imprints.rows().read_only() }
pub fn edit_imprints(_: Admin) -> Editable<Imprints> { Imprints.rows() }

pub type Sales {}
Sales is tables.Shared { name = "sale" }
pub fn sales() -> sql.Rows<Sales> { Sales.rows().read_only() }
pub fn edit_sales(_: Admin) -> Editable<Sales> { Sales.rows() }

pub type Years {}
Years is tables.Shared { name = "prize_year" }
pub fn years() -> sql.Rows<Years> { Years.rows().read_only() }
pub fn edit_years(_: Admin) -> Editable<Years> { Years.rows() }

pub type Shortlistings {}
Shortlistings is tables.Shared { name = "shortlisting" }
pub fn shortlistings() -> sql.Rows<Shortlistings> { Shortlistings.rows().read_only() }
pub fn edit_shortlistings(_: Admin) -> Editable<Shortlistings> { Shortlistings.rows() }

// ## Entries and reports
// These are private to their publisher and the administrators.

pub type Entries {}

Entries is tables.Shared {
  name = "entry"
  fixed = ["year", "publisher_id"]
}

pub fn own_entries(caller: ForPublisher) -> Editable<Entries> {
  Entries.rows().restrict_to("publisher_id = {caller.publisher_id}")
}

pub fn all_entries(_: Admin) -> Editable<Entries> { Entries.rows() }

pub type Reports {}
Reports is tables.Shared { name = "report" }

pub fn own_reports(caller: ForPublisher) -> sql.Rows<Reports> {
  Reports.rows().where("publisher_id = {caller.publisher_id}").read_only()
}

pub fn all_reports(_: Admin) -> Editable<Reports> { Reports.rows() }

// ## The judges' list

pub type EligibleBooks {}
EligibleBooks is tables.Shared { name = "eligible_book" }
pub fn eligible_books(_: Judge) -> sql.Rows<EligibleBooks> { EligibleBooks.rows().read_only() }
pub fn edit_eligible_books(_: Admin) -> Editable<EligibleBooks> { EligibleBooks.rows() }

// ## Past years' entries, rulings and disregards
// These are read for every publisher's results, so package.stet lets only history.stet have them.

pub type EntryMarks {}
EntryMarks is tables.Shared { name = "entry_mark" }
pub fn entry_marks() -> sql.Rows<EntryMarks> { EntryMarks.rows().read_only() }
pub fn edit_entry_marks(_: Admin) -> Editable<EntryMarks> { EntryMarks.rows() }

pub type Rulings {}
Rulings is tables.Shared { name = "ruling" }
pub fn rulings() -> sql.Rows<Rulings> { Rulings.rows().read_only() }
pub fn edit_rulings(_: Admin) -> Editable<Rulings> { Rulings.rows() }

pub type Disregards {}
Disregards is tables.Shared { name = "disregard" }
pub fn disregards() -> sql.Rows<Disregards> { Disregards.rows().read_only() }
pub fn edit_disregards(_: Admin) -> Editable<Disregards> { Disregards.rows() }

// ## Respelling
// This runs at startup, with no caller, so package.stet lets only respelling.stet have it.

pub type YearsToRespell {}
YearsToRespell is tables.Shared { name = "year_to_respell" }

pub data ForRespelling {
  years: Editable<YearsToRespell>,
  entries: Editable<Entries>,
  marks: Editable<EntryMarks>,
}

pub fn for_respelling() -> ForRespelling {
  ForRespelling { years: YearsToRespell.rows(), entries: Entries.rows(), marks: EntryMarks.rows() }
}
