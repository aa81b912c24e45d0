// Who is calling, and which rows they may reach. A statement takes each table from one of these
// functions, so a handler can't forget the check.

import error
import json { Json }
import keys
import sql { Row }
import server/auth
import server/db { Tx }
import server/http { SignedIn, Staff }
import server/tables
import server/verbs

// ## Callers

// In order of rank, since the library knows a role by its number.
pub type Role = publisher | judge | admin
pub Role is Json
pub Role is Row

// Who sent a request, and with which token. The first administrator has ADMIN_TOKEN, and no
// account.
pub type Bearer = first_admin | account(id: Int, token_hash: [u8; 32])

// The library keeps idempotency keys under this, so they outlast a token.
fn Bearer.key(self) -> Text {
  match self {
    :first_admin => "admin"
    :account(id, _) => "{id}"
  }
}

pub type Accounts {}

Accounts is tables.Shared {
  name = "account"
  fixed = ["role", "publisher_id"]
}

pub fn edit_accounts(_: Admin) -> Editable<Accounts> { Accounts.rows() }

data TokenOwner is Row { id: Int, role: Role }

// ADMIN_TOKEN is a setting. Every other token is stored, as its hash.
pub fn sign_in(request: http.SignInRequest, admin_token: keys.Key) -> auth.SignIn<Bearer> {
  proof = auth.verify_key("ADMIN_TOKEN", request.bearer(), admin_token) catch e {
    return auth.key_unavailable(e)
  }

  if proof is not none {
    return auth.by_proof_lookup_with_id<Bearer>(
      proof,
      _ => :found(:first_admin, Int(Role.admin)),
      bearer => bearer.key(),
    )
  }

  auth.by_hash_with_id(request.bearer(), find_bearer, bearer => bearer.key())
}

fn find_bearer(take hash: [u8; 32]) -> auth.LookupResult<Bearer> {
  owner = Accounts.whole().find_by_token<TokenOwner>("token_hash", hash) else return :unknown
  :found(:account(id: owner.id, token_hash: hash), Int(owner.role))
}

pub data Identity is Json, Row { role: Role, publisher_id: Int? }

// Fails with 401 if the token has ended since the request signed in, which was before its body
// arrived. In a change this also locks the account, so the token can't end until that's over. So
// every caller of a route that writes has to be admitted through this.
pub fn identify(edit tx: Tx, bearer: Bearer) -> Identity {
  :account(id, token_hash) = bearer else return Identity { role: :admin, publisher_id: none }
  account = Accounts.rows().where("id = {id} and token_hash = {token_hash}")

  // A query's snapshot can't lock a row, and doesn't need to.
  found = if tx.one<Bool>("select current_setting('transaction_read_only')::boolean") == true {
    tx.one<Identity>("select * from {account}")
  } else {
    _ = tx.one<Text>("select pg_advisory_xact_lock_shared(hashtextextended('account', {id}))")
    tx.one<Identity>("select * from {account} for share")
  }

  found else fail error.new(401)
}

// Call this before ending an account's token. Its row's lock has no queue, so by that alone a
// stream of overlapping writes could keep the token from ever being ended.
pub fn wait_for_writes_by(edit tx: Tx, account_id: Int) {
  tx.execute("select pg_advisory_xact_lock(hashtextextended('account', {account_id}))")
}

pub check Admin {}

pub Admin is verbs.Caller<Bearer> {
  checks = ["current token"]

  fn admit(take by: Staff<Bearer>, _given: (), edit tx: Tx) -> Admin {
    _ = identify(edit tx, by.id)
    Admin {}
  }
}

// That's the rank of a judge, so it lets in an admin too.
pub type Judge = verbs.HasRole<Bearer, 1>

// A caller who may act for the publisher in the path: one of its own accounts, or an administrator.
pub check ForPublisher { pub readonly publisher_id: Int, pub readonly is_admin: Bool }

pub data PublisherInPath { publisher: Int }

pub ForPublisher is verbs.Caller<Bearer> {
  checks = ["current token", "own publisher or admin"]

  fn admit(take by: SignedIn<Bearer>, given: PublisherInPath, edit tx: Tx) -> ForPublisher {
    caller = identify(edit tx, by.id)
    is_admin = caller.role is :admin
    if not is_admin and caller.publisher_id != given.publisher { fail error.forbidden() }
    id = error.found(tx.one<Int>("select id from {publishers()} where id = {given.publisher}"))
    ForPublisher { publisher_id: id, is_admin }
  }
}

// ## The register
// Anyone who is signed in may read these, and only an administrator may change them.

pub type Editable<T> = sql.Writable<T, sql.Everyone>

pub type Publishers {}
Publishers is tables.Shared { name = "publisher" }
pub fn publishers() -> sql.Rows<Publishers> { Publishers.rows().read_only() }
pub fn edit_publishers(_: Admin) -> Editable<Publishers> { Publishers.rows() }

pub type Imprints {}
Imprints is tables.Shared { name = "imprint" }
pub fn imprints() -> sql.Rows<Imprints> { Imprints.rows().read_only() }
pub fn edit_imprints(_: Admin) -> Editable<Imprints> { Imprints.rows() }

pub type Sales {}
Sales is tables.Shared { name = "sale" }
pub fn sales() -> sql.Rows<Sales> { Sales.rows().read_only() }
pub fn edit_sales(_: Admin) -> Editable<Sales> { Sales.rows() }

pub type Years {}
Years is tables.Shared { name = "prize_year" }
pub fn years() -> sql.Rows<Years> { Years.rows().read_only() }
pub fn edit_years(_: Admin) -> Editable<Years> { Years.rows() }

pub type Shortlistings {}
Shortlistings is tables.Shared { name = "shortlisting" }
pub fn shortlistings() -> sql.Rows<Shortlistings> { Shortlistings.rows().read_only() }
pub fn edit_shortlistings(_: Admin) -> Editable<Shortlistings> { Shortlistings.rows() }

// ## Entries and reports
// These are private to their publisher and the administrators.

pub type Entries {}

Entries is tables.Shared {
  name = "entry"
  fixed = ["year", "publisher_id"]
}

pub fn own_entries(caller: ForPublisher) -> Editable<Entries> {
  Entries.rows().restrict_to("publisher_id = {caller.publisher_id}")
}

pub fn all_entries(_: Admin) -> Editable<Entries> { Entries.rows() }

pub type Reports {}
Reports is tables.Shared { name = "report" }

pub fn own_reports(caller: ForPublisher) -> sql.Rows<Reports> {
  Reports.rows().where("publisher_id = {caller.publisher_id}").read_only()
}

pub fn all_reports(_: Admin) -> Editable<Reports> { Reports.rows() }

// ## The judges' list

pub type EligibleBooks {}
EligibleBooks is tables.Shared { name = "eligible_book" }
pub fn eligible_books(_: Judge) -> sql.Rows<EligibleBooks> { EligibleBooks.rows().read_only() }
pub fn edit_eligible_books(_: Admin) -> Editable<EligibleBooks> { EligibleBooks.rows() }

// ## Past years' entries, rulings, disregards and findings
// These are read for every publisher's results, so package.stet lets only history.stet have them.

pub type EntryMarks {}
EntryMarks is tables.Shared { name = "entry_mark" }
pub fn entry_marks() -> sql.Rows<EntryMarks> { EntryMarks.rows().read_only() }
pub fn edit_entry_marks(_: Admin) -> Editable<EntryMarks> { EntryMarks.rows() }

pub type ShortTitles {}
ShortTitles is tables.Shared { name = "short_title" }
pub fn short_titles() -> sql.Rows<ShortTitles> { ShortTitles.rows().read_only() }
pub fn edit_short_titles(_: Admin) -> Editable<ShortTitles> { ShortTitles.rows() }

pub type Rulings {}
Rulings is tables.Shared { name = "ruling" }
pub fn rulings() -> sql.Rows<Rulings> { Rulings.rows().read_only() }
pub fn edit_rulings(_: Admin) -> Editable<Rulings> { Rulings.rows() }

pub type Disregards {}
Disregards is tables.Shared { name = "disregard" }
pub fn disregards() -> sql.Rows<Disregards> { Disregards.rows().read_only() }
pub fn edit_disregards(_: Admin) -> Editable<Disregards> { Disregards.rows() }

pub type Findings {}
Findings is tables.Shared { name = "finding" }
pub fn findings() -> sql.Rows<Findings> { Findings.rows().read_only() }
pub fn edit_findings(_: Admin) -> Editable<Findings> { Findings.rows() }

// ## Respelling
// This runs at startup, with no caller, so package.stet lets only respelling.stet have it.

pub type YearsToRespell {}
YearsToRespell is tables.Shared { name = "year_to_respell" }

pub data ForRespelling {
  years: Editable<YearsToRespell>,
  entries: Editable<Entries>,
  marks: Editable<EntryMarks>,
  short_titles: Editable<ShortTitles>,
}

pub fn for_respelling() -> ForRespelling {
  ForRespelling {
    years: YearsToRespell.rows(),
    entries: Entries.rows(),
    marks: EntryMarks.rows(),
    short_titles: ShortTitles.rows(),
  }
}
