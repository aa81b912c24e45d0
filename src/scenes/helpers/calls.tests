// The calls that scenes make. The administrator makes them, apart from a Publisher's own.
import json { Json }
import sql
import server/db { Db }
import server/scenarios { Reply, TestClient, as_user, kill, start, wait }
import server/test_db
import ../../main { admin_token }
import ./lists { Book, list_json }
import ./replies { explained, outcomes }

// ## Callers

pub fn with_token(name: Str, token: Str) -> TestClient {
  as_user(name).with_header("authorization", "Bearer {token}")
}

pub fn admin() -> TestClient { with_token("admin", admin_token) }

pub fn add_account(name: Str, role: Str, publisher_id: Int? = none) -> TestClient {
  body = json.object().put("name", name).put("role", role).put("publisher_id", publisher_id)
  id = admin().post("/accounts", body.finish()).int_at("id")
  with_token(name, admin().post("/accounts/{id}/token", "").text_at("token"))
}

pub data Publisher { id: Int, client: TestClient }

pub fn add_publisher(name: Str) -> Publisher {
  id = admin().post("/publishers", json.object().put("name", name).finish()).int_at("id")
  Publisher { id, client: add_account(name, "publisher", id) }
}

pub fn Publisher.path(self, year: Int, what: Str) -> Text {
  "/years/{year}/publishers/{@id}/{what}"
}

// The administrator acts for it, and so can enter a list whatever the date is.
pub fn Publisher.by_admin(self) -> Publisher { Publisher { id: @id, client: admin() } }

// ## The register

pub fn add_imprint(name: Str, owner: Publisher) -> Int {
  body = json.object().put("name", name).put("first_owner_id", owner.id).finish()
  admin().post("/imprints", body).int_at("id")
}

pub fn sell(imprint: Int, date: Str, buyer: Publisher) {
  body = json.object().put("buyer_id", buyer.id).finish()
  expect admin().put("/imprints/{imprint}/sales/{date}", body).status() == 204
}

pub fn shortlist(year: Int, imprint: Int, title: Str, author: Str = "Ann Lee") -> Reply {
  body = json.object().put("year", year).put("imprint_id", imprint).put("title", title)
  admin().post("/shortlistings", body.put("author", author).finish())
}

// ## Years

// These are plain values, so that a test can send wrong ones.
pub data Rules is Json {
  closes_on: Text,
  published_from: Text,
  published_to: Text,
  countries: List<Text> = ["GB", "IE"],
  resident_from: Text,
  resident_to: Text,
  min_resident_days: Int = 183,
  base_entries: Int = 1,
  entries_per_shortlisting: Int = 1,
  lookback_years: Int = 3,
}

pub fn usual_rules(year: Int) -> Rules {
  Rules {
    closes_on: "{year}-03-31",
    published_from: "{year - 1}-04-01",
    published_to: "{year}-03-31",
    resident_from: "{year - 1}-01-01",
    resident_to: "{year - 1}-12-31",
  }
}

pub fn try_to_set_rules(year: Int, rules: Rules) -> Reply {
  admin().put("/years/{year}", json.encode(rules))
}

pub fn set_rules(year: Int, rules: Rules) { expect try_to_set_rules(year, rules).status() == 204 }

pub fn open_year(year: Int, base_entries: Int = 1) {
  set_rules(year, Rules { ..usual_rules(year), base_entries })
}

// Has the same window of publication as 2027, and closes with it.
pub fn open_overlapping_year(year: Int, base_entries: Int = 1) {
  set_rules(year, Rules { ..usual_rules(2027), base_entries })
}

// ## Lists and results

// Returns the JSON of its list for that year.
pub fn Publisher.ranking(self, year: Int, books: [Book]) -> Text { list_json(books, year, @id) }

pub fn Publisher.try_to_enter(self, year: Int, books: [Book]) -> Reply {
  @client.put(@path(year, "entries"), @ranking(year, books))
}

pub fn Publisher.enter(self, year: Int, books: [Book]) {
  expect @try_to_enter(year, books).status() == 204
}

pub fn Publisher.allowance(self, year: Int) -> Int {
  @client.get(@path(year, "allowance")).int_at("total")
}

pub fn Publisher.outcomes(self, year: Int) -> List<Text> {
  outcomes(@client.get(@path(year, "results")).body)
}

// What a publisher is told, which has to be what the administrator is.
pub fn Publisher.explained(self, year: Int) -> List<Text> {
  own = @client.get(@path(year, "results")).body
  expect admin().get("/years/{year}/results").json_at("publishers.{@id - 1}") == own
  explained(own)
}

pub fn Publisher.book(self, year: Int, rank: Int) -> Reply {
  admin().get(@path(year, "entries/{rank}/book"))
}

// ## Decisions

pub fn decide(year: Int) -> Reply { admin().post("/years/{year}/decision", "") }

pub fn eligible_titles(year: Int) -> List<Text> {
  list = admin().get("/years/{year}/eligible")
  List.filled_by(list.int_at("books.size"), at => list.text_at("books.{at}.title"))
}

pub fn lookalikes_in(year: Int) -> Reply { admin().get("/years/{year}/lookalikes") }

// Each listed entry's title, and then those of its records.
pub fn alike_titles(year: Int) -> List<List<Text>> {
  json.parse(lookalikes_in(year).body).at("entries").items().map(line => {
    [Text(line.at("title").text())]
      + line.at("like").items().map(one => Text(one.at("title").text()))
  })
}

// ## Rulings, disregards and findings

pub fn rule(title: Str, first_published: Str, author: Str = "Ann Lee") -> Reply {
  body = json.object().put("title", title).put("author", author)
  admin().post("/rulings", body.put("first_published", first_published).finish())
}

pub fn Publisher.disregard_path(self, year: Int, rank: Int) -> Text {
  @path(year, "entries/{rank}/disregard")
}

pub fn disregard(path: Str, reason: Str = "Wrong ISBN") -> Reply {
  admin().put(path, json.object().put("reason", reason).finish())
}

// A finding names a book by its title and its first author.
fn Book.as_name(self) -> Text {
  json.object().put("title", @title).put("author", @authors[0]).finish()
}

pub fn finding(first: Book, second: Book, same: Bool, reason: Str = "Asked the author") -> Text {
  "\{\"first\":{first.as_name()},\"second\":{second.as_name()},"
    + "\"same\":{same},\"reason\":{json.quote(reason)}}"
}

pub fn find_same(first: Book, second: Book) -> Reply {
  admin().post("/findings", finding(first, second, same: true))
}

pub fn find_different(first: Book, second: Book) -> Reply {
  admin().post("/findings", finding(first, second, same: false))
}

// ## The clock and the database

// Time passes quickest while the server is off.
pub fn skip(time: Duration) {
  kill()
  wait(time)
  start([])
}

// Sends the statements in one transaction, as another program might. Returns why it was refused.
pub fn refusal_of(statements: [sql.Statement]) -> Text? {
  with db.Pool = db.new_pool(), Db = test_db.of_scene() {
    db.transaction(tx => for statement in statements { tx.execute(statement) }) catch e {
      return "{e.code} {e.detail()}"
    }
  }

  none
}
