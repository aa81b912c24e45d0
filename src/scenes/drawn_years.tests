// Runs drawn years through the server, and compares its answers with those of model.tests.
import json
import random { Rng }
import server/scenarios { Reply }
import ../assessment
import ../main { with_server }
import ../model { Draft, Finding, Judged, Names, Record }
import ./helpers/calls {
  Publisher, add_imprint, add_publisher, admin, decide, disregard, eligible_titles, finding,
  lookalikes_in, open_overlapping_year, rule, sell, shortlist,
}
import ./helpers/lists { Book }
import ./helpers/replies { dispute_named_by, explained, links_named_by, numbers_in, outcomes }
import ./helpers/setups { closed_year }

with main

data Shortlisted { id: Int, year: Int, imprint_id: Int, names: Names }
data Decided { year: Int, draft: Draft, is_eligible: Bool, is_disregarded: Bool = false }

fn Names.book(self) -> Book { Book(@title, @authors[0]) }

// What the server should have on record.
data Register {
  owners: List<Int> = [1, 2],  // Of each imprint, on the closing date.
  shortlisted: List<Shortlisted> = [],
  rulings: List<Record> = [],
  findings: List<Finding> = [],
  decided: List<Decided> = [],  // The entries of decided years.
}

fn Register.remembered(self) -> List<Record> {
  @decided.filter(past => not past.is_disregarded).map(past => {
    eligible_in: Int? = if past.is_eligible { past.year } else { none }
    Record { ..past.draft.record(), eligible_in }
  }) + @findings.filter(found => found.same).map(found => Record { names: found.names() })
}

fn Register.allowance(self, year: Int, publisher_id: Int) -> Int {
  1 + @shortlisted.count(past => {
    year - 3 <= past.year < year and @owners[past.imprint_id - 1] == publisher_id
  })
}

fn Register.judge(self, year: Int, drafts: [Draft]) -> List<Judged> {
  shortlisted = @shortlisted
    .filter(past => past.year != year)
    .map(past => Record { names: past.names, eligible_in: past.year, shortlisting_id: past.id })
  allowances = [@allowance(year, 1), @allowance(year, 2)]
  model.judge(drafts, @remembered() + @rulings + shortlisted, @owners, allowances)
}

// Returns the shortlistings that the decided years and these entries show to be of this book.
fn Register.shortlistings_of(self, names: Names, drafts: [Draft] = []) -> List<Shortlisted> {
  records = @shortlisted.map(past => Record { names: past.names })
  book = model.records_of(names, records + @remembered() + drafts.map(draft => draft.record()))
  @shortlisted.filter(past => book.has(Record { names: past.names }))
}

fn Register.shortlist_any(edit self, edit rng: Rng) {
  (year, imprint_id, names) = (2023 + rng.below(7), 1 + rng.below(2), model.draw_names(edit rng))
  reply = shortlist(year, imprint_id, names.title, names.authors[0])
  if @shortlistings_of(names).is_empty() {
    @shortlisted.push(Shortlisted { id: reply.int_at("id"), year, imprint_id, names })
  } else {
    expect reply.text_at("code") == "already_shortlisted"
  }
}

fn Register.rule_on_any(edit self, edit rng: Rng) {
  (names, ruling) = (model.draw_names(edit rng), model.draw_date(edit rng))
  is_new = not @rulings.any(other => other.names.meet(names))
  expect rule(names.title, ruling, names.authors[0]).status() == if is_new { 201 } else { 409 }
  if is_new { @rulings.push(Record { names, ruling }) }
}

// Records a finding, or sometimes removes one.
fn Register.change_findings(edit self, edit rng: Rng) {
  if not @findings.is_empty() and rng.below(5) == 0 {
    removed = @findings.remove(rng.below(@findings.size))
    expect admin().delete("/findings/{removed.id}").status() == 204
    return
  }

  (first, second, same) = (model.draw_names(edit rng), model.draw_names(edit rng), rng.below(3) > 0)
  reply = admin().post("/findings", finding(first.book(), second.book(), same))
  if first.meet(second) {
    expect reply.status() == 400
  } else if @findings.any(made => made.names().meet(first) and made.names().meet(second)) {
    expect reply.text_at("code") == "already_found"
  } else {
    @findings.push(Finding { id: reply.int_at("id"), first, second, same })
  }
}

// Tries to disregard about half of the entries, or to undo that.
fn Register.disregard_some(edit self, edit rng: Rng, publishers: [Publisher]) {
  for edit past in @decided {
    if rng.below(2) == 0 { continue }
    path = publishers[past.draft.publisher_id - 1].disregard_path(past.year, past.draft.rank)
    reply = if past.is_disregarded { admin().delete(path) } else { disregard(path) }
    expect reply.status() == if past.is_eligible { 409 } else { 204 }
    if not past.is_eligible { past.is_disregarded = not past.is_disregarded }
  }
}

// Removes each repeated shortlisting that holds up the decision.
fn Register.remove_repeats(edit self, year: Int, drafts: [Draft]) {
  while @shortlisted.first_where(past => @shortlistings_of(past.names, drafts).size > 1)?.id
      is some(id) {
    @expect_shortest_chain(decide(year), year, drafts)
    expect admin().delete("/shortlistings/{id}").status() == 204
    @shortlisted.retain(past => past.id != id)
  }
}

// The refusal's links lead from one of its shortlistings to the other, and no fewer would.
fn Register.expect_shortest_chain(self, refusal: Reply, year: Int, drafts: [Draft]) {
  counted = @decided.filter(past => not past.is_disregarded).map(past => (past.year, past.draft))
    + drafts.map(draft => (year, draft))
  var links = Map.of(counted, ((entered, draft)) => {
    ("year {entered}, publisher {draft.publisher_id}, rank {draft.rank}", draft.names())
  })

  for found in @findings {
    if found.same { links["finding {found.id}"] = found.names() }
  }

  chain = links_named_by(refusal).map(link => links.get(link) else panic("it counts"))
  ends = @shortlisted.filter(past => numbers_in(refusal)[..2].has(past.id)).map(past => past.names)

  steps = ends[..1] + chain + ends[1..]
  for at in 1..steps.size { expect steps[at - 1].meet(steps[at]) }
  expect chain.size == model.fewest_links(ends[0], ends[1], links.values())
}

// One of a year's records, as the server should show it.
data OnRecord { place: (Int, Int, Int), names: Names, json: Text, is_taken: Bool = false }

fn Decided.shown(self) -> OnRecord {
  names = @draft.names()
  shown = json.object()
    .put("year", @year)
    .put("publisher_id", @draft.publisher_id)
    .put("rank", @draft.rank)
    .put("title", names.title)
    .put("authors", names.authors)
    .put("isbns", names.isbns)
    .put("published_on", @draft.record().dates.sorted()[0])
    .put("is_eligible", @is_eligible)
  OnRecord { place: (@year, @draft.publisher_id, @draft.rank), names, json: shown.finish() }
}

fn Register.records(self, year: Int, drafts: [Draft]) -> List<OnRecord> {
  own = @judge(year, drafts).map(one => {
    is_eligible = one.outcome == "eligible"
    OnRecord { ..Decided { year, draft: one.draft, is_eligible }.shown(), is_taken: is_eligible }
  })

  shortlisted = @shortlisted.filter(past => past.year != year).map(past => {
    shown = json.object()
      .put("year", past.year)
      .put("shortlisting_id", past.id)
      .put("title", past.names.title)
      .put("authors", past.names.authors)
    OnRecord { place: (past.year, 0, past.id), names: past.names, json: shown.finish() }
  })

  decided = @decided.filter(past => not past.is_disregarded).map(past => past.shown())
  (own + shortlisted + decided).sorted_by(one => one.place)
}

fn as_list(records: [OnRecord]) -> Text { "[{records.map(one => one.json).join(",")}]" }

fn Register.expect_book(self, year: Int, drafts: [Draft], publisher: Publisher, entered: Draft) {
  links = @remembered() + drafts.map(draft => draft.record())
  (reply, own) = (publisher.book(year, entered.rank), entered.names())
  records = @records(year, drafts).filter(one => model.are_one_book(own, one.names, links))
  findings = @findings.filter(one => one.same and model.are_one_book(own, one.first, links))
  expect reply.json_at("records") == as_list(records)
  expect reply.json_at("finding_ids") == json.encode(findings.map(one => one.id))
  expect reply.int_at("ruling_ids.size")
    == @rulings.count(one => model.are_one_book(own, one.names, links))
}

// Checks the year's lookalikes, and returns one pair if there's any.
fn Register.expect_lookalikes(self, year: Int, drafts: [Draft]) -> (Names, Names)? {
  (records, links) = (@records(year, drafts), @remembered() + drafts.map(draft => draft.record()))
  unsettled = records
    .filter(one => one.is_taken)
    .map(one => {
      (
        one,
        records.filter(other => {
          one.names.look_like(other.names)
            and not model.is_settled(one.names, other.names, links, @findings)
        }),
      )
    })
    .filter(((_, like)) => not like.is_empty())

  reply = lookalikes_in(year)
  expect reply.int_at("entries.size") == unsettled.size
  for at, (one, like) in unsettled {
    expect (year, reply.int_at("entries.{at}.publisher_id"), reply.int_at("entries.{at}.rank"))
      == one.place
    expect reply.json_at("entries.{at}.like") == as_list(like.first_items(20))
  }

  (one, like) = try unsettled.first()
  (one.names, like[0].names)
}

// If an entry is disputed, checks the refusal and rules on its date. Returns whether one was.
fn Register.settle_a_dispute(edit self, edit rng: Rng, year: Int, drafts: [Draft]) -> Bool {
  (entered, earliest) =
    model.dispute(@judge(year, drafts), @remembered() + @rulings) else return false
  expect dispute_named_by(decide(year))
    == [entered.publisher_id, entered.rank, earliest.publisher_id, earliest.rank]

  names = Names { title: entered.title, authors: [entered.authors[0].0] }
  ruling = model.draw_date(edit rng)
  expect rule(names.title, ruling, names.authors[0]).status() == 201
  @rulings.push(Record { names, ruling })
  true
}

// Removes repeated shortlistings, and settles disputes and lookalikes, until nothing holds up the
// decision.
fn Register.clear_the_way(edit self, edit rng: Rng, year: Int, drafts: [Draft]) {
  loop {
    @remove_repeats(year, drafts)
    if @settle_a_dispute(edit rng, year, drafts) { continue }
    (one, other) = @expect_lookalikes(year, drafts) else return
    expect decide(year).text_at("code") == "lookalikes"
    [first, second] = [one, other].map(names => {
      Names { title: names.title, authors: [names.authors[rng.below(names.authors.size)]] }
    }) else panic("there are two")

    same = rng.below(2) == 0
    id = admin().post("/findings", finding(first.book(), second.book(), same)).int_at("id")
    @findings.push(Finding { id, first, second, same })
  }
}

fn Register.expect_report(self, year: Int, publisher: Publisher, judged: [Judged]) {
  body = publisher.client.get(publisher.path(year, "results")).body
  report = json.decode<assessment.Report>(body)
  own = judged.filter(one => one.draft.publisher_id == publisher.id)
  expect report.allowance.total == @allowance(year, publisher.id)
  expect outcomes(body) == own.map(one => one.outcome)
  expect report.entries.map(line => (line.rank, line.title, "{line.first_published}"))
    == own.map(one => (one.draft.rank, one.draft.title, one.first_published))
  expect explained(body) == own.map(one => one.explained(year, is_for_admin: false))
}

// As `explained` should give it.
fn Judged.explained(self, year: Int, is_for_admin: Bool) -> Text {
  record = @same_as(year, is_for_admin) else return @outcome
  code = if @outcome == "duplicate" { "duplicate" } else { "already_eligible" }
  @outcome.replace(code, "{code} {record}")
}

test "three years of drawn lists, sales, shortlistings, rulings and findings agree with the model" (
  seed: u64,
) {
  set_time_limit(5m)
  with_server(() => {
    publishers = [closed_year(), add_publisher("Birch")]
    _ = add_imprint("Lark", publishers[1])
    var rng = random.new(seed), register = Register {}, years: List<Int> = [2027, 2028, 2029]
    var final = List<(Text, Text)>()  // Each path of a decided year, and its reply.
    rng.shuffle(edit years)

    for at, year in years {
      open_overlapping_year(year)
      for _ in 0..rng.below(5) { register.shortlist_any(edit rng) }
      for _ in 0..rng.below(4) { register.rule_on_any(edit rng) }
      for _ in 0..rng.below(6) { register.change_findings(edit rng) }
      if rng.below(2) == 0 {
        register.owners.reverse()
        for i, owner in register.owners { sell(i + 1, "2027-01-0{at + 1}", publishers[owner - 1]) }
      }

      var drafts = List<Draft>()
      for publisher in publishers {
        imprint = if register.owners[0] == publisher.id { 1 } else { 2 }
        own = model.draw_list(edit rng, publisher.id, imprint)
        body = json.object().put("entries", own.map(draft => draft.entry())).finish()
        expect admin().put(publisher.path(year, "entries"), body).status() == 204
        register.expect_report(year, publisher, register.judge(year, own))
        drafts.append(own)
      }

      register.clear_the_way(edit rng, year, drafts)
      if rng.choice(drafts) is some(one) {
        register.expect_book(year, drafts, publishers[one.publisher_id - 1], one)
      }

      review = admin().get("/years/{year}/results")
      expect decide(year).status() == 204
      judged = register.judge(year, drafts)
      for publisher in publishers {
        register.expect_report(year, publisher, judged)
        own = judged.filter(one => one.draft.publisher_id == publisher.id)
        expect explained(review.json_at("publishers.{publisher.id - 1}"))
          == own.map(one => one.explained(year, is_for_admin: true))
      }

      expect eligible_titles(year)
        == judged.filter(one => one.outcome == "eligible").map(one => one.draft.title).sorted()

      final.push(
        ("/years/{year}/results", review.body.replace(`"is_final":false`, `"is_final":true`))
      )
      final.push(("/years/{year}/eligible", admin().get("/years/{year}/eligible").body))
      for one in judged {
        is_eligible = one.outcome == "eligible"

        // Whatever is disregarded, this never happens.
        expect not (is_eligible and register.decided.any(past => {
          past.is_eligible and past.draft.names().meet(one.draft.names())
        }))

        register.decided.push(Decided { year, draft: one.draft, is_eligible })
      }

      register.disregard_some(edit rng, publishers)
    }

    for (path, body) in final { expect admin().get(path).body == body }
  })
}

test "however drawn lists disagree on dates, each dispute holds up the decision" (seed: u64) {
  set_time_limit(5m)
  with_server(() => {
    publishers = [closed_year(), add_publisher("Birch")]
    _ = add_imprint("Lark", publishers[1])
    var rng = random.new(seed), register = Register {}
    for year in [2027, 2028] {
      open_overlapping_year(year)
      var drafts = List<Draft>()
      for publisher in publishers {
        // With one author, the lists often have the same books.
        own = model.draw_list(edit rng, publisher.id, publisher.id)
          .map(draft => Draft { ..copy draft, authors: [("Ann", true)] })
        body = json.object().put("entries", own.map(draft => draft.entry())).finish()
        expect admin().put(publisher.path(year, "entries"), body).status() == 204
        drafts.append(own)
      }

      register.clear_the_way(edit rng, year, drafts)
      expect decide(year).status() == 204
      for one in register.judge(year, drafts) {
        register.decided.push(Decided {
          year,
          draft: one.draft,
          is_eligible: one.outcome == "eligible",
        })
      }
    }
  })
}

test "however a drawn list joins shortlistings, the refusal names a shortest chain" (seed: u64) {
  set_time_limit(5m)
  with_server(() => {
    alder = closed_year()
    _ = add_imprint("Lark", add_publisher("Birch"))
    var rng = random.new(seed), register = Register {}, drafts = List<Draft>()
    for _ in 0..6 { register.shortlist_any(edit rng) }
    for _ in 0..rng.below(12) { register.change_findings(edit rng) }
    for _ in 0..12 { drafts.append(model.draw_list(edit rng, alder.id, 1)) }
    for at in 0..drafts.size { drafts[at].rank = at + 1 }

    body = json.object().put("entries", drafts.map(draft => draft.entry())).finish()
    expect admin().put(alder.path(2027, "entries"), body).status() == 204
    register.clear_the_way(edit rng, 2027, drafts)
    expect decide(2027).status() == 204
  })
}
