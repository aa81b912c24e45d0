// These tests run the real server, as main.fakes says.
import json
import random { Rng }
import tasks
import server/access_test { Customer }
import server/scenarios { Reply, set_peer, wait }
import server/two_worlds
import ./assessment
import ./model { Draft, Finding, Judged, Names, Record }
import ./scenes/helpers/calls {
  Publisher, Rules, add_account, add_imprint, add_publisher, admin, decide, disregard,
  eligible_titles, find_different, find_same, finding, lookalikes_in, open_overlapping_year,
  open_year, rule, sell, set_rules, shortlist, try_to_set_rules, usual_rules,
}
import ./scenes/helpers/lists {
  Book, Period, abroad, autumn_2026, edition, hardback, isbn_a, paperback,
}
import ./scenes/helpers/replies {
  dispute_named_by, explained, links_named_by, numbers_in, outcomes,
}
import ./scenes/helpers/setups { closed_year, falsely_dated, two_publishers }

with main

// ## Decisions

test "a correction that races two decisions is either in the results or refused" {
  with_server(() => {
    alder = closed_year()
    statuses = simulate(only: [], () => tasks.map_index(3, at => {
      if at > 0 { return decide(2027).status() }
      alder.by_admin().try_to_enter(2027, [Book("Stone")]).status()
    }))

    expect statuses[1..].sorted() == [204, 409] and statuses[0] is 204 | 409
    title = if statuses[0] == 204 { "Stone" } else { "Salt" }
    expect eligible_titles(2027) == [title]
    expect admin().get(alder.path(2027, "entries")).text_at("entries.0.title") == title
  })
}

// ## Changes during a decision

const list_route: Text = "/years/:year/publishers/:publisher/entries"

// The writes that are raced against a decision. One that `repeats` can be sent round after round,
// and one that `unsettles` changes what `barely_settled` has settled.
table Write           | repeats: Bool | unsettles: Bool | route: Text {
  add_publisher       | true          | false           | "POST /publishers"
  correct_imprint     | false         | false           | "PUT /imprints/:id"
  add_sale            | true          | false           | "PUT /imprints/:id/sales/:date"
  remove_sale         | false         | false           | "DELETE /imprints/:id/sales/:date"
  change_rules        | true          | false           | "PUT /years/:year"
  replace_list        | true          | true            | "PUT {list_route}"
  empty_list          | false         | false           | "PUT {list_route}"
  add_shortlisting    | true          | true            | "POST /shortlistings"
  remove_shortlisting | false         | false           | "DELETE /shortlistings/:id"
  add_ruling          | true          | false           | "POST /rulings"
  remove_ruling       | false         | false           | "DELETE /rulings/:id"
  add_finding         | true          | true            | "POST /findings"
  remove_finding      | false         | true            | "DELETE /findings/:id"
  disregard           | false         | true            | "PUT {list_route}/:rank/disregard"
  undo_disregard      | false         | true            | "DELETE {list_route}/:rank/disregard"
}

// Each round after the first is about other books, days and names.
fn Write.send(self, birch: Publisher, year: Int, round: Int = 0) -> Reply {
  number: Text = if round == 0 { "" } else { " {round}" }
  match self {
    :add_publisher =>
      admin().post("/publishers", json.object().put("name", "House{number}").finish())
    :correct_imprint => admin().put("/imprints/2", `{"name":"Lark","first_owner_id":1}`)
    :add_sale => admin().put("/imprints/1/sales/{year + round}-01-01", `{"buyer_id":2}`)
    :remove_sale => admin().delete("/imprints/1/sales/2020-06-01")
    :change_rules => {
      rules = Rules { ..usual_rules(year), countries: ["FR"], min_resident_days: 183 - round }
      try_to_set_rules(year, rules)
    }
    :replace_list => birch.try_to_enter(year, [Book("West{number}", "Jo Orr")])
    :empty_list => birch.try_to_enter(year, [])
    :add_shortlisting => shortlist(2010, 1, "West{number}", "Jo Orr")
    :remove_shortlisting => admin().delete("/shortlistings/1")
    :add_ruling => rule("Salt{number}", "1990-01-01")
    :remove_ruling => admin().delete("/rulings/1")
    :add_finding => find_same(Book("Salt{number}"), Book("North{number}", "Gil Ray"))
    :remove_finding => admin().delete("/findings/1")
    :disregard => disregard(birch.disregard_path(2020, 4))
    :undo_disregard => admin().delete(birch.disregard_path(2020, 3))
  }
}

// This finds each route by itself, including any that's added later.
test "every write that can change an entry's result is raced against a decision" {
  with_server(() => {
    // A new imprint has no entries, and decisions race each other in other tests.
    others = [
      "POST /accounts",
      "POST /accounts/:id/token",
      "DELETE /accounts/:id",
      "POST /imprints",
      "POST /years/:year/decision",
    ]
    writes = scenarios.served_routes()
      .filter(((method, _)) => method != "GET")
      .map(((method, pattern)) => "{method} {pattern}")
    expect Set.of(writes.filter(route => not others.has(route)))
      == Set.of(Write.all.map(write => write.route))
  })
}

test "a slow decision and a stream of other writes all get done" {
  set_time_limit(5m)
  with_server(() => {
    (_, birch) = (closed_year(), add_publisher("Birch"))
    _ = add_imprint("Lark", birch)
    open_year(2028)
    write = each(Write.all.filter(one => one.repeats))

    // So the decision takes seconds, as a large year's does.
    set_peer("sql", :slow(each(100ms, 300ms)))
    _ = tasks.map_index(2, at => {
      if at == 0 {
        expect admin().with_timeout(5m).post("/years/2027/decision", "").status() == 204
      } else {
        for round in 1..=40 { expect write.send(birch, 2028, round).status() is 201 | 204 }
      }
    })

    expect eligible_titles(2027) == ["Salt"]
  })
}

test "a ruling or a sale that's answered during a decision isn't lost" {
  set_time_limit(5m)
  with_server(() => {
    (alder, birch) = two_publishers([2020])
    alder.by_admin().enter(2020, [Book("Book 0")])
    is_ruling = each(true, false)
    set_peer("sql", :slow(100ms))
    _ = tasks.map_index(2, at => {
      if at == 0 {
        expect decide(2020).status() == 204
      } else {
        wait(500ms)
        if is_ruling { _ = rule("Book 0", "1990-01-01") } else { sell(1, "2020-01-01", birch) }
        expect admin().get("/years/2020").json_at("is_decided") == "false"
      }
    })

    expect alder.outcomes(2020)
      == [if is_ruling { "published_too_early" } else { "imprint_not_owned" }]
  })
}

test "a ruling that settles a dispute during a decision lets it succeed" {
  set_time_limit(5m)
  with_server(() => {
    (alder, _) = falsely_dated()
    set_peer("sql", :slow(100ms))
    statuses = tasks.map_index(2, at => {
      if at == 0 { return decide(2020).status() }
      wait(500ms)
      rule("Salt", "2019-09-01").status()
    })

    expect statuses == [204, 201] and alder.outcomes(2020) == ["eligible", "eligible"]
  })
}

// Each write but a new publisher would change the entries' results for 2021, and leave it ready to
// be decided. Returns Birch.
fn finely_balanced() -> Publisher {
  (alder, birch) = two_publishers([2020])
  north = Book("North", "Gil Ray")
  birch.by_admin().enter(2020, [north, Book("South"), Book("Snow"), Book("Tide")])
  expect decide(2020).status() == 204 and disregard(birch.disregard_path(2020, 3)).status() == 204

  open_year(2021)
  titles = ["Tide", "Snow", "Salt", "Silk", "Sand", "Slate"]
  alder.by_admin().enter(2021, titles.map(title => Book(title)) + [Book("West", "Jo Orr")])
  birch.by_admin().enter(2021, [Book("Smoke")])
  sell(1, "2020-01-01", birch)
  sell(1, "2020-06-01", alder)
  _ = (rule("Silk", "1990-01-01"), shortlist(2010, 1, "Slate"), find_same(Book("Sand"), north))
  birch
}

test "whatever is changed during a decision, the results that are read after that are final" {
  set_time_limit(5m)
  with_server(() => {
    birch = finely_balanced()
    write = each(Write.all.filter(one => one is not :add_publisher))
    head_start = each(500ms, 2s, 3500ms, 9s)
    before = admin().get("/years/2021/results").body

    set_peer("sql", :slow(100ms))
    replies = tasks.map_index(2, at => {
      if at == 0 { return decide(2021) }
      wait(head_start)
      sent = write.send(birch.by_admin(), 2021)
      expect sent.status() is 201 | 204 or sent.text_at("code") == "decided"
      admin().get("/years/2021/results")
    })

    // Either the year was decided by then, or the change shows.
    expect replies[0].status() == 204 and replies[1].body != before
    expect admin().get("/years/2021/results").body
      == replies[1].body.replace(`"is_final":false`, `"is_final":true`)
  })
}

// Deciding 2021 would take A West, Salt and Salt: A Novel. All their lookalikes are settled, or
// disregarded. A new finding makes Salt a book that was eligible, and each other write that
// `unsettles` leaves a lookalike. Returns Birch.
fn barely_settled() -> Publisher {
  (alder, birch) = two_publishers([2020, 2021])
  birch.by_admin().enter(2020, [
    Book("North", "Gil Ray"),
    Book("South", "Hal Ito"),
    Book("The Salt"),
    Book("Verse", "Kit Orr", [isbn_a]),
    Book("West (Poems)", "Kit Orr", [isbn_a]),
  ])
  expect decide(2020).status() == 204 and disregard(birch.disregard_path(2020, 3)).status() == 204

  alder.by_admin().enter(2021, [Book("Salt"), Book("A West", "K. Orr")])
  birch.by_admin().enter(2021, [Book("Salt: A Novel")])
  _ = find_different(Book("Salt"), Book("Salt: A Novel"))
  _ = find_different(Book("A West", "K. Orr"), Book("Verse", "Kit Orr"))
  birch
}

test "a change that's answered during a decision counts in its search for lookalikes" {
  set_time_limit(5m)
  with_server(() => {
    (birch, write) = (barely_settled(), each(Write.all.filter(one => one.unsettles)))
    head_start = each(500ms, 1500ms, 2500ms, 6s)
    set_peer("sql", :slow(100ms))
    replies = tasks.map_index(2, at => {
      if at == 0 { return decide(2021) }
      wait(head_start)
      sent = write.send(birch.by_admin(), 2021)
      expect sent.status() is 201 | 204
        or (write is :replace_list and sent.text_at("code") == "decided")
      lookalikes_in(2021)
    })

    was_in_time = replies[1].status() == 200
    if replies[0].status() != 204 {
      expect replies[0].text_at("code") == "lookalikes" and write is not :add_finding
    } else if write is :add_finding {
      expect not (was_in_time and eligible_titles(2021).has("Salt"))
    } else {
      expect not was_in_time and eligible_titles(2021) == ["A West", "Salt", "Salt: A Novel"]
    }
  })
}

// ## Several years against the model

data Shortlisted { id: Int, year: Int, imprint_id: Int, names: Names }
data Decided { year: Int, draft: Draft, is_eligible: Bool, is_disregarded: Bool = false }

fn Names.book(self) -> Book { Book(@title, @authors[0]) }

// What the server should have on record.
data Register {
  owners: List<Int> = [1, 2],  // Of each imprint, on the closing date.
  shortlisted: List<Shortlisted> = [],
  rulings: List<Record> = [],
  findings: List<Finding> = [],
  decided: List<Decided> = [],  // The entries of decided years.
}

fn Register.remembered(self) -> List<Record> {
  @decided.filter(past => not past.is_disregarded).map(past => {
    eligible_in: Int? = if past.is_eligible { past.year } else { none }
    Record { ..past.draft.record(), eligible_in }
  }) + @findings.filter(found => found.same).map(found => Record { names: found.names() })
}

fn Register.allowance(self, year: Int, publisher_id: Int) -> Int {
  1 + @shortlisted.count(past => {
    year - 3 <= past.year < year and @owners[past.imprint_id - 1] == publisher_id
  })
}

fn Register.judge(self, year: Int, drafts: [Draft]) -> List<Judged> {
  shortlisted = @shortlisted
    .filter(past => past.year != year)
    .map(past => Record { names: past.names, eligible_in: past.year, shortlisting_id: past.id })
  allowances = [@allowance(year, 1), @allowance(year, 2)]
  model.judge(drafts, @remembered() + @rulings + shortlisted, @owners, allowances)
}

// Returns the shortlistings that the decided years and these entries show to be of this book.
fn Register.shortlistings_of(self, names: Names, drafts: [Draft] = []) -> List<Shortlisted> {
  records = @shortlisted.map(past => Record { names: past.names })
  book = model.records_of(names, records + @remembered() + drafts.map(draft => draft.record()))
  @shortlisted.filter(past => book.has(Record { names: past.names }))
}

fn Register.shortlist_any(edit self, edit rng: Rng) {
  (year, imprint_id, names) = (2023 + rng.below(7), 1 + rng.below(2), model.draw_names(edit rng))
  reply = shortlist(year, imprint_id, names.title, names.authors[0])
  if @shortlistings_of(names).is_empty() {
    @shortlisted.push(Shortlisted { id: reply.int_at("id"), year, imprint_id, names })
  } else {
    expect reply.text_at("code") == "already_shortlisted"
  }
}

fn Register.rule_on_any(edit self, edit rng: Rng) {
  (names, ruling) = (model.draw_names(edit rng), model.draw_date(edit rng))
  is_new = not @rulings.any(other => other.names.meet(names))
  expect rule(names.title, ruling, names.authors[0]).status() == if is_new { 201 } else { 409 }
  if is_new { @rulings.push(Record { names, ruling }) }
}

// Records a finding, or sometimes removes one.
fn Register.change_findings(edit self, edit rng: Rng) {
  if not @findings.is_empty() and rng.below(5) == 0 {
    removed = @findings.remove(rng.below(@findings.size))
    expect admin().delete("/findings/{removed.id}").status() == 204
    return
  }

  (first, second, same) = (model.draw_names(edit rng), model.draw_names(edit rng), rng.below(3) > 0)
  reply = admin().post("/findings", finding(first.book(), second.book(), same))
  if first.meet(second) {
    expect reply.status() == 400
  } else if @findings.any(made => made.names().meet(first) and made.names().meet(second)) {
    expect reply.text_at("code") == "already_found"
  } else {
    @findings.push(Finding { id: reply.int_at("id"), first, second, same })
  }
}

// Tries to disregard about half of the entries, or to undo that.
fn Register.disregard_some(edit self, edit rng: Rng, publishers: [Publisher]) {
  for edit past in @decided {
    if rng.below(2) == 0 { continue }
    path = publishers[past.draft.publisher_id - 1].disregard_path(past.year, past.draft.rank)
    reply = if past.is_disregarded { admin().delete(path) } else { disregard(path) }
    expect reply.status() == if past.is_eligible { 409 } else { 204 }
    if not past.is_eligible { past.is_disregarded = not past.is_disregarded }
  }
}

// Removes each repeated shortlisting that holds up the decision.
fn Register.remove_repeats(edit self, year: Int, drafts: [Draft]) {
  while @shortlisted.first_where(past => @shortlistings_of(past.names, drafts).size > 1)?.id
      is some(id) {
    @expect_shortest_chain(decide(year), year, drafts)
    expect admin().delete("/shortlistings/{id}").status() == 204
    @shortlisted.retain(past => past.id != id)
  }
}

// The refusal's links lead from one of its shortlistings to the other, and no fewer would.
fn Register.expect_shortest_chain(self, refusal: Reply, year: Int, drafts: [Draft]) {
  counted = @decided.filter(past => not past.is_disregarded).map(past => (past.year, past.draft))
    + drafts.map(draft => (year, draft))
  var links = Map.of(counted, ((entered, draft)) => {
    ("year {entered}, publisher {draft.publisher_id}, rank {draft.rank}", draft.names())
  })

  for found in @findings {
    if found.same { links["finding {found.id}"] = found.names() }
  }

  chain = links_named_by(refusal).map(link => links.get(link) else panic("it counts"))
  ends = @shortlisted.filter(past => numbers_in(refusal)[..2].has(past.id)).map(past => past.names)

  steps = ends[..1] + chain + ends[1..]
  for at in 1..steps.size { expect steps[at - 1].meet(steps[at]) }
  expect chain.size == model.fewest_links(ends[0], ends[1], links.values())
}

// One of a year's records, as the server should show it.
data OnRecord { place: (Int, Int, Int), names: Names, json: Text, is_taken: Bool = false }

fn Decided.shown(self) -> OnRecord {
  names = @draft.names()
  shown = json.object()
    .put("year", @year)
    .put("publisher_id", @draft.publisher_id)
    .put("rank", @draft.rank)
    .put("title", names.title)
    .put("authors", names.authors)
    .put("isbns", names.isbns)
    .put("published_on", @draft.record().dates.sorted()[0])
    .put("is_eligible", @is_eligible)
  OnRecord { place: (@year, @draft.publisher_id, @draft.rank), names, json: shown.finish() }
}

fn Register.records(self, year: Int, drafts: [Draft]) -> List<OnRecord> {
  own = @judge(year, drafts).map(one => {
    is_eligible = one.outcome == "eligible"
    OnRecord { ..Decided { year, draft: one.draft, is_eligible }.shown(), is_taken: is_eligible }
  })

  shortlisted = @shortlisted.filter(past => past.year != year).map(past => {
    shown = json.object()
      .put("year", past.year)
      .put("shortlisting_id", past.id)
      .put("title", past.names.title)
      .put("authors", past.names.authors)
    OnRecord { place: (past.year, 0, past.id), names: past.names, json: shown.finish() }
  })

  decided = @decided.filter(past => not past.is_disregarded).map(past => past.shown())
  (own + shortlisted + decided).sorted_by(one => one.place)
}

fn as_list(records: [OnRecord]) -> Text { "[{records.map(one => one.json).join(",")}]" }

fn Register.expect_book(self, year: Int, drafts: [Draft], publisher: Publisher, entered: Draft) {
  links = @remembered() + drafts.map(draft => draft.record())
  (reply, own) = (publisher.book(year, entered.rank), entered.names())
  records = @records(year, drafts).filter(one => model.are_one_book(own, one.names, links))
  findings = @findings.filter(one => one.same and model.are_one_book(own, one.first, links))
  expect reply.json_at("records") == as_list(records)
  expect reply.json_at("finding_ids") == json.encode(findings.map(one => one.id))
  expect reply.int_at("ruling_ids.size")
    == @rulings.count(one => model.are_one_book(own, one.names, links))
}

// Checks the year's lookalikes, and returns one pair if there's any.
fn Register.expect_lookalikes(self, year: Int, drafts: [Draft]) -> (Names, Names)? {
  (records, links) = (@records(year, drafts), @remembered() + drafts.map(draft => draft.record()))
  unsettled = records
    .filter(one => one.is_taken)
    .map(one => {
      (
        one,
        records.filter(other => {
          one.names.look_like(other.names)
            and not model.is_settled(one.names, other.names, links, @findings)
        }),
      )
    })
    .filter(((_, like)) => not like.is_empty())

  reply = lookalikes_in(year)
  expect reply.int_at("entries.size") == unsettled.size
  for at, (one, like) in unsettled {
    expect (year, reply.int_at("entries.{at}.publisher_id"), reply.int_at("entries.{at}.rank"))
      == one.place
    expect reply.json_at("entries.{at}.like") == as_list(like.first_items(20))
  }

  (one, like) = try unsettled.first()
  (one.names, like[0].names)
}

// If an entry is disputed, checks the refusal and rules on its date. Returns whether one was.
fn Register.settle_a_dispute(edit self, edit rng: Rng, year: Int, drafts: [Draft]) -> Bool {
  (entered, earliest) =
    model.dispute(@judge(year, drafts), @remembered() + @rulings) else return false
  expect dispute_named_by(decide(year))
    == [entered.publisher_id, entered.rank, earliest.publisher_id, earliest.rank]

  names = Names { title: entered.title, authors: [entered.authors[0].0] }
  ruling = model.draw_date(edit rng)
  expect rule(names.title, ruling, names.authors[0]).status() == 201
  @rulings.push(Record { names, ruling })
  true
}

// Removes repeated shortlistings, and settles disputes and lookalikes, until nothing holds up the
// decision.
fn Register.clear_the_way(edit self, edit rng: Rng, year: Int, drafts: [Draft]) {
  loop {
    @remove_repeats(year, drafts)
    if @settle_a_dispute(edit rng, year, drafts) { continue }
    (one, other) = @expect_lookalikes(year, drafts) else return
    expect decide(year).text_at("code") == "lookalikes"
    [first, second] = [one, other].map(names => {
      Names { title: names.title, authors: [names.authors[rng.below(names.authors.size)]] }
    }) else panic("there are two")

    same = rng.below(2) == 0
    id = admin().post("/findings", finding(first.book(), second.book(), same)).int_at("id")
    @findings.push(Finding { id, first, second, same })
  }
}

fn Register.expect_report(self, year: Int, publisher: Publisher, judged: [Judged]) {
  body = publisher.client.get(publisher.path(year, "results")).body
  report = json.decode<assessment.Report>(body)
  own = judged.filter(one => one.draft.publisher_id == publisher.id)
  expect report.allowance.total == @allowance(year, publisher.id)
  expect outcomes(body) == own.map(one => one.outcome)
  expect report.entries.map(line => (line.rank, line.title, "{line.first_published}"))
    == own.map(one => (one.draft.rank, one.draft.title, one.first_published))
  expect explained(body) == own.map(one => one.explained(year, is_for_admin: false))
}

// As `explained` should give it.
fn Judged.explained(self, year: Int, is_for_admin: Bool) -> Text {
  record = @same_as(year, is_for_admin) else return @outcome
  code = if @outcome == "duplicate" { "duplicate" } else { "already_eligible" }
  @outcome.replace(code, "{code} {record}")
}

test "three years of drawn lists, sales, shortlistings, rulings and findings agree with the model" (
  seed: u64,
) {
  set_time_limit(5m)
  with_server(() => {
    publishers = [closed_year(), add_publisher("Birch")]
    _ = add_imprint("Lark", publishers[1])
    var rng = random.new(seed), register = Register {}, years: List<Int> = [2027, 2028, 2029]
    var final = List<(Text, Text)>()  // Each path of a decided year, and its reply.
    rng.shuffle(edit years)

    for at, year in years {
      open_overlapping_year(year)
      for _ in 0..rng.below(5) { register.shortlist_any(edit rng) }
      for _ in 0..rng.below(4) { register.rule_on_any(edit rng) }
      for _ in 0..rng.below(6) { register.change_findings(edit rng) }
      if rng.below(2) == 0 {
        register.owners.reverse()
        for i, owner in register.owners { sell(i + 1, "2027-01-0{at + 1}", publishers[owner - 1]) }
      }

      var drafts = List<Draft>()
      for publisher in publishers {
        imprint = if register.owners[0] == publisher.id { 1 } else { 2 }
        own = model.draw_list(edit rng, publisher.id, imprint)
        body = json.object().put("entries", own.map(draft => draft.entry())).finish()
        expect admin().put(publisher.path(year, "entries"), body).status() == 204
        register.expect_report(year, publisher, register.judge(year, own))
        drafts.append(own)
      }

      register.clear_the_way(edit rng, year, drafts)
      if rng.choice(drafts) is some(one) {
        register.expect_book(year, drafts, publishers[one.publisher_id - 1], one)
      }

      review = admin().get("/years/{year}/results")
      expect decide(year).status() == 204
      judged = register.judge(year, drafts)
      for publisher in publishers {
        register.expect_report(year, publisher, judged)
        own = judged.filter(one => one.draft.publisher_id == publisher.id)
        expect explained(review.json_at("publishers.{publisher.id - 1}"))
          == own.map(one => one.explained(year, is_for_admin: true))
      }

      expect eligible_titles(year)
        == judged.filter(one => one.outcome == "eligible").map(one => one.draft.title).sorted()

      final.push(
        ("/years/{year}/results", review.body.replace(`"is_final":false`, `"is_final":true`))
      )
      final.push(("/years/{year}/eligible", admin().get("/years/{year}/eligible").body))
      for one in judged {
        is_eligible = one.outcome == "eligible"

        // Whatever is disregarded, this never happens.
        expect not (is_eligible and register.decided.any(past => {
          past.is_eligible and past.draft.names().meet(one.draft.names())
        }))

        register.decided.push(Decided { year, draft: one.draft, is_eligible })
      }

      register.disregard_some(edit rng, publishers)
    }

    for (path, body) in final { expect admin().get(path).body == body }
  })
}

test "however drawn lists disagree on dates, each dispute holds up the decision" (seed: u64) {
  set_time_limit(5m)
  with_server(() => {
    publishers = [closed_year(), add_publisher("Birch")]
    _ = add_imprint("Lark", publishers[1])
    var rng = random.new(seed), register = Register {}
    for year in [2027, 2028] {
      open_overlapping_year(year)
      var drafts = List<Draft>()
      for publisher in publishers {
        // With one author, the lists often have the same books.
        own = model.draw_list(edit rng, publisher.id, publisher.id)
          .map(draft => Draft { ..copy draft, authors: [("Ann", true)] })
        body = json.object().put("entries", own.map(draft => draft.entry())).finish()
        expect admin().put(publisher.path(year, "entries"), body).status() == 204
        drafts.append(own)
      }

      register.clear_the_way(edit rng, year, drafts)
      expect decide(year).status() == 204
      for one in register.judge(year, drafts) {
        register.decided.push(Decided {
          year,
          draft: one.draft,
          is_eligible: one.outcome == "eligible",
        })
      }
    }
  })
}

test "however a drawn list joins shortlistings, the refusal names a shortest chain" (seed: u64) {
  set_time_limit(5m)
  with_server(() => {
    alder = closed_year()
    _ = add_imprint("Lark", add_publisher("Birch"))
    var rng = random.new(seed), register = Register {}, drafts = List<Draft>()
    for _ in 0..6 { register.shortlist_any(edit rng) }
    for _ in 0..rng.below(12) { register.change_findings(edit rng) }
    for _ in 0..12 { drafts.append(model.draw_list(edit rng, alder.id, 1)) }
    for at in 0..drafts.size { drafts[at].rank = at + 1 }

    body = json.object().put("entries", drafts.map(draft => draft.entry())).finish()
    expect admin().put(alder.path(2027, "entries"), body).status() == 204
    register.clear_the_way(edit rng, 2027, drafts)
    expect decide(2027).status() == 204
  })
}

// ## Who may do what

// The admin's part of the set-up is shared by both customers.
fn with_prize(scene: fn()) {
  with_server(() => {
    open_year(2027)
    scene()
  })
}

fn set_up_publisher(name: Str) -> Customer {
  // The register is public, so only what's private has the customer's name in it.
  number = admin().get("/publishers").int_at("items.size") + 1
  id = admin().post("/publishers", "\{\"name\":\"House {number}\"}").int_at("id")
  publisher = Publisher { id, client: add_account(name, "publisher", id) }
  imprint = add_imprint("Imprint {number}", publisher)
  sell(imprint, "2020-01-01", publisher)
  _ = shortlist(2026, imprint, "Shortlisted {number}")
  _ = rule("Ruled {number}", "2026-09-01")
  _ = find_same(Book("A book by {name}", name), Book("Its paperback", name))

  books = [Book("A book by {name}", name).under(imprint).issued_as([hardback])]
  publisher.enter(2027, books)
  past = 2020 + number
  open_year(past)
  publisher.by_admin().enter(past, books)
  expect decide(past).status() == 204
  expect disregard(publisher.disregard_path(past, 1), "A slip by {name}").status() == 204
  for year in [past, 2027] {
    for what in ["entries", "allowance", "results"] {
      expect publisher.client.get(publisher.path(year, what)).status() == 200
    }
  }

  expect publisher.book(2027, 1).status() == 200
  _ = add_account("Judge {number}", "judge")

  Customer {
    people: [publisher.client],
    staff: [admin(), add_account("Clerk {number}", "admin")],
    staff_only: [
      "/accounts/*", "/rulings/*", "/years/:year/results", "/years/:year/eligible",
      "/years/:year/decision", "/disregards", "/findings/*", "/years/:year/lookalikes",
      "/years/:year/publishers/:publisher/entries/:rank/disregard",
      "/years/:year/publishers/:publisher/entries/:rank/book",
    ],
  }
}

// This finds each route by itself, including any that's added later, and fails if one publisher can
// see or change another's data.
test "each route keeps publishers apart" {
  set_time_limit(5m)
  access_test.run(with_prize, set_up_publisher, [
    :shared("/publishers"),
    :shared("/imprints/*"),
    :shared("/shortlistings/*"),
    :shared("/years"),
    :shared("/years/:year"),
    :shared_input("PUT /years/:year/publishers/:publisher/entries", "imprint_id"),
  ])
}

test "publishers and judges can't administer, and judges can't see entries" {
  with_server(() => {
    (alder, judge) = (closed_year(), add_account("Jo", "judge"))
    for (method, path) in [
      ("POST", "/publishers"),
      ("POST", "/accounts"),
      ("GET", "/accounts"),
      ("DELETE", "/accounts/1"),
      ("POST", "/imprints"),
      ("PUT", "/imprints/1"),
      ("PUT", "/imprints/1/sales/2027-01-01"),
      ("DELETE", "/imprints/1/sales/2027-01-01"),
      ("POST", "/shortlistings"),
      ("DELETE", "/shortlistings/1"),
      ("POST", "/rulings"),
      ("GET", "/rulings"),
      ("DELETE", "/rulings/1"),
      ("POST", "/findings"),
      ("GET", "/findings"),
      ("DELETE", "/findings/1"),
      ("GET", "/years/2027/lookalikes"),
      ("GET", "/years/2027/publishers/1/entries/1/book"),
      ("PUT", "/years/2027"),
      ("GET", "/years/2027/results"),
      ("POST", "/years/2027/decision"),
    ] {
      for client in [alder.client, judge] { expect client.call(method, path, "").status() == 403 }
    }

    expect judge.put(alder.path(2027, "entries"), alder.ranking(2027, [])).status() == 403
    for what in ["entries", "results"] { expect judge.get(alder.path(2027, what)).status() == 403 }
  })
}

// ## What a rival's list gives away
// NOTES.md says how much may show. Each two_worlds test changes everything else about Birch's list,
// and fails if any route then answers an outsider differently.

// Returns Alder and Birch, whose imprints are 1 and 2. 2027 has closed, and allows two entries
// each. In it and in 2028, Alder has entered Salt, Stone and Snow. If Salt's author is abroad in
// 2027, a rival's early date for it doesn't hold up the decision.
fn rivals(is_salt_abroad: Bool = false) -> (Publisher, Publisher) {
  (alder, birch) = two_publishers([])
  for year in [2027, 2028] {
    set_rules(year, Rules { ..usual_rules(2027), closes_on: "2027-02-28", base_entries: 2 })
    salt = if is_salt_abroad and year == 2027 { Book("Salt").living(abroad) } else { Book("Salt") }
    books = [salt, Book("Stone", isbns: [isbn_a]), Book("Snow")]
    alder.by_admin().enter(year, books.map(book => book.dated(autumn_2026)))
  }

  (alder, birch)
}

const old_edition = edition("2025-05-05")

// It takes Stone from Alder, and gives Salt an earlier date.
fn rival_list() -> List<Book> {
  [Book("Stone"), Book("Salt").issued_as([old_edition]), Book("Silk")]
}

test "until the decision, nothing of a rival's list shows, even where it has the same books" {
  set_time_limit(5m)
  two_worlds.run(with_server, worlds => {
    (alder, birch) = rivals()
    outsiders = [alder.client, add_account("Jo", "judge")]
    _ = worlds.secretly(
      birch.client,
      outsiders,
      () => birch.by_admin().try_to_enter(2027, rival_list()),
    )
  })
}

test "after the decision, a shared book shows its first date, and that another entry took it" {
  with_server(() => {
    (alder, birch) = rivals(is_salt_abroad: true)
    birch.by_admin().enter(2027, rival_list())
    expect decide(2027).status() == 204

    expect alder.client.get(alder.path(2027, "results")).body
      == `{"publisher_id":1,"is_final":true,`
        + `"allowance":{"total":2,"base":2,"extra":0,"shortlistings":[]},"entries":[`
        + `{"rank":1,"title":"Salt","first_published":"2025-05-05","is_eligible":false,`
        + `"reasons":[{"code":"published_too_early","message":`
        + `"The book was first published on 2025-05-05, which is before 2026-04-01."},`
        + `{"code":"not_resident","message":"Ann Lee is resident for 0 of the 183 days needed `
        + `between 2026-01-01 and 2026-12-31."}]},`
        + `{"rank":2,"title":"Stone","first_published":"2026-09-01","is_eligible":false,`
        + `"reasons":[{"code":"duplicate","message":`
        + `"Another entry of the same book is eligible this year."}]},`
        + `{"rank":3,"title":"Snow","first_published":"2026-09-01","is_eligible":true,`
        + `"reasons":[]}]}`
    expect alder.outcomes(2028)[..2] == ["published_too_early", "already_eligible"]
  })
}

test "after the decision, nothing else of a rival's list shows, in that year or a later one" {
  set_time_limit(5m)
  two_worlds.run(with_server, worlds => {
    (alder, birch) = rivals(is_salt_abroad: true)

    // This also takes Stone and dates Salt, but with other titles, authors, editions and ranks.
    other_list = [
      Book("Rock", "Cy Roe").issued_as([hardback, paperback]),
      Book("Sand").living(abroad),
      Book("Snow").under(1).dated("2026-12-01"),
      Book("SALT!")
        .under(1)
        .written_by(["Bo Day", "Ann Lee"])
        .issued_as([edition("2025-06-06"), old_edition])
        .living(abroad),
    ]
    _ = worlds.secretly_either(
      birch.client,
      [alder.client],
      () => birch.by_admin().try_to_enter(2027, rival_list()),
      () => birch.by_admin().try_to_enter(2027, other_list),
    )
    expect decide(2027).status() == 204
  })
}

test "judges can't tell a ranking, a residence or a refused entry" {
  set_time_limit(5m)
  two_worlds.run(with_server, worlds => {
    (_, birch) = rivals()
    (silk, sand) = (Book("Silk"), Book("Sand"))
    other_list = [
      Book("Slate").living(abroad),
      sand.living([Period { country: "IE", from: "2026-02-02" }]),
      silk,
      Book("Sleet"),
    ]
    _ = worlds.secretly_either(
      birch.client,
      [add_account("Jo", "judge")],
      () => birch.by_admin().try_to_enter(2027, [silk, sand]),
      () => birch.by_admin().try_to_enter(2027, other_list),
    )
    expect decide(2027).status() == 204
  })
}
