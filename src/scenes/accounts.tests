// Publishers, accounts, and tokens that end.
import tasks
import server/scenarios { TestClient, anonymous, set_peer, wait }
import ../main { with_server }
import ./helpers/calls { add_account, add_publisher, admin, shortlist, with_token }
import ./helpers/lists { Book, duet }
import ./helpers/setups { closed_year, two_publishers }

with main

test "an administrator registers each publisher once" {
  with_server(() => {
    expect anonymous().post("/publishers", `{"name":"Alder"}`).status() == 401
    expect admin().post("/publishers", `{"name":"Alder"}`).status() == 201
    expect admin().post("/publishers", `{"name":"Alder"}`).text_at("code") == "name_taken"
    expect admin().post("/publishers", `{"name":" "}`).status() == 400
    expect admin().post("/publishers", `{"name":"a\u0000"}`).status() == 400
  })
}

test "an account says who its holder is" {
  with_server(() => {
    alder = add_publisher("Alder")
    expect alder.client.get("/me").body == `{"role":"publisher","publisher_id":1}`
    expect alder.client.get("/publishers").json_at("items") == `[{"id":1,"name":"Alder"}]`
    expect add_account("Jo", "judge").get("/me").body == `{"role":"judge"}`
    expect admin().get("/me").body == `{"role":"admin"}`
    expect add_account("Al", "admin").get("/accounts").int_at("items.size") == 3

    expect admin().post("/accounts", `{"name":"x","role":"publisher"}`).status() == 400
    expect admin().post("/accounts", `{"name":"x","role":"judge","publisher_id":1}`).status() == 400
    unknown = admin().post("/accounts", `{"name":"x","role":"publisher","publisher_id":9}`)
    expect unknown.text_at("code") == "unknown_publisher"
  })
}

test "only administrators hand out tokens, and a token ends when it's replaced or removed" {
  with_server(() => {
    (alder, judge) = (add_publisher("Alder").client, add_account("Jo", "judge"))
    expect alder.post("/accounts/2/token", "").status() == 403
    expect judge.post("/accounts/1/token", "").status() == 403
    expect admin().post("/accounts/1/token", "").status() == 201
    expect alder.get("/me").status() == 401
    expect admin().delete("/accounts/2").status() == 204
    expect judge.get("/me").status() == 401
  })
}

test "an account that isn't there can't be removed, or given a token" {
  with_server(() => {
    expect admin().delete("/accounts/9").status() == 404
    expect admin().post("/accounts/9/token", "").status() == 404
  })
}

// ## Tokens that end during a request

type Ending = removal | new_token

fn Ending.end_token(self, account_id: Int) {
  match self {
    :removal => expect admin().delete("/accounts/{account_id}").status() == 204
    :new_token => expect admin().post("/accounts/{account_id}/token", "").status() == 201
  }
}

// Ends the client's token while the body of its call is arriving, and returns that call's status.
fn Ending.interrupt(
  self,
  account_id: Int,
  client: TestClient,
  method: Str,
  path: Str,
  body: Str,
) -> Int {
  tasks.map_index(2, at => {
    if at == 0 {
      return client.with_slow_body(1s).call(method, path, body).status()
    }

    wait(300ms)
    @end_token(account_id)
    0
  })[0]
}

test "a removed administrator gets no token, and a replaced token saves no list" {
  with_server(() => {
    (alder, _) = two_publishers([2027])
    (leaver, other) = (add_account("Al", "admin"), add_account("Bo", "admin"))
    expect Ending.removal.interrupt(3, leaver, "POST", "/accounts/4/token", `{}`) == 401
    expect other.get("/me").status() == 200

    (path, books) = (alder.path(2027, "entries"), [Book("Salt")])
    alder.enter(2027, books)
    expect Ending.new_token.interrupt(1, alder.client, "PUT", path, alder.ranking(2027, [])) == 401
    expect admin().get(path).body == alder.ranking(2027, books)
  })
}

// This finds each route by itself, including any that's added later.
test "every write gets 401 if its token ends while it's arriving" {
  with_server(() => {
    (_, ending) = (two_publishers([]), each(Ending.all))
    writes = scenarios.served_routes().filter(((method, _)) => method != "GET")
    expect not writes.is_empty()
    for at, (method, pattern) in writes {
      (client, path) = (add_account("Al {at}", "admin"), scenarios.fill_in_path(pattern, ["1"])[0])
      expect ending.interrupt(3 + at, client, method, path, `{}`) == 401
    }
  })
}

test "a write that's already running saves nothing after its token's end is answered" {
  set_time_limit(5m)
  with_server(() => {
    _ = two_publishers([2020])
    (leaver, ending) = (add_account("Al", "admin"), each(Ending.all))
    head_start = each(0s, 200ms, 500ms, 1s)
    set_peer("sql", :slow(100ms))
    statuses = tasks.map_index(2, at => {
      if at == 0 { return leaver.post("/years/2020/decision", "").status() }
      wait(head_start)
      ending.end_token(3)
      admin().get("/years/2020/eligible").status()
    })

    expect statuses == [204, 200] or statuses == [401, 409]
    expect admin().get("/years/2020/eligible").status() == statuses[1]
  })
}

test "a stream of overlapping writes doesn't keep its token from being ended" {
  set_time_limit(5m)
  with_server(() => {
    // Each decision of 2027 is refused at its very end, so it can be sent again and again.
    closed_year().by_admin().enter(2027, [duet()])
    for author in duet().authors { _ = shortlist(2026, 1, "Duet", author) }

    (leaver, ending) = (add_account("Al", "admin"), each(Ending.all))
    set_peer("sql", :slow(100ms))
    _ = tasks.map_index(6, at => {
      wait(700ms * at)
      if at == 5 { return ending.end_token(2) }
      statuses = List.filled_by(8, _ => leaver.post("/years/2027/decision", "").status())
      expect statuses.last() == 401
    })
  })
}

test "of two administrators who remove each other at once, one is left" {
  set_time_limit(5m)
  with_server(() => {
    clients = [add_account("Al", "admin"), add_account("Bo", "admin")]
    statuses = tasks.map_index(2, at => clients[at].delete("/accounts/{2 - at}").status())
    expect statuses.sorted() == [204, 401] and admin().get("/accounts").int_at("items.size") == 1
  })
}

test "an account may replace its own token, and keeps its idempotency keys" {
  with_server(() => {
    first = add_account("Al", "admin")
    body = `{"name":"Alder"}`
    expect first.with_header("idempotency-key", "once").post("/publishers", body).status() == 201
    second = with_token("Al", first.post("/accounts/1/token", "").text_at("token"))
    expect second.with_header("idempotency-key", "once").post("/publishers", body).int_at("id") == 1
  })
}
