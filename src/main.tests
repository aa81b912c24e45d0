// These tests run the real server beside an empty database, on a simulated network and clock,
// which starts on 2027-03-01.
import keys { FakeKeys }
import server/db { Schema }
import server/scenarios { Reply, TestClient, anonymous, as_user }
import server/test_db

with scenarios

const admin_token: Str = "the admin's token for tests"

// The test database accepts any client, so its password is empty.
with Keys, KeyChecks =
  FakeKeys.with_keys([("DATABASE_URL", "".bytes), ("ADMIN_TOKEN", admin_token.bytes)])

fn with_server(scene: fn()) { test_db.run(main, database.Migrations.steps, scene) }

fn with_token(name: Str, token: Str) -> TestClient {
  as_user(name).with_header("authorization", "Bearer {token}")
}

fn admin() -> TestClient { with_token("admin", admin_token) }

// ## Publishers and accounts

test "an administrator registers each publisher once" {
  with_server(() => {
    expect anonymous().post("/publishers", `{"name":"Alder"}`).status() == 401
    expect admin().post("/publishers", `{"name":"Alder"}`).status() == 201
    expect admin().post("/publishers", `{"name":"Alder"}`).text_at("code") == "name_taken"
    expect admin().post("/publishers", `{"name":" "}`).status() == 400
    expect admin().post("/publishers", `{"name":"a\u0000"}`).status() == 400
  })
}
