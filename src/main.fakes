// Starts the real server for the tests in scenes/, which say `with main`. It runs beside an empty
// database, on a simulated network and clock, which starts on 2027-03-01.
import keys { FakeKeys }
import sql
import server/db { Schema }
import server/scenarios
import server/test_db

pub const admin_token: Str = "the admin's token for tests"

with scenarios

// The test database accepts any client, so its password is empty.
with Keys, KeyChecks =
  FakeKeys.with_keys([("DATABASE_URL", "".bytes), ("ADMIN_TOKEN", admin_token.bytes)])

pub fn with_server(scene: fn()) { test_db.run(main, database.Migrations.steps, scene) }

// Builds whose databases are still upgraded. Each ran the migrations before the first that begins
// with its `next_step`.
pub table OlderBuild | next_step: Str {
  first              | "alter table shortlisting drop mark"
  before_findings    | "create function check_entry_refused"
  before_same_as     | "alter table report add admin_report"
  before_signs       | "alter table year_to_respell drop constraint"
}

// Starts today's server on that build's tables, in which `saved` has put what that build would.
pub fn with_upgrade_from(build: OlderBuild, saved: [Sql], scene: fn()) {
  steps = database.Migrations.steps
  next = steps.find_where(step => step.statement().with_placeholders().starts_with(build.next_step))
  test_db.run(main, steps[..next else panic("it's a step")], inserts: saved, scene)
}
