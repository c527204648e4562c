// Runs the real server beside an empty database, on a simulated network and clock. A file of tests
// gets these providers by `with main`.
import keys { FakeKeys }
import sql
import server/db { Schema }
import server/scenarios
import server/test_db

pub const admin_token: Str = "the admin's token for tests"

with scenarios

// The test database accepts any client, so its password is empty.
with Keys, KeyChecks =
  FakeKeys.with_keys([("DATABASE_URL", "".bytes), ("ADMIN_TOKEN", admin_token.bytes)])

pub fn with_server(scene: fn()) { test_db.run(main, database.Migrations.steps, scene) }

// The same, on a database that an older build left with these rows, after that many migrations.
pub fn with_upgraded_server(steps_run: Size, rows: [Sql], scene: fn()) {
  test_db.run(main, database.Migrations.steps[..steps_run], inserts: rows, scene)
}
