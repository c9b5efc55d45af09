// Starts the real server for a test, beside a database of its own, on a simulated network and
// clock. The clock starts on Monday 2027-03-01, just after 17:00 in Singapore.
//
// Each subject's tests are in the .tests file of that name. They share the requests in api.tests,
// and the records in ships.tests.
import keys { FakeKeys }
import sql
import server/db { Schema }
import server/test_db

pub const admin_token: Str = "the admin's token for tests"

// The test database accepts any client, so its password is empty.
pub fn test_keys() -> FakeKeys {
  FakeKeys.with_keys([("DATABASE_URL", "".bytes), ("ADMIN_TOKEN", admin_token.bytes)])
}

pub fn with_server(scene: fn()) { test_db.run(main, database.Migrations.steps, scene) }

// The databases that older builds left, by how many of the migrations each had run. One build often
// brought several changes, so a database may have a name for each.
pub table OlderDatabase    | migrations_run: Size {
  before_admin_token_rule  | 9
  before_complete_years    | 10
  before_name_rules        | 10
  before_deliveries        | 15
  before_maximums          | 18
  before_token_issuers     | 19
  before_white_space_rules | 19
}

// Starts the server on an older database that has these rows, so that it has to upgrade it.
pub fn with_upgraded_server(from: OlderDatabase, rows: Sql, scene: fn()) {
  test_db.run(main, database.Migrations.steps[..from.migrations_run], inserts: [rows], scene)
}
