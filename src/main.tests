// These tests run the real server beside an empty database, on a simulated network and clock. The
// clock starts on Monday 2027-03-01, just after 17:00 in Singapore.
import json
import keys { FakeKeys }
import tasks
import server/db { Schema }
import server/scenarios { Reply, TestClient, anonymous, as_user }
import server/test_db

with scenarios

const admin_token: Str = "the admin's token for tests"

// The test database accepts any client, so its password is empty.
with Keys, KeyChecks =
  FakeKeys.with_keys([("DATABASE_URL", "".bytes), ("ADMIN_TOKEN", admin_token.bytes)])

fn with_server(scene: fn()) { test_db.run(main, database.Migrations.steps, scene) }

// ## Accounts

fn with_token(name: Str, token: Str) -> TestClient {
  as_user(name).with_header("authorization", "Bearer {token}")
}

fn admin() -> TestClient { with_token("admin", admin_token) }

fn add_member(name: Str) -> TestClient {
  body = json.object().text("name", name).text("role", "member").finish()
  id = admin().post("/accounts", body).int_at("id")
  with_token(name, admin().post("/accounts/{id}/token", "").text_at("token"))
}

test "only staff hand out tokens, and a new token ends the last one" {
  with_server(() => {
    ann = add_member("ann")
    expect ann.get("/parties").status() == 200 and anonymous().get("/parties").status() == 401
    expect ann.post("/accounts/2/token", "").status() == 403
    expect admin().post("/accounts/2/token", "").status() == 201
    expect ann.get("/parties").status() == 401
  })
}

// ## Parties

fn party(name: Str, forwarding_days: Int) -> Text {
  json.object().put("name", name).put("forwarding_days", forwarding_days).finish()
}

fn expect_refusal(reply: Reply, field: Str) {
  expect reply.status() == 400 and reply.text_at("field") == field
}

test "the team shares its parties, and can correct or remove one" {
  with_server(() => {
    (ann, bo) = (add_member("ann"), add_member("bo"))
    id = ann.post("/parties", party("Straits", 3)).int_at("id")
    expect bo.put("/parties/{id}", party("Straits Bulk", 4)).status() == 200
    expect ann.get("/parties").json_at("items")
      == `[{"id":1,"name":"Straits Bulk","forwarding_days":4}]`
    expect bo.delete("/parties/{id}").status() == 204
    expect bo.put("/parties/{id}", party("Straits", 4)).status() == 404
  })
}

test "a party needs a name of its own, and a forwarding time in range" {
  with_server(() => {
    for name in ["Straits", "Merlion"] { _ = admin().post("/parties", party(name, 3)) }
    expect admin().post("/parties", party("Straits", 1)).status() == 409
    expect admin().put("/parties/2", party("Straits", 1)).status() == 409
    expect_refusal(admin().post("/parties", party("", 1)), "name")
    for days in [-1, 91] {
      expect_refusal(admin().post("/parties", party("Keppel", days)), "forwarding_days")
    }
  })
}

// ## Holidays

fn set_holidays(year: Int, days: [Text]) -> Reply {
  admin().put("/holidays/{year}", json.object().put("days", days).finish())
}

test "a year's holidays are replaced together, and other years are left alone" {
  with_server(() => {
    _ = set_holidays(2028, ["2028-01-01"])
    _ = set_holidays(2027, ["2027-01-01"])
    expect set_holidays(2027, ["2027-12-31", "2027-03-26", "2027-12-31"]).status() == 200
    expect_refusal(set_holidays(2027, ["2028-01-01"]), "days")
    expect admin().get("/holidays/2027").json_at("days") == `["2027-03-26","2027-12-31"]`
    expect set_holidays(2027, []).status() == 200
    expect admin().get("/holidays/2027").json_at("days") == "[]"
    expect admin().get("/holidays/2028").json_at("days") == `["2028-01-01"]`
  })
}

test "two lists of holidays that are saved at once aren't mixed" {
  with_server(() => {
    statuses = tasks.map_index(2, i => set_holidays(2027, ["2027-01-0{i + 1}"]).status())
    expect statuses == [200, 200]
    expect admin().get("/holidays/2027").int_at("days.size") == 1
  })
}
