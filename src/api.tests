// How the tests call the server and read its replies, for every subject.
import json
import sql
import tasks
import server/db
import server/scenarios { Reply, TestClient, as_user }
import server/test_db
import ./access { Role }
import ./main { admin_token }

// ## Callers

pub fn with_token(name: Str, token: Str) -> TestClient {
  as_user(name).with_header("authorization", "Bearer {token}")
}

pub fn admin() -> TestClient { with_token("admin", admin_token) }

// Returns the id of a new account, which has no token yet.
pub fn open_account(name: Str, role: Role) -> Int {
  added = admin().post("/accounts", json.object().put("name", name).put("role", role.name).finish())
  expect added.status() == 201
  added.int_at("id")
}

// A client that has the token in this reply.
pub fn holder_of(reply: Reply, name: Str = "holder") -> TestClient {
  with_token(name, reply.text_at("token"))
}

pub fn issue(by: TestClient, id: Int, name: Str = "holder") -> TestClient {
  holder_of(by.post("/accounts/{id}/token", ""), name)
}

pub fn sign_up(name: Str, role: Role = :member) -> TestClient {
  issue(admin(), open_account(name, role), name)
}

// Makes these calls at once. The test is run again for other orders of their steps.
pub fn in_any_order(count: Size, call: concurrent fn(Int) -> Reply) -> List<Reply> {
  simulate(only: [], () => tasks.map_index(count, i => call(i)))
}

// ## Requests

pub fn party(name: Str, forwarding_days: Int) -> Text {
  json.object().put("name", name).put("forwarding_days", forwarding_days).finish()
}

pub fn set_holidays(
  year: Int,
  days: [Text],
  removing: [Text] = [],
  is_complete: Bool? = none,
) -> Reply {
  var body = json.object().put("days", days)
  if not removing.is_empty() { body = body.put("removing", removing) }
  if is_complete is some(said) { body = body.put("is_complete", said) }
  admin().put("/holidays/{year}", body.finish())
}

// A chain of these parties, from the owner down, whose contracts ask only for a claim in 30 days.
pub fn plain_chain(ship: Str, party_ids: [Int]) -> Text {
  plain_terms = `"terms": {"deadline_days": {"breakdown": 30, "fuel": 30}}`
  contracts = party_ids[1..].map(id => "\{\"charterer_id\": {id}, {plain_terms}}").join(", ")
  "\{\"ship\": \"{ship}\", \"owner_id\": {party_ids[0]}, \"contracts\": [{contracts}]}"
}

// Gives the chain these parties, on plain terms. Its ship keeps its name.
pub fn correct_chain(id: Int, party_ids: [Int]) -> Reply {
  admin().put("/chains/{id}", plain_chain(admin().get("/chains/{id}").text_at("ship"), party_ids))
}

// The body of a claim for a breakdown, which hasn't been filed.
pub fn breakdown_claim(
  chain_id: Int,
  claimant_id: Int,
  cause: Str,
  amount: Int,
  incident_on: Str,
) -> Text {
  json.object()
    .put("chain_id", chain_id)
    .put("claimant_id", claimant_id)
    .put("kind", "breakdown")
    .put("cause", cause)
    .put("amount", amount)
    .put("incident_on", incident_on)
    .finish()
}

pub fn file_claim(id: Int, date: Str) -> Reply {
  admin().patch("/claims/{id}", json.object().put("filed_on", date).finish())
}

pub fn deliver(id: Int, party_id: Int, date: Str) -> Reply {
  admin()
    .put("/claims/{id}/deliveries/{party_id}", json.object().put("delivered_on", date).finish())
}

pub fn undeliver(id: Int, party_id: Int) -> Reply {
  admin().delete("/claims/{id}/deliveries/{party_id}")
}

// ## Replies

pub fn expect_refusal(reply: Reply, field: Str) {
  expect reply.status() == 400 and reply.text_at("field") == field
}

pub fn expect_conflict(reply: Reply, code: Str) {
  expect reply.status() == 409 and reply.text_at("code") == code
}

// Follows a list through all of its pages.
pub fn pages_of(path: Str, query: Str) -> List<Reply> {
  var pages = List<Reply>(), after = ""
  loop {
    page = admin().get("{path}?after={after}&{query}")
    pages.push(page)
    after = json.parse(page.body).at("next").opt_text() else return pages
  }
}

pub fn listed_ids(path: Str, query: Str = "") -> List<Int> {
  pages_of(path, query)
    .flat_map(page => List.filled_by(page.int_at("items.size"), at => page.int_at("items.{at}.id")))
}

pub fn due_ids(query: Str = "") -> List<Int> { listed_ids("/due", query) }

// One field of each contract in a report.
pub fn column(reply: Reply, field: Str) -> List<Text> {
  List.filled_by(reply.int_at("contracts.size"), at => {
    reply.json_at("contracts.{at}.{field}").replace("\"", "")
  })
}

// Each party's amount and reason, from the claimant to the owner.
pub fn shares(reply: Reply) -> List<Text> {
  List.filled_by(reply.int_at("left_with.size"), at => {
    ["party.name", "amount", "reason"]
      .map(field => reply.json_at("left_with.{at}.{field}").replace("\"", ""))
      .join(" ")
  })
}

// The holder, the amount, `due_on`, the deadline and the status.
pub fn step_of(reply: Reply) -> Text {
  if reply.json_at("next_step") == "null" { return "null" }
  ["from.name", "amount", "due_on", "deadline", "status"]
    .map(field => reply.json_at("next_step.{field}").replace("\"", ""))
    .join(" ")
}

// ## The database

// Sends a statement straight to the database, as a later route or another program might.
pub fn is_saved(statement: sql.Statement) -> Bool {
  with db.Pool = db.new_pool(), db.Db = test_db.of_scene() {
    _ = db.execute(statement) catch _ { return false }
  }

  true
}
