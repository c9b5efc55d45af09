// Rules for all routes of one kind. Those about who may call a route are in access.tests.
import keys { KeyChecks }
import server/scenarios { kill, start }
import server/test_db
import ./accounts { expect_already_done }
import ./api {
  admin, breakdown_claim, deliver, expect_conflict, file_claim, listed_ids, open_account, party,
}
import ./main { test_keys }
import ./ships {
  engine_claim, jasmine, merlion, straits, with_example, with_filing, with_jasmine, with_lotus,
}

with scenarios, Keys, KeyChecks = test_keys()

// ## Repeating a POST

fn stored_rows() -> List<List<Text?>> {
  test_db.rows("""
    select account::text from account union all select party::text from party
    union all select chain::text from chain union all select contract::text from contract
    union all select claim::text from claim order by 1
    """)
}

// This finds each route by itself.
test "repeating any POST that succeeded under the same key changes nothing, even after a restart" {
  with_jasmine(() => {
    _ = open_account("A", :staff)
    bodies = Map<Text, Text>.of_pairs([
      ("/accounts", `{"name": "B", "role": "member"}`),
      ("/parties", party("Keppel", 1)),
      ("/chains", jasmine),
      ("/claims", engine_claim),
    ])
    for (method, pattern) in scenarios.served_routes() {
      if method != "POST" { continue }
      client = admin().with_header("idempotency-key", pattern)
      (path, body) = (pattern.replace(":id", "2"), bodies.get(pattern) else "")
      before = stored_rows()
      first = client.post(path, body)
      after = stored_rows()
      expect first.status() == 201 and after != before

      kill()
      start([])
      again = client.post(path, body)
      expect stored_rows() == after
      if first.contains("\"token\"") {
        expect_already_done(again)
      } else {
        expect again.body == first.body
      }
    }
  })
}

test "a refusal doesn't use up a key, and a key that's been used can't add anything else" {
  with_example(() => {
    client = admin().with_header("idempotency-key", "k1")
    expect_conflict(client.post("/parties", party("Straits", 1)), "name_taken")
    added = client.post("/parties", party("Kallang", 1))
    expect added.status() == 201 and added.int_at("id") == 4
    expect_conflict(client.post("/parties", party("Keppel", 1)), "key_reused")
    expect admin().get("/parties").int_at("items.size") == 4
  })
}

test "repeating a POST doesn't bring back a claim that's been deleted" {
  with_filing(() => {
    client = admin().with_header("idempotency-key", "k2")
    own = breakdown_claim(1, straits, "main_engine", 8_000, "2026-12-01")
    expect client.post("/claims", own).int_at("id") == 2
    expect admin().delete("/claims/2").status() == 204
    expect_conflict(client.post("/claims", own), "already_done")
    expect listed_ids("/claims") == [1]
  })
}

// ## Deleting

fn all_records() -> List<Text> {
  ["/parties", "/chains", "/chains/2", "/claims"].map(path => admin().get(path).body)
}

// A new route that deletes has to be added here.
test "however far a claim has gone, each deletion is done, or is refused and changes nothing" {
  with_lotus(() => {
    // Claim 2 has been removed at -1, and otherwise has this many handovers.
    handovers = each(-1..=3)
    if handovers == -1 { expect admin().delete("/claims/2").status() == 204 }
    if handovers >= 1 { expect file_claim(2, "2027-01-04").status() == 200 }
    if handovers >= 2 { expect deliver(2, merlion, "2027-01-05").status() == 200 }
    if handovers >= 3 { expect deliver(2, straits, "2027-01-06").status() == 200 }

    deliveries = "/claims/:id/deliveries/:party_id"
    targets = [
      ("/accounts/:id", "/accounts/1", 409),
      ("/parties/:id", "/parties/1", 409),
      ("/parties/:id", "/parties/3", 409),
      ("/parties/:id", "/parties/4", 409),
      ("/chains/:id", "/chains/2", if handovers == -1 { 204 } else { 409 }),
      ("/chains/:id", "/chains/9", 404),
      ("/claims/:id", "/claims/2", if handovers == -1 { 404 } else { 204 }),
      (deliveries, "/claims/2/deliveries/3", [404, 404, 404, 204, 409][handovers + 1]),
      (deliveries, "/claims/2/deliveries/2", if handovers == 3 { 204 } else { 404 }),
    ]
    for (method, pattern) in scenarios.served_routes() {
      expect method != "DELETE" or targets.any(target => target.0 == pattern)
    }

    (_, path, status) = targets[each(0..targets.size)]
    before = all_records()
    reply = admin().delete(path)
    expect reply.status() == status and (all_records() == before) == (status != 204)
    if path == "/chains/2" and status == 409 { expect_conflict(reply, "has_claims") }
  })
}

// ## Pages

test "each list has a largest page" {
  with_filing(() => {
    largest = [
      ("/claims", 50),
      ("/due", 50),
      ("/parties", 100),
      ("/chains", 100),
      ("/accounts", 100),
    ]
    for (path, limit) in largest {
      expect admin().get("{path}?limit={limit}").status() == 200
      expect admin().get("{path}?limit={limit + 1}").status() == 400
    }
  })
}
