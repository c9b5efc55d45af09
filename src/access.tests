import keys { KeyChecks }
import tasks
import server/access_test { Customer }
import server/scenarios { anonymous, wait }
import server/two_worlds
import ./api { admin, issue, party, plain_chain, sign_up, with_token }
import ./main { admin_token, test_keys, with_server }
import ./ships { engine_claim, with_jasmine, with_jasmine_claim }

with scenarios, Keys, KeyChecks = test_keys()

fn set_up_member(name: Str) -> Customer {
  member = sign_up(name)
  ids = [1, 2, 3].map(n => member.post("/parties", party("{name} {n}", 2)).int_at("id"))
  chain = plain_chain(name, ids[..2])
  chain_id = member.post("/chains", chain).int_at("id")
  _ = member.put("/chains/{chain_id}", chain)
  _ = member.post("/chains", chain)
  _ = member.put("/holidays/2027", `{"days": ["2027-03-26"]}`)
  _ = member.get("/holidays/2027")
  details = engine_claim
    .replace(`"chain_id": 1`, "\"chain_id\": {chain_id}")
    .replace(`"claimant_id": 4`, "\"claimant_id\": {ids[1]}")
  _ = member.patch("/claims/{member.post("/claims", details).int_at("id")}", `{"amount": 5}`)

  // Only a chain with a company in the middle has deliveries.
  middle_id = member.post("/parties", party("{name} 4", 2)).int_at("id")
  longer = plain_chain(name, [ids[0], middle_id, ids[1]])
  longer_id = member.post("/chains", longer).int_at("id")
  claim_id = member.post("/claims", details).int_at("id")
  _ = member.patch(
    "/claims/{claim_id}",
    "\{\"chain_id\": {longer_id}, \"filed_on\": \"2027-03-01\"}",
  )
  _ = member.put("/claims/{claim_id}/deliveries/{middle_id}", `{"delivered_on": "2027-03-01"}`)
  Customer { people: [member], staff: [admin()], staff_only: ["/accounts/*"] }
}

// This finds each route by itself. The team shares all of its data, so what's left to check is that
// a stranger gets none of it, and that a member can't act as staff.
test "each route keeps out those who may not use it" {
  set_time_limit(5m)
  access_test.run(with_server, set_up_member, [
    :shared("/parties/*"),
    :shared("/holidays/*"),
    :shared("/chains/*"),
    :shared("/claims/*"),
    :shared("/due"),
  ])
}

test "a stranger can't read or change anything" {
  with_jasmine_claim(() => {
    routes = [
      ("GET", "/parties /holidays/2027 /chains /chains/1 /chains/1/gaps /claims /claims/1 /due"),
      ("POST", "/parties /chains /claims"),
      ("PUT", "/parties/1 /holidays/2027 /chains/1 /claims/1/deliveries/3"),
      ("PATCH", "/claims/1"),
      ("DELETE", "/parties/1 /chains/1 /claims/1 /claims/1/deliveries/3"),
    ]
    for (method, paths) in routes {
      for path in paths.words() { expect anonymous().call(method, path, "").status() == 401 }
    }
  })
}

test "nobody without a current token can tell that there's a claim" {
  set_time_limit(5m)
  two_worlds.run(with_jasmine, worlds => {
    former = sign_up("ann")
    expect admin().post("/accounts/2/token", "").status() == 201
    outsiders = [anonymous(), former, with_token("guesser", "{admin_token}?")]
    _ = worlds.secretly(admin(), outsiders, () => admin().post("/claims", engine_claim))
    for outsider in outsiders {
      expect outsider.delete("/parties/4").status() == 401
      expect outsider.delete("/claims/1/deliveries/3").status() == 401
      expect outsider.put("/claims/1/deliveries/3", `{"delivered_on": "2027-03-01"}`).status()
        == 401
    }
  })
}

// ## Tokens that end during a request

// Account 2 begins a request, and its token is ended before the whole body has arrived.
fn status_if_ended_midway(method: Str, path: Str) -> Int {
  slow = issue(admin(), 2).with_slow_body(2s)
  statuses = tasks.map_index(2, i => {
    if i == 0 { return slow.call(method, path, `{    }`).status() }
    wait(1s)
    admin().post("/accounts/2/token", "").status()
  })

  expect statuses[1] == 201
  statuses[0]
}

test "staff whose token has ended can't get another with a request that they'd begun" {
  with_server(() => {
    _ = sign_up("ann", :staff)
    expect status_if_ended_midway("POST", "/accounts/2/token") == 401
  })
}

// This finds each route by itself.
test "no route serves a request whose token ended while it was being sent" {
  with_jasmine_claim(() => {
    _ = sign_up("ann", :staff)
    open_routes = scenarios.served_routes().filter(((method, pattern)) => {
      path = pattern.replace(":id", "1").replace(":party_id", "3").replace(":year", "2027")
      status_if_ended_midway(method, path) != 401
    })

    expect open_routes == [("GET", "/healthz")]
  })
}
