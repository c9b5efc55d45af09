import keys { KeyChecks }
import server/scenarios { wait }
import ./api {
  admin, correct_chain, deliver, expect_conflict, expect_refusal, in_any_order, listed_ids,
  plain_chain,
}
import ./main { test_keys }
import ./ships { engine_claim, jasmine, orchid, straits, with_example, with_filing, with_jasmine }

with scenarios, Keys, KeyChecks = test_keys()

test "a chain reads back as it was recorded" {
  with_jasmine(() => {
    chain = admin().get("/chains/1")
    expect chain.text_at("owner.name") == "Owner" and chain.int_at("contracts.size") == 3
    expect chain.json_at("contracts.1")
      == `{"charterer":{"id":3,"name":"Middle","forwarding_days":3},`
        + `"terms":{"deadline_days":{"breakdown":45,"fuel":7},"minimum":1000.25,`
        + `"minimum_is_deductible":true,"maximum":null,`
        + `"excluded_kinds":["fuel"],"excluded_causes":[]}}`
    _ = admin().post("/chains", plain_chain("Tulip", [4, 1]))
    expect admin().get("/chains").int_at("items.size") == 2
    expect admin().get("/chains?ship=Tulip").json_at("items")
      == `[{"id":2,"ship":"Tulip","owner_id":4}]`
  })
}

test "a chain is only found by its ship's exact name" {
  with_example(() => {
    for ship in ["ORCHID", "Orchid ", "Orchid"] {
      expect admin().post("/chains", orchid.replace("Orchid", ship)).status() == 201
    }

    expect listed_ids("/chains", "ship=Orchid") == [1, 4]
    expect listed_ids("/chains", "ship=orchid") == []
  })
}

test "a ship's name has up to 200 characters, counting any spaces" {
  with_example(() => {
    longest = "船".repeat(200)
    expect admin().post("/chains", orchid.replace("Orchid", longest)).text_at("ship") == longest
    for ship in ["{longest}s", "{longest} "] {
      expect_refusal(admin().post("/chains", orchid.replace("Orchid", ship)), "ship")
    }
  })
}

test "a chain needs a contract, and parties that exist and are only in it once" {
  with_jasmine(() => {
    expect_refusal(admin().post("/chains", plain_chain("Tulip", [1])), "contracts")
    expect_refusal(admin().post("/chains", plain_chain("Tulip", [9, 2])), "owner_id")
    for second in [9, 1, 2] {
      refused = admin().put("/chains/1", plain_chain("Tulip", [1, 2, second]))
      expect_refusal(refused, "contracts[1].charterer_id")
    }

    for minimum in ["-1", "0.001"] {
      refused = admin().put("/chains/1", jasmine.replace("5000", minimum))
      expect_refusal(refused, "contracts[0].terms.minimum")
    }

    expect admin().get("/chains/1").text_at("ship") == "Jasmine"
  })
}

test "a correction may swap the owner with a charterer" {
  with_jasmine(() => {
    expect correct_chain(1, [2, 1, 3]).status() == 200
    expect admin().get("/chains/1").int_at("owner.id") == 2
  })
}

test "two versions of a chain that are saved at once aren't mixed" {
  with_jasmine(() => {
    versions = [plain_chain("Jasmine", [1, 2]), plain_chain("Jasmine", [4, 3, 2, 1])]
    replies = in_any_order(2, i => admin().put("/chains/1", versions[i]))
    expect replies.all(reply => reply.status() == 200)
    saved = admin().get("/chains/1")
    expect replies.any(reply => reply.body == saved.body)
    expect saved.int_at("contracts.size") == if saved.int_at("owner.id") == 1 { 1 } else { 3 }
  })
}

// ## Deleting a chain

test "a chain that has a claim isn't deleted, even once that's been delivered" {
  with_filing(() => {
    delivered = deliver(1, straits, "2026-12-30").body
    refused = admin().delete("/chains/1")
    expect_conflict(refused, "has_claims")
    expect refused.text_at("error").contains("has claims")
    expect admin().get("/claims/1").body == delivered

    expect admin().delete("/claims/1").status() == 204
    expect admin().delete("/chains/1").status() == 204
  })
}

test "if a claim is added just as its chain is deleted, only one of those happens" {
  with_jasmine(() => {
    head_start = each(0ms, 1ms, 5ms)  // Adding a claim takes more steps, so it seldom wins without.
    replies = in_any_order(2, i => {
      if i == 0 { return admin().post("/claims", engine_claim) }
      wait(head_start)
      admin().delete("/chains/1")
    })

    if replies[0].status() == 201 {
      expect_conflict(replies[1], "has_claims")
      expect admin().get("/claims/1").body == replies[0].body
    } else {
      expect_refusal(replies[0], "chain_id")
      expect replies[1].status() == 204 and admin().get("/claims").int_at("items.size") == 0
    }
  })
}
