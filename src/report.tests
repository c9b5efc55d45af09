import keys { KeyChecks }
import server/scenarios { day, kill, start, wait }
import ./api {
  admin, correct_chain, expect_refusal, in_any_order, party, plain_chain, set_holidays, shares,
}
import ./main { test_keys }
import ./ships { engine_claim, with_filing, with_jasmine_claim }

with scenarios, Keys, KeyChecks = test_keys()

test "a claim that's filed on its safe date reaches the owner, and a day later it doesn't" {
  with_jasmine_claim(() => {
    expect admin().get("/claims/1").text_at("safe_date") == "2027-03-24"
    in_time = admin().get("/claims/1?if_filed_on=2027-03-24")
    expect shares(in_time) == [
      "Shipper 0.00 null",
      "Middle 1000.25 deductible",
      "Head 0.00 null",
      "Owner 11000.25 owner",
    ]
    expect in_time.json_at("contracts.1")
      == `{"from":{"id":3,"name":"Middle"},"to":{"id":2,"name":"Head"},"deadline":"2027-04-15",`
        + `"file_by":"2027-04-12","arrives_on":"2027-03-29","delivered_on":null,`
        + `"outcome":"accepted","claimed":12000.50,"paid":11000.25}`
    expect in_time.text_at("contracts.2.to.name") == "Owner"
    expect shares(admin().get("/claims/1?if_filed_on=2027-03-25"))[2..]
      == ["Head 11000.25 too_late", "Owner 0.00 null"]
    for date in ["2027-02-28", "2100-01-01"] {
      expect_refusal(admin().get("/claims/1?if_filed_on={date}"), "if_filed_on")
    }
  })
}

test "a query's name that's misspelled is ignored" {
  with_filing(() => {
    misspelled = admin().get("/claims/1?if_filed=2026-12-24")
    expect misspelled.status() == 200 and misspelled.body == admin().get("/claims/1").body
  })
}

test "a report says who is left holding a claim that's stopped, and why" {
  with_jasmine_claim(() => {
    expect shares(admin().patch("/claims/1", `{"amount": 6000.24}`))[2]
      == "Head 4999.99 below_minimum"
    expect shares(admin().patch("/claims/1", `{"cause": "crane"}`))[2] == "Head 4999.99 excluded"
    fuel = admin().patch("/claims/1", `{"kind": "fuel"}`)
    expect shares(fuel)
      == ["Shipper 0.00 null", "Middle 6000.24 excluded", "Head 0.00 null", "Owner 0.00 null"]
    expect fuel.text_at("contracts.2.outcome") == "not_reached"
    expect fuel.json_at("contracts.2.arrives_on") == "null"
  })
}

test "a claim from the middle of a chain only goes up" {
  with_jasmine_claim(() => {
    reply = admin().patch("/claims/1", `{"claimant_id": 2}`)
    expect reply.text_at("safe_date") == "2027-03-31"
    expect shares(reply) == ["Head 0.00 null", "Owner 12000.50 owner"]
  })
}

test "each claim in a list follows its own chain, though they share parties" {
  with_jasmine_claim(() => {
    expect admin().post("/chains", plain_chain("Tulip", [2, 3, 4, 1])).int_at("id") == 2
    _ = admin().post("/claims", engine_claim.replace(`"chain_id": 1`, `"chain_id": 2`))
    expect shares(admin().get("/claims/2"))
      == ["Shipper 0.00 null", "Middle 0.00 null", "Head 12000.50 owner"]
    listed = admin().get("/claims")
    expect listed.text_at("items.0.safe_date") == "2027-03-24"
    expect listed.text_at("items.1.safe_date") == "2027-03-26"
    for at in 0..2 {
      expect listed.json_at("items.{at}") == admin().get("/claims/{at + 1}").body
    }
  })
}

test "the safe date follows a new holiday or a slower party" {
  with_jasmine_claim(() => {
    expect admin().get("/claims/1").json_at("years_without_holidays") == "[2027]"
    _ = set_holidays(2027, ["2027-03-26"], is_complete: true)
    expect admin().get("/claims/1").json_at("years_without_holidays") == "[]"
    expect admin().get("/claims").text_at("items.0.safe_date") == "2027-03-23"
    _ = admin().put("/parties/2", party("Head", 18))
    expect admin().get("/claims/1").text_at("safe_date") == "2027-03-01"
    _ = admin().put("/parties/2", party("Head", 19))
    hopeless = admin().get("/claims/1")
    expect hopeless.json_at("safe_date") == "null"
    expect hopeless.json_at("contracts.2.file_by") == "null"
    expect hopeless.text_at("contracts.1.file_by") == "2027-04-12"
  })
}

test "a report warns of a year that only a late arrival falls in" {
  with_jasmine_claim(() => {
    _ = set_holidays(2026, ["2026-12-25"], is_complete: true)
    _ = correct_chain(1, [1, 3, 4])
    late = admin().patch("/claims/1", `{"incident_on": "2026-12-01", "filed_on": "2026-12-29"}`)
    expect late.text_at("contracts.1.deadline") == "2026-12-31"
    expect late.text_at("contracts.1.arrives_on") == "2027-01-01"
    expect late.json_at("years_without_holidays") == "[2027]"
  })
}

test "only a claim that hasn't been filed runs out of time, at midnight in Singapore" {
  with_jasmine_claim(() => {
    _ = admin().post("/claims", engine_claim)
    _ = admin().patch("/claims/2", `{"filed_on": "2027-03-01"}`)
    kill()
    wait(day * 23 + 6h)  // It's now 23:00 on the safe date.
    start([])
    expect admin().get("/claims/1").text_at("contracts.2.outcome") == "accepted"
    wait(1h)
    later = admin().get("/claims")
    expect later.text_at("items.0.assessed_as_filed_on") == "2027-03-25"
    expect later.text_at("items.0.contracts.2.outcome") == "too_late"
    expect later.text_at("items.1.contracts.2.outcome") == "accepted"
  })
}

test "a report that's read during a correction follows one whole version of the chain" {
  with_jasmine_claim(() => {
    before = admin().get("/claims/1").body
    replies = in_any_order(3, i => {
      if i == 0 {
        admin().put("/chains/1", plain_chain("Jasmine", [3, 1, 4]))
      } else {
        admin().get("/claims/1")
      }
    })

    after = admin().get("/claims/1").body
    expect replies.all(reply => reply.status() == 200) and after != before
    expect replies[1..].all(reply => reply.body == before or reply.body == after)
  })
}
