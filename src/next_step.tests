import keys { KeyChecks }
import server/scenarios { day, move_clock }
import ./api { admin, breakdown_claim, column, deliver, due_ids, file_claim, shares, step_of }
import ./main { test_keys }
import ./ships {
  add_lotus_claim, example_report, lotus, merlion, orchid, straits, with_delivery,
  with_example_in_january, with_filing, with_lotus,
}

with scenarios, Keys, KeyChecks = test_keys()

test "a claim's next step is its claimant's, and then that of each company that receives it" {
  with_lotus(() => {
    expect admin().get("/claims/1").json_at("next_step")
      == `{"from":{"id":3,"name":"Merlion"},"to":{"id":2,"name":"Straits"},"amount":42000.50,`
        + `"deadline":"2027-01-30","due_on":"2026-12-23","status":"late"}`
    expect step_of(file_claim(1, "2026-12-22")) == "Straits 42000.50 2026-12-29 2026-12-29 missed"
    expect step_of(example_report()) == "Straits 42000.50 2026-12-29 2026-12-29 missed"
    expect step_of(deliver(1, straits, "2026-12-30")) == "null"
    expect step_of(example_report()) == "null"

    unfiled = admin().get("/claims/2")
    expect step_of(unfiled) == "Kallang 12000.00 2027-01-11 2027-01-30 in_time"
    expect unfiled.text_at("next_step.to.name") == "Merlion"
    expect step_of(admin().get("/claims/2?if_filed_on=2027-02-01")) == step_of(unfiled)
    expect step_of(file_claim(2, "2027-01-04")) == "Merlion 12000.00 2027-01-13 2027-01-20 in_time"
    passed_on = deliver(2, merlion, "2027-01-09")
    expect step_of(passed_on) == "Straits 12000.00 2027-01-18 2027-01-18 in_time"
    expect passed_on.text_at("next_step.to.name") == "Pacific"
    expect step_of(deliver(2, straits, "2027-01-09")) == "null"
  })
}

test "the next step follows a correction to the chain" {
  with_delivery(() => {
    before = admin().get("/claims/2").body
    expect admin().put("/chains/2", lotus.replace("48", "38")).status() == 200
    expect step_of(admin().get("/claims/2")) == "Straits 12000.00 null 2027-01-08 missed"
    expect admin().put("/chains/2", lotus).status() == 200
    expect admin().get("/claims/2").body == before
  })
}

test "an owner that has a claim gets a next step if it's put under a new owner" {
  with_filing(() => {
    expect step_of(deliver(1, straits, "2026-12-29")) == "null"
    new_top = `"owner_id": 4, "contracts": [`
      + `{"charterer_id": 1, "terms": {"deadline_days": {"breakdown": 45, "fuel": 45}}},`
    longer = orchid.replace(`"owner_id": 1, "contracts": [`, new_top)
    expect admin().put("/chains/1", longer).status() == 200

    shown = admin().get("/claims/1")
    expect step_of(shown) == "Pacific 37000.50 2027-01-15 2027-01-15 in_time"
    expect shown.text_at("next_step.to.name") == "Kallang"
    expect shown.text_at("safe_date") == "2026-12-23" and due_ids("party_id=1") == [1]
  })
}

test "a deadline counts even at a contract that would exclude the claim" {
  with_example_in_january(() => {
    tight = orchid.replace(`"breakdown": 28`, `"breakdown": 2`)
    expect admin().post("/chains", tight).int_at("id") == 2
    shown = admin().post("/claims", breakdown_claim(2, merlion, "crane", 8_000, "2027-01-08"))
    expect shown.json_at("safe_date") == "null"
    expect step_of(shown) == "Merlion 8000.00 null 2027-03-09 late"
    expect shares(shown)[1] == "Straits 8000.00 excluded" and due_ids() == [2, 1]
  })
}

test "a claim has a next step until it comes to the contract that excludes it" {
  with_lotus(() => {
    filed = file_claim(add_lotus_claim("crane", 8_000, "2026-12-01"), "2027-01-04")
    expect step_of(filed) == "Merlion 8000.00 2027-01-13 2027-01-20 in_time"
    held = deliver(3, merlion, "2027-01-05")
    expect step_of(held) == "null" and shares(held)[2] == "Straits 8000.00 excluded"
    expect shares(deliver(3, straits, "2027-01-06")) == shares(held)
  })
}

test "a holder that's quicker than its recorded time can save a claim that was shown as too late" {
  with_lotus(() => {
    filed = file_claim(add_lotus_claim("main_engine", 9_000, "2026-11-22"), "2027-01-08")
    expect column(filed, "outcome") == ["accepted", "too_late", "not_reached"]
    expect shares(filed)[1] == "Merlion 9000.00 too_late"
    expect step_of(filed) == "Merlion 9000.00 null 2027-01-11 late"
    expect step_of(deliver(3, merlion, "2027-01-08"))
      == "Straits 9000.00 2027-01-09 2027-01-09 in_time"
    expect shares(deliver(3, straits, "2027-01-09"))[2..]
      == ["Straits 5000.00 deductible", "Pacific 4000.00 owner"]
    expect admin().delete("/claims/3").status() == 204
  })
}

test "a status changes at midnight in Singapore, after due_on and after the deadline" {
  with_lotus(() => {
    _ = file_claim(2, "2027-01-04")
    move_clock(day * 4 + 6h)  // It's now 23:00 on 2027-01-13.
    for (time, status) in [(0h, "in_time"), (1h, "late"), (day * 7 - 1h, "late"), (1h, "missed")] {
      move_clock(time)
      expect admin().get("/claims/2").text_at("next_step.status") == status
    }
  })
}
