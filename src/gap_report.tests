import keys { KeyChecks }
import server/scenarios
import ./api { admin, party, plain_chain, set_holidays, shares }
import ./main { test_keys }
import ./ships { engine_claim, orchid, with_example, with_jasmine }

with scenarios, Keys, KeyChecks = test_keys()

test "a chain shows each company that mismatched terms leave exposed" {
  with_jasmine(() => {
    _ = set_holidays(2027, ["2027-03-26"], is_complete: true)
    found = admin().get("/chains/1/gaps")
    expect found.json_at("exposed.0")
      == `{"party":{"id":2,"name":"Head"},"excluded_kinds":[],"excluded_causes":["crane"],`
        + `"most_held":4999.99,`
        + `"deadlines":[{"kind":"breakdown","days_short":20,"incident_on":"2027-02-26"}]}`
    expect found.json_at("exposed.1")
      == `{"party":{"id":3,"name":"Middle"},"excluded_kinds":["fuel"],"excluded_causes":[],`
        + `"most_held":1000.25,`
        + `"deadlines":[{"kind":"breakdown","days_short":21,"incident_on":"2027-02-11"}]}`
    expect found.int_at("exposed.size") == 2 and found.text_at("incidents_to") == "2028-02-29"
    expect found.text_at("incidents_from") == "2026-12-31"
    expect found.json_at("years_without_holidays") == "[2028]"
  })
}

test "a cause that a contract excludes twice is one gap" {
  with_example(() => {
    twice = orchid.replace(`["crane"]`, `["crane", "crane"]`)
    expect admin().put("/chains/1", twice).status() == 200
    found = admin().get("/chains/1/gaps")
    expect found.text_at("exposed.0.party.name") == "Straits"
    expect found.json_at("exposed.0.excluded_causes") == `["crane"]`
  })
}

test "a chain whose terms fit together has no gaps" {
  with_jasmine(() => {
    fitting = """
      \{"ship": "Jasmine", "owner_id": 1, "contracts": [
        \{"charterer_id": 2, "terms": \{"deadline_days": \{"breakdown": 34, "fuel": 11}, "minimum": 500}},
        \{"charterer_id": 3, "terms": \{"deadline_days": \{"breakdown": 30, "fuel": 7}, "minimum": 500}}]}
      """
    expect admin().put("/chains/1", fitting).status() == 200
    expect admin().get("/chains/1/gaps").json_at("exposed") == "[]"
    expect admin().get("/chains/2/gaps").status() == 404
  })
}

test "a chain's gaps cover a past incident that can still be claimed for" {
  with_jasmine(() => {
    // Four days leave Head enough time over any weekend, but not over this holiday as well.
    _ = set_holidays(2027, ["2027-03-10"])
    _ = set_holidays(2028, ["2028-01-01"])
    tight = """
      \{"ship": "Jasmine", "owner_id": 1, "contracts": [
        \{"charterer_id": 2, "terms": \{"deadline_days": \{"breakdown": 34, "fuel": 34}}},
        \{"charterer_id": 4, "terms": \{"deadline_days": \{"breakdown": 30, "fuel": 0}}}]}
      """
    expect admin().put("/chains/1", tight).status() == 200
    _ = admin().post("/claims", engine_claim.replace("2027-03-01", "2027-02-04"))
    expect shares(admin().get("/claims/1?if_filed_on=2027-03-06"))[1] == "Head 12000.50 too_late"
    expect admin().get("/chains/1/gaps").json_at("exposed")
      == `[{"party":{"id":2,"name":"Head"},"excluded_kinds":[],"excluded_causes":[],`
        + `"most_held":0.00,`
        + `"deadlines":[{"kind":"breakdown","days_short":1,"incident_on":"2027-02-04"}]}]`
  })
}

test "a chain's gaps warn of last year, if a shortfall is counted back into it" {
  with_jasmine(() => {
    _ = set_holidays(2027, ["2027-03-26"], is_complete: true)
    _ = admin().put("/parties/2", party("Head", 90))
    expect admin().get("/chains/1/gaps").json_at("years_without_holidays") == "[2026,2028]"
  })
}

test "a chain of one contract has no company in the middle" {
  with_jasmine(() => {
    expect admin().post("/chains", plain_chain("Tulip", [1, 2])).int_at("id") == 2
    expect admin().get("/chains/2/gaps").json_at("exposed") == "[]"
  })
}
