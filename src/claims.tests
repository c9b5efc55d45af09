import keys { KeyChecks }
import server/scenarios { kill, start }
import ./api { admin, expect_refusal, plain_chain, shares }
import ./main { test_keys }
import ./ships { engine_claim, with_jasmine, with_jasmine_claim }

with scenarios, Keys, KeyChecks = test_keys()

test "a claim is recorded, marked as filed and removed" {
  with_jasmine_claim(() => {
    expect admin().get("/claims/1").json_at("amount") == "12000.50"
    expect admin().get("/claims?is_filed=false&chain_id=1").int_at("items.size") == 1
    expect admin().get("/claims?chain_id=2").int_at("items.size") == 0
    expect admin().patch("/claims/1", `{"filed_on": "2027-03-01"}`).status() == 200
    expect admin().get("/claims?is_filed=false").int_at("items.size") == 0
    expect admin().get("/claims?is_filed=true").text_at("items.0.filed_on") == "2027-03-01"
    expect admin().patch("/claims/1", `{"filed_on": null}`).json_at("filed_on") == "null"
    expect admin().delete("/claims/1").status() == 204
    expect admin().get("/claims/1").status() == 404
  })
}

test "a claim reads back with each field that was posted or corrected" {
  with_jasmine_claim(() => {
    expect admin().post("/chains", plain_chain("Tulip", [1, 2, 3])).int_at("id") == 2
    fields =
      `"chain_id":2,"claimant_id":3,"kind":"fuel","cause":"off_spec","amount":999999999999.99,`
        + `"incident_on":"2027-01-04","filed_on":"2027-02-02"`
    expect admin().patch("/claims/1", "\{{fields}}").status() == 200
    expect admin().post("/claims", "\{{fields}}").status() == 201
    for id in [1, 2] {
      saved = admin().get("/claims/{id}")
      expect saved.body.contains(fields) and shares(saved)[1] == "Head 999999999999.99 too_late"
      expect shares(admin().get("/claims/{id}?if_filed_on=2027-02-01"))[2]
        == "Owner 999999999999.99 owner"
    }
  })
}

test "a claim that can't be right is refused, and the reply names the field" {
  with_jasmine_claim(() => {
    mistakes = [
      ("chain_id", "2"),
      ("claimant_id", "1"),
      ("kind", `"cargo"`),
      ("cause", `"Crane"`),
      ("amount", "0"),
      ("amount", "10.005"),
      ("amount", "1000000000000.01"),
      ("incident_on", `"2027-03-02"`),
      ("incident_on", `"1999-12-31"`),
      ("filed_on", `"2027-02-28"`),
      ("filed_on", `"2027-03-02"`),
    ]
    for (field, value) in mistakes {
      expect_refusal(admin().patch("/claims/1", "\{\"{field}\": {value}}"), field)
    }

    expect_refusal(admin().post("/claims", engine_claim.replace("2027", "2028")), "incident_on")
  })
}

test "a retry doesn't record a claim twice, even if a reply is lost" {
  with_jasmine(() => {
    client = admin().with_header("idempotency-key", "k")
    _ = simulate(only: [:lost_reply], () => client.post("/claims", engine_claim))
    expect client.post("/claims", engine_claim).status() == 201
    kill()
    start([])
    expect admin().get("/claims").int_at("items.size") == 1
  })
}
