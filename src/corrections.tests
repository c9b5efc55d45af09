import json
import keys { KeyChecks }
import server/scenarios { Reply, wait }
import server/test_db
import ./api {
  admin, breakdown_claim, column, correct_chain, deliver, expect_conflict, expect_refusal,
  file_claim, in_any_order, party, plain_chain, step_of, undeliver,
}
import ./main { test_keys }
import ./ships {
  engine_claim, jasmine, kallang, lotus, merlion, orchid, pacific, straits, with_delivery,
  with_filing, with_jasmine, with_jasmine_claim, with_lotus,
}

with scenarios, Keys, KeyChecks = test_keys()

// ## A claimant stays in its chain

test "a chain can be corrected, but can't lose a party that has a claim" {
  with_jasmine_claim(() => {
    expect correct_chain(1, [1, 2, 3]).status() == 409
    expect correct_chain(1, [4, 2, 3]).status() == 409
    expect admin().delete("/chains/1").status() == 409
    expect correct_chain(1, [1, 4]).status() == 200
  })
}

test "if a party claims just as it's taken out of the chain, only one of those happens" {
  with_jasmine(() => {
    replies = in_any_order(2, i => {
      if i == 0 { return admin().post("/claims", engine_claim) }
      admin().put("/chains/1", plain_chain("Jasmine", [1, 2, 3]))
    })

    statuses = replies.map(reply => reply.status())
    expect statuses == [201, 409] or statuses == [400, 200]
    expect admin().get("/claims").int_at("items.size") == Int(statuses[0] == 201)
  })
}

// ## A claim that has deliveries

test "a claim that has deliveries keeps its chain, its claimant and a filing before them" {
  with_delivery(() => {
    expect admin().post("/chains", lotus).int_at("id") == 3
    before = deliver(2, merlion, "2027-01-06").body
    for change in [
      `{"filed_on": null}`,
      `{"filed_on": "2027-01-07"}`,
      `{"claimant_id": 3}`,
      `{"chain_id": 3}`,
    ] {
      expect_conflict(admin().patch("/claims/2", change), "has_deliveries")
    }

    expect_refusal(file_claim(2, "2027-01-10"), "filed_on")
    expect admin().get("/claims/2").body == before

    corrected = admin().patch("/claims/2", `{"chain_id": 2, "amount": 7, "filed_on": "2027-01-06"}`)
    expect column(corrected, "delivered_on") == ["2027-01-06", "2027-01-06", "null"]
    expect undeliver(2, merlion).status() == 204
    expect admin().patch("/claims/2", `{"chain_id": 3, "filed_on": null}`).status() == 200
  })
}

test "a chain keeps the companies from a claimant up to the last that received its claim" {
  with_delivery(() => {
    expect admin().post("/parties", party("Keppel", 1)).int_at("id") == 5
    before = admin().get("/claims/2").body
    refused: List<List<Int>> = [
      [1, 3, 4],
      [1, 3, 2, 4],
      [1, 2, 3],
      [1, 2, 5, 3, 4],
      [1, 2, 3, 5, 4],
      [1, 2, 5, 4],
      [3, 4],
      [4, 2, 3],
    ]
    for ids in refused { expect_conflict(correct_chain(2, ids), "has_deliveries") }
    expect admin().get("/claims/2").body == before

    // The rest of the chain may change, and so may any other chain.
    expect correct_chain(1, [2, 1, 3]).status() == 200
    allowed: List<List<Int>> = [[5, 1, 2, 3, 4], [2, 3, 4], [1, 2, 3, 4, 5]]
    for ids in allowed {
      expect correct_chain(2, ids).status() == 200
      expect column(admin().get("/claims/2"), "delivered_on")[..2] == ["2027-01-04", "2027-01-09"]
    }

    expect deliver(2, straits, "2027-01-09").status() == 200
    expect_conflict(correct_chain(2, [5, 2, 3, 4]), "has_deliveries")
    expect correct_chain(2, [5, 1, 2, 3, 4]).status() == 200
  })
}

test "if a delivery is recorded just as its claim or chain is corrected, it isn't left stranded" {
  with_lotus(() => {
    _ = file_claim(2, "2027-01-04")
    (method, path, body, refusal) = each(
      ("PATCH", "/claims/2", Text(`{"filed_on": null}`), 409),
      ("PATCH", "/claims/2", Text(`{"filed_on": "2027-01-07"}`), 409),
      ("PATCH", "/claims/2", Text(`{"claimant_id": 3, "filed_on": null}`), 400),
      ("PUT", "/chains/2", plain_chain("Lotus", [3, 4]), 400),
    )
    replies = in_any_order(2, i => {
      if i == 0 { deliver(2, merlion, "2027-01-06") } else { admin().call(method, path, body) }
    })

    if replies[0].status() == 200 {
      expect_conflict(replies[1], "has_deliveries")
      expect admin().get("/claims/2").body == replies[0].body
    } else {
      expect replies.map(reply => reply.status()) == [refusal, 200]
      expect test_db.rows("select * from delivery").is_empty()
    }
  })
}

// ## A claim that's filed

test "a correction can't change who filed a claim, or who received it" {
  with_filing(() => {
    (chain, filed) = (admin().get("/chains/1").body, admin().get("/claims/1").body)
    expect_conflict(correct_chain(1, [pacific, straits, kallang, merlion]), "is_filed")
    renamed = plain_chain("Tulip", [pacific, kallang, merlion])
    expect_conflict(admin().put("/chains/1", renamed), "is_filed")
    expect_conflict(admin().patch("/claims/1", `{"claimant_id": 2}`), "is_filed")
    expect_conflict(admin().patch("/claims/1", `{"chain_id": 2}`), "is_filed")
    expect admin().get("/chains/1").body == chain and admin().get("/claims/1").body == filed

    same = admin().patch("/claims/1", `{"chain_id": 1, "claimant_id": 3}`)
    expect same.status() == 200 and same.text_at("next_step.to.name") == "Pacific"
    expect step_of(same) == "Straits 42000.50 2026-12-29 2026-12-29 missed"
  })
}

test "a chain may change above a filing, and a claim may move as it's unfiled or filed" {
  with_filing(() => {
    filed = admin().get("/claims/1").body
    expect correct_chain(1, [pacific, kallang, straits, merlion]).status() == 200
    expect admin().put("/chains/1", orchid).status() == 200

    unfiled = admin().patch("/claims/1", `{"claimant_id": 2, "filed_on": null}`)
    expect column(unfiled, "delivered_on") == ["null"]
    expect admin().patch("/claims/1", `{"claimant_id": 3, "filed_on": "2026-12-22"}`).body == filed

    expect deliver(1, straits, "2026-12-30").status() == 200
    expect_conflict(admin().patch("/claims/1", `{"claimant_id": 2}`), "has_deliveries")
  })
}

test "if a claim is filed just as it or its chain is corrected, it stays as its reply showed it" {
  with_jasmine_claim(() => {
    expect admin().post("/chains", jasmine).int_at("id") == 2
    (method, path, body) = each(
      ("PATCH", "/claims/1", Text(`{"claimant_id": 3}`)),
      ("PATCH", "/claims/1", Text(`{"chain_id": 2}`)),
      ("PUT", "/chains/1", plain_chain("Jasmine", [1, 3, 2, 4])),
    )
    is_new = method == "PUT" and each(false, true)
    head_start = each(0ms, 1ms, 5ms)
    replies = in_any_order(2, i => {
      if i == 0 {
        wait(head_start)
        return admin().call(method, path, body)
      }

      if not is_new { return file_claim(1, "2027-03-01") }
      admin().post("/claims", engine_claim.replace("}", `, "filed_on": "2027-03-01"}`))
    })

    if replies[0].status() != 200 { expect_conflict(replies[0], "is_filed") }
    expect admin().get("/claims/{replies[1].int_at("id")}").body == replies[1].body
  })
}

// ## The order of refusals

test "a chain that's wrong in itself gets 400, even if there's no such chain to correct" {
  with_filing(() => {
    expect admin().put("/chains/99", orchid).status() == 404
    twice = plain_chain("Orchid", [pacific, kallang, kallang, merlion])
    for id in [99, 1] {
      expect_refusal(admin().put("/chains/{id}", twice), "contracts[1].charterer_id")
    }
  })
}

test "taking any claimant out of its chain is refused before moving a filing is" {
  with_filing(() => {
    own = breakdown_claim(1, straits, "main_engine", 8_000, "2026-12-01")
    expect admin().post("/claims", own).int_at("id") == 2
    refused = correct_chain(1, [pacific, kallang, merlion])
    expect refused.status() == 409
    expect refused.body == `{"error":"a link to another record doesn't allow this change"}`

    expect admin().delete("/claims/2").status() == 204
    expect_conflict(correct_chain(1, [pacific, kallang, merlion]), "is_filed")
  })
}

test "a ship's name that can't be stored is refused before a claimant is missed, and after the rest" {
  with_filing(() => {
    with_nul = `Orchid\u0000`
    refused = admin().put("/chains/1", plain_chain(with_nul, [pacific, straits]))
    expect refused.status() == 400 and refused.body == `{"error":"a value is invalid"}`

    moved = plain_chain(with_nul, [pacific, merlion])
    expect_conflict(admin().put("/chains/1", moved), "is_filed")
    expect deliver(1, straits, "2026-12-29").status() == 200
    expect_conflict(admin().put("/chains/1", moved), "has_deliveries")
  })
}

// ## A plain model of filings

// A chain's parties, from the owner down. Some leave out a claimant, or make it the owner.
const lineups: List<List<Int>> = [
  [1, 2, 3, 4],
  [2, 3, 4],
  [1, 3, 4],
  [1, 3, 2, 4],
  [1, 2, 4, 3],
  [1, 2, 3],
  [2, 4],
  [4, 1, 3],
]

type DrawnLineup = Int where 0 <= it <= 7
type OneOrTwo = Int where 1 <= it <= 2
type DrawnClaimant = Int where 3 <= it <= 4

// A none is left out of the PATCH. `filed_on` is a date in February, or null.
data DrawnPatch { chain_id: OneOrTwo?, claimant_id: DrawnClaimant?, filed_on: OneOrTwo?? }
type Correction = of_chain(OneOrTwo, DrawnLineup) | of_claim(OneOrTwo, DrawnPatch)
type Corrections = List<Correction> where it.size <= 12

data Placed { chain_id: Int, claimant_id: Int, is_filed: Bool }
data Filings { chains: List<List<Int>>, claims: List<Placed> }

// A claim's chain, its claimant and the company above. It's none if the claimant isn't a charterer.
fn Filings.route(self, at: Int) -> (Int, Int, Int)? {
  Placed { chain_id, claimant_id, .. } = @claims[at]
  lineup = @chains[chain_id - 1]
  (chain_id, claimant_id, try lineup.get(try lineup.find(claimant_id) - 1))
}

// Sends the correction to the server, and makes it here whatever the reply is.
fn Filings.send(edit self, correction: Correction) -> Reply {
  match correction {
    :of_chain(id, n) => {
      @chains[id - 1] = lineups[n]
      admin().put("/chains/{id}", plain_chain("Jasmine", lineups[n]))
    }
    :of_claim(id, patch) => {
      edit own = @claims[id - 1]
      var body = json.object()
      if patch.chain_id is some(chain_id) {
        own.chain_id = chain_id
        body = body.put("chain_id", chain_id)
      }

      if patch.claimant_id is some(claimant_id) {
        own.claimant_id = claimant_id
        body = body.put("claimant_id", claimant_id)
      }

      if patch.filed_on is some(date) {
        own.is_filed = date is not none
        body = body.raw("filed_on", json.encode(date.map(n => "2027-02-0{n}")))
      }

      admin().patch("/claims/{id}", body.finish())
    }
  }
}

test "whatever is corrected, a claim that stays filed keeps who filed it and who received it" (
  corrections: Corrections,
) {
  set_time_limit(5m)
  with_jasmine(() => {
    expect admin().post("/chains", jasmine).int_at("id") == 2
    for id in [1, 2] {
      _ = admin().post("/claims", engine_claim.replace("2027-03-01", "2027-02-01"))
      expect file_claim(id, "2027-02-01").status() == 200
    }

    var model = Filings {
      chains: List.filled(2, lineups[0]),
      claims: List.filled(2, Placed { chain_id: 1, claimant_id: 4, is_filed: true }),
    }

    for correction in corrections {
      var wanted = copy model
      reply = wanted.send(correction)
      stay_filed = [0, 1].filter(at => model.claims[at].is_filed and wanted.claims[at].is_filed)
      if [0, 1].any(at => wanted.route(at) is none) {
        match correction {
          :of_chain(_, _) => expect reply.status() == 409 and not reply.body.contains("code")
          :of_claim(_, _) => expect_refusal(reply, "claimant_id")
        }
      } else if stay_filed.any(at => wanted.route(at) != model.route(at)) {
        expect_conflict(reply, "is_filed")
      } else {
        expect reply.status() == 200
        model = wanted
      }

      for at, own in model.claims {
        shown = admin().get("/claims/{at + 1}")
        (from_id, to_id) = (shown.int_at("contracts.0.from.id"), shown.int_at("contracts.0.to.id"))
        expect model.route(at) == (shown.int_at("chain_id"), from_id, to_id)
        expect own.is_filed == (shown.json_at("contracts.0.delivered_on") != "null")
      }
    }
  })
}
