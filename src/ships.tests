// The records that tests start from. Each `with_` function starts a new server that has them.
import server/scenarios { Reply, day, move_clock }
import ./api { admin, breakdown_claim, deliver, file_claim, party, set_holidays }
import ./main { with_server }

// ## The Jasmine, whose terms leave each kind of gap

// Party 1 owns the Jasmine and rents it to 2, who rents it to 3, who rents it to 4.
pub const jasmine: Str = """
  \{"ship": "Jasmine", "owner_id": 1, "contracts": [
    \{"charterer_id": 2, "terms": \{"deadline_days": \{"breakdown": 30, "fuel": 14},
      "minimum": 5000, "excluded_causes": ["crane"]}},
    \{"charterer_id": 3, "terms": \{"deadline_days": \{"breakdown": 45, "fuel": 7},
      "minimum": 1000.25, "minimum_is_deductible": true, "excluded_kinds": ["fuel"]}},
    \{"charterer_id": 4, "terms": \{"deadline_days": \{"breakdown": 60, "fuel": 7}}}]}
  """

pub fn add_jasmine_parties() {
  for (name, days) in [("Owner", 9), ("Head", 2), ("Middle", 3), ("Shipper", 7)] {
    expect admin().post("/parties", party(name, days)).status() == 201
  }
}

pub fn with_jasmine(scene: fn()) {
  with_server(() => {
    add_jasmine_parties()
    expect admin().post("/chains", jasmine).int_at("id") == 1
    scene()
  })
}

pub const engine_claim: Str = """
  \{"chain_id": 1, "claimant_id": 4, "kind": "breakdown", "cause": "main_engine",
    "amount": 12000.50, "incident_on": "2027-03-01"}
  """

pub fn with_jasmine_claim(scene: fn()) {
  with_jasmine(() => {
    expect admin().post("/claims", engine_claim).int_at("id") == 1
    scene()
  })
}

// ## The Orchid, which is README.md's example

pub const pacific = 1
pub const straits = 2
pub const merlion = 3
pub const kallang = 4

// The chain in README.md's example. Straits has to reach Pacific by 2026-12-29, and needs three
// working days.
pub const orchid: Str = """
  \{"ship": "Orchid", "owner_id": 1, "contracts": [
    \{"charterer_id": 2, "terms": \{"deadline_days": \{"breakdown": 28, "fuel": 14},
      "minimum": 5000, "minimum_is_deductible": true, "excluded_causes": ["crane"]}},
    \{"charterer_id": 3, "terms": \{"deadline_days": \{"breakdown": 60, "fuel": 7}}}]}
  """

pub fn with_example(scene: fn()) {
  with_server(() => {
    expect set_holidays(2026, ["2026-12-25"]).status() == 200
    for (name, days) in [("Pacific", 0), ("Straits", 3), ("Merlion", 2)] {
      expect admin().post("/parties", party(name, days)).status() == 201
    }

    expect admin().post("/chains", orchid).status() == 201
    expect admin()
        .post(
          "/claims",
          """
            \{"chain_id": 1, "claimant_id": 3, "kind": "breakdown", "cause": "main_engine",
              "amount": 42000.50, "incident_on": "2026-12-01"}
            """,
        )
        .status()
      == 201
    scene()
  })
}

pub fn example_report() -> Reply { admin().get("/claims/1?if_filed_on=2026-12-23") }

// README.md's example, on 2027-01-09.
pub fn with_example_in_january(scene: fn()) {
  with_example(() => {
    move_clock(day * -51)
    scene()
  })
}

// Adds Kallang and a copy of the chain to README.md's example, and Merlion files with Straits.
pub fn with_filing(scene: fn()) {
  with_example_in_january(() => {
    expect admin().post("/parties", party("Kallang", 1)).int_at("id") == kallang
    expect admin().post("/chains", orchid).int_at("id") == 2
    expect file_claim(1, "2026-12-22").status() == 200
    scene()
  })
}

// ## The Lotus, which is long enough for two deliveries

// Pacific rents the Lotus to Straits, who rents it to Merlion, who rents it to Kallang.
pub const lotus: Str = """
  \{"ship": "Lotus", "owner_id": 1, "contracts": [
    \{"charterer_id": 2, "terms": \{"deadline_days": \{"breakdown": 48, "fuel": 7},
      "minimum": 5000, "minimum_is_deductible": true, "excluded_causes": ["crane"]}},
    \{"charterer_id": 3, "terms": \{"deadline_days": \{"breakdown": 50, "fuel": 7}}},
    \{"charterer_id": 4, "terms": \{"deadline_days": \{"breakdown": 60, "fuel": 7}}}]}
  """

pub fn add_lotus_claim(cause: Str, amount: Int, incident_on: Str) -> Int {
  admin().post("/claims", breakdown_claim(2, kallang, cause, amount, incident_on)).int_at("id")
}

// Adds the Lotus and Kallang's claim 2 to README.md's example. Today is Saturday 2027-01-09.
pub fn with_lotus(scene: fn()) {
  with_example_in_january(() => {
    expect set_holidays(2027, ["2027-01-01"]).status() == 200
    expect admin().post("/parties", party("Kallang", 1)).int_at("id") == kallang
    expect admin().post("/chains", lotus).int_at("id") == 2
    expect add_lotus_claim("main_engine", 12_000, "2026-12-01") == 2
    scene()
  })
}

// Claim 2 has been filed, and Merlion has passed it to Straits.
pub fn with_delivery(scene: fn()) {
  with_lotus(() => {
    expect file_claim(2, "2027-01-04").status() == 200
    expect deliver(2, merlion, "2027-01-09").status() == 200
    scene()
  })
}
