// How a contract's maximum shows in chains, reports, next steps and gaps.
import keys { KeyChecks }
import sql
import server/scenarios
import ./api { admin, column, due_ids, expect_refusal, file_claim, shares, step_of }
import ./main { test_keys, with_upgraded_server }
import ./ships { example_report, orchid, with_example_in_january }

with scenarios, Keys, KeyChecks = test_keys()

// The example's chain, with these maximums in Straits's contract with Pacific and in Merlion's with
// Straits. A none is left out.
fn capped_example(upper: Str? = none, lower: Str? = none) -> Text {
  var chain: Text = orchid
  if upper is some(amount) {
    chain = chain.replace(`["crane"]`, "[\"crane\"], \"maximum\": {amount}")
  }

  if lower is some(amount) {
    chain = chain.replace(`"fuel": 7}`, "\"fuel\": 7}, \"maximum\": {amount}")
  }

  chain
}

fn set_maximums(upper: Str? = none, lower: Str? = none) {
  expect admin().put("/chains/1", capped_example(upper, lower)).status() == 200
}

fn maximums(chain_id: Int) -> List<Text> {
  column(admin().get("/chains/{chain_id}"), "terms.maximum")
}

test "a chain shows each maximum, and a correction that has null or leaves one out removes it" {
  with_example_in_january(() => {
    expect maximums(1) == ["null", "null"]
    set_maximums(upper: "30000")
    expect maximums(1) == ["30000.00", "null"]
    set_maximums(lower: "20000")
    expect maximums(1) == ["null", "20000.00"]
    set_maximums("null", "null")
    expect maximums(1) == ["null", "null"]
    expect shares(example_report())[1..] == ["Straits 5000.00 deductible", "Pacific 37000.50 owner"]
  })
}

test "a maximum is from a cent to the largest amount, in whole cents" {
  with_example_in_january(() => {
    set_maximums("0.01", "1000000000000")
    for amount in ["0", "-1", "100.005", "1000000000000.01", "true", `"none"`] {
      refused = capped_example("30000", amount)
      expect_refusal(admin().post("/chains", refused), "contracts[1].terms.maximum")
      expect_refusal(admin().put("/chains/1", refused), "contracts[1].terms.maximum")
    }

    expect maximums(1) == ["0.01", "1000000000000.00"]
    expect admin().get("/chains").int_at("items.size") == 1
    expect admin().post("/chains", capped_example("1000000000000", "0.01")).int_at("id") == 2
    expect maximums(2) == ["1000000000000.00", "0.01"]
  })
}

test "a contract that pays its maximum is accepted, and the company that claimed keeps the rest" {
  with_example_in_january(() => {
    set_maximums(upper: "30000")
    capped = example_report()
    expect capped.json_at("contracts.1")
      == `{"from":{"id":2,"name":"Straits"},"to":{"id":1,"name":"Pacific"},"deadline":"2026-12-29",`
        + `"file_by":"2026-12-23","arrives_on":"2026-12-29","delivered_on":null,`
        + `"outcome":"accepted","claimed":42000.50,"paid":30000.00}`
    expect shares(capped)
      == ["Merlion 0.00 null", "Straits 12000.50 over_maximum", "Pacific 30000.00 owner"]
    expect capped.text_at("safe_date") == "2026-12-23"
    expect shares(admin().get("/claims/1?if_filed_on=2026-12-24"))[1] == "Straits 42000.50 too_late"
  })
}

test "the reason is only over_maximum if the maximum cut the payment" {
  with_example_in_january(() => {
    set_maximums(upper: "37000.50")
    expect shares(example_report())[1..] == ["Straits 5000.00 deductible", "Pacific 37000.50 owner"]
    set_maximums(upper: "37000.49")
    expect shares(example_report())[1..]
      == ["Straits 5000.01 over_maximum", "Pacific 37000.49 owner"]
    set_maximums(lower: "42000.50")
    expect shares(example_report())[0] == "Merlion 0.00 null"

    set_maximums(upper: "30000")
    _ = admin().patch("/claims/1", `{"cause": "crane"}`)
    expect shares(example_report())[1] == "Straits 42000.50 excluded"
  })
}

test "only what a contract pays goes on up, and a holder's own maximum doesn't cut its next step" {
  with_example_in_january(() => {
    set_maximums(lower: "20000")
    left: List<Text> = [
      "Merlion 22000.50 over_maximum",
      "Straits 5000.00 deductible",
      "Pacific 15000.00 owner",
    ]
    expect shares(example_report()) == left
    expect step_of(example_report()) == "Merlion 42000.50 2026-12-23 2027-01-30 late"

    filed = file_claim(1, "2026-12-22")
    expect shares(filed) == left
    expect step_of(filed) == "Straits 20000.00 2026-12-29 2026-12-29 missed"
    expect due_ids("status=missed") == [1]

    set_maximums(lower: "5000")
    stopped = admin().get("/claims/1")
    expect shares(stopped)
      == ["Merlion 37000.50 over_maximum", "Straits 5000.00 below_minimum", "Pacific 0.00 null"]
    expect step_of(stopped) == "null" and due_ids("status=missed") == []
  })
}

test "a maximum may be less than the minimum, which goes by the full amount" {
  with_example_in_january(() => {
    _ = file_claim(1, "2026-12-22")
    chain = capped_example(lower: "10000").replace(`"maximum"`, `"minimum": 40000, "maximum"`)
    expect admin().put("/chains/1", chain).status() == 200
    left: List<Text> = [
      "Merlion 32000.50 over_maximum",
      "Straits 5000.00 deductible",
      "Pacific 5000.00 owner",
    ]
    expect shares(admin().get("/claims/1")) == left
    expect shares(admin().patch("/claims/1", `{"amount": 39999.99}`))
      == ["Merlion 39999.99 below_minimum", "Straits 0.00 null", "Pacific 0.00 null"]
    expect shares(admin().patch("/claims/1", `{"amount": 42000.50}`)) == left
  })
}

test "a maximum applies to each claim by itself, of either kind" {
  with_example_in_january(() => {
    set_maximums(upper: "30000")
    _ = file_claim(1, "2026-12-22")
    fuel = admin().post(
      "/claims",
      """
        \{"chain_id": 1, "claimant_id": 3, "kind": "fuel", "cause": "off_spec", "amount": 50000,
          "incident_on": "2026-12-01", "filed_on": "2026-12-02"}
        """,
    )
    expect shares(fuel)[1..] == ["Straits 20000.00 over_maximum", "Pacific 30000.00 owner"]
    expect shares(admin().get("/claims/1"))[2] == "Pacific 30000.00 owner"
  })
}

test "a chain's gaps show what a maximum can leave a company with" {
  with_example_in_january(() => {
    most_held_by_maximums = [
      ("null", "null", "5000.00"),
      ("30000", "null", "999999970000.00"),
      ("30000", "50000", "20000.00"),
      ("30000", "35000", "5000.00"),
      ("null", "3000", "3000.00"),
    ]
    for (upper, lower, most_held) in most_held_by_maximums {
      set_maximums(upper, lower)
      expect admin().get("/chains/1/gaps").json_at("exposed.0.most_held") == most_held
    }
  })
}

test "a contract that an older build saved has no maximum, and its claims are as they were" {
  older: Sql = """
    insert into holiday values ('2026-12-25');
    insert into party (name, forwarding_days) values ('Pacific', 0), ('Straits', 3), ('Merlion', 2);
    with added as (insert into chain (ship, owner_id) values ('Orchid', 1))
    insert into contract values
      (1, 0, 2, 28, 14, 5000, true, '\{}', '\{crane}'), (1, 1, 3, 60, 7, 0, false, '\{}', '\{}');
    insert into claim (chain_id, claimant_id, kind, cause, amount, incident_on, filed_on)
    values (1, 3, 'breakdown', 'main_engine', 42000.50, '2026-12-01', '2026-12-22')
    """
  with_upgraded_server(:before_maximums, older, () => {
    expect maximums(1) == ["null", "null"]
    shown = admin().get("/claims/1")
    expect shown.text_at("safe_date") == "2026-12-23"
    expect column(shown, "arrives_on") == ["2026-12-22", "2026-12-28"]
    expect column(shown, "outcome") == ["accepted", "accepted"]
    expect shares(shown)
      == ["Merlion 0.00 null", "Straits 5000.00 deductible", "Pacific 37000.50 owner"]
    expect step_of(shown) == "Straits 42000.50 2026-12-29 2026-12-29 missed"
  })
}
