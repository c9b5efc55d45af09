import keys { KeyChecks }
import server/scenarios
import server/test_db
import ./api {
  admin, column, deliver, expect_conflict, expect_refusal, file_claim, in_any_order, shares,
  undeliver,
}
import ./main { test_keys }
import ./ships {
  add_lotus_claim, example_report, kallang, merlion, pacific, straits, with_delivery, with_lotus,
}

with scenarios, Keys, KeyChecks = test_keys()

test "a recorded delivery decides whether a claim was late, unless a filing is supposed" {
  with_lotus(() => {
    expect column(admin().get("/claims/1"), "delivered_on") == ["null", "null"]
    filed = file_claim(1, "2026-12-22")
    expect column(filed, "arrives_on") == ["2026-12-22", "2026-12-28"]
    expect column(filed, "delivered_on") == ["2026-12-22", "null"]

    late = deliver(1, straits, "2026-12-30")
    expect late.body == admin().get("/claims/1").body
    expect late.body == admin().get("/claims").json_at("items.0")
    expect column(late, "outcome") == ["accepted", "too_late"]
    expect shares(late)[1] == "Straits 42000.50 too_late"
    expect late.text_at("safe_date") == "2026-12-23"
    expect column(late, "file_by") == column(filed, "file_by")

    // Straits's three working days are December 24, 28 and 29.
    supposed = example_report()
    expect column(supposed, "arrives_on") == ["2026-12-23", "2026-12-29"]
    expect column(supposed, "delivered_on") == ["2026-12-22", "2026-12-30"]
    expect shares(supposed)[2] == "Pacific 37000.50 owner"

    expect shares(deliver(1, straits, "2026-12-29"))[1..]
      == ["Straits 5000.00 deductible", "Pacific 37000.50 owner"]
  })
}

test "a delivery is by a charterer above the claimant, in order and not in the future" {
  with_lotus(() => {
    expect_conflict(deliver(2, merlion, "2027-01-09"), "out_of_order")
    _ = file_claim(2, "2027-01-04")
    expect_conflict(deliver(2, straits, "2027-01-09"), "out_of_order")
    expect_conflict(deliver(2, merlion, "2027-01-03"), "out_of_order")
    expect_refusal(deliver(2, merlion, "2027-01-10"), "delivered_on")
    for id in [kallang, pacific, 9] { expect_refusal(deliver(2, id, "2027-01-09"), "party_id") }
    expect deliver(9, merlion, "2027-01-09").status() == 404

    passed_on = deliver(2, merlion, "2027-01-09")
    expect column(passed_on, "arrives_on") == ["2027-01-04", "2027-01-09", "2027-01-14"]
    expect column(passed_on, "delivered_on") == ["2027-01-04", "2027-01-09", "null"]

    expect deliver(2, merlion, "2027-01-04").status() == 200
    expect deliver(2, straits, "2027-01-06").status() == 200
    expect_conflict(deliver(2, merlion, "2027-01-07"), "out_of_order")
    expect column(deliver(2, merlion, "2027-01-06"), "arrives_on")
      == ["2027-01-04", "2027-01-06", "2027-01-06"]
  })
}

test "a delivery above a contract that stopped the claim is kept, and changes no outcome" {
  with_lotus(() => {
    _ = file_claim(add_lotus_claim("main_engine", 9_000, "2026-11-01"), "2026-12-20")
    stopped = deliver(3, merlion, "2026-12-22")
    kept = deliver(3, straits, "2026-12-22")
    expect column(kept, "outcome") == ["accepted", "too_late", "not_reached"]
    expect column(kept, "arrives_on") == ["2026-12-20", "2026-12-22", "null"]
    expect column(kept, "delivered_on") == ["2026-12-20", "2026-12-22", "2026-12-22"]
    expect shares(kept) == shares(stopped)
  })
}

test "only the highest delivery can be removed, and they all go with their claim" {
  with_delivery(() => {
    before = admin().get("/claims/2").body
    expect shares(deliver(2, straits, "2027-01-09"))[2..]
      == ["Straits 5000.00 deductible", "Pacific 7000.00 owner"]
    expect_conflict(undeliver(2, merlion), "out_of_order")
    expect undeliver(2, straits).status() == 204
    for id in [straits, kallang, pacific, 9] { expect undeliver(2, id).status() == 404 }
    for id in [1, 9] { expect undeliver(id, merlion).status() == 404 }
    expect admin().get("/claims/2").body == before

    expect deliver(2, straits, "2027-01-09").status() == 200
    expect admin().delete("/claims/2").status() == 204
    expect test_db.rows("select * from delivery").is_empty()
  })
}

// ## Changes at the same time

test "if a delivery is removed just as the next is recorded, only one of those happens" {
  with_delivery(() => {
    replies = in_any_order(2, i => {
      if i == 0 { undeliver(2, merlion) } else { deliver(2, straits, "2027-01-09") }
    })

    statuses = replies.map(reply => reply.status())
    expect statuses == [204, 409] or statuses == [409, 200]
    expect_conflict(replies[Int(statuses[0] == 204)], "out_of_order")
    left: Text = if statuses[0] == 204 { "null" } else { "2027-01-09" }
    expect column(admin().get("/claims/2"), "delivered_on") == ["2027-01-04", left, left]
  })
}

test "two days that are corrected at once don't cross" {
  with_delivery(() => {
    expect deliver(2, merlion, "2027-01-05").status() == 200
    expect deliver(2, straits, "2027-01-08").status() == 200
    replies = in_any_order(2, i => {
      if i == 0 { deliver(2, merlion, "2027-01-07") } else { deliver(2, straits, "2027-01-06") }
    })

    first = if replies[0].status() == 200 { 0 } else { 1 }
    expect_conflict(replies[1 - first], "out_of_order")
    expect admin().get("/claims/2").body == replies[first].body
  })
}

test "two people may record the same delivery at once" {
  with_delivery(() => {
    replies = in_any_order(2, _ => deliver(2, straits, "2027-01-09"))
    expect replies.all(reply => reply.body == admin().get("/claims/2").body)
  })
}

test "a delivery that's recorded just as its claim is deleted goes with it" {
  with_delivery(() => {
    replies = in_any_order(2, i => {
      if i == 0 { admin().delete("/claims/2") } else { deliver(2, straits, "2027-01-09") }
    })

    expect replies[0].status() == 204 and replies[1].status() is 200 | 404
    expect test_db.rows("select * from delivery").is_empty()
  })
}
