import keys { KeyChecks }
import server/scenarios
import ./api { admin, expect_refusal, in_any_order, plain_chain, set_holidays }
import ./main { test_keys, with_server, with_upgraded_server }
import ./ships { example_report, with_example, with_jasmine_claim }

with scenarios, Keys, KeyChecks = test_keys()

fn recorded_holidays(year: Int) -> List<Text> {
  json.decode<List<Text>>(admin().get("/holidays/{year}").json_at("days"))
}

fn in_january(year: Int, n: Int) -> Text { "{year}-01-0{n}" }

// ## Saving a year

test "a year's holidays are replaced together, and other years are left alone" {
  with_server(() => {
    _ = set_holidays(2028, ["2028-01-01"])
    _ = set_holidays(2027, ["2027-01-01"])
    saved = set_holidays(2027, ["2027-12-31", "2027-03-26", "2027-12-31"], ["2027-01-01"])
    expect saved.status() == 200 and saved.body == admin().get("/holidays/2027").body
    expect_refusal(set_holidays(2027, ["2028-01-01"]), "days")
    expect admin().get("/holidays/2027").json_at("days") == `["2027-03-26","2027-12-31"]`
    expect set_holidays(2027, [], ["2027-03-26", "2027-12-31"]).status() == 200
    expect admin().get("/holidays/2027").json_at("days") == "[]"
    expect admin().get("/holidays/2028").json_at("days") == `["2028-01-01"]`
  })
}

test "a refusal names every holiday that's left out, even of a full year" {
  with_server(() => {
    days = List.filled_by(100, n => "2027-{(n / 10 + 1).zero_pad(2)}-1{n % 10}")
    expect set_holidays(2027, days).status() == 200
    refused = set_holidays(2027, ["2027-12-25"])
    expect refused.status() == 409 and refused.text_at("code") == "holiday_left_out"
    expect days.all(date => refused.text_at("error").contains(date))
  })
}

test "saving just a new holiday doesn't lose Christmas, and so make the safe date too late" {
  with_example(() => {
    refused = set_holidays(2026, ["2026-11-09"])
    expect example_report().text_at("safe_date") == "2026-12-23"
    expect refused.status() == 409 and refused.text_at("error").contains("2026-12-25")
    expect admin().get("/holidays/2026").json_at("days") == `["2026-12-25"]`
  })
}

test "two lists of holidays that are saved at once aren't mixed" {
  with_server(() => {
    replies = in_any_order(2, i => set_holidays(2027, ["2027-01-0{i + 1}"], ["2027-01-0{2 - i}"]))
    expect replies.map(reply => reply.status()) == [200, 200]
    expect admin().get("/holidays/2027").int_at("days.size") == 1
  })
}

test "of two people who each add a holiday at once, the second is told of the first one's" {
  with_server(() => {
    known: List<Text> = each([], ["2027-12-25"])
    _ = set_holidays(2027, known)
    lists = [1, 2].map(n => [in_january(2027, n)] + known)
    replies = in_any_order(2, i => set_holidays(2027, lists[i]))
    expect replies.map(reply => reply.status()).sorted() == [200, 409]
    first = if replies[0].status() == 200 { 0 } else { 1 }
    expect recorded_holidays(2027) == lists[first]
    expect replies[1 - first].text_at("error").contains(lists[first][0])
  })
}

// ## Complete years

test "a report warns of a year that's only half entered" {
  with_example(() => {
    expect example_report().json_at("years_without_holidays") == "[2026,2027]"
    expect example_report().text_at("safe_date") == "2026-12-23"
    expect admin().get("/holidays/2026").body == `{"days":["2026-12-25"],"is_complete":false}`
  })
}

fn expect_example(safe_date: Str, warning: Str) {
  expect example_report().text_at("safe_date") == safe_date
  expect example_report().json_at("years_without_holidays") == warning
}

test "a year is called complete, added to and corrected, and the report follows" {
  with_example(() => {
    expect set_holidays(2026, ["2026-12-25"], is_complete: true).status() == 200
    expect_refusal(set_holidays(2027, [], is_complete: true), "days")
    expect_example("2026-12-23", "[2027]")

    expect set_holidays(2026, ["2026-11-09"]).status() == 409
    expect admin().get("/holidays/2026").body == `{"days":["2026-12-25"],"is_complete":true}`
    expect set_holidays(2026, ["2026-11-09", "2026-12-25"]).body
      == `{"days":["2026-11-09","2026-12-25"],"is_complete":false}`
    expect_example("2026-12-23", "[2026,2027]")

    for _ in 0..2 {
      expect set_holidays(2026, ["2026-11-09"], ["2026-12-25"], true).body
        == `{"days":["2026-11-09"],"is_complete":true}`
    }

    expect_example("2026-12-24", "[2027]")
    expect_refusal(set_holidays(2026, ["2026-11-09"], ["2026-11-09"]), "removing")
  })
}

test "two saves at once don't leave one's days with the other's word that they're complete" {
  with_server(() => {
    replies = in_any_order(2, i => {
      if i == 0 {
        return set_holidays(2027, ["2027-01-01"], ["2027-01-02"], true)
      }

      set_holidays(2027, ["2027-01-01", "2027-01-02"])
    })

    expect replies.all(reply => reply.status() == 200)
    expect admin().get("/holidays/2027").body == `{"days":["2027-01-01"],"is_complete":true}`
      or admin().get("/holidays/2027").body
        == `{"days":["2027-01-01","2027-01-02"],"is_complete":false}`
  })
}

test "a year that an older build saved keeps its days, and isn't complete" {
  christmas: Sql = "insert into holiday values ('2026-12-25')"
  with_upgraded_server(:before_complete_years, christmas, () => {
    expect admin().get("/holidays/2026").body == `{"days":["2026-12-25"],"is_complete":false}`
  })
}

// ## Plain models of saves

// There are few years and days, so that saves often name the same ones.
type DrawnYear = Int where 2027 <= it <= 2028
type DrawnDay = Int where 1 <= it <= 3

data DrawnSave {
  year: DrawnYear,
  days: List<DrawnDay>,
  removing: List<(DrawnYear, DrawnDay)>,
  is_complete: Bool?,
} where days.size <= 4 and removing.size <= 2

type DrawnSaves = List<DrawnSave> where it.size <= 8

test "whatever is saved, a holiday only goes if it's named for removal" (saves: DrawnSaves) {
  with_server(() => {
    var model = List<Text>()
    for save in saves {
      days = save.days.map(n => in_january(save.year, n))
      removing = save.removing.map(((year, n)) => in_january(year, n))
      (own, others) = (
        model.filter(date => date.starts_with("{save.year}")),
        model.filter(date => not date.starts_with("{save.year}")),
      )
      forgotten = own.filter(date => not days.has(date) and not removing.has(date))

      reply = set_holidays(save.year, days, removing, save.is_complete)
      if days.any(date => removing.has(date)) {
        expect_refusal(reply, "removing")
      } else if days.is_empty() and save.is_complete == true {
        expect_refusal(reply, "days")
      } else if forgotten.is_empty() {
        expect reply.status() == 200
        model = (others + days).sorted()
        model.dedup()
      } else {
        expect reply.status() == 409
        expect model.filter(date => reply.text_at("error").contains(date)) == forgotten
      }

      expect recorded_holidays(2027) + recorded_holidays(2028) == model
    }
  })
}

test "claims and gaps warn of each year whose latest save didn't call it complete" (
  saves: DrawnSaves,
) {
  with_jasmine_claim(() => {
    // The claim now depends on 2027 and 2028, and the gaps on 2029 as well.
    expect admin().put("/chains/1", plain_chain("Jasmine", [1, 2, 4]).replace("30", "365")).status()
      == 200
    var is_complete = Map.of_pairs([(2027, false), (2028, false)])
    for save in saves {
      days = save.days.map(n => in_january(save.year, n))
      removing = save.removing.map(((year, n)) => in_january(year, n))
      if set_holidays(save.year, days, removing, save.is_complete).status() == 200 {
        is_complete[save.year] = save.is_complete else false
      }

      unsure = is_complete.filter_map((year, is_known) => if is_known { none } else { some(year) })
      expect admin().get("/claims/1").json_at("years_without_holidays") == json.encode(unsure)
      expect admin().get("/chains/1/gaps").json_at("years_without_holidays")
        == json.encode(unsure + [2029])
      for year, is_known in is_complete {
        expect admin().get("/holidays/{year}").json_at("is_complete") == "{is_known}"
      }
    }
  })
}
