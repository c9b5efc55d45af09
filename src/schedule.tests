import ./samples { breakdown, day, within }
import ./terms { DeadlineDays }

fn link(forwarding_days: ForwardingDays, deadline_days: DeadlineDays) -> Link {
  Link { forwarding_days, terms: within(deadline_days) }
}

test "the safe day leaves each party its working days" {
  // The deadlines are April 30, April 15 and March 31. Good Friday is March 26.
  links = [link(9, 60), link(3, 45), link(2, 30)]
  easter = Calendar { holidays: Set.of([day("2027-03-26")]) }
  expect last_filing_days(easter, links, breakdown(100))
    == [day("2027-04-30"), day("2027-04-12"), day("2027-03-23")]
  expect safe_day(easter, links, breakdown(100)) == day("2027-03-23")
  expect safe_day(Calendar {}, links, breakdown(100)) == day("2027-03-24")
  expect arrivals(easter, links, [day("2027-03-23")])
    == [day("2027-03-23"), day("2027-03-29"), day("2027-03-31")]
}

test "estimates go on from the last known day, even if that's a day off" {
  links = [link(9, 60), link(3, 45), link(2, 30)]
  expect arrivals(Calendar {}, links, [day("2027-03-05"), day("2027-03-06")])
    == [day("2027-03-05"), day("2027-03-06"), day("2027-03-10")]
}

test "the claimant's own deadline may be the tightest, and may be a Sunday" {
  expect safe_day(Calendar {}, [link(5, 6), link(1, 90)], breakdown(100)) == day("2027-03-07")
}

test "the safe day is before the incident if forwarding takes longer than a deadline allows" {
  expect safe_day(Calendar {}, [link(0, 30), link(5, 4)], breakdown(100)) == day("2027-02-26")
}
