import ./samples { breakdown, date, day, within }
import ./schedule { ForwardingDays }
import ./terms { ClaimAmount, Deadlines }

fn compare(
  below: Terms,
  above: Terms,
  forwarding_days: ForwardingDays = 2,
  holidays: [Day] = [],
) -> Gaps {
  days = Calendar { holidays: Set.of(holidays) }
  between(days, below, Link { forwarding_days, terms: above }, day("2027-03-01"))
}

test "equal deadlines leave no time to forward a claim" {
  // The deadlines for January 30 fall on March 1, a Monday, so it's the oldest incident still open.
  above = Terms { deadline_days: Deadlines { breakdown: 30, fuel: 90 } }
  expect compare(within(30), above).deadlines
    == [Shortfall { kind: :breakdown, days_short: 4, incident_on: date("2027-01-30") }]
}

test "a margin that covers any weekend may not cover a holiday" {
  expect compare(within(30), within(34)).is_empty()
  expect compare(within(30), within(34), holidays: [day("2027-08-09")]).deadlines
      .map(gap => gap.days_short)
    == [1, 1]
}

test "an exclusion is only a gap if the contract below lacks it" {
  below = Terms { ..within(30), excluded_causes: ["crane", "war"] }
  above = Terms { ..within(60), excluded_kinds: [:fuel], excluded_causes: ["crane", "hull"] }
  expect compare(below, above).excluded_kinds == [:fuel]
  expect compare(below, above).excluded_causes == ["hull"]
  expect compare(Terms { ..below, excluded_kinds: [:breakdown, :fuel] }, above).is_empty()
}

test "the most that a minimum and a maximum leave is what trying every amount finds" {
  cents = [0, 1, 2, 5]
  maximums: List<ClaimAmount?> = [none, 0.01, 0.03, 0.06]
  below = Terms {
    ..within(30),
    minimum: Cash.units(each(cents)),
    minimum_is_deductible: each(false, true),
    maximum: each(maximums),
  }

  above = Terms {
    ..within(60),
    minimum: Cash.units(each(cents)),
    minimum_is_deductible: each(false, true),
    maximum: each(maximums),
  }

  // From 20 cents on, a larger claim never leaves the company with less.
  var most: Cash = 0
  for amount in List.filled_by(20, n => n + 1) + [largest_amount.units] {
    paid = below.payable(Cash.units(amount))
    most = max(most, paid - above.payable(paid))
  }

  expect compare(below, above).most_held == most
}

test "a shortfall is real, and shortening the deadline below by that much removes it" {
  (forwarding_days, above) = (each(0..7), within(each(20, 30, 31)))
  [gap, ..] = compare(within(30), above, forwarding_days).deadlines else panic("they're too close")
  loss = Loss { ..breakdown(100), incident_on: gap.incident_on }
  shortened = 30 - gap.days_short
  expect Calendar {}.forward(within(shortened + 1).deadline(loss), forwarding_days)
    > above.deadline(loss)
  expect compare(within(shortened), above, forwarding_days).is_empty()
}

test "a gap is no larger than what the contract below could ever pay" {
  below = Terms { ..within(30), minimum: 999_999_999_990, minimum_is_deductible: true }
  above = Terms { ..within(7), minimum: 500, minimum_is_deductible: each(false, true) }
  expect compare(below, above).most_held == 10
  expect compare(Terms { ..below, minimum: largest_amount }, above).is_empty()
}

test "a maximum above is only a gap if the contract below can pay more" {
  above = Terms { ..within(60), maximum: 30_000 }
  expect compare(within(30), above).most_held == 999_999_970_000
  expect compare(Terms { ..within(30), maximum: 30_000.01 }, above).most_held == 0.01
  expect compare(Terms { ..within(30), maximum: 30_000 }, above).is_empty()
}

test "a maximum below can put every claim under the threshold above" {
  below = Terms { ..within(30), minimum: 40_000, maximum: 10_000 }
  expect compare(below, Terms { ..within(60), minimum: 20_000 }).most_held == 10_000
  expect compare(below, Terms { ..within(60), minimum: 10_000 }).is_empty()
}
