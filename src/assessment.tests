import time { Date }
import ./samples { breakdown, day, within }
import ./terms { Cash, ClaimAmount, Deadlines, Kind, Outcome, Terms }

fn Assessment.outcomes(self) -> List<Outcome> { @findings.map(finding => finding.ruling.outcome) }

// A claim for 1,000.01, where each party needs two working days.
fn follow(contracts: [Terms], filed: Str = "2027-03-01") -> Assessment {
  links = contracts.map(contract => Link { forwarding_days: 2, terms: contract })
  assess(Calendar {}, links, breakdown(1000.01), [day(filed)])
}

test "a claim stops at the first contract that excludes it" {
  excluding = Terms { ..within(30), excluded_causes: ["main_engine"] }
  found = follow([within(30), excluding, within(0)])
  expect found.outcomes() == [:accepted, :excluded, :not_reached]
  expect found.left == [0, 1000.01, 0, 0]
}

test "a claim that's a day late stays with whoever couldn't pass it on" {
  contracts = [within(30), within(30), within(30)]
  expect follow(contracts).safe_day == day("2027-03-25")
  expect follow(contracts, "2027-03-25").left == [0, 0, 0, 1000.01]
  expect follow(contracts, "2027-03-26").left == [0, 0, 1000.01, 0]
  expect follow(contracts, "2027-03-26").outcomes() == [:accepted, :accepted, :too_late]
}

test "a handovers day decides whether a claim was late, and doesn't move the safe day" {
  links = List.filled(2, Link { forwarding_days: 2, terms: within(30) })
  slow = assess(Calendar {}, links, breakdown(100), [day("2027-03-01"), day("2027-04-01")])
  quick = assess(Calendar {}, links, breakdown(100), [day("2027-03-31"), day("2027-03-31")])
  expect slow.left == [0, 100, 0] and quick.left == [0, 0, 100]
  expect slow.safe_day == day("2027-03-29") and quick.safe_day == slow.safe_day
}

test "a deductible can take a claim under the next contract's minimum" {
  deductible = Terms { ..within(30), minimum: 0.02, minimum_is_deductible: true }
  found = follow([deductible, Terms { ..within(30), minimum: 1000 }])
  expect found.outcomes() == [:accepted, :below_minimum]
  expect found.left == [0.02, 999.99, 0]
}

test "no day is safe if forwarding takes longer than a deadline allows" {
  expect follow([within(30), within(1)]).safe_day is none
  expect follow([within(30), within(2)]).safe_day == day("2027-03-01")
}

// ## A plain model
// It carries the paperwork along a day at a time, and finds the safe date by trying every date.

type Days = Int where 0 <= it <= 30
type Wait = Int where 0 <= it <= 9
type Cents = Int where 0 <= it <= 12
type SomeCents = Cents where it > 0
type Snag = nothing | no_fuel | no_cranes

data SmallContract {
  breakdown_days: Days,
  fuel_days: Days,
  forwarding_days: Int where 0 <= it <= 6,
  minimum: Cents,
  is_deductible: Bool,
  maximum: SomeCents?,
  snag: Snag,
}

data World {
  contracts: List<SmallContract> where 1 <= it.size <= 5,
  holidays: List<Days>,
  kind: Kind,
  is_crane: Bool,
  cents: SomeCents,
  incident: Days,
}

fn nth_date(n: Int) -> Date {
  samples.date("2027-12-01").plus_days(n) else panic("that's a date")
}

fn World.is_day_off(self, n: Int) -> Bool {
  nth_date(n).weekday() > 5 or @holidays.any(holiday => holiday == n)
}

// `handovers` has the day of filing, and then those of any deliveries.
fn World.lateness(self, handovers: [Int]) -> List<Bool> {
  var today = 0, lateness = List<Bool>()
  for at, contract in @contracts {
    if handovers.get(at) is some(delivered) {
      today = delivered
    } else {
      while @is_day_off(today) { today += 1 }
      for _ in 0..contract.forwarding_days {
        today += 1
        while @is_day_off(today) { today += 1 }
      }
    }

    allowed = if @kind == :fuel { contract.fuel_days } else { contract.breakdown_days }
    lateness.push(today - @incident > allowed)
  }

  lateness
}

fn World.cents_left(self, handovers: [Int]) -> List<Int> {
  var left = List.filled(@contracts.size + 1, 0)
  left[0] = @cents
  for at, contract in @contracts {
    if contract.snag == :no_fuel and @kind == :fuel { break }
    if contract.snag == :no_cranes and @is_crane { break }
    if @lateness(handovers)[at] or left[at] < contract.minimum { break }
    kept = if contract.is_deductible { contract.minimum } else { 0 }
    left[at + 1] = left[at] - kept
    left[at] = kept
    while contract.maximum is some(most) and left[at + 1] > most {
      left[at + 1] -= 1
      left[at] += 1
    }
  }

  left
}

fn SmallContract.link(self) -> Link {
  contract = Terms {
    deadline_days: Deadlines { breakdown: @breakdown_days, fuel: @fuel_days },
    minimum: Cash.units(@minimum),
    minimum_is_deductible: @is_deductible,
    maximum: @maximum.map(cents => ClaimAmount(Cash.units(cents))),
    excluded_kinds: if @snag == :no_fuel { [:fuel] } else { [] },
    excluded_causes: if @snag == :no_cranes { ["crane"] } else { [] },
  }

  Link { forwarding_days: @forwarding_days, terms: contract }
}

fn World.calendar(self) -> Calendar {
  Calendar { holidays: Set.of(@holidays.map(n => Int(nth_date(n).day_number()))) }
}

fn World.loss(self) -> Loss {
  Loss {
    kind: @kind,
    cause: if @is_crane { "crane" } else { "other" },
    amount: Cash.units(@cents),
    incident_on: nth_date(@incident),
  }
}

test "an assessment agrees with the plain model" (world: World, delay: Days, waits: List<Wait>) {
  var safe: Day? = none
  for n in world.incident..world.incident + 40 {
    if not world.lateness([n]).has(true) { safe = nth_date(n).day_number() }
  }

  // The claim is assessed when it's filed, and again after each delivery.
  var handovers = List<Int>()
  for wait in ([Int(delay)] + waits.map(wait => Int(wait))).first_items(world.contracts.size) {
    handovers.push((handovers.last() else world.incident) + wait)
    found = assess(
      world.calendar(),
      world.contracts.map(contract => contract.link()),
      world.loss(),
      handovers.map(n => Int(nth_date(n).day_number())),
    )

    expect found.safe_day == safe
    expect found.left.map(amount => amount.units) == world.cents_left(handovers)
  }
}
