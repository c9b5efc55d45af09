// A claim's assessment as the API shows it, with dates and the parties' names.
import json { Json }
import time { Date }
import ./assessment
import ./calendar { Calendar, Day, date_of }
import ./chains { Chain }
import ./holidays { PublicHolidays }
import ./parties { Mention }
import ./schedule
import ./terms { Loss, Money, Outcome, Ruling, Terms }

// Both lists run from the claimant toward the owner.
pub data Report {
  safe_date: Date?,
  assessed_as_filed_on: Date,
  contracts: List<Stage>,
  left_with: List<Share>,
  years_without_holidays: List<Int>,
}

pub Report is Json { writes_null = true }

pub data Stage {
  from: Mention,
  to: Mention,
  deadline: Date,
  file_by: Date?,
  arrives_on: Date?,
  delivered_on: Date?,
  outcome: Outcome,
  claimed: Money,
  paid: Money,
}

pub Stage is Json { writes_null = true }

pub data Share { party: Mention, amount: Money, reason: Reason? }
pub Share is Json { writes_null = true }

pub type Reason = owner | deductible | over_maximum | excluded | too_late | below_minimum
pub Reason is Json

// Why a charterer is left with some of a claim, if it is.
table reason_for(outcome: Outcome, is_over_maximum: Bool) -> Reason? {
  :accepted      | true  => :over_maximum
  :accepted      | false => :deductible
  :excluded      | _     => :excluded
  :too_late      | _     => :too_late
  :below_minimum | _     => :below_minimum
  :not_reached   | _     => none
}

fn share(party: Mention, amount: Money, reason: Reason?) -> Share {
  Share { party, amount, reason: if amount > 0 { reason } else { none } }
}

// Says that `shown` is this day, or is none if the day is before the incident.
spec fn shows_day(shown: Date?, day: Int, loss: Loss) -> Bool {
  match shown {
    some(date) => date.day_number() == day and day >= loss.incident_on.day_number()
    none => day < loss.incident_on.day_number()
  }
}

// Says that this is what the terms call for, on the day that the claim is shown to arrive.
spec fn Stage.follows(self, contract: Terms, loss: Loss) -> Bool {
  @deadline.day_number() == contract.deadline(loss) and match @arrives_on {
    some(date) => @claimed > 0 and contract.calls_for(loss, date.day_number(), @ruling())
    none => @outcome is :not_reached and @claimed == 0 and @paid == 0
  }
}

pub spec fn Stage.ruling(self) -> Ruling {
  Ruling { outcome: @outcome, claimed: @claimed, paid: @paid }
}

spec fn Stage.last_day(self) -> Int {
  max(@deadline.day_number(), (@arrives_on else @deadline).day_number())
}

spec fn Stage.shows(self, finding: assessment.Finding, loss: Loss) -> Bool {
  @ruling() == finding.ruling and shows_day(@file_by, finding.file_by, loss) and match @arrives_on {
    some(date) => @claimed > 0 and date.day_number() == finding.arrives
    none => @claimed == 0
  }
}

spec fn Share.is_left_by(self, stage: Stage, contract: Terms) -> Bool {
  @party == stage.from
    and @amount.units == stage.claimed.units - stage.paid.units
    and (@reason is none) == (@amount == 0)
    and match @reason {
      none => true
      some(:owner) => false
      some(:deductible) => stage.outcome is :accepted and @amount.units == contract.cents_deducted()
      some(:over_maximum) => stage.outcome is :accepted
        and @amount.units > contract.cents_deducted()
        and contract.maximum is some(most)
        and stage.paid == most
      some(:excluded) => stage.outcome is :excluded
      some(:too_late) => stage.outcome is :too_late
      some(:below_minimum) => stage.outcome is :below_minimum
    }
}

spec fn Share.is_owners(self, last: Stage) -> Bool {
  @party == last.to
    and @amount == last.paid
    and if @amount > 0 { @reason is some(:owner) } else { @reason is none }
}

// `position` is that of the claimant's contract in the chain. The claim is assessed as reaching its
// first contracts on `assumed_arrivals`, and the rest of its way is estimated. `handovers` are the
// recorded days of its filing and its deliveries, which are only shown. The two are the same,
// unless the claim hasn't been filed or the report supposes a day of filing.
pub fn of(
  chain: Chain,
  position: Size,
  public_holidays: PublicHolidays,
  loss: Loss,
  assumed_arrivals: [Date],
  handovers: [Date],
) -> Report {
  require position < chain.contracts.size, 1 <= assumed_arrivals.size <= position + 1
  claim result.contracts.size == position + 1 and result.left_with.size == position + 2
  claim result.assessed_as_filed_on == assumed_arrivals[0]
  claim every at, stage in result.contracts { stage.delivered_on == handovers.get(at) }

  // The dates are the schedule's. `safe_date_is_exact` says what that means to a claimant.
  spec route = chain.links_from(position)
  claim shows_day(result.safe_date, schedule.safe_day(public_holidays.calendar, route, loss), loss)
  claim every at, stage in result.contracts {
    any day: Day {
      schedule.is_last_filing_day(public_holidays.calendar, route, loss, at, day)
        and shows_day(stage.file_by, day, loss)
    }
  }

  // The claim arrives on the assumed days, and then each party passes it on in its recorded time.
  claim result.contracts[0].arrives_on is not none
  claim every at, day in assumed_arrivals {
    if result.contracts[at].arrives_on is some(date) { date.day_number() == day.day_number() }
  }

  claim every at in assumed_arrivals.size..result.contracts.size {
    if result.contracts[at].arrives_on is some(sent) {
      result.contracts[at - 1].arrives_on is some(received)
        and public_holidays.calendar.is_forwarded(
          received.day_number(),
          chain.contracts[position - at].charterer.forwarding_days,
          sent.day_number(),
        )
    }
  }

  // Each contract names its two parties, and rules on what was paid under the one below it.
  claim every at, stage in result.contracts {
    stage.from.names(chain.contracts[position - at].charterer)
      and stage.to.names(
        if at == position { chain.owner } else { chain.contracts[position - at - 1].charterer }
      )
  }

  claim every at, stage in result.contracts {
    stage.follows(chain.contracts[position - at].terms, loss)
      and stage.claimed == if at == 0 { loss.amount } else { result.contracts[at - 1].paid }
  }

  // A charterer is left with what it can't recover, and the owner with what it pays.
  claim every at, stage in result.contracts {
    result.left_with[at].is_left_by(stage, chain.contracts[position - at].terms)
  }

  claim result.left_with[position + 1].is_owners(result.contracts[position])
  claim result.left_with.sum(each => each.amount.units) == loss.amount.units

  // No contract pays more than its maximum. One that has none only takes off its deductible.
  claim every at, stage in result.contracts {
    contract = chain.contracts[position - at].terms
    match contract.maximum {
      some(most) => stage.paid <= most
      none => if stage.outcome is :accepted {
        stage.claimed.units - stage.paid.units == contract.cents_deducted()
      }
    }
  }

  // Nobody above a contract that stopped the claim pays anything.
  claim every at, stage in result.contracts {
    if stage.outcome is not :accepted {
      every above in at + 1..result.left_with.size { result.left_with[above].amount == 0 }
    }
  }

  claim if assumed_arrivals.size == 1
      and result.safe_date is some(safe)
      and assumed_arrivals[0].day_number() <= safe.day_number() {
    every stage in result.contracts { stage.outcome is not :too_late }
  }

  // The warning covers every day from the incident to each deadline and each arrival.
  spec warned_years = result.years_without_holidays
  claim every year in warned_years { not public_holidays.complete_years.has(year) }
  claim every stage in result.contracts {
    public_holidays.accounts_for(warned_years, loss.incident_on.day_number(), stage.last_day())
  }

  links = chain.links_from(position)
  filed_on = assumed_arrivals[0]
  assessed = assessment.assess(
    public_holidays.calendar,
    links,
    loss,
    assumed_arrivals.map(date => Int(date.day_number())),
  )

  var contracts = List<Stage>(), left_with = List<Share>(), last_day: Day = filed_on.day_number()
  for at, finding in assessed.findings {
    invariant left_with.sum(each => each.amount.units)
      == assessed.left[..at].sum(amount => amount.units)

    invariant contracts.size == at
    invariant left_with.size == at
    invariant every i, stage in contracts {
      stage.shows(assessed.findings[i], loss) and stage.follows(links[i].terms, loss)
    }

    invariant every stage in contracts { stage.last_day() <= last_day }
    invariant every i, each in left_with { each.amount == assessed.left[i] }

    charterer = chain.contracts[position - at].charterer.mention()
    deadline = date_of(links[at].terms.deadline(loss))
    outcome = finding.ruling.outcome
    contracts.push(Stage {
      from: charterer,
      to: chain.party_above(position - at).mention(),
      deadline,
      file_by: if finding.file_by < loss.incident_on.day_number() {
        none
      } else {
        date_of(finding.file_by)
      },
      arrives_on: if outcome is :not_reached { none } else { date_of(finding.arrives) },
      delivered_on: handovers.get(at),
      outcome,
      claimed: finding.ruling.claimed,
      paid: finding.ruling.paid,
    })

    is_over_maximum = finding.ruling.paid < links[at].terms.after_minimum(finding.ruling.claimed)
    left_with.push(share(charterer, assessed.left[at], reason_for(outcome, is_over_maximum)))
    last_day = max(last_day, deadline.day_number())
    if outcome is not :not_reached { last_day = max(last_day, finding.arrives) }
  }

  left_with.push(share(chain.owner.mention(), assessed.left[links.size], :owner))
  Report {
    safe_date: assessed.safe_day.map(day => date_of(day)),
    assessed_as_filed_on: filed_on,
    contracts,
    left_with,
    years_without_holidays: public_holidays.incomplete_years(loss.incident_on, date_of(last_day)),
  }
}

// Take a claim that's filed on any day from the incident on, and that reaches the contracts on
// `days`. It meets every deadline if and only if it was filed by the report's safe date. So the
// date is neither late nor early, and is only none if no day would do.
//
// The claim moves by the `actual` calendar, which may have any holidays in the years that are
// neither complete nor warned of. So the warning leaves out no year that the date depends on.
pub proof fn safe_date_is_exact(
  chain: Chain,
  position: Size,
  public_holidays: PublicHolidays,
  actual: Calendar,
  loss: Loss,
  assumed_arrivals: [Date],
  handovers: [Date],
  days: [Int],
) {
  require position < chain.contracts.size, 1 <= assumed_arrivals.size <= position + 1
  require schedule.is_journey(actual, chain.links_from(position), days)
  require days[0] >= loss.incident_on.day_number()

  // This is about any report that's returned. `of` makes the second call itself.
  require of(chain, position, public_holidays, loss, assumed_arrivals, handovers) returns _
  require schedule.safe_day(public_holidays.calendar, chain.links_from(position), loss) returns _
  require public_holidays.only_differs_elsewhere(
    of(chain, position, public_holidays, loss, assumed_arrivals, handovers).years_without_holidays,
    actual,
  )
  claim (of(chain, position, public_holidays, loss, assumed_arrivals, handovers).safe_date
        is some(safe)
      and days[0] <= safe.day_number())
    == every at, day in days { day <= chain.contracts[position - at].terms.deadline(loss) }

  shown = of(chain, position, public_holidays, loss, assumed_arrivals, handovers)
  links = chain.links_from(position)
  prove every at, link in links {
    public_holidays.calendar.agrees_with(actual, days[0], link.terms.deadline(loss) + 1)
  } by {
    holidays.accounted_days_agree(
      public_holidays,
      shown.years_without_holidays,
      actual,
      loss.incident_on,
      shown.contracts[at].deadline,
    )
  }

  schedule.safe_day_is_exact(public_holidays.calendar, actual, links, loss, days)
}
