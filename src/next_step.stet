// Who holds a claim now, and by when they have to pass it on.
import json { Json }
import time { Date }
import ./calendar { Calendar, date_of }
import ./chains { Chain }
import ./holidays { PublicHolidays }
import ./parties { Mention }
import ./report
import ./schedule
import ./terms { Loss, Money }

pub data NextStep {
  from: Mention,
  to: Mention,
  amount: Money,
  deadline: Date,
  due_on: Date?,
  status: Status,
}

pub NextStep is Json { writes_null = true }

pub type Status = in_time | late | missed
pub Status is Json

fn status_on(today: Date, due_on: Date?, deadline: Date) -> Status {
  if due_on is some(due) and today <= due { return :in_time }
  if today <= deadline { :late } else { :missed }
}

// The first day on which the holder could pass the claim on.
spec fn first_day(loss: Loss, handovers: [Date]) -> Int {
  if handovers.size == 0 {
    loss.incident_on.day_number()
  } else {
    handovers[handovers.size - 1].day_number()
  }
}

// How much of the loss gets past its first `count` contracts, which it reached on these days.
spec fn passed_up(chain: Chain, position: Int, loss: Loss, handovers: [Date], count: Int) -> Money {
  decreases count

  if not (0 < count <= handovers.size and count - 1 <= position < chain.contracts.size) {
    return loss.amount
  }

  below = chain.contracts[position - count + 1].terms
  if below.excludes(loss) or handovers[count - 1].day_number() > below.deadline(loss) { return 0 }
  below.payable(passed_up(chain, position, loss, handovers, count - 1))
}

// `position` is that of the claimant's contract in the chain, and `handovers` are the recorded
// days of the claim's filing and its deliveries. Each of them moves the claim up by one company.
pub fn of(
  chain: Chain,
  position: Size,
  calendar: Calendar,
  loss: Loss,
  handovers: [Date],
  today: Date,
) -> NextStep? {
  require handovers.size - 1 <= position < chain.contracts.size

  // There's a step if and only if the holder's own contract would pay something on what it holds.
  spec held_at = position - handovers.size
  spec held = passed_up(chain, position, loss, handovers, handovers.size)
  claim (result is not none)
    == (held_at >= 0
      and not chain.contracts[held_at].terms.excludes(loss)
      and chain.contracts[held_at].terms.payable(held) > 0)

  claim if result is some(step) {
    step.from.names(chain.contracts[held_at].charterer)
      and step.to.names(
        if held_at == 0 { chain.owner } else { chain.contracts[held_at - 1].charterer }
      )
      and step.amount == held
      and step.deadline.day_number() == chain.contracts[held_at].terms.deadline(loss)
  }

  // Nobody is told to claim more than the contract below them could have made them pay.
  claim if result is some(step)
      and handovers.size > 0
      and chain.contracts[held_at + 1].terms.maximum is some(most) {
    step.amount <= most
  }

  // `due_on_is_exact` says what this means to the holder.
  claim if result is some(step) {
    last = schedule.safe_day(calendar, chain.links_from(held_at), loss)
    match step.due_on {
      some(due) => due.day_number() == last and last >= first_day(loss, handovers)
      none => last < first_day(loss, handovers)
    }
  }

  claim if result is some(step) {
    is_in_time = step.due_on is some(due) and today.day_number() <= due.day_number()
    (step.status is :in_time) == is_in_time
      and (step.status is :missed) == (today.day_number() > step.deadline.day_number())
  }

  own = try Size.of(position - handovers.size)  // If there's none, the owner has the claim.
  var amount: Money = loss.amount
  for at, date in handovers {
    invariant amount == passed_up(chain, position, loss, handovers, at)

    amount = chain.contracts[position - at].terms.rule_on(loss, amount, date.day_number()).paid
  }

  contract = chain.contracts[own]
  deadline = contract.terms.deadline(loss)
  if contract.terms.rule_on(loss, amount, deadline).outcome is not :accepted { return none }

  // The holder is in the same place as a claimant who has yet to file.
  last_day = schedule.safe_day(calendar, chain.links_from(own), loss)
  received_on = handovers.last() else loss.incident_on
  due_on: Date? = if last_day < received_on.day_number() { none } else { date_of(last_day) }
  NextStep {
    from: contract.charterer.mention(),
    to: chain.party_above(own).mention(),
    amount,
    deadline: date_of(deadline),
    due_on,
    status: status_on(today, due_on, date_of(deadline)),
  }
}

// Take a holder that delivers a claim on any day since it got it, after which the claim reaches the
// contracts on `days`. It meets every deadline if and only if it was delivered by `due_on`. So that
// date is neither late nor early, and is only none if no day would do. And a claim is `in_time` if
// and only if delivering it today would do.
//
// As in `report.safe_date_is_exact`, the claim moves by the `actual` calendar, so the report's
// warning leaves out no year that `due_on` depends on, whichever days the report is for.
pub proof fn due_on_is_exact(
  chain: Chain,
  position: Size,
  public_holidays: PublicHolidays,
  actual: Calendar,
  loss: Loss,
  assumed_arrivals: [Date],
  handovers: [Date],
  today: Date,
  step: NextStep,
  days: [Int],
) {
  require handovers.size <= position < chain.contracts.size,
    1 <= assumed_arrivals.size <= position + 1
  require schedule.is_journey(actual, chain.links_from(position - handovers.size), days)
  require days[0] >= first_day(loss, handovers) >= loss.incident_on.day_number()

  // This is about any step and report that are returned. `of` makes the last call itself.
  require of(chain, position, public_holidays.calendar, loss, handovers, today) returns _,
    of(chain, position, public_holidays.calendar, loss, handovers, today) == step
  require report.of(chain, position, public_holidays, loss, assumed_arrivals, handovers) returns _
  require schedule.safe_day(
    public_holidays.calendar,
    chain.links_from(position - handovers.size),
    loss,
  ) returns _
  require public_holidays.only_differs_elsewhere(
    report.of(
      chain, position, public_holidays, loss, assumed_arrivals, handovers,
    ).years_without_holidays,
    actual,
  )

  spec meets_all = every at, day in days {
    day <= chain.contracts[position - handovers.size - at].terms.deadline(loss)
  }

  claim (step.due_on is some(due) and days[0] <= due.day_number()) == meets_all
  claim if days[0] == today.day_number() { (step.status is :in_time) == meets_all }

  shown = report.of(chain, position, public_holidays, loss, assumed_arrivals, handovers)
  links = chain.links_from(position - handovers.size)
  prove every at, link in links {
    public_holidays.calendar.agrees_with(actual, days[0], link.terms.deadline(loss) + 1)
  } by {
    holidays.accounted_days_agree(
      public_holidays,
      shown.years_without_holidays,
      actual,
      loss.incident_on,
      shown.contracts[handovers.size + at].deadline,
    )
  }

  schedule.safe_day_is_exact(public_holidays.calendar, actual, links, loss, days)
}

// A claim's next step never disagrees with its report. The holder is told to claim just what the
// report has it claim, and if the report shows it recovering anything, it has a next step.
pub proof fn agrees_with_report(
  chain: Chain,
  position: Size,
  public_holidays: PublicHolidays,
  loss: Loss,
  assumed_arrivals: [Date],
  handovers: [Date],
  today: Date,
) {
  require handovers.size <= position < chain.contracts.size
  require if handovers.is_empty() {
    assumed_arrivals.size == 1
  } else {
    assumed_arrivals == handovers
  }

  require report.of(chain, position, public_holidays, loss, assumed_arrivals, handovers) returns _
  require of(chain, position, public_holidays.calendar, loss, handovers, today) returns _

  spec stage = report.of(
    chain, position, public_holidays, loss, assumed_arrivals, handovers,
  ).contracts[handovers.size]
  claim match of(chain, position, public_holidays.calendar, loss, handovers, today) {
    some(step) => step.amount == stage.claimed
      and step.from == stage.from
      and step.to == stage.to
      and stage.outcome is :accepted | :too_late
    none => stage.paid == 0
  }

  report_passes_up(
    chain, position, public_holidays, loss, assumed_arrivals, handovers, handovers.size,
  )
}

proof fn report_passes_up(
  chain: Chain,
  position: Size,
  public_holidays: PublicHolidays,
  loss: Loss,
  assumed_arrivals: [Date],
  handovers: [Date],
  count: Size,
) {
  require count <= handovers.size <= position < chain.contracts.size
  require if handovers.is_empty() {
    assumed_arrivals.size == 1
  } else {
    assumed_arrivals == handovers
  }

  require report.of(chain, position, public_holidays, loss, assumed_arrivals, handovers) returns _
  decreases count
  claim report.of(
    chain, position, public_holidays, loss, assumed_arrivals, handovers,
  ).contracts[count].claimed == passed_up(chain, position, loss, handovers, count)

  if count > 0 {
    report_passes_up(chain, position, public_holidays, loss, assumed_arrivals, handovers, count - 1)
  }
}
