// Mismatches between the contract under which a company rents a ship out and the one under which it
// rents it in. Each is a way for the company to have to pay a claim that it can't pass on in full.
import json { Json }
import time { Date }
import ./calendar { Calendar, Day, working_days_add_up }
import ./schedule { Link }
import ./terms { Cash, Cause, Kind, Loss, Money, Terms }

// Weekends and holidays make a deadline tighter for some incidents than for others, so deadlines
// are compared for an incident on each of this many days.
pub const days_compared = 366

// `most_held` is the most that the minimum above can leave the company with on one claim.
pub data Gaps is Json {
  excluded_kinds: List<Kind>,
  excluded_causes: List<Cause>,
  most_held: Money,
  deadlines: List<Shortfall>,
}

// The deadline below is `days_short` days too late to forward a claim that arrives at the last
// moment. That's at its worst, which is first reached for an incident on `incident_on`.
pub data Shortfall is Json { kind: Kind, days_short: Int, incident_on: Date }

pub fn Gaps.is_empty(self) -> Bool {
  @excluded_kinds.is_empty()
    and @excluded_causes.is_empty()
    and @most_held == 0
    and @deadlines.is_empty()
}

pub fn between(calendar: Calendar, below: Terms, above: Link, first: Day) -> Gaps {
  claim every kind: Kind {
    if not below.excluded_kinds.has(kind) {
      if above.terms.excluded_kinds.has(kind) {
        result.excluded_kinds.has(kind)
      } else {
        result.most_held == most_held(below, above.terms)
          and (every cause in above.terms.excluded_causes {
            below.excluded_causes.has(cause) or result.excluded_causes.has(cause)
          })
          and (not result.deadlines.is_empty()
            or leaves_time(calendar, below, above, kind, first, days_compared))
      }
    }
  }

  var gaps = Gaps { excluded_kinds: [], excluded_causes: [], most_held: 0, deadlines: [] }
  for kind in Kind.all {
    if below.excluded_kinds.has(kind) { continue }
    if above.terms.excluded_kinds.has(kind) {
      gaps.excluded_kinds.push(kind)
      continue
    }

    gaps.excluded_causes =
      above.terms.excluded_causes.filter(cause => not below.excluded_causes.has(cause))
    gaps.most_held = most_held(below, above.terms)
    if worst_shortfall(calendar, below, above, kind, first) is some(shortfall) {
      gaps.deadlines.push(shortfall)
    }
  }

  gaps
}

fn most_held(below: Terms, above: Terms) -> Money {
  claim every claimed: Money {
    below.payable(claimed) - above.payable(below.payable(claimed)) <= result
  }

  if above.minimum_is_deductible { return above.minimum }
  least_paid: Cash = if below.minimum_is_deductible { 0.01 } else { max(below.minimum, 0.01) }
  if least_paid < above.minimum { above.minimum - 0.01 } else { 0 }
}

// Says that there are enough working days between the two deadlines, for each of `count` incidents.
spec fn leaves_time(
  calendar: Calendar,
  below: Terms,
  above: Link,
  kind: Kind,
  first: Int,
  count: Int,
) -> Bool {
  every incident in first..first + count {
    calendar.working_days(
      incident + below.days_to_claim(kind),
      incident + above.terms.days_to_claim(kind) + 1,
    ) > above.forwarding_days
  }
}

fn worst_shortfall(
  calendar: Calendar,
  below: Terms,
  above: Link,
  kind: Kind,
  first: Day,
) -> Shortfall? {
  claim if result is none {
    leaves_time(calendar, below, above, kind, first, days_compared)
  }

  var days_short = 0, worst = first
  for incident in first..first + days_compared {
    invariant days_short > 0 or leaves_time(calendar, below, above, kind, first, incident - first)

    deadline_below = incident + below.days_to_claim(kind)
    deadline_above = incident + above.terms.days_to_claim(kind)
    needed_by = calendar.last_receipt(deadline_above, above.forwarding_days)
    if deadline_below - needed_by > days_short {
      days_short = deadline_below - needed_by
      worst = incident
    }
  }

  if days_short == 0 { return none }
  Shortfall { kind, days_short, incident_on: Date.from_day_number(worst) }
}

// A company with no gaps recovers every cent that it has to pay.
pub proof fn no_gaps_means_no_loss(
  calendar: Calendar,
  below: Terms,
  above: Link,
  first: Day,
  loss: Loss,
  claimed: Money,
  paid: Money,
  received: Day,
  sent: Day,
) {
  require first <= loss.incident_on.day_number() < first + days_compared
  require calendar.is_forwarded(received, above.forwarding_days, sent)
  require between(calendar, below, above, first).is_empty()
  require paid == below.rule_on(loss, claimed, received).paid
  claim above.terms.rule_on(loss, paid, sent).paid == paid

  if received <= below.deadline(loss) <= above.terms.deadline(loss) < sent {
    working_days_add_up(calendar, received, below.deadline(loss), sent)
  }
}
