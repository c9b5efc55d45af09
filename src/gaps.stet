// Mismatches between the contract under which a company rents a ship out and the one under which it
// rents it in. Each is a way for the company to have to pay a claim that it can't pass on in full.
import json { Json }
import time { Date }
import ./calendar { Calendar, Day, date_of, working_days_add_up }
import ./schedule { Link }
import ./terms { Cash, Cause, Kind, Loss, Money, Ruling, Terms, largest_amount }

// Weekends and holidays make a deadline tighter for some incidents than for others, so deadlines
// are compared for an incident on each of this many days to come, and for each earlier one that can
// still be claimed for.
pub const days_compared = 366

// `most_held` is the most that the minimum and the maximum above can leave the company with on one
// claim.
pub data Gaps is Json {
  excluded_kinds: List<Kind>,
  excluded_causes: List<Cause>,
  most_held: Money,
  deadlines: List<Shortfall>,
}

// The deadline below is `days_short` days too late to forward a claim that arrives at the last
// moment. That's at its worst, which is first reached for an incident on `incident_on`.
pub data Shortfall is Json { kind: Kind, days_short: Int, incident_on: Date }

pub fn Gaps.is_empty(self) -> Bool {
  // The gap report and its claims both call this, so they wouldn't notice a slip in it.
  claim result
    == (@excluded_kinds.size + @excluded_causes.size + @most_held.units + @deadlines.size == 0)

  @excluded_kinds.is_empty()
    and @excluded_causes.is_empty()
    and @most_held == 0
    and @deadlines.is_empty()
}

// It covers the claims that arrive from below today or later.
pub fn between(calendar: Calendar, below: Terms, above: Link, today: Day) -> Gaps {
  // An exclusion is shown if and only if it stops a claim that the contract below would pay.
  claim every kind: Kind {
    result.excluded_kinds.has(kind)
      == (pays_for(below, kind) and above.terms.excluded_kinds.has(kind))
  }

  spec has_shared_kind = any kind in Kind.all { is_shared(below, above, kind) }
  claim every cause: Cause {
    result.excluded_causes.has(cause)
      == (has_shared_kind
        and above.terms.excluded_causes.has(cause)
        and not below.excluded_causes.has(cause))
  }

  // No gap is shown twice, whatever a contract repeats.
  claim every kind: Kind { result.excluded_kinds.count(each => each == kind) <= 1 }
  claim every cause: Cause { result.excluded_causes.count(each => each == cause) <= 1 }
  claim every kind: Kind { result.deadlines.count(gap => gap.kind == kind) <= 1 }

  claim result.most_held == if has_shared_kind { most_held(below, above.terms) } else { 0 }

  // Each shortfall is real and the right size, and a kind that has none always leaves enough time.
  claim every gap in result.deadlines {
    is_shared(below, above, gap.kind) and gap.is_worst(calendar, below, above, today)
  }

  claim every kind: Kind {
    if is_shared(below, above, kind) {
      (any gap in result.deadlines { gap.kind == kind })
        or leaves_time(calendar, below, above, kind, today, today + days_compared, 0)
    }
  }

  var gaps = Gaps { excluded_kinds: [], excluded_causes: [], most_held: 0, deadlines: [] }
  if below.most_payable() == 0 { return gaps }
  for kind in Kind.all {
    if below.excluded_kinds.has(kind) { continue }
    if above.terms.excluded_kinds.has(kind) {
      gaps.excluded_kinds.push(kind)
      continue
    }

    gaps.excluded_causes = only_excluded_above(below, above.terms)
    gaps.most_held = most_held(below, above.terms)
    if worst_shortfall(calendar, below, above, kind, today) is some(shortfall) {
      gaps.deadlines.push(shortfall)
    }
  }

  gaps
}

spec fn pays_for(contract: Terms, kind: Kind) -> Bool {
  not contract.excluded_kinds.has(kind) and contract.most_payable() > 0
}

// Says that this kind of claim can come from below, and isn't excluded outright above.
spec fn is_shared(below: Terms, above: Link, kind: Kind) -> Bool {
  pays_for(below, kind) and not above.terms.excluded_kinds.has(kind)
}

fn only_excluded_above(below: Terms, above: Terms) -> List<Cause> {
  claim every cause: Cause {
    result.has(cause) == (above.excluded_causes.has(cause) and not below.excluded_causes.has(cause))
  }

  claim every cause: Cause { result.count(each => each == cause) <= 1 }

  var causes = List<Cause>()
  for cause in above.excluded_causes {
    if not below.excluded_causes.has(cause) { causes.push_unique(cause) }
  }

  causes
}

// What the company is left with on a claim that's in time, and that neither contract excludes.
spec fn cents_held(below: Terms, above: Terms, claimed: Money) -> Int {
  below.payable(claimed).units - above.payable(below.payable(claimed)).units
}

fn most_held(below: Terms, above: Terms) -> Money {
  claim every claimed: Money { cents_held(below, above, claimed) <= result.units }
  claim any claimed: Money { cents_held(below, above, claimed) == result.units }

  // A deductible or a maximum above costs most on the largest claim, and a threshold on one that
  // just misses it.
  on_largest = held_on(below, above, largest_amount)
  if above.minimum_is_deductible or above.minimum == 0 { return on_largest }
  deducted: Cash = if below.minimum_is_deductible { below.minimum } else { 0 }
  just_missing = min(above.minimum - 0.01 + deducted, largest_amount)
  max(on_largest, held_on(below, above, just_missing))
}

fn held_on(below: Terms, above: Terms, claimed: Money) -> Money {
  paid = below.payable(claimed)
  paid - above.payable(paid)
}

// Says that there are enough working days between the two deadlines, if the one below is made
// `days_earlier`. That's for each incident before `until` that can still be claimed for today.
spec fn leaves_time(
  calendar: Calendar,
  below: Terms,
  above: Link,
  kind: Kind,
  today: Int,
  until: Int,
  days_earlier: Int,
) -> Bool {
  every incident in today - below.days_to_claim(kind)..until {
    calendar.working_days(
      incident + below.days_to_claim(kind) - days_earlier,
      incident + above.terms.days_to_claim(kind) + 1,
    ) > above.forwarding_days
  }
}

// Says that its incident is short of time by exactly that much, and that no other is by more.
spec fn Shortfall.is_worst(
  self,
  calendar: Calendar,
  below: Terms,
  above: Link,
  today: Int,
) -> Bool {
  incident = @incident_on.day_number()
  @days_short > 0
    and today <= incident + below.days_to_claim(@kind)
    and incident < today + days_compared
    and calendar.is_last_receipt(
      incident + below.days_to_claim(@kind) - @days_short,
      above.forwarding_days,
      incident + above.terms.days_to_claim(@kind),
    )
    and leaves_time(calendar, below, above, @kind, today, today + days_compared, @days_short)
}

fn worst_shortfall(
  calendar: Calendar,
  below: Terms,
  above: Link,
  kind: Kind,
  today: Day,
) -> Shortfall? {
  claim match result {
    some(gap) => gap.kind == kind and gap.is_worst(calendar, below, above, today)
    none => leaves_time(calendar, below, above, kind, today, today + days_compared, 0)
  }

  (days_below, days_above) = (below.days_to_claim(kind), above.terms.days_to_claim(kind))
  oldest = today - days_below
  var days_short = 0, worst = oldest
  var needed_by = calendar.last_receipt(oldest + days_above, above.forwarding_days)
  for incident in oldest..today + days_compared {
    invariant calendar.is_last_receipt(needed_by, above.forwarding_days, incident + days_above)
    invariant leaves_time(calendar, below, above, kind, today, incident, days_short)

    if incident + days_below - needed_by > days_short {
      days_short = incident + days_below - needed_by
      worst = incident
    }

    needed_by =
      calendar.next_last_receipt(needed_by, above.forwarding_days, incident + days_above + 1)
  }

  if days_short == 0 { return none }
  Shortfall { kind, days_short, incident_on: date_of(worst) }
}

// Says that these gaps show why the company recovers no more than this ruling above gives it.
pub spec fn Gaps.explains(self, loss: Loss, ruling: Ruling) -> Bool {
  match ruling.outcome {
    :excluded => @excluded_kinds.has(loss.kind) or @excluded_causes.has(loss.cause)
    :too_late => any gap in @deadlines { gap.kind == loss.kind }
    :accepted | :below_minimum | :not_reached =>
      ruling.claimed.units - ruling.paid.units <= @most_held.units
  }
}

// Whatever a company is left holding, its gaps show that exclusion, that deadline or that amount.
pub proof fn every_loss_is_explained(
  calendar: Calendar,
  below: Terms,
  above: Link,
  today: Day,
  loss: Loss,
  received: Day,
  sent: Day,
  ruling_below: Ruling,
  ruling_above: Ruling,
) {
  require today <= received, loss.incident_on.day_number() < today + days_compared
  require calendar.is_forwarded(received, above.forwarding_days, sent)
  require below.calls_for(loss, received, ruling_below)
  require above.terms.calls_for(loss, sent, ruling_above), ruling_above.claimed == ruling_below.paid
  require between(calendar, below, above, today) returns _
  claim between(calendar, below, above, today).explains(loss, ruling_above)

  if received <= below.deadline(loss) <= above.terms.deadline(loss) < sent {
    working_days_add_up(calendar, received, below.deadline(loss), sent)
  }
}

// No gap is a false alarm. The contract below pays on the largest claim that arrives on its
// deadline, and if that falls in an exclusion or a shortfall that's shown, the one above pays none
// of it.
pub proof fn every_gap_is_real(
  calendar: Calendar,
  below: Terms,
  above: Link,
  today: Day,
  found: Gaps,
  loss: Loss,
  sent: Day,
) {
  require between(calendar, below, above, today) returns _,
    found == between(calendar, below, above, today)
  require calendar.is_forwarded(below.deadline(loss), above.forwarding_days, sent)
  require if found.excluded_causes.has(loss.cause) {
    not below.excluded_kinds.has(loss.kind)
  } else {
    not below.excluded_causes.has(loss.cause)
      and (found.excluded_kinds.has(loss.kind) or any gap in found.deadlines {
        gap.kind == loss.kind and gap.incident_on == loss.incident_on
      })
  }

  spec paid = below.rule_on(loss, largest_amount, below.deadline(loss)).paid
  claim paid > 0 and above.terms.rule_on(loss, paid, sent).paid == 0

  // So the amounts above don't matter, whatever the minimum and the maximum.
  prove above.terms.excludes(loss) or sent > above.terms.deadline(loss)
}
