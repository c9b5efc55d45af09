// One contract's terms, and what it pays on a claim.
import json { Json }
import sql { Row }
import time { Date }
import ./calendar { Day }

// The limit keeps an amount to 15 digits, which any reader of JSON gets exactly.
pub type Cash = Decimal(2)
pub type Money = Cash where 0 <= it <= 1_000_000_000_000
pub type ClaimAmount = Cash where 0.01 <= it <= 1_000_000_000_000
pub const largest_amount: Cash = 1_000_000_000_000

pub type Kind = breakdown | fuel
pub Kind is Json
pub Kind is Row

// A cause has one spelling, so that a capital or a space can't get a claim past an exclusion.
pub type Cause = Text where is_code(it), "must be 1 to 60 lower-case letters, digits or underscores"

fn is_code(text: Str) -> Bool {
  1 <= text.size <= 60 and text.bytes.all(byte => byte is 'a'..='z' | '0'..='9' | '_')
}

// What a claim is for.
pub data Loss { kind: Kind, cause: Cause, amount: ClaimAmount, incident_on: Date }

// The calendar days after an incident in which each kind of claim has to arrive.
pub type DeadlineDays = Int where 0 <= it <= 3660
pub data Deadlines is Json { breakdown: DeadlineDays, fuel: DeadlineDays }

pub Deadlines is Row {
  breakdown as "breakdown_days"
  fuel as "fuel_days"
}

pub data Terms is Row {
  deadline_days: Deadlines,
  minimum: Money = 0,
  minimum_is_deductible: Bool = false,
  maximum: ClaimAmount? = none,
  excluded_kinds: List<Kind> where it.size <= 2 = [],
  excluded_causes: List<Cause> where it.size <= 100 = [],
}

pub Terms is Json { writes_null = true }

pub fn Terms.days_to_claim(self, kind: Kind) -> DeadlineDays {
  match kind {
    :breakdown => @deadline_days.breakdown
    :fuel => @deadline_days.fuel
  }
}

// The last day on which a claim for this loss may arrive.
pub fn Terms.deadline(self, loss: Loss) -> Day {
  claim if loss.kind is :breakdown {
    result == loss.incident_on.day_number() + @deadline_days.breakdown
  }

  claim if loss.kind is :fuel {
    result == loss.incident_on.day_number() + @deadline_days.fuel
  }

  loss.incident_on.day_number() + @days_to_claim(loss.kind)
}

pub fn Terms.excludes(self, loss: Loss) -> Bool {
  claim result
    == ((any kind in @excluded_kinds { kind == loss.kind })
      or (any cause in @excluded_causes { cause == loss.cause }))

  @excluded_kinds.has(loss.kind) or @excluded_causes.has(loss.cause)
}

pub spec fn Terms.cents_deducted(self) -> Int {
  if @minimum_is_deductible { @minimum.units } else { 0 }
}

// What the minimum lets through of a claim that's in time and isn't excluded.
pub fn Terms.after_minimum(self, claimed: Money) -> Money {
  claim result <= claimed
  claim if @minimum_is_deductible { result.units == max(claimed.units - @minimum.units, 0) }
  claim if not @minimum_is_deductible {
    result == if claimed >= @minimum { claimed } else { 0 }
  }

  if claimed < @minimum { return 0 }
  if @minimum_is_deductible { claimed - @minimum } else { claimed }
}

// What's paid on such a claim.
pub fn Terms.payable(self, claimed: Money) -> Money {
  claim result <= claimed
  claim match @maximum {
    some(most) => result.units == min(@after_minimum(claimed).units, most.units)
    none => result == @after_minimum(claimed)
  }

  // A maximum never stops a claim.
  claim (result == 0) == (@after_minimum(claimed) == 0)

  remaining = @after_minimum(claimed)
  if @maximum is some(most) and most < remaining { most } else { remaining }
}

// What's paid on the largest claim that there can be.
pub fn Terms.most_payable(self) -> Money {
  claim every claimed: Money { @payable(claimed) <= result }

  @payable(largest_amount)
}

pub type Outcome = accepted | excluded | too_late | below_minimum | not_reached
pub Outcome is Json

// What happens to a claim at one contract.
pub data Ruling { outcome: Outcome, claimed: Money, paid: Money }

// Says that `ruling` is what these terms call for, on a claim that arrives on the day `arrives`.
pub spec fn Terms.calls_for(self, loss: Loss, arrives: Int, ruling: Ruling) -> Bool {
  is_reached = ruling.claimed > 0
  is_covered = is_reached and not @excludes(loss)
  is_valid = is_covered and arrives <= @deadline(loss)

  ruling.paid == (if is_valid { @payable(ruling.claimed) } else { 0 }) and match ruling.outcome {
    :not_reached => not is_reached
    :excluded => is_reached and not is_covered
    :too_late => is_covered and not is_valid
    :below_minimum => is_valid and ruling.paid == 0
    :accepted => ruling.paid > 0
  }
}

// `claimed` is as much of the loss as has got this far, which is nothing if it was stopped below.
pub fn Terms.rule_on(self, loss: Loss, claimed: Money, arrives: Day) -> Ruling {
  claim result.claimed == claimed and @calls_for(loss, arrives, result)
  claim result.paid <= claimed

  if claimed == 0 { return Ruling { outcome: :not_reached, claimed, paid: 0 } }
  if @excludes(loss) { return Ruling { outcome: :excluded, claimed, paid: 0 } }
  if arrives > @deadline(loss) { return Ruling { outcome: :too_late, claimed, paid: 0 } }
  paid = @payable(claimed)
  Ruling { outcome: if paid == 0 { :below_minimum } else { :accepted }, claimed, paid }
}
