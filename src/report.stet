// A claim's assessment as the API shows it, with dates and the parties' names.
import json { Json }
import time { Date }
import ./assessment
import ./calendar { Day }
import ./chains { Chain }
import ./holidays
import ./parties { Mention }
import ./terms { Loss, Money, Outcome }

// Both lists run from the claimant toward the owner.
pub data Report {
  safe_date: Date?,
  assessed_as_filed_on: Date,
  contracts: List<Stage>,
  left_with: List<Share>,
  years_without_holidays: List<Int>,
}

pub Report is Json { writes_null = true }

pub data Stage {
  from: Mention,
  to: Mention,
  deadline: Date,
  file_by: Date?,
  arrives_on: Date?,
  outcome: Outcome,
  claimed: Money,
  paid: Money,
}

pub Stage is Json { writes_null = true }

pub data Share { party: Mention, amount: Money, reason: Reason? }
pub Share is Json { writes_null = true }

pub type Reason = owner | deductible | excluded | too_late | below_minimum
pub Reason is Json

// Why a charterer is left with some of a claim, if it is.
table reason_for(outcome: Outcome) -> Reason? {
  :accepted      => :deductible
  :excluded      => :excluded
  :too_late      => :too_late
  :below_minimum => :below_minimum
  :not_reached   => none
}

fn share(party: Mention, amount: Money, reason: Reason?) -> Share {
  Share { party, amount, reason: if amount > 0 { reason } else { none } }
}

// `position` is that of the claimant's contract in the chain.
pub fn of(
  chain: Chain,
  position: Size,
  recorded: holidays.Recorded,
  loss: Loss,
  filed_on: Date,
) -> Report {
  require position < chain.contracts.size
  claim result.left_with.sum(each => each.amount.units) == loss.amount.units
  claim if result.safe_date is some(safe) and filed_on.day_number() <= safe.day_number() {
    every stage in result.contracts { stage.outcome is not :too_late }
  }

  links = chain.links_from(position)
  found = assessment.assess(recorded.calendar, links, loss, filed_on.day_number())

  var contracts = List<Stage>(), left_with = List<Share>(), last_date = filed_on
  for at, step in found.steps {
    invariant left_with.sum(each => each.amount.units)
      == found.left[..at].sum(amount => amount.units)

    invariant contracts.size == at
    invariant every i, stage in contracts { stage.outcome == found.steps[i].ruling.outcome }

    charterer = chain.contracts[position - at].charterer.mention()
    deadline = date_of(links[at].terms.deadline(loss))
    outcome = step.ruling.outcome
    contracts.push(Stage {
      from: charterer,
      to: chain.party_above(position - at).mention(),
      deadline,
      file_by: if step.file_by < loss.incident_on.day_number() {
        none
      } else {
        date_of(step.file_by)
      },
      arrives_on: if outcome is :not_reached { none } else { date_of(step.arrives) },
      outcome,
      claimed: step.ruling.claimed,
      paid: step.ruling.paid,
    })

    left_with.push(share(charterer, found.left[at], reason_for(outcome)))
    last_date = max(last_date, deadline)
  }

  left_with.push(share(chain.owner.mention(), found.left[links.size], :owner))
  Report {
    safe_date: found.safe_day.map(day => date_of(day)),
    assessed_as_filed_on: filed_on,
    contracts,
    left_with,
    years_without_holidays: recorded.missing_years(loss.incident_on, last_date),
  }
}

fn date_of(day: Day) -> Date { Date.from_day_number(day) }
