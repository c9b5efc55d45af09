// Who holds a claim now, and by when they have to pass it on.
import json { Json }
import time { Date }
import ./calendar { Calendar, date_of }
import ./chains { Chain }
import ./parties { Mention }
import ./schedule
import ./terms { Loss, Money }

pub data NextStep {
  from: Mention,
  to: Mention,
  amount: Money,
  deadline: Date,
  due_on: Date?,
  status: Status,
}

pub NextStep is Json { writes_null = true }

pub type Status = in_time | late | missed
pub Status is Json

fn status_on(today: Date, due_on: Date?, deadline: Date) -> Status {
  if due_on is some(due) and today <= due { return :in_time }
  if today <= deadline { :late } else { :missed }
}

// `position` is that of the claimant's contract in the chain, and `delivered` has the claim's
// recorded days, starting with its filing. Each of them moves the claim up by one company.
pub fn of(
  chain: Chain,
  position: Size,
  calendar: Calendar,
  loss: Loss,
  delivered: [Date],
  today: Date,
) -> NextStep? {
  require delivered.size - 1 <= position < chain.contracts.size

  own = try Size.of(position - delivered.size)  // If there's none, the owner has the claim.
  var amount: Money = loss.amount
  for at, date in delivered {
    amount = chain.contracts[position - at].terms.rule_on(loss, amount, date.day_number()).paid
  }

  contract = chain.contracts[own]
  deadline = contract.terms.deadline(loss)
  if contract.terms.rule_on(loss, amount, deadline).outcome is not :accepted { return none }

  // The holder is in the same place as a claimant who has yet to file.
  last_day = schedule.safe_day(calendar, chain.links_from(own), loss)
  received_on = delivered.last() else loss.incident_on
  due_on: Date? = if last_day < received_on.day_number() { none } else { date_of(last_day) }
  NextStep {
    from: contract.charterer.mention(),
    to: chain.party_above(own).mention(),
    amount,
    deadline: date_of(deadline),
    due_on,
    status: status_on(today, due_on, date_of(deadline)),
  }
}
