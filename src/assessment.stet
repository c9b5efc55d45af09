// Follows a claim toward the owner, to see where it stops and who is left with how much of it.
import ./calendar { Calendar, Day }
import ./schedule { Link }
import ./terms { Loss, Money, Ruling }

// `findings` has an item for each link. `left` has one for each link's charterer, and then one for
// the owner. `safe_day` is none if even a claim that's filed on the day of the incident would be
// late.
pub data Assessment { safe_day: Day?, findings: List<Finding>, left: List<Money> }

// When a claim reaches one contract, and what happens to it there.
pub data Finding { file_by: Day, arrives: Day, ruling: Ruling }

// `assumed_arrivals` has the day of filing, and then that of each delivery that's been made.
pub fn assess(
  calendar: Calendar,
  links: [Link],
  loss: Loss,
  assumed_arrivals: [Day],
) -> Assessment {
  require 1 <= assumed_arrivals.size <= links.size

  claim result.findings.size == links.size and result.left.size == links.size + 1
  claim every at, day in assumed_arrivals { result.findings[at].arrives == day }
  claim every at in assumed_arrivals.size..links.size {
    calendar.is_forwarded(
      result.findings[at - 1].arrives,
      links[at].forwarding_days,
      result.findings[at].arrives,
    )
  }

  claim every at, finding in result.findings {
    schedule.is_last_filing_day(calendar, links, loss, at, finding.file_by)
  }

  // The safe day is the same whenever the claim is filed.
  claim match result.safe_day {
    some(safe) =>
      safe == schedule.safe_day(calendar, links, loss) and safe >= loss.incident_on.day_number()
    none => schedule.safe_day(calendar, links, loss) < loss.incident_on.day_number()
  }

  // If everyone takes their recorded time, filing by it meets every deadline, and filing any later
  // misses one.
  spec filed = assumed_arrivals[0]
  claim if assumed_arrivals.size == 1
      and (result.safe_day is not none or filed >= loss.incident_on.day_number()) {
    (result.safe_day is some(safe) and filed <= safe)
      == every at, finding in result.findings { finding.arrives <= links[at].terms.deadline(loss) }
  }

  claim if assumed_arrivals.size == 1 {
    every at, finding in result.findings {
      (filed <= finding.file_by) == (finding.arrives <= links[at].terms.deadline(loss))
    }
  }

  // Each contract rules on what was paid under the one below it.
  claim every at, finding in result.findings {
    links[at].terms.calls_for(loss, finding.arrives, finding.ruling)
      and finding.ruling.claimed
        == if at == 0 { loss.amount } else { result.findings[at - 1].ruling.paid }
  }

  // A charterer is left with what it can't recover, and no cent is made or lost.
  claim every at, finding in result.findings {
    result.left[at] == finding.ruling.claimed - finding.ruling.paid
  }

  claim result.left[links.size] == result.findings[links.size - 1].ruling.paid
  claim result.left.sum(amount => amount.units) == loss.amount.units

  // Nobody above a contract that stopped the claim pays anything. By `calls_for`, a contract stops
  // any claim that it excludes or that's late there.
  claim every at, finding in result.findings {
    if finding.ruling.outcome is not :accepted {
      every above in at + 1..result.left.size { result.left[above] == 0 }
    }
  }

  arrivals = schedule.arrivals(calendar, links, assumed_arrivals)
  filing_days = schedule.last_filing_days(calendar, links, loss)
  safe_day = schedule.safe_day(calendar, links, loss)
  proof if assumed_arrivals.size == 1 {
    schedule.filing_days_are_exact(calendar, calendar, links, loss, arrivals)
  }

  var findings = List<Finding>(), left = List<Money>(), claimed: Money = loss.amount
  for at, link in links {
    invariant claimed == if at == 0 { loss.amount } else { findings[at - 1].ruling.paid }
    invariant left.sum(amount => amount.units) + claimed.units == loss.amount.units
    invariant every i, finding in findings {
      finding.arrives == arrivals[i]
        and finding.file_by == filing_days[i]
        and links[i].terms.calls_for(loss, finding.arrives, finding.ruling)
        and finding.ruling.claimed
          == (if i == 0 { loss.amount } else { findings[i - 1].ruling.paid })
        and left[i] == finding.ruling.claimed - finding.ruling.paid
    }

    ruling = link.terms.rule_on(loss, claimed, arrivals[at])
    findings.push(Finding { file_by: filing_days[at], arrives: arrivals[at], ruling })
    left.push(claimed - ruling.paid)
    claimed = ruling.paid
  }

  left.push(claimed)
  is_possible = safe_day >= loss.incident_on.day_number()
  Assessment { safe_day: if is_possible { safe_day } else { none }, findings, left }
}
