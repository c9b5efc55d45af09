// When a claim reaches each contract on its way to the owner, and when it has to be filed.
import ./calendar { Calendar, Day, last_receipt_is_exact, working_days_add_up }
import ./terms { Loss, Terms }

pub type ForwardingDays = Int where 0 <= it <= 90

// A contract, with the working days that its charterer needs to forward a claim under it. A list of
// them runs from the claimant's own contract up to the owner's. To file a claim is to deliver it
// under the first, so that one's forwarding time isn't counted.
pub data Link { forwarding_days: ForwardingDays, terms: Terms }

// Says that a claim which arrives on these days was forwarded in each party's recorded time.
pub spec fn is_journey(calendar: Calendar, links: [Link], days: [Int]) -> Bool {
  days.size == links.size and every i in 1..links.size {
    calendar.is_forwarded(days[i - 1], links[i].forwarding_days, days[i])
  }
}

// Returns the day on which the claim arrives under each contract, if nothing stops it. The first
// days are `assumed_arrivals`, which start with its filing, and the rest are estimated from there.
pub fn arrivals(calendar: Calendar, links: [Link], assumed_arrivals: [Day]) -> List<Day> {
  require 1 <= assumed_arrivals.size <= links.size
  claim result.size == links.size and every at, day in assumed_arrivals { result[at] == day }
  claim every at in assumed_arrivals.size..links.size {
    calendar.is_forwarded(result[at - 1], links[at].forwarding_days, result[at])
  }

  var days = copy assumed_arrivals
  for at in assumed_arrivals.size..links.size {
    days.push(calendar.forward(days[at - 1], links[at].forwarding_days))
  }

  days
}

// The working days that a claim spends with the parties below contract `at`.
spec fn lead_time(links: [Link], at: Int) -> Int {
  decreases at

  if 0 < at < links.size { lead_time(links, at - 1) + links[at].forwarding_days } else { 0 }
}

pub spec fn is_last_filing_day(
  calendar: Calendar,
  links: [Link],
  loss: Loss,
  at: Int,
  day: Int,
) -> Bool {
  0 <= at < links.size
    and if at == 0 {
      day == links[at].terms.deadline(loss)
    } else {
      calendar.is_last_receipt(day, lead_time(links, at), links[at].terms.deadline(loss))
    }
}

// Returns, for each contract, the last day of filing that meets that contract's own deadline.
pub fn last_filing_days(calendar: Calendar, links: [Link], loss: Loss) -> List<Day> {
  require not links.is_empty()
  claim result.size == links.size
  claim every at, day in result { is_last_filing_day(calendar, links, loss, at, day) }

  var days: List<Day> = [links[0].terms.deadline(loss)], lead: Size = 0
  for at in 1..links.size {
    invariant days.size == at and lead == lead_time(links, at - 1)

    lead += links[at].forwarding_days
    days.push(calendar.last_receipt(links[at].terms.deadline(loss), lead))
  }

  days
}

// Returns the last day of filing that meets every deadline. It may be before the incident.
pub fn safe_day(calendar: Calendar, links: [Link], loss: Loss) -> Day {
  require not links.is_empty()

  last_filing_days(calendar, links, loss).min() else panic("there's a day for each link")
}

// Says that the two calendars have the same holidays from the day `from` to the last deadline.
pub spec fn agree_until_deadlines(
  calendar: Calendar,
  actual: Calendar,
  links: [Link],
  from: Int,
  loss: Loss,
) -> Bool {
  every link in links {
    calendar.agrees_with(actual, from, link.terms.deadline(loss) + 1)
  }
}

// On any journey, a deadline is met if and only if the claim was filed by that contract's day.
pub proof fn filing_days_are_exact(
  calendar: Calendar,
  actual: Calendar,
  links: [Link],
  loss: Loss,
  days: [Int],
) {
  require not links.is_empty(), is_journey(actual, links, days)
  require agree_until_deadlines(calendar, actual, links, days[0], loss)
  claim every at, last in last_filing_days(calendar, links, loss) {
    (days[0] <= last) == (days[at] <= links[at].terms.deadline(loss))
  }

  lasts = last_filing_days(calendar, links, loss)
  prove every at in 1..links.size {
    (days[0] <= lasts[at]) == (days[at] <= links[at].terms.deadline(loss))
  } by {
    lead_times_add_up(actual, links, days, at)
    last_receipt_is_exact(
      calendar,
      actual,
      days[0],
      lead_time(links, at),
      days[at],
      lasts[at],
      links[at].terms.deadline(loss),
    )
  }
}

// Filing by the safe day meets every deadline, and filing any later misses one.
pub proof fn safe_day_is_exact(
  calendar: Calendar,
  actual: Calendar,
  links: [Link],
  loss: Loss,
  days: [Int],
) {
  require not links.is_empty(), is_journey(actual, links, days)
  require agree_until_deadlines(calendar, actual, links, days[0], loss)
  claim (days[0] <= safe_day(calendar, links, loss))
    == every at, link in links { days[at] <= link.terms.deadline(loss) }

  filing_days_are_exact(calendar, actual, links, loss, days)
}

// Several parties in a row take as long as one party that needs all of their days.
proof fn lead_times_add_up(calendar: Calendar, links: [Link], days: [Int], at: Int) {
  require is_journey(calendar, links, days), 0 < at < links.size
  decreases at
  claim calendar.is_forwarded(days[0], lead_time(links, at), days[at])

  if at > 1 {
    lead_times_add_up(calendar, links, days, at - 1)
    working_days_add_up(calendar, days[0], days[at - 1], days[at])
  }
}
