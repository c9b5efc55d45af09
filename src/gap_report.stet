// Shows, before there's any claim, which companies a chain's mismatched terms leave exposed.
import format { Flat }
import json { Json }
import time { Date }
import server/db { Tx }
import server/http
import server/row_ids { Id }
import server/verbs { Verbs }
import ./access { Chains, Member }
import ./calendar { Calendar, Day, date_of, today_in_singapore }
import ./chains { Chain }
import ./gaps { Gaps }
import ./holidays { PublicHolidays }
import ./parties { Mention, Party }
import ./report
import ./schedule { Link }
import ./terms { Deadlines, Kind, Loss }

pub fn add_routes(edit router: http.Router<access.Bearer>) {
  router.query("GET /chains/:id/gaps", show_gaps)
}

data GapReport is Json {
  incidents_from: Date,
  incidents_to: Date,
  exposed: List<Exposure>,
  years_without_holidays: List<Int>,
}

data Exposure is Json { party: Mention, gaps: Flat<Gaps> }

fn show_gaps(member: Member, edit tx: Tx, id: Id<Chains>) -> GapReport {
  chain = chains.load(member, edit tx, id)
  of(chain, holidays.load(member, edit tx), today_in_singapore())
}

// The gaps of the charterer at this position, who rents the ship out again under the next contract.
fn gaps_at(chain: Chain, position: Size, calendar: Calendar, today: Date) -> Gaps {
  require position + 1 < chain.contracts.size
  claim result == gaps.between(
    calendar,
    chain.contracts[position + 1].terms,
    Link {
      forwarding_days: chain.contracts[position].charterer.forwarding_days,
      terms: chain.contracts[position].terms,
    },
    today.day_number(),
  )

  below = chain.contracts[position + 1].terms
  gaps.between(calendar, below, chain.contracts[position].link(), today.day_number())
}

spec fn Exposure.shows(self, party: Party, found: Gaps) -> Bool {
  @party.names(party) and @gaps.value == found and not found.is_empty()
}

fn of(chain: Chain, public_holidays: PublicHolidays, today: Date) -> GapReport {
  claim is_oldest_open(result.incidents_from.day_number(), chain, today)
  claim result.incidents_to.day_number() == today.day_number() + 365

  // Each company in the middle is listed with its own gaps, if it has any, and nothing else is.
  claim every position in 0..chain.contracts.size - 1 {
    if gaps_at(chain, position, public_holidays.calendar, today) returns found {
      found.is_empty()
        or any each in result.exposed { each.shows(chain.contracts[position].charterer, found) }
    }
  }

  claim every each in result.exposed {
    any position in 0..chain.contracts.size - 1 {
      each.shows(
        chain.contracts[position].charterer,
        gaps_at(chain, position, public_holidays.calendar, today),
      )
    }
  }

  claim every year in result.years_without_holidays { not public_holidays.complete_years.has(year) }
  claim warns_of_enough(
    result.years_without_holidays, chain, public_holidays, today, result.incidents_to,
  )

  var exposed = List<Exposure>()
  for position in 0..chain.contracts.size - 1 {
    found = gaps_at(chain, position, public_holidays.calendar, today)
    if not found.is_empty() {
      exposed.push(Exposure {
        party: chain.contracts[position].charterer.mention(),
        gaps: Flat(found),
      })
    }
  }

  last_incident = days_after(today, gaps.days_compared - 1)
  GapReport {
    incidents_from: date_of(oldest_open_incident(chain, today)),
    incidents_to: last_incident,
    exposed,
    years_without_holidays: incomplete_years_counted(chain, public_holidays, today, last_incident),
  }
}

// Says that this is the day of the oldest incident for which a company in the middle can still be
// sent a claim today.
spec fn is_oldest_open(incident: Int, chain: Chain, today: Date) -> Bool {
  age = today.day_number() - incident
  (every position in 1..chain.contracts.size {
    every kind in Kind.all { chain.contracts[position].terms.days_to_claim(kind) <= age }
  })
    and (age == 0 or any position in 1..chain.contracts.size {
      any kind in Kind.all { chain.contracts[position].terms.days_to_claim(kind) == age }
    })
}

fn oldest_open_incident(chain: Chain, today: Date) -> Day {
  claim is_oldest_open(result, chain, today)

  var age = 0
  for position in 1..chain.contracts.size {
    Deadlines { breakdown, fuel } = chain.contracts[position].terms.deadline_days
    age = max(age, max(breakdown, fuel))
  }

  today.day_number() - age
}

// Says that the warning covers each day that's counted, for the incidents up to `last_incident`
// that can still be claimed for today. Those run back from each deadline above, for as many working
// days as the company needs.
spec fn warns_of_enough(
  warned_years: [Int],
  chain: Chain,
  public_holidays: PublicHolidays,
  today: Date,
  last_incident: Date,
) -> Bool {
  every position in 0..chain.contracts.size - 1 {
    every kind in Kind.all {
      above = chain.contracts[position]
      days = above.terms.days_to_claim(kind)
      oldest = today.day_number() - chain.contracts[position + 1].terms.days_to_claim(kind)
      any start: Day {
        start <= today.day_number()
          and public_holidays.calendar.working_days(start, oldest + days + 1)
            > above.charterer.forwarding_days
          and public_holidays.accounts_for(warned_years, start, last_incident.day_number() + days)
      }
    }
  }
}

fn incomplete_years_counted(
  chain: Chain,
  public_holidays: PublicHolidays,
  today: Date,
  last_incident: Date,
) -> List<Int> {
  claim every year in result { not public_holidays.complete_years.has(year) }
  claim warns_of_enough(result, chain, public_holidays, today, last_incident)

  var earliest: Day = today.day_number(), latest: Day = last_incident.day_number()
  for position in 0..chain.contracts.size - 1 {
    invariant every done in 0..position {
      every kind in Kind.all {
        days = chain.contracts[done].terms.days_to_claim(kind)
        oldest = today.day_number() - chain.contracts[done + 1].terms.days_to_claim(kind)
        last_incident.day_number() + days <= latest
          and public_holidays.calendar.working_days(earliest, oldest + days + 1)
            > chain.contracts[done].charterer.forwarding_days
      }
    }

    above = chain.contracts[position].link()
    Deadlines { breakdown, fuel } = above.terms.deadline_days
    below = chain.contracts[position + 1].terms.deadline_days

    // The earliest deadline above is that of an incident whose deadline below is today.
    first_deadline = today.day_number() + min(breakdown - below.breakdown, fuel - below.fuel)
    earliest =
      min(earliest, public_holidays.calendar.last_receipt(first_deadline, above.forwarding_days))
    latest = max(latest, last_incident.day_number() + max(breakdown, fuel))
  }

  public_holidays.incomplete_years(date_of(earliest), date_of(latest))
}

fn days_after(date: Date, days: Int) -> Date {
  claim result.day_number() == date.day_number() + days

  date.plus_days(days) else panic("the year 9999 is a long way off")
}

// No claim takes a company in the middle by surprise, however old its incident. If one that reaches
// it today or later leaves it with anything, the chain's gaps list that company, with the
// exclusion, the deadline or the amount that did it. That's while the company is taken to pass the
// claim on in its recorded time, and so until its own delivery is known.
pub proof fn every_loss_is_foreseen(
  chain: Chain,
  public_holidays: PublicHolidays,
  today: Date,
  position: Size,
  loss: Loss,
  assumed_arrivals: [Date],
  handovers: [Date],
  at: Size,
) {
  require 0 < assumed_arrivals.size <= at <= position < chain.contracts.size
  require loss.incident_on.day_number() <= today.day_number() + 365

  // This is about any reports that are returned. `of` makes the last call itself.
  require report.of(chain, position, public_holidays, loss, assumed_arrivals, handovers) returns _
  require of(chain, public_holidays, today) returns _
  require gaps_at(chain, position - at, public_holidays.calendar, today) returns _

  spec shown = report.of(chain, position, public_holidays, loss, assumed_arrivals, handovers)
  claim if shown.left_with[at].amount > 0
      and shown.contracts[at - 1].arrives_on is some(arrival)
      and arrival.day_number() >= today.day_number() {
    any each in of(chain, public_holidays, today).exposed {
      each.party == shown.left_with[at].party
        and each.gaps.value.explains(loss, shown.contracts[at].ruling())
    }
  }

  (below, above) = (shown.contracts[at - 1], shown.contracts[at])
  if below.arrives_on is some(received)
      and received.day_number() >= today.day_number()
      and above.arrives_on is some(sent) {
    gaps.every_loss_is_explained(
      public_holidays.calendar,
      chain.contracts[position - at + 1].terms,
      chain.contracts[position - at].link(),
      today.day_number(),
      loss,
      received.day_number(),
      sent.day_number(),
      below.ruling(),
      above.ruling(),
    )
  }
}
