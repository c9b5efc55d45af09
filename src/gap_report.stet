// Shows, before there's any claim, which companies a chain's mismatched terms leave exposed.
import format { Flat }
import json { Json }
import time { Date }
import server/db { Tx }
import server/http
import server/row_ids { Id }
import server/verbs { Verbs }
import ./access { Chains, Member }
import ./calendar { today }
import ./chains
import ./gaps { Gaps }
import ./holidays
import ./parties { Mention }

pub fn add_routes(edit router: http.Router<Text>) {
  router.query("GET /chains/:id/gaps", show_gaps)
}

data GapReport is Json {
  incidents_from: Date,
  incidents_to: Date,
  exposed: List<Exposure>,
  years_without_holidays: List<Int>,
}

data Exposure is Json { party: Mention, gaps: Flat<Gaps> }

fn show_gaps(member: Member, edit tx: Tx, id: Id<Chains>) -> GapReport {
  chain = chains.load(member, edit tx, id)
  recorded = holidays.load(member, edit tx)
  first = today()
  last = days_after(first, gaps.days_compared - 1)

  var exposed = List<Exposure>(), longest_deadline = 0
  for position in 1..chain.contracts.size {
    above = chain.contracts[position - 1]
    below = chain.contracts[position].terms
    found = gaps.between(recorded.calendar, below, above.link(), first.day_number())
    if not found.is_empty() {
      exposed.push(Exposure { party: above.charterer.mention(), gaps: Flat(found) })
    }

    days = above.terms.deadline_days
    longest_deadline = max(longest_deadline, max(days.breakdown, days.fuel))
  }

  GapReport {
    incidents_from: first,
    incidents_to: last,
    exposed,
    years_without_holidays: recorded.missing_years(first, days_after(last, longest_deadline)),
  }
}

fn days_after(date: Date, days: Int) -> Date {
  date.plus_days(days) else panic("the year 9999 is a long way off")
}
