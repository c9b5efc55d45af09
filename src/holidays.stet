// The public holidays, which the team records a year at a time, as Singapore announces them.
import json { Json }
import sql { Row }
import time { Date }
import server/db { Tx }
import server/http
import server/verbs { Verbs }
import ./access { Member }
import ./calendar { Calendar }
import ./refusals { bad_field }

pub fn add_routes(edit router: http.Router<Text>) {
  router.query("GET /holidays/:year", show_year)
  router.change("PUT /holidays/:year", replace_year, key: :ignored)
}

pub type Year = Int where 2000 <= it <= 2099

data Holidays is Json { days: List<Date> where it.size <= 100 }
data Holiday is Row { day: Date }

// The working days, and the years for which any holiday is known.
pub data Recorded { calendar: Calendar, years: Set<Int> }

pub fn load(member: Member, edit tx: Tx) -> Recorded {
  days = tx.all<Date>("select day from {access.holidays(member)}")
  Recorded {
    calendar: Calendar { holidays: Set.of(days.map(day => Int(day.day_number()))) },
    years: Set.of(days.map(day => Int(day.year))),
  }
}

// Every year has holidays, so a date that's worked out across one of these may be too late.
pub fn Recorded.missing_years(self, first: Date, last: Date) -> List<Int> {
  var missing = List<Int>()
  for year in first.year..=last.year {
    if not @years.has(year) { missing.push(year) }
  }

  missing
}

fn show_year(member: Member, edit tx: Tx, year: Year) -> Holidays {
  Holidays {
    days: tx.all<Date>("""
      select day from {access.holidays(member)} where extract(year from day) = {year} order by day
      """),
  }
}

fn replace_year(member: Member, edit tx: Tx, year: Year, new: Holidays) -> Holidays {
  if new.days.any(day => day.year != year) {
    fail bad_field("days", "must all be in the year {year}")
  }

  var days = new.days.sorted()
  days.dedup()
  tx.execute("delete from {access.holidays(member)} where extract(year from day) = {year}")
  _ = tx.insert_all(access.holidays(member), days.map(day => Holiday { day }))
  Holidays { days }
}
