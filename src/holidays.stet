// The public holidays, which the team records a year at a time, as Singapore announces them.
import json { Json }
import sql { Row }
import time { Date }
import server/db { Tx }
import server/http
import server/verbs { Verbs }
import ./access { Member }
import ./calendar { Calendar }
import ./refusals { bad_field }

pub fn add_routes(edit router: http.Router<access.Bearer>) {
  router.query("GET /holidays/:year", show_year)
  router.change("PUT /holidays/:year", replace_year, key: :ignored)
}

pub type Year = Int where 2000 <= it <= 2099

data Holidays is Json { days: List<Date> where it.size <= 100 }
data Holiday is Row { day: Date }

// The working days, and the years for which any holiday is known.
pub data Recorded { calendar: Calendar, years: Set<Int> }

pub fn load(member: Member, edit tx: Tx) -> Recorded {
  Recorded.of(tx.all<Date>("select day from {access.holidays(member)}"))
}

pub fn Recorded.of(days: [Date]) -> Recorded {
  claim every n: Int {
    result.calendar.holidays.has(n) == any day in days { day.day_number() == n }
  }

  claim every year: Int {
    result.years.has(year) == any day in days { day.year == year }
  }

  Recorded {
    calendar: Calendar { holidays: Set.of(days.map(day => Int(day.day_number()))) },
    years: Set.of(days.map(day => Int(day.year))),
  }
}

// Says that each day from `first` to `last` is in a year that's recorded, or else is in `missing`.
pub spec fn Recorded.accounts_for(self, missing: [Int], first: Int, last: Int) -> Bool {
  every date: Date {
    if first <= date.day_number() <= last { @years.has(date.year) or missing.has(date.year) }
  }
}

// Says that `actual` only has other holidays in years that are neither recorded nor in `missing`.
pub spec fn Recorded.only_differs_elsewhere(self, missing: [Int], actual: Calendar) -> Bool {
  every date: Date {
    if @years.has(date.year) or missing.has(date.year) {
      actual.holidays.has(date.day_number()) == @calendar.holidays.has(date.day_number())
    }
  }
}

pub proof fn accounted_days_agree(
  recorded: Recorded,
  missing: [Int],
  actual: Calendar,
  first: Date,
  last: Date,
) {
  require recorded.accounts_for(missing, first.day_number(), last.day_number())
  require recorded.only_differs_elsewhere(missing, actual)
  claim recorded.calendar.agrees_with(actual, first.day_number(), last.day_number() + 1)

  prove every day in first.day_number()..last.day_number() + 1 {
    recorded.calendar.holidays.has(day) == actual.holidays.has(day)
  } by {
    time.date_round_trip_from_day(day)
  }
}

// Every year has holidays, so a date that's worked out across one of these may be too late.
pub fn Recorded.missing_years(self, first: Date, last: Date) -> List<Int> {
  claim every year: Int {
    result.has(year) == (first.year <= year <= last.year and not @years.has(year))
  }

  claim @accounts_for(result, first.day_number(), last.day_number())

  var missing = List<Int>()
  for year in first.year..=last.year {
    if not @years.has(year) { missing.push(year) }
  }

  missing
}

fn show_year(member: Member, edit tx: Tx, year: Year) -> Holidays {
  Holidays {
    days: tx.all<Date>("""
      select day from {access.holidays(member)} where extract(year from day) = {year} order by day
      """),
  }
}

fn replace_year(member: Member, edit tx: Tx, year: Year, new: Holidays) -> Holidays {
  if new.days.any(day => day.year != year) {
    fail bad_field("days", "must all be in the year {year}")
  }

  var days = new.days.sorted()
  days.dedup()
  tx.execute("delete from {access.holidays(member)} where extract(year from day) = {year}")
  _ = tx.insert_all(access.holidays(member), days.map(day => Holiday { day }))
  Holidays { days }
}
