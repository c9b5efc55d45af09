// The public holidays, which the team records a year at a time, as Singapore announces them.
import error
import json { Json }
import sql { Row }
import time { Date }
import server/db { Tx }
import server/http
import server/verbs { Verbs }
import ./access { Member }
import ./calendar { Calendar }
import ./refusals { bad_field }

pub fn add_routes(edit router: http.Router<access.Bearer>) {
  router.query("GET /holidays/:year", show_year)
  router.change("PUT /holidays/:year", save_year, key: :ignored)
}

pub type Year = Int where 2000 <= it <= 2099

type Days = List<Date> where it.size <= 100

data Holidays is Json { days: Days, is_complete: Bool }
data Save is Json { days: Days, removing: List<Date> = [], is_complete: Bool = false }
data Holiday is Row { day: Date }

// The working days, and the years that are said to have no other holidays. The calendar has the
// holidays of every year, complete or not.
pub data PublicHolidays { calendar: Calendar, complete_years: Set<Int> }

pub fn load(member: Member, edit tx: Tx) -> PublicHolidays {
  PublicHolidays.of(
    tx.all<Date>("select day from {access.holidays(member)}"),
    tx.all<Int>("select year from {access.complete_years(member)}"),
  )
}

pub fn PublicHolidays.of(days: [Date], complete_years: [Int]) -> PublicHolidays {
  claim every n: Int {
    result.calendar.holidays.has(n) == any day in days { day.day_number() == n }
  }

  claim every year: Int { result.complete_years.has(year) == complete_years.has(year) }

  PublicHolidays {
    calendar: Calendar { holidays: Set.of(days.map(day => Int(day.day_number()))) },
    complete_years: Set.of(complete_years),
  }
}

// Says that each day from `first` to `last` is in a year that's complete, or else is in
// `warned_years`.
pub spec fn PublicHolidays.accounts_for(self, warned_years: [Int], first: Int, last: Int) -> Bool {
  every date: Date {
    if first <= date.day_number() <= last {
      @complete_years.has(date.year) or warned_years.has(date.year)
    }
  }
}

// Says that `actual` only has other holidays in years that are neither complete nor in
// `warned_years`.
pub spec fn PublicHolidays.only_differs_elsewhere(
  self,
  warned_years: [Int],
  actual: Calendar,
) -> Bool {
  every date: Date {
    if @complete_years.has(date.year) or warned_years.has(date.year) {
      actual.holidays.has(date.day_number()) == @calendar.holidays.has(date.day_number())
    }
  }
}

pub proof fn accounted_days_agree(
  public_holidays: PublicHolidays,
  warned_years: [Int],
  actual: Calendar,
  first: Date,
  last: Date,
) {
  require public_holidays.accounts_for(warned_years, first.day_number(), last.day_number())
  require public_holidays.only_differs_elsewhere(warned_years, actual)
  claim public_holidays.calendar.agrees_with(actual, first.day_number(), last.day_number() + 1)

  prove every day in first.day_number()..last.day_number() + 1 {
    public_holidays.calendar.holidays.has(day) == actual.holidays.has(day)
  } by {
    time.date_round_trip_from_day(day)
  }
}

// These may have holidays that aren't recorded, so a date that's worked out across one may be too
// late.
pub fn PublicHolidays.incomplete_years(self, first: Date, last: Date) -> List<Int> {
  claim every year: Int {
    result.has(year) == (first.year <= year <= last.year and not @complete_years.has(year))
  }

  claim @accounts_for(result, first.day_number(), last.day_number())

  var incomplete = List<Int>()
  for year in first.year..=last.year {
    if not @complete_years.has(year) { incomplete.push(year) }
  }

  incomplete
}

fn show_year(member: Member, edit tx: Tx, year: Year) -> Holidays {
  Holidays {
    days: tx.all<Date>("""
      select day from {access.holidays(member)} where extract(year from day) = {year} order by day
      """),
    is_complete: tx.one<Int>("select year from {access.complete_years(member)} where year = {year}")
      is not none,
  }
}

// Transactions are serializable, so of two saves at once, one is checked against the other's days.
fn save_year(member: Member, edit tx: Tx, year: Year, save: Save) -> Holidays {
  recorded = show_year(member, edit tx, year).days
  save.check(year, recorded)

  removed = recorded.filter(day => save.removing.has(day))
  var added = save.days.filter(day => not recorded.has(day)).sorted()
  added.dedup()
  tx.execute("delete from {access.holidays(member)} where day = any({removed})")
  _ = tx.insert_all(access.holidays(member), added.map(day => Holiday { day }))

  tx.execute("delete from {access.complete_years(member)} where year = {year}")
  if save.is_complete {
    tx.execute("insert into {access.complete_years(member)} (year) values ({year})")
  }

  show_year(member, edit tx, year)
}

fn Save.check(self, year: Year, recorded: [Date]) {
  if @days.any(day => day.year != year) { fail bad_field("days", "must all be in the year {year}") }
  if @days.any(day => @removing.has(day)) {
    fail bad_field("removing", "can't have a day that's also in days")
  }

  if @is_complete and @days.is_empty() {
    fail bad_field("days", "can't be empty in a complete year")
  }

  left_out = recorded.filter(day => not @days.has(day) and not @removing.has(day))
  if not left_out.is_empty() {
    fail error.conflict(
      "list each recorded holiday in days or in removing; this leaves out {listed(left_out)}",
      code: "holiday_left_out",
    )
  }
}

// An error's message takes numbers but no dates or text, so each date is spelled out.
fn listed(days: [Date]) -> error.Sentence {
  var sentence: error.Sentence = ""
  for at, date in days {
    if at > 0 { sentence = "{sentence}, " }
    sentence =
      "{sentence}{date.year}-{date.month / 10}{date.month % 10}-{date.day / 10}{date.day % 10}"
  }

  sentence
}
