// Singapore's working days, and counting forward and backward in them.
import time { Date }

// A count of days from 1970-01-01, as `Date.day_number` gives.
pub type Day = Int

pub fn date_of(day: Day) -> Date {
  claim result.day_number() == day

  Date.from_day_number(day)
}

pub data Calendar { holidays: Set<Day> = Set() }

// Singapore is 8 hours ahead of UTC all year.
fn date_in_singapore(now: Moment) -> Date { time.date(now + 8h) }

pub fn today_in_singapore() -> Date { date_in_singapore(Clock.now()) }

pub fn Calendar.is_working(self, day: Day) -> Bool {
  claim result == @works_on(day)

  weekday = day.floor_mod(7)  // Day 0 was a Thursday, so 2 and 3 are the weekend.
  weekday != 2 and weekday != 3 and not @holidays.has(day)
}

// Day 4 was a Monday.
pub spec fn Calendar.works_on(self, day: Int) -> Bool {
  (day - 4).floor_mod(7) < 5 and not @holidays.has(day)
}

// Counts the working days in from..until.
pub spec fn Calendar.working_days(self, from: Int, until: Int) -> Int {
  decreases until - from
  claim result >= 0

  if until <= from { 0 } else { @working_days(from, until - 1) + Int(@works_on(until - 1)) }
}

pub proof fn working_days_add_up(calendar: Calendar, from: Int, middle: Int, until: Int) {
  require from <= middle <= until
  decreases until - middle
  claim calendar.working_days(from, until)
    == calendar.working_days(from, middle) + calendar.working_days(middle, until)

  if middle < until { working_days_add_up(calendar, from, middle, until - 1) }
}

// Says that paperwork which comes on `received` and takes `days` working days is passed on on
// `sent`. If it comes on a day off, it's picked up on the next working day, and counted from there.
pub spec fn Calendar.is_forwarded(self, received: Int, days: Int, sent: Int) -> Bool {
  received <= sent and @works_on(sent) and @working_days(received, sent) == days
}

// Returns the day on which paperwork that comes on `received` is passed on.
pub fn Calendar.forward(self, received: Day, days: Size) -> Day {
  claim @is_forwarded(received, days, result)

  var day = received, left = days
  loop {
    // Each working day that has gone by has used up one of the days.
    invariant received <= day and @working_days(received, day) == days - left

    if @is_working(day) {
      if left == 0 { return day }
      left -= 1
    }

    day += 1
  }
}

pub spec fn Calendar.is_last_receipt(self, last: Int, days: Int, deadline: Int) -> Bool {
  last <= deadline and @works_on(last) and @working_days(last + 1, deadline + 1) == days
}

// Returns the last day on which paperwork can come and still be passed on by `deadline`.
pub fn Calendar.last_receipt(self, deadline: Day, days: Size) -> Day {
  claim @is_last_receipt(result, days, deadline)

  var day = deadline, left = days
  loop {
    invariant day <= deadline and @working_days(day + 1, deadline + 1) == days - left

    if @is_working(day) {
      if left == 0 { return day }
      left -= 1
    }

    day -= 1
  }
}

// Given the last day of receipt for the day before `deadline`, returns the one for `deadline`,
// without counting all the way back again.
pub fn Calendar.next_last_receipt(self, last: Day, days: Size, deadline: Day) -> Day {
  proved require @is_last_receipt(last, days, deadline - 1)
  claim @is_last_receipt(result, days, deadline)

  if not @is_working(deadline) { return last }
  next = @forward(last + 1, 0)
  proof working_days_add_up(self, last + 1, next + 1, deadline + 1)
  next
}

// Says that the two calendars have the same holidays in from..until.
pub spec fn Calendar.agrees_with(self, other: Calendar, from: Int, until: Int) -> Bool {
  every day in from..until { @holidays.has(day) == other.holidays.has(day) }
}

proof fn working_days_agree(calendar: Calendar, other: Calendar, from: Int, until: Int) {
  require calendar.agrees_with(other, from, until)
  decreases until - from
  claim calendar.working_days(from, until) == other.working_days(from, until)

  if from < until { working_days_agree(calendar, other, from, until - 1) }
}

// Paperwork is passed on by a deadline if and only if it comes by the last day of receipt. It moves
// by the `actual` calendar, which may differ before it comes and after the deadline.
pub proof fn last_receipt_is_exact(
  calendar: Calendar,
  actual: Calendar,
  received: Int,
  days: Int,
  sent: Int,
  last: Int,
  deadline: Int,
) {
  require actual.is_forwarded(received, days, sent), calendar.is_last_receipt(last, days, deadline)
  require calendar.agrees_with(actual, received, deadline + 1)
  claim (received <= last) == (sent <= deadline)

  // Each side says that there are more than `days` working days from `received` to the deadline.
  working_days_agree(calendar, actual, received, deadline + 1)
}
