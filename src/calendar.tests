import time
import ./samples { day }

// Good Friday is 2027-03-26.
fn easter() -> Calendar { Calendar { holidays: Set.of([day("2027-03-26")]) } }

test "forwarding skips weekends and holidays" {
  expect easter().forward(day("2027-03-22"), 0) == day("2027-03-22")
  expect easter().forward(day("2027-03-22"), 3) == day("2027-03-25")
  expect easter().forward(day("2027-03-22"), 4) == day("2027-03-29")
  expect easter().last_receipt(day("2027-03-29"), 1) == day("2027-03-25")
}

test "paperwork that comes on a day off is picked up on the next working day" {
  received = day(each("2027-03-26", "2027-03-27", "2027-03-28"))
  expect easter().forward(received, 0) == day("2027-03-29")
  expect easter().forward(received, 1) == day("2027-03-30")
}

test "a deadline on a day off has to be met on the working day before it" {
  deadline = day(each("2027-03-26", "2027-03-27", "2027-03-28"))
  expect easter().last_receipt(deadline, 0) == day("2027-03-25")
  expect easter().last_receipt(deadline, 2) == day("2027-03-23")
}

test "the working week is Monday to Friday" (date: Date) {
  expect Calendar {}.is_working(date.day_number()) == (date.weekday() <= 5)
}

test "Singapore's day begins at 16:00 UTC" {
  midnight = time.parse("2027-03-01T16:00:00Z") else panic("that's a time")
  expect "{date_in_singapore(midnight - 1ms)}" == "2027-03-01"
  expect "{date_in_singapore(midnight)}" == "2027-03-02"
}
