// Values that several modules' tests start from.
import time { Date }
import ./calendar { Day }
import ./terms { ClaimAmount, DeadlineDays, Deadlines, Loss, Terms }

pub fn date(text: Str) -> Date { Date.parse(text) else panic("that's a date") }
pub fn day(text: Str) -> Day { date(text).day_number() }

// Terms that ask for nothing but a claim in time.
pub fn within(days: DeadlineDays) -> Terms {
  Terms { deadline_days: Deadlines { breakdown: days, fuel: days } }
}

// It happens on a Monday.
pub fn breakdown(amount: ClaimAmount) -> Loss {
  Loss { kind: :breakdown, cause: "main_engine", amount, incident_on: date("2027-03-01") }
}
