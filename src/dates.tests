// Helpers for writing dates in tests.
import time
import ./calendar { Day }

pub fn date(text: Str) -> time.Date { time.Date.read(text) else panic("that isn't a date") }

// Returns a day by its place in March 2027, which begins on a Monday. 32 is the first of April.
pub fn march(day: Int) -> Day { date("2027-03-01").day_number() + day - 1 }

pub fn march_date(day: Int) -> time.Date {
  date("2027-03-01").plus_days(day - 1) else panic("that's too far from March")
}
