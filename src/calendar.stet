// The days on which a library is open.
import time

// A date as a count of days from 1970-01-01, so that the rules can use plain arithmetic.
pub type Day = Int

pub type Weekday = monday | tuesday | wednesday | thursday | friday | saturday | sunday

// A library that never opened would make the searches below endless.
pub type ClosedWeekdays = List<Weekday>
  where Weekday.all.any(weekday => not it.has(weekday)), "must leave a day open"

pub type Calendar { closed_weekdays: ClosedWeekdays, closed_days: Set<Day> }

pub fn Calendar.new(take closed_weekdays: ClosedWeekdays, closed_dates: [time.Date]) -> Calendar {
  Calendar {
    closed_weekdays,
    closed_days: Set.of(closed_dates.map(date => Day(date.day_number()))),
  }
}

// Day 0 was a Thursday.
fn weekday_of(day: Day) -> Weekday { Weekday.all[(day.floor_mod(7) + 3) % 7] }

pub fn Calendar.is_open(self, day: Day) -> Bool {
  not @closed_weekdays.has(weekday_of(day)) and not @closed_days.has(day)
}

// Counts the open days that are later than `start`, and no later than `end`.
pub spec fn Calendar.open_days_after(self, start: Int, end: Int) -> Int {
  claim result >= 0

  if start >= end { return 0 }
  @open_days_after(start + 1, end) + if @is_open(start + 1) { 1 } else { 0 }
}

pub spec fn Calendar.is_first_open_from(self, day: Int, start: Int) -> Bool {
  day >= start and @is_open(day) and every skipped in start..day { not @is_open(skipped) }
}

pub spec fn Calendar.is_last_open_by(self, day: Int, end: Int) -> Bool {
  day <= end and @is_open(day) and every skipped in day + 1..=end { not @is_open(skipped) }
}

pub fn Calendar.open_on_or_after(self, day: Day) -> Day {
  claim result >= day and @is_open(result)
  claim every skipped in day..result { not @is_open(skipped) }

  var found = day
  while not @is_open(found) { found += 1 }
  found
}

pub fn Calendar.open_on_or_before(self, day: Day) -> Day {
  claim result <= day and @is_open(result)
  claim every skipped in result + 1..=day { not @is_open(skipped) }

  var found = day
  while not @is_open(found) { found -= 1 }
  found
}
