// The books that groups read, and how many copies they're short of.
import json { Json }
import time
import ./calendar { Day }

pub type Name = Text where not it.is_blank(), "can't be blank"

// A group reads from the day that it starts to the day that it finishes, including both.
pub data Group { name: Name, copies: u16, starts: time.Date, finishes: time.Date }
  where starts <= finishes, "a group can't finish before it starts"

pub fn Group.first_day(self) -> Day { @starts.day_number() }
pub fn Group.last_day(self) -> Day { @finishes.day_number() }

pub type Editions = List<Text> where not it.is_empty(), "needs at least one edition"

// Any of a title's editions will do, and the earlier ones are preferred.
pub data Title { name: Name, editions: Editions, groups: List<Group> }
pub Title is Json { name as "title" }

// No edition belongs to two titles.
pub spec fn share_no_edition(titles: [Title]) -> Bool {
  every at, title in titles {
    every earlier in 0..at {
      every edition in title.editions { not titles[earlier].editions.has(edition) }
    }
  }
}

// How many copies the groups need on a day.
fn Title.demand(self, day: Day) -> Int {
  @groups.sum(group => if group.first_day() <= day <= group.last_day() { group.copies } else { 0 })
}

// How many more copies are needed on a day than will be there. `kept` has each copy's last day.
fn Title.lack(self, kept: [Day], day: Day) -> Int {
  claim result == missing_on(self, kept, day)

  @demand(day) - kept.count(last_day => last_day >= day)
}

// The same, in the words of the rule, for the claims.
pub spec fn missing_on(title: Title, kept: [Day], day: Int) -> Int {
  title.groups.sum(group => {
    if group.starts.day_number() <= day <= group.finishes.day_number() { group.copies } else { 0 }
  }) - kept.count(last_day => last_day >= day)
}

// The days on which the lack can rise: when a group starts, and after a copy has to go back.
fn Title.turning_days(self, kept: [Day], first: Day, last: Day) -> List<Day> {
  claim every day in result { first <= day <= last }
  claim has_turning_days(result, self, kept, first, last)

  if first > last { return [] }
  starts = @groups.map(group => group.first_day()).filter(day => first <= day <= last)
  losses = kept.filter(last_day => first <= last_day < last).map(last_day => last_day + 1)
  starts + losses + [first]
}

spec fn has_turning_days(days: [Int], title: Title, kept: [Day], first: Int, last: Int) -> Bool {
  (first > last or days.has(first))
    and every group in title.groups {
      if first <= group.first_day() <= last { days.has(group.first_day()) }
    }
    and every last_day in kept {
      if first <= last_day < last { days.has(last_day + 1) }
    }
}

// Any other day lacks no more than the day before it.
proof fn turning_days_are_worst(
  title: Title,
  kept: [Day],
  days: [Int],
  first: Int,
  last: Int,
  worst: Int,
  day: Int,
) {
  require has_turning_days(days, title, kept, first, last) and first <= day <= last
  require every turning in days { missing_on(title, kept, turning) <= worst }
  decreases day - first
  claim missing_on(title, kept, day) <= worst

  if not days.has(day) {
    turning_days_are_worst(title, kept, days, first, last, worst, day - 1)
  }
}

// The most copies that are lacking on any one day from `first` to `last`.
pub fn Title.shortage(self, kept: [Day], first: Day, last: Day) -> Size {
  claim every day in first..=last { missing_on(self, kept, day) <= result }
  claim result == 0 or any day in first..=last { missing_on(self, kept, day) == result }

  days = @turning_days(kept, first, last)
  var worst = 0
  for day in days { worst = max(worst, @lack(kept, day)) }

  prove every day in first..=last { missing_on(self, kept, day) <= worst } by {
    turning_days_are_worst(self, kept, days, first, last, worst, day)
  }

  worst
}

// The first day, from `today` on, on which copies are lacking.
pub fn Title.first_day_short(self, kept: [Day], today: Day) -> Day? {
  @turning_days(kept, today, try @last_day()).filter(day => @lack(kept, day) > 0).min()
}

// The day on which the last group finishes.
pub fn Title.last_day(self) -> Day? {
  claim every group in @groups { result is some(day) and group.last_day() <= day }
  claim if result is some(day) {
    any group in @groups { group.last_day() == day }
  }

  @groups.map(group => group.last_day()).max()
}

// The same, among the groups that have started by this day.
pub fn Title.last_day_of_groups_started_by(self, day: Day) -> Day? {
  claim every group in @groups {
    if group.first_day() <= day { result is some(last) and group.last_day() <= last }
  }

  claim if result is some(last) {
    any group in @groups { group.first_day() <= day and group.last_day() == last }
  }

  @groups.filter(group => group.first_day() <= day).map(group => group.last_day()).max()
}

// Copies only go back, so a lack can't end until a group finishes.
proof fn lack_lasts_until_a_finish(title: Title, kept: [Day], day: Day, last: Day) {
  require day <= last and missing_on(title, kept, day) > 0
  decreases last - day
  claim any group in title.groups {
    group.last_day() >= day and missing_on(title, kept, min(group.last_day(), last)) > 0
  }

  if day < last and title.groups.all(group => group.last_day() != day) {
    lack_lasts_until_a_finish(title, kept, day + 1, last)
  }
}

// The last day from `first` to `last` on which copies are lacking.
pub fn Title.last_day_short(self, kept: [Day], first: Day, last: Day) -> Day? {
  claim if result is some(day) { first <= day <= last and missing_on(self, kept, day) > 0 }
  claim every day in first..=last {
    if missing_on(self, kept, day) > 0 { result is some(found) and day <= found }
  } by {
    lack_lasts_until_a_finish(self, kept, day, last)
  }

  @groups
    .map(group => min(group.last_day(), last))
    .filter(day => day >= first and @lack(kept, day) > 0)
    .max()
}
