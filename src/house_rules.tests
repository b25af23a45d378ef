// The lending rules of a fake library. They're worked out a day at a time, and share no code with
// the program. Days count from Monday the 1st of March 2027.
import json
import server/scenarios { peer_address }
import ./dates { march_date }

pub type CountsFrom = renewal_day | due_date

pub data HouseRules {
  closes_at_weekends: Bool = false,
  holidays: List<Int> = [],
  loan_days: Int = 14,
  renewal_days: Int = 14,
  max_renewals: Int = 2,
  renews_from: CountsFrom = :renewal_day,
  retry_days: Int = 2,
  card_expires: Int? = none,
}

pub fn HouseRules.is_open(self, day: Int) -> Bool {
  is_weekend = day.floor_mod(7) is 0 | 6
  not (@closes_at_weekends and is_weekend) and not @holidays.has(day)
}

// The last day on which a book with this due date can be handed in.
pub fn HouseRules.last_day(self, due: Int) -> Int {
  var day = due
  while not @is_open(day) { day -= 1 }
  day
}

pub fn HouseRules.due_after(self, start: Int, days: Int) -> Int {
  var due = start + days
  while not @is_open(due) { due += 1 }
  @last_day(min(due, @card_expires else due))
}

pub fn HouseRules.renewed_due(self, due: Int, today: Int) -> Int {
  @due_after(if @renews_from is :due_date { due } else { today }, @renewal_days)
}

// Whether a renewal could wait for another open day, and still have its days for retries.
pub fn HouseRules.can_wait(self, due: Int, today: Int) -> Bool {
  var open_days = 0
  for day in today + 1..=due {
    if @is_open(day) { open_days += 1 }
    if open_days > @retry_days { return true }
  }

  false
}

// Renews a book in thought, as late as its retries allow, and returns its last day.
pub fn HouseRules.kept_until(self, first_due: Int, renewals_used: Int, today: Int) -> Int {
  var due = first_due, used = renewals_used, day = today
  while day <= due and used < @max_renewals {
    if @is_open(day) and not @can_wait(due, day) and @renewed_due(due, day) > due {
      due = @renewed_due(due, day)
      used += 1
    }

    day += 1
  }

  @last_day(due)
}

// The library's entry in config.json.
pub fn HouseRules.config_json(self, name: Str) -> Text {
  weekdays: List<Text> = if @closes_at_weekends { ["saturday", "sunday"] } else { [] }
  var entry = json.object()
    .put("name", name)
    .put("url", peer_address(name))
    .put("loan_days", @loan_days)
    .put("renewal_days", @renewal_days)
    .put("max_renewals", @max_renewals)
    .put("closed_weekdays", weekdays)
    .put("closed_dates", @holidays.map(day => march_date(day)))

  // README.md's defaults are left out, so that they're tested too.
  if @renews_from is :due_date { entry = entry.put("renews_from", "due_date") }
  if @retry_days != 2 { entry = entry.put("retry_days", @retry_days) }
  if @card_expires is some(day) { entry = entry.put("card_expires", march_date(day)) }
  entry.finish()
}
