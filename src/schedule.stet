// When a worker that keeps running checks the accounts.
import zone { Zone }

pub type Hour = Int where 0 <= it <= 23

const retry_after = 1h

// The time of the round after one that began at `began`. It counts from the beginning, so that a
// round that ends after the daily hour doesn't take the place of that day's.
pub fn next_round(
  began: Moment,
  ended: Moment,
  went_well: Bool,
  hour: Hour,
  local: Zone,
) -> Moment {
  every_day = zone.parse_cron("0 {hour} * * *") catch _ { panic("an Hour makes a valid schedule") }
  daily = every_day.next(local, began) else panic("the year 10000 is far off")
  if went_well { daily } else { min(daily, ended + retry_after) }
}
