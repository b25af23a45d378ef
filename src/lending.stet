// One library's lending rules: when a loan is renewed, and how long it can be kept.
import json { Json }
import time
import ./calendar { Calendar, Day }

pub type Count = Int where it >= 0

// A century is far beyond any loan, and keeps the arithmetic on days in range.
pub type Days = Int where 0 <= it <= 36_500
pub type Period = Days where it >= 1

// A copy that's out on the service's account, as the library reports it.
pub data Loan {
  id: Text,
  edition: Text,
  due: time.Date,
  renewals_used: Count,
  renewable: Bool = true,  // This is false if, say, another reader is waiting for the copy.
}

pub Loan is Json

pub fn Loan.due_day(self) -> Day { @due.day_number() }

// The day from which a library counts a renewal's period.
pub type RenewsFrom = renewal_day | due_date

pub data Policy {
  calendar: Calendar,
  loan_days: Period,
  renewal_days: Period,
  max_renewals: Count,
  renews_from: RenewsFrom,
  retry_days: Days,    // How many open days are left for retries after the first try.
  card_expires: Day?,  // No loan runs past this day.
}

// The last day on which a copy can be handed in without being late.
pub fn Policy.return_by(self, due: Day) -> Day {
  claim @calendar.is_last_open_by(result, due)

  @calendar.open_on_or_before(due)
}

// A period that would end on `end` runs on to the next open day, unless the card expires first.
spec fn Policy.is_due_for(self, due: Day, end: Int) -> Bool {
  match @card_expires {
    some(expiry) if due < end => @calendar.is_last_open_by(due, expiry)
    some(expiry) => due <= expiry and @calendar.is_first_open_from(due, end)
    none => @calendar.is_first_open_from(due, end)
  }
}

// The due date of a loan period that would end on `end`, if it weren't for closed days and the
// card.
fn Policy.due_for(self, end: Day) -> Day {
  claim @calendar.is_open(result)
  claim if @card_expires is some(expiry) { result <= expiry }
  claim @is_due_for(result, end)

  due = @calendar.open_on_or_after(end)
  if @card_expires is some(expiry) and due > expiry { @return_by(expiry) } else { due }
}

pub fn Policy.due_if_renewed(self, due: Day, today: Day) -> Day {
  claim @is_due_for(result, @renewal_days + if @renews_from is :due_date { due } else { today })

  match @renews_from {
    :renewal_day => @due_for(today + @renewal_days)
    :due_date => @due_for(due + @renewal_days)
  }
}

// Waiting never loses time, so the latest day that leaves room for retries is the best one.
pub proof fn later_is_no_worse(policy: Policy, due: Day, earlier: Day, later: Day) {
  require earlier <= later
  claim policy.due_if_renewed(due, earlier) <= policy.due_if_renewed(due, later)
}

// The latest open day that still leaves `retry_days` more of them by the due date.
pub fn Policy.first_try(self, due: Day) -> Day {
  claim result <= due and @calendar.is_open(result)
  claim @calendar.open_days_after(result, due) == @retry_days

  var day = due, later_open_days = 0
  while later_open_days < @retry_days or not @calendar.is_open(day) {
    invariant later_open_days == @calendar.open_days_after(day, due)

    if @calendar.is_open(day) { later_open_days += 1 }
    day -= 1
  }

  day
}

// A renewal is within the allowance, can't wait without losing a retry, and moves the due date.
pub spec fn Policy.is_renewal_day(self, due: Int, renewals_used: Int, day: Int) -> Bool {
  renewals_used < @max_renewals
    and @calendar.is_open(day)
    and @calendar.open_days_after(day, due) <= @retry_days
    and @due_if_renewed(due, day) > due
}

// Whether to renew today, supposing that a group needs the copy for longer.
pub fn Policy.is_time_to_renew(self, due: Day, renewals_used: Count, today: Day) -> Bool {
  claim result == @is_renewal_day(due, renewals_used, today)

  // The time that's gained is of use: the library is open on the new, later, due date.
  claim if @due_if_renewed(due, today) returns new_due {
    if result { new_due > due and @calendar.is_open(new_due) }
  }

  renewals_used < @max_renewals
    and @calendar.is_open(today)
    and today >= @first_try(due)
    and @due_if_renewed(due, today) > due
}

// The day on which a loan will next be renewed, from `earliest` on, or none if it won't be. An
// overdue loan is given one chance, on the next open day.
pub fn Policy.next_renewal(self, due: Day, renewals_used: Count, earliest: Day) -> Day? {
  claim match result {
    some(day) => day >= earliest
      and @is_renewal_day(due, renewals_used, day)
      and every sooner in earliest..day { not @is_renewal_day(due, renewals_used, sooner) }
    none => every day in earliest..=due { not @is_renewal_day(due, renewals_used, day) }
  }

  claim if result is some(day) and day > due {
    every sooner in earliest..=due { not @calendar.is_open(sooner) }
  }

  first = @calendar.open_on_or_after(max(earliest, @first_try(due)))
  for day in first..=max(first, due) {
    if @is_time_to_renew(due, renewals_used, day) { return day }
  }

  none
}

// A loan's due date on the morning of `end`, if it's checked on every day from `day` on, and
// renewed on each renewal day until it lapses.
pub spec fn Policy.due_on(self, end: Day, due: Day, renewals_used: Count, day: Day) -> Day {
  decreases max(end - day, 0)
  claim due <= result <= max(due, Int.max_value())

  if day > due or day >= end { return due }
  if @is_renewal_day(due, renewals_used, day) {
    @due_on(end, @due_if_renewed(due, day), renewals_used + 1, day + 1)
  } else {
    @due_on(end, due, renewals_used, day + 1)
  }
}

proof fn idle_days_change_nothing(
  policy: Policy,
  end: Day,
  due: Day,
  used: Count,
  from: Day,
  to: Day,
) {
  require from <= to and every day in from..to { not policy.is_renewal_day(due, used, day) }
  decreases to - from
  claim policy.due_on(end, due, used, from) == policy.due_on(end, due, used, to)

  if from < to {
    idle_days_change_nothing(policy, end, due, used, from + 1, to)
  }
}

// Whether `day` is the last open day by `due`, or is `horizon` if that comes first.
pub spec fn Policy.is_last_day(self, day: Day, due: Day, horizon: Day) -> Bool {
  if day < horizon { return @calendar.is_last_open_by(day, due) }
  day == horizon and any later in horizon..=due { @calendar.is_open(later) }
}

// The last day that a copy can be kept if every renewal succeeds at its first try. It looks no
// further than `horizon`, and returns that for a copy that can be kept longer.
pub fn Policy.keep_until(self, due: Day, renewals_used: Count, today: Day, horizon: Day) -> Day {
  claim min(@return_by(due), horizon) <= result <= horizon

  // Unless it's late already, that's just what the daily rounds come to.
  claim if today <= @return_by(due) {
    @is_last_day(result, @due_on(horizon, due, renewals_used, today), horizon)
  }

  var latest_due = due, used = renewals_used, earliest = today, last_day = @return_by(due)
  spec unrenewed = last_day
  spec final_due = @due_on(horizon, due, renewals_used, today)
  while last_day < horizon {
    invariant last_day >= unrenewed and @calendar.is_last_open_by(last_day, latest_due)
    invariant if today <= unrenewed { earliest <= last_day }
    invariant if today <= unrenewed { @due_on(horizon, latest_due, used, earliest) == final_due }

    day = @next_renewal(latest_due, used, earliest) else {
      prove if today <= unrenewed { final_due == latest_due } by {
        idle_days_change_nothing(
          self,
          horizon,
          latest_due,
          used,
          earliest,
          min(latest_due + 1, horizon),
        )
      }

      break
    }

    proof idle_days_change_nothing(self, horizon, latest_due, used, earliest, day)
    latest_due = @due_if_renewed(latest_due, day)
    last_day = @return_by(latest_due)
    used += 1
    earliest = day + 1
  }

  min(last_day, horizon)
}

// Whether a copy that's collected today could be kept overnight, as it can until the card runs out.
pub fn Policy.can_lend(self, today: Day) -> Bool {
  claim result == match @card_expires {
    some(expiry) => any day in today + 1..=expiry { @calendar.is_open(day) }
    none => true
  }

  @due_for(today + @loan_days) > today
}

// Like `keep_until`, for a copy that would be borrowed today.
pub fn Policy.keep_new_copy_until(self, today: Day, horizon: Day) -> Day {
  claim result <= horizon
  claim if @due_for(today + @loan_days) returns first_due {
    if first_due < today {
      result < today
    } else {
      @is_last_day(result, @due_on(horizon, first_due, 0, today), horizon)
    }
  }

  due = @due_for(today + @loan_days)
  if due < today { return min(due, horizon) }  // The card has expired.
  @keep_until(due, 0, today, horizon)
}
