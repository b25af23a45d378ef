import ./calendar { Weekday }
import ./dates { march, march_date }

// Lends for two weeks, renews twice, and is closed at weekends.
fn town() -> Policy {
  Policy {
    calendar: Calendar([:saturday, :sunday], []),
    loan_days: 14,
    renewal_days: 14,
    max_renewals: 2,
    renews_from: :renewal_day,
    retry_days: 2,
    card_expires: none,
  }
}

// The days of March on which a loan would be renewed, if it hadn't been yet.
fn days_to_renew(policy: Policy, due: Int, renewals_used: Count = 0) -> List<Int> {
  var days = List<Int>()
  for day in 1..=due {
    if policy.is_time_to_renew(march(due), renewals_used, march(day)) { days.push(day) }
  }

  days
}

test "the days for retries are open days" {
  expect days_to_renew(town(), 12) == [10, 11, 12]
  expect days_to_renew(town(), 15) == [11, 12, 15]
  expect days_to_renew(town(), 14) == [10, 11, 12]

  holiday = Policy { ..town(), calendar: Calendar([:saturday, :sunday], [march_date(11)]) }
  expect days_to_renew(holiday, 12) == [9, 10, 12]
  expect days_to_renew(Policy { ..town(), retry_days: 0 }, 12) == [12]
}

test "a loan with no renewals left isn't renewed" {
  expect days_to_renew(town(), 12, renewals_used: 2).is_empty()
  expect days_to_renew(town(), 12, renewals_used: 3).is_empty()
}

test "a renewal that wouldn't move the due date isn't made" {
  expect days_to_renew(Policy { ..town(), renewal_days: 1 }, 12) == [12]
  expect days_to_renew(Policy { ..town(), card_expires: march(12) }, 12).is_empty()

  // The card lasts two days longer, but the library is closed on both.
  expect days_to_renew(Policy { ..town(), card_expires: march(14) }, 12).is_empty()
}

test "a new due date moves on to an open day" {
  expect Policy { ..town(), renewal_days: 10 }.due_if_renewed(march(12), march(10)) == march(22)
  expect Policy { ..town(), renews_from: :due_date }.due_if_renewed(march(12), march(10))
    == march(26)
}

test "a projection counts the days that early renewals give up" {
  // It's renewed on the 10th to the 24th, and on the 22nd to the 5th of April.
  expect town().keep_until(march(12), 0, march(1), march(99)) == march(36)
  expect town().keep_until(march(12), 0, march(1), march(30)) == march(30)
  expect town().keep_new_copy_until(march(1), march(99)) == march(37)
  expect Policy { ..town(), card_expires: march(2) }.keep_new_copy_until(march(9), march(99))
    == march(2)
}

test "dates at the ends of the calendar are projected" {
  for due in [dates.date("0000-01-01"), dates.date("9999-12-31")] {
    expect town().keep_until(due.day_number(), 0, march(1), march(20)) == march(20)
  }
}

type Few = Int where 0 <= it <= 4
type Short = Int where 1 <= it <= 20

test "a projection is what renewing day by day comes to" (
  closed: Weekday,
  holidays: List<Short>,
  renewal_days: Short,
  max_renewals: Few,
  retry_days: Few,
  renews_from: RenewsFrom,
  first_due: Short,
  card_days: Short?,
) {
  policy = Policy {
    calendar: Calendar([closed], holidays.map(day => march_date(day + 1))),
    loan_days: 1,
    renewal_days,
    max_renewals,
    renews_from,
    retry_days,
    card_expires: card_days.map(days => march(days * 3)),
  }

  var due = policy.calendar.open_on_or_after(march(first_due)), used = 0, today = march(1)
  projected = policy.keep_until(due, 0, today, march(999))
  while today <= due {
    if policy.is_time_to_renew(due, used, today) {
      due = policy.due_if_renewed(due, today)
      used += 1
    }

    today += 1
  }

  expect projected == due
}
