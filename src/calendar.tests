import ./dates { march, march_date }

test "weekdays agree with the standard library's" (date: time.Date) {
  expect Int(weekday_of(date.day_number())) + 1 == date.weekday()
}

test "a holiday next to a weekend is skipped with it" {
  calendar = Calendar([:saturday, :sunday], [march_date(8)])
  expect calendar.open_on_or_after(march(5)) == march(5)
  expect calendar.open_on_or_after(march(6)) == march(9)
  expect calendar.open_on_or_before(march(8)) == march(5)
  expect calendar.open_on_or_before(march(9)) == march(9)
}
