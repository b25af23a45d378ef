import ./dates { march, march_date }

fn group(copies: u16, starts: Int, finishes: Int) -> Group {
  Group { name: "Otters", copies, starts: march_date(starts), finishes: march_date(finishes) }
}

fn read_by(groups: [Group]) -> Title { Title { name: "Holes", editions: ["first"], groups } }

test "a copy that can be kept to the group's last day is enough" {
  title = read_by([group(2, 1, 20)])
  expect title.shortage([march(20), march(20)], march(1), march(99)) == 0
  expect title.shortage([march(20), march(19)], march(1), march(99)) == 1
  expect title.first_day_short([march(20), march(19)], march(1)) == march(20)
}

test "groups share a set unless they read at the same time" {
  expect read_by([group(3, 1, 10), group(2, 11, 20)]).shortage([], march(1), march(99)) == 3
  expect read_by([group(3, 1, 10), group(2, 10, 20)]).shortage([], march(1), march(99)) == 5
}

test "a group that has finished needs nothing" {
  expect read_by([group(3, 1, 10)]).shortage([], march(11), march(99)) == 0
  expect read_by([]).first_day_short([], march(1)) is none
}

type DayOfMarch = Int where 1 <= it <= 12
type Few = u16 where it <= 3

test "the answers are those of looking at every day" (
  spans: List<(Few, DayOfMarch, DayOfMarch)>,
  kept: List<DayOfMarch>,
  first: DayOfMarch,
  last: DayOfMarch,
) {
  var worst = 0, first_short: Day? = none, last_short: Day? = none
  for day in first..=12 {
    var needed = 0
    for (copies, a, b) in spans {
      if min(a, b) <= day <= max(a, b) { needed += copies }
    }

    missing = needed - kept.count(last_day => last_day >= day)
    if missing > 0 and first_short is none { first_short = march(day) }
    if day <= last { worst = max(worst, missing) }
    if day <= last and missing > 0 { last_short = march(day) }
  }

  title = read_by(spans.map(((copies, a, b)) => group(copies, min(a, b), max(a, b))))
  last_days = kept.map(day => march(day))
  expect title.shortage(last_days, march(first), march(last)) == worst
  expect title.first_day_short(last_days, march(first)) == first_short
  expect title.last_day_short(last_days, march(first), march(last)) == last_short
}
