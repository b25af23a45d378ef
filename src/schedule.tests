import time

fn at(text: Str) -> Moment {
  time.parse("2027-03-{text}:00Z") else panic("that isn't a time")
}

fn next_in_london(began: Str, ended: Str, went_well: Bool) -> Moment {
  london = zone.parse_posix("GMT0BST,M3.5.0/1,M10.5.0") else panic("that's a zone")
  next_round(at(began), at(ended), went_well, 6, london)
}

test next_in_london {
  "01T06:00", "01T06:05", true  => at("02T06:00")
  "01T06:00", "01T06:05", false => at("01T07:05")
  "01T05:30", "01T05:35", false => at("01T06:00")
  "01T23:50", "02T06:10", true  => at("02T06:00")
  "27T06:00", "27T06:05", true  => at("28T05:00")
}
