// config.json, in which the service describes its libraries and its reading groups.
import json { Json }
import settings
import system
import time
import ./calendar { Calendar, ClosedWeekdays }
import ./lending { Count, Days, Period, Policy, RenewsFrom }
import ./schedule { Hour }
import ./titles { Title, share_no_edition }

// A library's name is also the name of its files.
type LibraryName = Text
  where is_file_name(it), "must be a name without slashes or a dot at the start"

pub fn is_file_name(name: Str) -> Bool {
  not name.is_blank() and not name.starts_with(".") and not name.contains("/")
}

fn is_address(url: system.Setting) -> Bool { settings.parse_url(url) is not none }

fn address_of(url: system.Setting) -> Url {
  settings.parse_url(url) else panic("it was checked as it was read")
}

type SettleSeconds = Int where 1 <= it <= 86_400

pub data LibraryConfig {
  name: LibraryName,
  url: system.Setting,
  loan_days: Period,
  renewal_days: Period,
  max_renewals: Count,
  renews_from: RenewsFrom = :renewal_day,
  retry_days: Days = 2,
  closed_weekdays: ClosedWeekdays = [],
  closed_dates: List<time.Date> = [],
  card_expires: time.Date? = none,
  settle_seconds: SettleSeconds = 120,  // The longest that the library may take to act on a call.
} where is_address(url), "url must be an http or https address"

pub fn LibraryConfig.address(self) -> Url { address_of(@url) }

pub fn LibraryConfig.policy(self) -> Policy {
  Policy {
    calendar: Calendar(@closed_weekdays, @closed_dates),
    loan_days: @loan_days,
    renewal_days: @renewal_days,
    max_renewals: @max_renewals,
    renews_from: @renews_from,
    retry_days: @retry_days,
    card_expires: @card_expires.map(date => Int(date.day_number())),
  }
}

fn are_distinct(names: [Text]) -> Bool { Set.of(names).size == names.size }

// Some disks ignore case, and two libraries mustn't share a file.
type Libraries = List<LibraryConfig>
  where are_distinct(it.map(library => library.name.lower_ascii())), "two have the same name"

// A copy that counted toward two titles would hide a shortage.
type Titles = List<Title>
  where are_distinct(it.flat_map(title => title.editions)), "an edition is listed twice"

pub data Config {
  libraries: Libraries,
  titles: Titles,
  lead_days: Days = 14,   // How long a requested copy may take to reach its group.
  notice_days: Days = 7,  // How long before its last day a copy goes on the volunteers' list.
  check_hour: Hour = 6,
  volunteers_url: system.Setting? = none,
}
  where volunteers_url is not some(url) or is_address(url),
    "volunteers_url must be an http or https address"

pub Config is Json

pub proof fn editions_are_not_shared(config: Config) {
  claim share_no_edition(config.titles)

  distinct_editions_are_not_shared(config.titles)
}

proof fn distinct_editions_are_not_shared(titles: [Title]) {
  require titles.flat_map(title => title.editions).all_distinct(edition => edition)
  claim share_no_edition(titles)

  if titles.last() is some(last) {
    others = titles[..titles.size - 1]
    distinct_editions_are_not_shared(others)
  }
}

pub fn Config.volunteers_address(self) -> Url? { address_of(try @volunteers_url) }
