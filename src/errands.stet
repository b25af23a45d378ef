// The volunteers' list of what to collect and return.
import printf
import zone
import ./calendar { Day }
import ./lending { Days, Loan, Policy }
import ./libraries { Library }
import ./shelves { BorrowedCopy, Shelf }
import ./titles { Title, share_no_edition }

type Reason = not_needed | in_use(until: Day) | not_renewed_yet | cannot_be_kept

// Why a copy is on today's list, or none if it isn't. `is_short` says whether its title lacks
// copies today.
fn reason_to_return(
  held: BorrowedCopy,
  is_short: Bool,
  policy: Policy,
  today: Day,
  notice_days: Days,
) -> Reason? {
  // A copy is listed on its last day at the latest, and for as long as it's overdue.
  claim if held.return_by <= today { result is not none }
  claim (result is some(:not_needed)) == (held.needed_until is none and not is_short)

  until = held.needed_until else return if is_short { :cannot_be_kept } else { :not_needed }
  if not held.is_needed_longer() {
    return if held.return_by <= today + notice_days { :in_use(until) } else { none }
  }

  if today >= policy.first_try(held.return_by) { :not_renewed_yet } else { none }
}

fn Reason.note(self) -> Text {
  match self {
    :not_needed => "no longer needed"
    :in_use(until) => "in use until {short_date(until)}"
    :not_renewed_yet => "still needed, but not renewed yet"
    :cannot_be_kept => "still needed, but can't be kept"
  }
}

fn short_date(day: Day) -> Text { zone.format("%a %-d %b", Moment.epoch() + 24h * day) }

fn deadline(day: Day, today: Day) -> Text {
  if day < today { "now (the last day was {short_date(day)})" } else { "by {short_date(day)}" }
}

// One line of the list. The most urgent come first.
data Errand { by: Day, what: Text, note: Text }

// What there is to do at one library. Copies that are collected together share a line.
data Trip { collect: Map<Errand, Int> = Map(), give_back: List<Errand> = [] }

fn readers(title: Title, today: Day) -> Text {
  names = title.groups.filter(group => group.last_day() >= today).map(group => Text(group.name))
  if names.is_empty() { "no group is reading it" } else { "for {names.join(" and ")}" }
}

fn add_shelf(
  edit trips: [Trip],
  shelf: Shelf,
  libraries: [Library],
  today: Day,
  notice_days: Days,
) {
  for open in shelf.requests {
    collect_by = open.request.collect_by else continue
    by = libraries[open.library].policy.calendar.open_on_or_before(collect_by.day_number())
    what = "{shelf.title.name} ({open.request.edition})"
    trips[open.library].collect.increment(Errand { by, what, note: readers(shelf.title, today) })
  }

  is_short = shelf.title.shortage(shelf.last_days(), today, today) > 0
  for held in shelf.copies {
    policy = libraries[held.library].policy
    reason = reason_to_return(held, is_short, policy, today, notice_days) else continue
    what = "{shelf.title.name} ({held.loan.edition}), copy {held.loan.id},"
    trips[held.library].give_back.push(Errand { by: held.return_by, what, note: reason.note() })
  }
}

// A book that isn't in the config is never renewed, but it mustn't be forgotten.
fn Trip.add_other_books(
  edit self,
  library: Library,
  known: Set<Text>,
  today: Day,
  notice_days: Days,
) {
  note = "not one of the groups' books"
  for request in library.memory.requests() {
    if request.collect_by is some(date) and not known.has(request.edition) {
      by = library.policy.calendar.open_on_or_before(date.day_number())
      @collect.increment(Errand { by, what: request.edition, note })
    }
  }

  for loan in library.memory.loans() {
    by = library.policy.return_by(loan.due_day())
    if by <= today + notice_days and not known.has(loan.edition) {
      @give_back.push(Errand { by, what: "{loan.edition}, copy {loan.id},", note })
    }
  }
}

fn Trip.lines(self, library: Library, today: Day) -> List<Text> {
  var lines = List<Text>()
  if not library.is_current {
    lines.push("The account couldn't be checked, so this may be out of date or incomplete.")
  }

  for errand in @collect.keys().sorted_by(errand => (errand.by, errand.what[..])) {
    copies = (@collect.get(errand) else panic("it's a key")).with_noun("copy", "copies")
    lines.push("Collect {copies} of {errand.what} {deadline(errand.by, today)}: {errand.note}")
  }

  for errand in @give_back.sorted_by(errand => (errand.by, errand.what[..])) {
    lines.push("Return {errand.what} {deadline(errand.by, today)}: {errand.note}")
  }

  lines
}

fn shortage_line(shelf: Shelf, today: Day) -> Text? {
  first_day = try shelf.title.first_day_short(shelf.last_days(), today)
  copies = shelf.shortage(today).with_noun("copy", "copies")
  "{shelf.title.name}: up to {copies} from {short_date(first_day)}, {shelf.open_requests()} requested"
}

fn section(heading: Str, lines: [Text]) -> Text {
  if lines.is_empty() { return "" }

  // A library's text mustn't be able to add lines of its own, or to steer a terminal.
  var text = "\n{printf.replace_control_chars(heading)}\n"
  for line in lines { text.add("  {printf.replace_control_chars(line)}\n") }
  text
}

pub fn list(titles: [Title], libraries: [Library], today: Day, notice_days: Days) -> Text {
  proved require share_no_edition(titles)

  all_shelves = shelves.gather(titles, libraries, today, :after_renewing)
  var trips = libraries.map(_ => Trip {})
  for shelf in all_shelves { add_shelf(edit trips, shelf, libraries, today, notice_days) }

  known = Set.of(titles.flat_map(title => title.editions))
  var body = ""
  for at, library in libraries {
    trips[at].add_other_books(library, known, today, notice_days)
    body.add(section("At {library.name}", trips[at].lines(library, today)))
  }

  if body.is_empty() { body = "\nThere's nothing to collect or return.\n" }
  body.add(section("Running short", all_shelves.filter_map(shelf => shortage_line(shelf, today))))
  "Library errands for {zone.format("%A %-d %B %Y", Moment.epoch() + 24h * today)}\n{body}"
}
