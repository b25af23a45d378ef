// The volunteers' list of what to collect and return.
import printf
import zone
import ./calendar { Day }
import ./dropped { DroppedLibrary }
import ./lending { Days, Loan, Policy }
import ./libraries { Library }
import ./shelves { BorrowedCopy, Shelf }
import ./titles { Title, missing_on, share_no_edition }

type Reason = not_needed | in_use(until: Day) | not_renewed_yet | cannot_be_kept | in_reserve

// How a title's groups stand today, with the copies that they rely on.
type Supply = short | unconfirmed | enough

// Whether the groups rely on a copy that couldn't be checked, or on a renewal that's late.
fn is_unconfirmed(held: BorrowedCopy, library: Library, today: Day) -> Bool {
  claim result
    == (held.needed_until is some(until)
      and (not library.is_current
        or (min(until, held.kept_until) > held.return_by
          and library.policy.calendar.open_days_after(today, held.return_by)
            <= library.policy.retry_days)))

  if not library.is_current { return held.needed_until is not none }
  counts_on_renewal = held.is_needed_longer() and held.kept_until > held.return_by
  counts_on_renewal and today >= library.policy.first_try(held.return_by)
}

fn supply_of(shelf: Shelf, libraries: [Library], today: Day) -> Supply {
  proved require every held in shelf.copies { held.library < libraries.size }
  claim (result is :enough)
    == (missing_on(shelf.title, shelf.last_days(), today) <= 0
      and every held in shelf.copies { not is_unconfirmed(held, libraries[held.library], today) })

  if shelf.title.shortage(shelf.last_days(), today, today) > 0 { return :short }
  is_in_doubt = shelf.copies.any(held => is_unconfirmed(held, libraries[held.library], today))
  if is_in_doubt { :unconfirmed } else { :enough }
}

// A book's last day is within the notice, and a renewal couldn't wait any longer. That's so on its
// last day at the latest, and for as long as it's overdue.
spec fn is_near(last_day: Day, policy: Policy, today: Day, notice_days: Days) -> Bool {
  claim if last_day <= today { result }

  last_day <= today + notice_days
    and policy.calendar.open_days_after(today, last_day) <= policy.retry_days
}

// Why a copy is on today's list, or none if it isn't.
fn reason_to_return(
  held: BorrowedCopy,
  supply: Supply,
  policy: Policy,
  today: Day,
  notice_days: Days,
) -> Reason? {
  // A copy is listed on its last day at the latest, and for as long as it's overdue.
  claim if held.return_by <= today { result is not none }
  claim if is_near(held.return_by, policy, today, notice_days) { result is not none }
  claim (result is some(:not_needed)) == (held.needed_until is none and supply is :enough)

  is_within_notice = held.return_by <= today + notice_days
  until = held.needed_until else return match supply {
    :short => :cannot_be_kept
    :unconfirmed => if is_within_notice { :in_reserve } else { none }
    :enough => :not_needed
  }

  if not held.is_needed_longer() {
    return if is_within_notice { :in_use(until) } else { none }
  }

  if today >= policy.first_try(held.return_by) { :not_renewed_yet } else { none }
}

fn Reason.note(self) -> Text {
  match self {
    :not_needed => "no longer needed"
    :in_use(until) => "in use until {short_date(until)}"
    :not_renewed_yet => "still needed, but not renewed yet"
    :cannot_be_kept => "still needed, but can't be kept"
    :in_reserve => "keep it until then, since other copies may fall through"
  }
}

fn short_date(day: Day) -> Text { zone.format("%a %-d %b", Moment.epoch() + 24h * day) }

fn deadline(day: Day, today: Day) -> Text {
  if day < today { "now (the last day was {short_date(day)})" } else { "by {short_date(day)}" }
}

// One line of the list. The most urgent come first.
data Errand { by: Day, what: Text, note: Text }

// What there is to do at one library. Copies that are collected together share a line.
data Trip { collect: Map<Errand, Int> = Map(), give_back: List<Errand> = [] }

// Whether an errand names this copy and this day.
spec fn Errand.is_for(self, loan: Loan, last_day: Day) -> Bool {
  @by == last_day and @what.ends_with(", copy {loan.id},")
}

spec fn Trip.takes_back(self, loan: Loan, last_day: Day) -> Bool {
  any errand in @give_back { errand.is_for(loan, last_day) }
}

// The trip takes the loan back if its last day is near.
spec fn Trip.covers(self, loan: Loan, policy: Policy, today: Day, notice_days: Days) -> Bool {
  every last_day: Day {
    if policy.calendar.is_last_open_by(last_day, loan.due_day())
        and is_near(last_day, policy, today, notice_days) {
      @takes_back(loan, last_day)
    }
  }
}

spec fn Trip.includes(self, earlier: Trip) -> Bool {
  every errand in earlier.give_back { @give_back.has(errand) }
}

fn Trip.add_return(edit self, book: Str, loan: Loan, by: Day, note: Str) {
  claim @includes(old self) and @takes_back(loan, by)

  @give_back.push(Errand { by, what: "{book}, copy {loan.id},", note })
}

fn book_name(title: Title, edition: Str) -> Text { "{title.name} ({edition})" }

fn readers(title: Title, today: Day) -> Text {
  names = title.groups.filter(group => group.last_day() >= today).map(group => Text(group.name))
  if names.is_empty() { "no group is reading it" } else { "for {names.join(" and ")}" }
}

fn add_shelf(
  edit trips: [Trip],
  shelf: Shelf,
  libraries: [Library],
  today: Day,
  notice_days: Days,
) {
  proved require trips.size == libraries.size
    and shelf.is_projected(libraries, today, :after_renewing)
  claim every at, trip in trips { trip.includes((old trips)[at]) }
  claim every held in shelf.copies {
    trips[held.library].covers(held.loan, libraries[held.library].policy, today, notice_days)
  }

  for open in shelf.requests {
    collect_by = open.request.collect_by else continue
    by = libraries[open.library].policy.calendar.open_on_or_before(collect_by.day_number())
    what = book_name(shelf.title, open.request.edition)
    trips[open.library].collect.increment(Errand { by, what, note: readers(shelf.title, today) })
  }

  supply = supply_of(shelf, libraries, today)
  for done, held in shelf.copies {
    invariant every each in shelf.copies[..done] {
      trips[each.library].covers(each.loan, libraries[each.library].policy, today, notice_days)
    }

    policy = libraries[held.library].policy
    reason = reason_to_return(held, supply, policy, today, notice_days) else continue
    book = book_name(shelf.title, held.loan.edition)
    trips[held.library].add_return(book, held.loan, held.return_by, reason.note())
  }
}

// A book that isn't in the config is never renewed, but it mustn't be forgotten.
fn Trip.add_other_books(
  edit self,
  library: Library,
  known: Set<Text>,
  today: Day,
  notice_days: Days,
) {
  claim @includes(old self)
  claim every loan in library.memory.loans() {
    known.has(loan.edition) or @covers(loan, library.policy, today, notice_days)
  }

  note = "not one of the groups' books"
  for request in library.memory.requests() {
    if request.collect_by is some(date) and not known.has(request.edition) {
      by = library.policy.calendar.open_on_or_before(date.day_number())
      @collect.increment(Errand { by, what: request.edition, note })
    }
  }

  for loan in library.memory.loans() {
    by = library.policy.return_by(loan.due_day())
    if by <= today + notice_days and not known.has(loan.edition) {
      @add_return(loan.edition, loan, by, note)
    }
  }
}

// Returns a trip for each library.
fn plan_trips(
  all_shelves: [Shelf],
  libraries: [Library],
  today: Day,
  notice_days: Days,
) -> List<Trip> {
  proved require every shelf in all_shelves {
    shelf.has_its_loans(libraries, :after_renewing)
      and shelf.is_projected(libraries, today, :after_renewing)
  }

  // No loan is forgotten, whether or not it's one of the groups' books.
  claim result.size == libraries.size
  claim every at, library in libraries {
    every loan in library.memory.loans() {
      result[at].covers(loan, library.policy, today, notice_days)
    }
  }

  var trips = libraries.map(_ => Trip {})
  for done, shelf in all_shelves {
    invariant every earlier in all_shelves[..done] {
      every held in earlier.copies {
        trips[held.library].covers(held.loan, libraries[held.library].policy, today, notice_days)
      }
    }

    add_shelf(edit trips, shelf, libraries, today, notice_days)
  }

  known = Set.of(all_shelves.flat_map(shelf => shelf.title.editions))
  prove every shelf in all_shelves {
    every at, library in libraries {
      every loan in library.memory.loans() {
        if shelf.title.editions.has(loan.edition) {
          any held in shelf.copies { held.library == at and held.loan == loan }
        }
      }
    }
  } by {
    shelves.no_loan_is_missed(shelf, libraries, :after_renewing)
  }

  for at, library in libraries {
    invariant every i, each in libraries {
      every loan in each.memory.loans() {
        if i < at or known.has(loan.edition) {
          trips[i].covers(loan, each.policy, today, notice_days)
        }
      }
    }

    trips[at].add_other_books(library, known, today, notice_days)
  }

  trips
}

fn Errand.return_line(self, today: Day) -> Text {
  claim result.starts_with("Return {@what} {deadline(@by, today)}")

  "Return {@what} {deadline(@by, today)}: {@note}"
}

const not_checked = "The account couldn't be checked, so this may be out of date or incomplete."

fn return_lines(errands: [Errand], today: Day) -> List<Text> {
  claim every errand in errands { result.has(errand.return_line(today)) }

  errands.sorted_by(errand => (errand.by, errand.what[..])).map(errand => errand.return_line(today))
}

fn Trip.lines(self, library: Library, today: Day) -> List<Text> {
  claim every errand in @give_back { result.has(errand.return_line(today)) }

  var lines = List<Text>()
  if not library.is_current { lines.push(not_checked) }

  for errand in @collect.keys().sorted_by(errand => (errand.by, errand.what[..])) {
    copies = (@collect.get(errand) else panic("it's a key")).with_noun("copy", "copies")
    lines.push("Collect {copies} of {errand.what} {deadline(errand.by, today)}: {errand.note}")
  }

  lines + return_lines(@give_back, today)
}

fn shortage_line(shelf: Shelf, today: Day) -> Text? {
  first_day = try shelf.title.first_day_short(shelf.last_days(), today)
  copies = shelf.shortage(today).with_noun("copy", "copies")
  "{shelf.title.name}: up to {copies} from {short_date(first_day)}, {shelf.open_requests()} requested"
}

fn running_short(all_shelves: [Shelf], libraries: [Library], today: Day) -> List<Text> {
  shortages = all_shelves.filter_map(shelf => shortage_line(shelf, today))
  if shortages.is_empty() { return [] }
  unread = libraries.filter(library => library.memory.account is none)
  unread.map(library => "Nothing can be requested until {library.name}'s account has been read.")
    + shortages
}

// A library's text mustn't be able to add lines of its own, or to steer a terminal.
fn indented(line: Str) -> Text {
  claim result == "  {printf.replace_control_chars(line)}\n"

  "  {printf.replace_control_chars(line)}\n"
}

fn section(heading: Str, lines: [Text]) -> Text {
  claim every line in lines { result.contains(indented(line)) }

  if lines.is_empty() { return "" }
  var text = "\n{printf.replace_control_chars(heading)}\n"
  for line in lines { append(edit text, indented(line)) }

  text
}

// This is Text.add, with what the proofs here need to know about it.
fn append(edit text: Text, more: Str) {
  claim text.contains(more)
  claim every part: Text {
    if (old text).contains(part) { text.contains(part) }
  }

  text.add(more)
}

fn Trip.text(self, library: Library, today: Day) -> Text {
  claim every errand in @give_back { result.contains(indented(errand.return_line(today))) }

  section("At {library.name}", @lines(library, today))
}

// A dropped library's closed days aren't known, so each of its loans goes back by its due date.
fn last_trip(loans: [Loan], titles: [Title]) -> Trip {
  claim every loan in loans { result.takes_back(loan, loan.due_day()) }

  var books = Map<Text, Text>()
  for title in titles {
    for edition in title.editions { books[edition] = book_name(title, edition) }
  }

  var trip = Trip {}
  for loan in loans {
    book = books.get(loan.edition) else loan.edition
    trip.add_return(book, loan, loan.due_day(), "no longer renewed")
  }

  trip
}

fn dropped_section(library: DroppedLibrary, titles: [Title], today: Day) -> Text {
  claim if library.memory is some(memory) and last_trip(memory.loans(), titles) returns trip {
    every errand in trip.give_back { result.contains(indented(errand.return_line(today))) }
  }

  var lines: List<Text> = ["This library is no longer in the config, so this may be out of date."]
  if library.memory is some(memory) {
    lines.append(return_lines(last_trip(memory.loans(), titles).give_back, today))
    requests = memory.requests().size
    if requests > 0 {
      lines.push("Cancel {requests.with_noun("request", "requests")} there by hand.")
    }
  } else {
    lines.push(not_checked)
  }

  section("At {library.name}", lines)
}

pub fn list(
  titles: [Title],
  libraries: [Library],
  dropped_libraries: List<DroppedLibrary>?,  // This is none if they couldn't be looked for.
  today: Day,
  notice_days: Days,
) -> Text {
  proved require share_no_edition(titles)

  // Each library has its part of the list, which asks for every loan whose last day is near.
  claim every library in libraries {
    any trip: Trip {
      result.contains(trip.text(library, today)) and every loan in library.memory.loans() {
        trip.covers(loan, library.policy, today, notice_days)
      }
    }
  }

  claim if dropped_libraries is some(found) {
    every library in found { result.contains(dropped_section(library, titles, today)) }
  }

  all_shelves = shelves.gather(titles, libraries, today, :after_renewing)
  trips = plan_trips(all_shelves, libraries, today, notice_days)
  heading = "Library errands for {zone.format("%A %-d %B %Y", Moment.epoch() + 24h * today)}\n"
  var text = heading
  for at, library in libraries { append(edit text, trips[at].text(library, today)) }

  if dropped_libraries is some(found) {
    for library in found { append(edit text, dropped_section(library, titles, today)) }
  } else {
    append(
      edit text,
      "\nLibraries that have left the config couldn't be looked for, so this may be incomplete.\n",
    )
  }

  if text == heading {
    append(edit text, "\nThere's nothing to collect or return.\n")
  }

  append(edit text, section("Running short", running_short(all_shelves, libraries, today)))
  text
}
