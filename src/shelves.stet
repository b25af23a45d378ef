// Gathers each title's copies from all the libraries, and decides which of them the groups rely on.
import ./accounts { Request }
import ./calendar { Day }
import ./lending { Loan }
import ./libraries { Library }
import ./titles { Title, missing_on, share_no_edition }

// A copy whose last day is today can be counted on only until its renewal has been tried.
pub type Stage = before_renewing | after_renewing

pub data BorrowedCopy {
  library: Size,  // Its library's position in the list.
  loan: Loan,
  return_by: Day,
  best_until: Day,  // Its last day if every renewal that's tried succeeds.
  kept_until: Day,  // The last day on which it can be counted on.
  // The last day on which the groups would be short without it, or none if it's spare.
  needed_until: Day? = none,
}

pub fn BorrowedCopy.is_needed_longer(self) -> Bool {
  @needed_until is some(day) and day > @return_by
}

pub data OpenRequest { library: Size, request: Request }

pub data Shelf {
  title: Title,
  copies: List<BorrowedCopy> = [],
  requests: List<OpenRequest> = [],
  unchecked_requests: Size = 0,  // These were sent, and may be open for all we know.
}

pub fn Shelf.open_requests(self) -> Int { @requests.size + @unchecked_requests }

pub fn Shelf.last_days(self) -> List<Day> { @copies.map(held => held.kept_until) }

// The title's projected shortage: the most copies that it lacks on any day from today on.
pub fn Shelf.shortage(self, today: Day) -> Size {
  claim every day: Day {
    if day >= today { missing_on(@title, @last_days(), day) <= result }
  }

  claim result == 0 or any day: Day {
    day >= today and missing_on(@title, @last_days(), day) == result
  }

  @title.shortage(@last_days(), today, @title.last_day() else today)
}

// Copies that we can't see today are no reason to let others lapse.
pub spec fn Stage.counts(self, library: Library) -> Bool {
  self is :after_renewing or library.is_current
}

// A title's loans at the first `count` libraries, each with its library's position.
pub spec fn loans_of(
  title: Title,
  libraries: [Library],
  stage: Stage,
  count: Int,
) -> [(Int, Loan)] {
  decreases max(count, 0)
  claim every pair in result {
    0 <= pair.0 < min(count, libraries.size)
      and libraries[pair.0].memory.loans().has(pair.1)
      and title.editions.has(pair.1.edition)
  }

  claim every at, library in libraries {
    every loan in library.memory.loans() {
      if at < count <= libraries.size
          and stage.counts(library)
          and title.editions.has(loan.edition) {
        result.has((at, loan))
      }
    }
  }

  library = libraries.get(count - 1) else return []
  earlier = loans_of(title, libraries, stage, count - 1)
  if not stage.counts(library) { return earlier }
  earlier + library.memory.loans()
    .filter(loan => title.editions.has(loan.edition))
    .map(loan => (count - 1, loan))
}

// How many requests for a title are in a library's account, or have been sent since it was read.
pub spec fn requests_at(library: Library, title: Title) -> Int {
  library.memory.requests().count(request => title.editions.has(request.edition))
    + library.memory.unchecked.count(
      change => change is :request(edition) and title.editions.has(edition)
    )
}

pub spec fn requests_for(title: Title, libraries: [Library], stage: Stage) -> Int {
  libraries.sum(library => if stage.counts(library) { requests_at(library, title) } else { 0 })
}

// The shelf has each of its title's loans once, and no others.
pub spec fn Shelf.has_its_loans(self, libraries: [Library], stage: Stage) -> Bool {
  is_permutation(@loans(), loans_of(@title, libraries, stage, libraries.size))
}

pub proof fn no_loan_is_missed(shelf: Shelf, libraries: [Library], stage: Stage) {
  require shelf.has_its_loans(libraries, stage)
  claim every at, library in libraries {
    every loan in library.memory.loans() {
      if stage.counts(library) and shelf.title.editions.has(loan.edition) {
        any held in shelf.copies { held.library == at and held.loan == loan }
      }
    }
  }
}

pub spec fn Shelf.loans(self) -> [(Int, Loan)] {
  @copies.map(held => (Int(held.library), held.loan))
}

pub spec fn Shelf.is_projected(self, libraries: [Library], today: Day, stage: Stage) -> Bool {
  every held in @copies {
    libraries.get(held.library) is some(library)
      and held.is_projected(library, today, @title.last_day() else today, stage)
  }
}

pub spec fn Shelf.has_real_requests(self, libraries: [Library]) -> Bool {
  every open in @requests {
    libraries.get(open.library) is some(library)
      and library.memory.requests().has(open.request)
      and @title.editions.has(open.request.edition)
  }
}

// Returns a shelf for each title. Other books are left out.
pub fn gather(titles: [Title], libraries: [Library], today: Day, stage: Stage) -> List<Shelf> {
  proved require share_no_edition(titles)
  claim are_for(result, titles)
  claim every shelf in result { shelf.has_its_loans(libraries, stage) }
  claim every shelf in result { shelf.is_projected(libraries, today, stage) }
  claim every shelf in result {
    shelf.is_marked(today) and shelf.can_do_without_spares(today)
  }

  claim every shelf in result { shelf.has_real_requests(libraries) }
  claim every shelf in result {
    shelf.open_requests() == requests_for(shelf.title, libraries, stage)
  }

  shelf_of = positions_by_edition(titles)
  var shelves = titles.map(title => Shelf { title })
  for position, library in libraries {
    invariant every shelf in shelves {
      shelf.loans() == loans_of(shelf.title, libraries, stage, position)
    }

    invariant every shelf in shelves { shelf.has_real_requests(libraries) }
    invariant every shelf in shelves {
      shelf.open_requests() == requests_for(shelf.title, libraries[..position], stage)
    }

    if stage is :before_renewing and not library.is_current { continue }
    add_loans(edit shelves, shelf_of, libraries, position, today, stage)
    add_requests(edit shelves, shelf_of, libraries, position)
  }

  for edit shelf in shelves {
    invariant every each in shelves { each.is_projected(libraries, today, stage) }

    spec was = shelf
    shelf.mark_needed(today)
    proof marking_keeps_the_loans(shelf, was, libraries, today, stage)
  }

  shelves
}

proof fn marking_keeps_the_loans(
  shelf: Shelf,
  was: Shelf,
  libraries: [Library],
  today: Day,
  stage: Stage,
) {
  require shelf.title == was.title
  require is_permutation(
    shelf.copies.map(held => held.unmarked()),
    was.copies.map(held => held.unmarked()),
  )
  require was.has_its_loans(libraries, stage) and was.is_projected(libraries, today, stage)
  claim shelf.has_its_loans(libraries, stage)
  claim shelf.is_projected(libraries, today, stage)

  now = shelf.copies.map(held => held.unmarked())
  before = was.copies.map(held => held.unmarked())
  permutation_map(now, before, held => (Int(held.library), held.loan))
  prove shelf.loans() == now.map(held => (Int(held.library), held.loan))
  prove was.loans() == before.map(held => (Int(held.library), held.loan))
}

pub spec fn are_for(shelves: [Shelf], titles: [Title]) -> Bool {
  shelves.size == titles.size and every at, shelf in shelves { shelf.title == titles[at] }
}

spec fn is_index(shelf_of: Map<Text, Size>, at: Int, title: Title) -> Bool {
  every edition: Text {
    (shelf_of.get(edition) is some(found) and found == at) == title.editions.has(edition)
  }
}

fn positions_by_edition(titles: [Title]) -> Map<Text, Size> {
  proved require share_no_edition(titles)
  claim every at, title in titles { is_index(result, at, title) }

  var positions = Map<Text, Size>()
  for at, title in titles {
    invariant every edition, found in positions {
      found < at and titles[found].editions.has(edition)
    }

    for done, edition in title.editions {
      invariant every i in 0..at {
        every known in titles[i].editions { positions.has(known) }
      }

      invariant every known in title.editions[..done] { positions.has(known) }

      positions[edition] = at
    }
  }

  positions
}

fn add_loans(
  edit shelves: [Shelf],
  shelf_of: Map<Text, Size>,
  libraries: [Library],
  position: Size,
  today: Day,
  stage: Stage,
) {
  require position < libraries.size
  proved require every at, shelf in shelves { is_index(shelf_of, at, shelf.title) }
  proved require every shelf in shelves { shelf.is_projected(libraries, today, stage) }
  claim every shelf in shelves { shelf.is_projected(libraries, today, stage) }
  claim every at, shelf in shelves {
    gained_loans(shelf, (old shelves)[at], position, libraries[position].memory.loans())
  }

  library = libraries[position]
  loans = library.memory.loans()
  for done, loan in loans {
    invariant every shelf in shelves { shelf.is_projected(libraries, today, stage) }
    invariant every at, shelf in shelves {
      gained_loans(shelf, (old shelves)[at], position, loans[..done])
    }

    edit shelf = shelves[shelf_of.get(loan.edition) else continue]
    horizon = shelf.title.last_day() else today
    shelf.copies.push(project(library, position, loan, today, horizon, stage))
  }
}

spec fn gained_loans(shelf: Shelf, was: Shelf, position: Int, loans: [Loan]) -> Bool {
  shelf == Shelf { ..was, copies: shelf.copies }
    and shelf.loans()
      == was.loans()
        + loans.filter(loan => was.title.editions.has(loan.edition)).map(loan => (position, loan))
}

fn add_requests(
  edit shelves: [Shelf],
  shelf_of: Map<Text, Size>,
  libraries: [Library],
  position: Size,
) {
  require position < libraries.size
  proved require every at, shelf in shelves { is_index(shelf_of, at, shelf.title) }
  proved require every shelf in shelves { shelf.has_real_requests(libraries) }
  claim every shelf in shelves { shelf.has_real_requests(libraries) }
  claim every at, was in old shelves {
    gained_requests(shelves[at], was, requests_at(libraries[position], was.title))
  }

  requests = libraries[position].memory.requests()
  for done, request in requests {
    invariant every shelf in shelves { shelf.has_real_requests(libraries) }
    invariant every at, was in old shelves {
      gained_requests(
        shelves[at],
        was,
        requests[..done].count(each => was.title.editions.has(each.edition)),
      )
    }

    edit shelf = shelves[shelf_of.get(request.edition) else continue]
    shelf.requests.push(OpenRequest { library: position, request })
  }

  spec listed = shelves
  unchecked = libraries[position].memory.unchecked
  for done, change in unchecked {
    invariant every shelf in shelves { shelf.has_real_requests(libraries) }
    invariant every at, was in listed {
      gained_requests(
        shelves[at],
        was,
        unchecked[..done].count(each => each is :request(sent) and was.title.editions.has(sent)),
      )
    }

    if change is :request(edition) and shelf_of.get(edition) is some(at) {
      shelves[at].unchecked_requests += 1
    }
  }
}

spec fn gained_requests(shelf: Shelf, was: Shelf, count: Int) -> Bool {
  shelf.title == was.title
    and shelf.copies == was.copies
    and shelf.open_requests() == was.open_requests() + count
}

// Whether a copy's days are those that its library's rules give.
pub spec fn BorrowedCopy.is_projected(
  self,
  library: Library,
  today: Day,
  horizon: Day,
  stage: Stage,
) -> Bool {
  claim if result {
    @kept_until <= @best_until
      and library.policy.calendar.is_last_open_by(@return_by, @loan.due_day())
  }

  policy = library.policy
  setback = library.memory.setback(@loan)
  unrenewed = min(@return_by, horizon)
  final_due = policy.due_on(horizon, @loan.due_day(), @loan.renewals_used, today)
  has_time = @return_by > today or (@return_by == today and stage is :before_renewing)
  is_best_right = if not @loan.renewable or setback is some(:no_gain) {
    @best_until == unrenewed
  } else {
    @return_by < today or policy.is_last_day(@best_until, final_due, horizon)
  }

  policy.calendar.is_last_open_by(@return_by, @loan.due_day())
    and unrenewed <= @best_until <= horizon
    and is_best_right
    and @kept_until == if has_time and setback is none { @best_until } else { unrenewed }
}

fn project(
  library: Library,
  position: Size,
  loan: Loan,
  today: Day,
  horizon: Day,
  stage: Stage,
) -> BorrowedCopy {
  claim result.library == position and result.loan == loan
  claim result.is_projected(library, today, horizon, stage)

  return_by = library.policy.return_by(loan.due_day())
  unrenewed = min(return_by, horizon)
  best_until = if library.is_worth_asking(loan) {
    library.policy.keep_until(loan.due_day(), loan.renewals_used, today, horizon)
  } else {
    unrenewed
  }

  is_out_of_time = match stage {
    :before_renewing => return_by < today
    :after_renewing => return_by <= today
  }

  is_doubtful = is_out_of_time or library.memory.setback(loan) is not none
  kept_until = if is_doubtful { unrenewed } else { best_until }
  BorrowedCopy { library: position, loan, return_by, best_until, kept_until }
}

pub spec fn BorrowedCopy.is_needed_on(self, day: Int) -> Bool {
  @needed_until is some(until) and day <= until
}

// How many copies the groups would lack on a day, if they had only these.
spec fn missing_with(title: Title, copies: [BorrowedCopy], day: Int) -> Int {
  missing_on(title, copies.map(held => held.kept_until), day)
}

// A copy is needed until the last day that it could cover, and that the better copies can't.
spec fn is_marked(held: BorrowedCopy, better: [Day], title: Title, today: Day) -> Bool {
  (held.needed_until is not some(until)
      or (today <= until <= held.best_until and missing_on(title, better, until) > 0))
    and every day in today..=held.best_until {
      if missing_on(title, better, day) > 0 { held.is_needed_on(day) }
    }
}

pub spec fn Shelf.is_marked(self, today: Day) -> Bool {
  kept = @copies.map(held => held.kept_until)
  (every at in 1..kept.size { kept[at - 1] >= kept[at] })
    and every at, held in @copies { is_marked(held, kept[..at], @title, today) }
}

// If every copy went back as soon as it's called spare, no day would lack more than it does anyway.
pub spec fn Shelf.can_do_without_spares(self, today: Day) -> Bool {
  every day: Day {
    if day >= today {
      missing_with(@title, @copies.filter(held => held.is_needed_on(day)), day)
        <= max(missing_with(@title, @copies, day), 0)
    }
  }
}

// A copy isn't spare on a day that it could cover and all the others can't, even if it's in doubt.
pub proof fn last_resort_is_needed(shelf: Shelf, today: Day, at: Size, day: Day) {
  require shelf.is_marked(today) and at < shelf.copies.size
  require today <= day <= shelf.copies[at].best_until
  require missing_with(shelf.title, shelf.copies.without(at), day) > 0
  claim shelf.copies[at].is_needed_on(day)
}

proof fn spares_are_not_missed(shelf: Shelf, today: Day, day: Day, count: Int) {
  require shelf.is_marked(today) and day >= today and 0 <= count <= shelf.copies.size
  require every held in shelf.copies { held.kept_until <= held.best_until }
  decreases count
  claim missing_with(shelf.title, shelf.copies[..count].filter(held => held.is_needed_on(day)), day)
    <= max(missing_with(shelf.title, shelf.copies[..count], day), 0)

  if count > 0 {
    spares_are_not_missed(shelf, today, day, count - 1)
    prove is_marked(
      shelf.copies[count - 1],
      shelf.copies.map(held => held.kept_until)[..count - 1],
      shelf.title,
      today,
    )
  }
}

spec fn BorrowedCopy.unmarked(self) -> BorrowedCopy { BorrowedCopy { ..self, needed_until: none } }

// The groups rely first on the copies that last longest, and then on those that need renewing
// least.
fn Shelf.mark_needed(edit self, today: Day) {
  proved require every held in @copies { held.kept_until <= held.best_until }
  claim @is_marked(today)
  claim @can_do_without_spares(today)

  // No copy is lost, added or otherwise changed.
  claim identical(self, Shelf { ..old self, copies: @copies })
  claim is_permutation(
    @copies.map(held => held.unmarked()),
    (old @copies).map(held => held.unmarked()),
  )

  @copies.sort_by(held => (-held.kept_until, -held.return_by, held.library, held.loan.id[..]))
  spec sorted = @copies
  spec kept = sorted.map(held => held.kept_until)
  prove every at in 1..kept.size { kept[at - 1] >= kept[at] }
  var better = List<Day>()
  for at, edit held in @copies {
    invariant better == kept[..at]
    invariant every i in 0..at { is_marked(@copies[i], kept[..i], @title, today) }

    held.needed_until = @title.last_day_short(better, today, held.best_until)
    better.push(held.kept_until)
  }

  prove every day: Day {
    if day >= today {
      missing_with(@title, @copies.filter(held => held.is_needed_on(day)), day)
        <= max(missing_with(@title, @copies, day), 0)
    }
  } by {
    spares_are_not_missed(self, today, day, @copies.size)
  }
}

// For each library, the ids of the loans that a group needs beyond their due dates.
pub fn needed_longer(titles: [Title], libraries: [Library], today: Day) -> List<Set<Text>> {
  proved require share_no_edition(titles)
  claim result.size == libraries.size
  claim if gather(titles, libraries, today, :before_renewing) returns all_shelves {
    every at, needed in result {
      every id: Text {
        needed.has(id) == any shelf in all_shelves { has_needed(shelf.copies, at, id) }
      }
    }
  }

  var ids = libraries.map(_ => Set<Text>())
  shelves = gather(titles, libraries, today, :before_renewing)
  for done, shelf in shelves {
    invariant every at, needed in ids {
      every id: Text {
        needed.has(id) == any earlier in shelves[..done] { has_needed(earlier.copies, at, id) }
      }
    }

    spec before = ids
    for seen, held in shelf.copies {
      invariant every at, needed in ids {
        every id: Text {
          needed.has(id) == (before[at].has(id) or has_needed(shelf.copies[..seen], at, id))
        }
      }

      if held.is_needed_longer() { ids[held.library].add(held.loan.id) }
    }
  }

  ids
}

// Whether this loan is among the copies, and is needed on the day after its last.
pub spec fn has_needed(copies: [BorrowedCopy], library: Int, id: Text) -> Bool {
  any held in copies {
    held.library == library and held.loan.id == id and held.is_needed_on(held.return_by + 1)
  }
}
