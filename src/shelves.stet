// Gathers each title's copies from all the libraries, and decides which of them the groups rely on.
import ./accounts { Request }
import ./calendar { Day }
import ./lending { Loan }
import ./libraries { Library }
import ./titles { Title, missing_on }

// A copy whose last day is today can be counted on only until its renewal has been tried.
pub type Stage = before_renewing | after_renewing

pub data BorrowedCopy {
  library: Size,  // Its library's position in the list.
  loan: Loan,
  return_by: Day,
  best_until: Day,  // Its last day if every renewal that's tried succeeds.
  kept_until: Day,  // The last day on which it can be counted on.
  // The last day on which the groups would be short without it, or none if it's spare.
  needed_until: Day? = none,
}

pub fn BorrowedCopy.is_needed_longer(self) -> Bool {
  @needed_until is some(day) and day > @return_by
}

pub data OpenRequest { library: Size, request: Request }

pub data Shelf {
  title: Title,
  copies: List<BorrowedCopy> = [],
  requests: List<OpenRequest> = [],
  unchecked_requests: Size = 0,  // These were sent, and may be open for all we know.
}

pub fn Shelf.open_requests(self) -> Int { @requests.size + @unchecked_requests }

pub fn Shelf.last_days(self) -> List<Day> { @copies.map(held => held.kept_until) }

// The title's projected shortage: the most copies that it lacks on any day from today on.
pub fn Shelf.shortage(self, today: Day) -> Size {
  @title.shortage(@last_days(), today, @title.last_day() else today)
}

// Returns a shelf for each title. Other books are left out.
pub fn gather(titles: [Title], libraries: [Library], today: Day, stage: Stage) -> List<Shelf> {
  var shelves = titles.map(title => Shelf { title }), shelf_of = Map<Text, Size>()
  for at, title in titles {
    for edition in title.editions { shelf_of[edition] = at }
  }

  for position, library in libraries {
    // Copies that we can't see today are no reason to let others lapse.
    if stage is :before_renewing and not library.is_current { continue }
    for loan in library.memory.loans() {
      edit shelf = shelves[shelf_of.get(loan.edition) else continue]
      horizon = shelf.title.last_day() else today
      shelf.copies.push(project(library, position, loan, today, horizon, stage))
    }

    for request in library.memory.requests() {
      edit shelf = shelves[shelf_of.get(request.edition) else continue]
      shelf.requests.push(OpenRequest { library: position, request })
    }

    for change in library.memory.unchecked {
      if change is :request(edition) and shelf_of.get(edition) is some(at) {
        shelves[at].unchecked_requests += 1
      }
    }
  }

  for edit shelf in shelves { shelf.mark_needed(today) }
  shelves
}

fn project(
  library: Library,
  position: Size,
  loan: Loan,
  today: Day,
  horizon: Day,
  stage: Stage,
) -> BorrowedCopy {
  return_by = library.policy.return_by(loan.due_day())
  unrenewed = min(return_by, horizon)
  best_until = if library.is_worth_asking(loan) {
    library.policy.keep_until(loan.due_day(), loan.renewals_used, today, horizon)
  } else {
    unrenewed
  }

  is_out_of_time = match stage {
    :before_renewing => return_by < today
    :after_renewing => return_by <= today
  }

  is_doubtful = is_out_of_time or library.memory.setback(loan) is not none
  kept_until = if is_doubtful { unrenewed } else { best_until }
  BorrowedCopy { library: position, loan, return_by, best_until, kept_until }
}

pub spec fn BorrowedCopy.is_needed_on(self, day: Int) -> Bool {
  @needed_until is some(until) and day <= until
}

// How many copies the groups would lack on a day, if they had only these.
spec fn missing_with(title: Title, copies: [BorrowedCopy], day: Int) -> Int {
  missing_on(title, copies.map(held => held.kept_until), day)
}

// A copy is needed until the last day that it could cover, and that the better copies can't.
spec fn is_marked(held: BorrowedCopy, better: [Day], title: Title, today: Day) -> Bool {
  (held.needed_until is not some(until)
      or (today <= until <= held.best_until and missing_on(title, better, until) > 0))
    and every day in today..=held.best_until {
      if missing_on(title, better, day) > 0 { held.is_needed_on(day) }
    }
}

pub spec fn Shelf.is_marked(self, today: Day) -> Bool {
  kept = @copies.map(held => held.kept_until)
  (every at in 1..kept.size { kept[at - 1] >= kept[at] })
    and every at, held in @copies { is_marked(held, kept[..at], @title, today) }
}

// If every copy went back as soon as it's called spare, no day would lack more than it does anyway.
pub spec fn Shelf.can_do_without_spares(self, today: Day) -> Bool {
  every day: Day {
    if day >= today {
      missing_with(@title, @copies.filter(held => held.is_needed_on(day)), day)
        <= max(missing_with(@title, @copies, day), 0)
    }
  }
}

proof fn spares_are_not_missed(shelf: Shelf, today: Day, day: Day, count: Int) {
  require shelf.is_marked(today) and day >= today and 0 <= count <= shelf.copies.size
  require every held in shelf.copies { held.kept_until <= held.best_until }
  decreases count
  claim missing_with(shelf.title, shelf.copies[..count].filter(held => held.is_needed_on(day)), day)
    <= max(missing_with(shelf.title, shelf.copies[..count], day), 0)

  if count > 0 {
    spares_are_not_missed(shelf, today, day, count - 1)
    prove is_marked(
      shelf.copies[count - 1],
      shelf.copies.map(held => held.kept_until)[..count - 1],
      shelf.title,
      today,
    )
  }
}

spec fn BorrowedCopy.unmarked(self) -> BorrowedCopy { BorrowedCopy { ..self, needed_until: none } }

// The groups rely first on the copies that last longest, and then on those that need renewing
// least.
fn Shelf.mark_needed(edit self, today: Day) {
  proved require every held in @copies { held.kept_until <= held.best_until }
  claim @is_marked(today)
  claim @can_do_without_spares(today)

  // No copy is lost, added or otherwise changed.
  claim identical(self, Shelf { ..old self, copies: @copies })
  claim is_permutation(
    @copies.map(held => held.unmarked()),
    (old @copies).map(held => held.unmarked()),
  )

  @copies.sort_by(held => (-held.kept_until, -held.return_by, held.library, held.loan.id[..]))
  spec sorted = @copies
  spec kept = sorted.map(held => held.kept_until)
  prove every at in 1..kept.size { kept[at - 1] >= kept[at] }
  var better = List<Day>()
  for at, edit held in @copies {
    invariant @copies.size == sorted.size
    invariant every i, each in @copies { each.unmarked() == sorted[i].unmarked() }
    invariant better == kept[..at]
    invariant every i in 0..at { is_marked(@copies[i], kept[..i], @title, today) }

    held.needed_until = @title.last_day_short(better, today, held.best_until)
    prove is_marked(held, kept[..at], @title, today)
    better.push(held.kept_until)
  }

  prove @copies.map(held => held.unmarked()) == sorted.map(held => held.unmarked())
  prove @copies.map(held => held.kept_until) == kept
  prove @is_marked(today)
  prove every day: Day {
    if day >= today {
      missing_with(@title, @copies.filter(held => held.is_needed_on(day)), day)
        <= max(missing_with(@title, @copies, day), 0)
    }
  } by {
    spares_are_not_missed(self, today, day, @copies.size)
  }
}

// For each library, the ids of the loans that a group needs beyond their due dates.
pub fn needed_longer(titles: [Title], libraries: [Library], today: Day) -> List<Set<Text>> {
  var ids = libraries.map(_ => Set<Text>())
  for shelf in gather(titles, libraries, today, :before_renewing) {
    for held in shelf.copies {
      if held.is_needed_longer() { ids[held.library].add(held.loan.id) }
    }
  }

  ids
}
