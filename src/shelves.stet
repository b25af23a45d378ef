// Gathers each title's copies from all the libraries, and decides which of them the groups rely on.
part shelves/filling, shelves/marking, shelves/projecting

import ./accounts { Request }
import ./calendar { Day }
import ./lending { Loan }
import ./libraries { Library }
import ./titles { Title, missing_on, share_no_edition }

// A copy whose last day is today can be counted on only until its renewal has been tried. One whose
// renewal has stalled is no reason to let another lapse, but isn't replaced until its last day.
pub type Stage = before_renewing | after_renewing

pub data BorrowedCopy {
  library: Size,  // Its library's position in the list.
  loan: Loan,
  return_by: Day,
  best_until: Day,  // Its last day if every renewal that's tried succeeds.
  kept_until: Day,  // The last day on which it can be counted on.
  // The last day on which the groups would be short without it, or none if it's spare.
  needed_until: Day? = none,
}

pub fn BorrowedCopy.is_needed_longer(self) -> Bool {
  @needed_until is some(day) and day > @return_by
}

pub data OpenRequest { library: Size, request: Request }

pub data Shelf {
  title: Title,
  copies: List<BorrowedCopy> = [],
  requests: List<OpenRequest> = [],
  unchecked_requests: Size = 0,  // These were sent, and may be open for all we know.
}

pub fn Shelf.open_requests(self) -> Int { @requests.size + @unchecked_requests }

pub fn Shelf.last_days(self) -> List<Day> { @copies.map(held => held.kept_until) }

// The title's projected shortage: the most copies that it lacks on any day from today on.
pub fn Shelf.shortage(self, today: Day) -> Size {
  claim every day: Day {
    if day >= today { missing_on(@title, @last_days(), day) <= result }
  }

  claim result == 0 or any day: Day {
    day >= today and missing_on(@title, @last_days(), day) == result
  }

  @title.shortage(@last_days(), today, @title.last_day() else today)
}

// Copies that we can't see today are no reason to let others lapse.
pub spec fn Stage.counts(self, library: Library) -> Bool {
  self is :after_renewing or library.is_current
}

// Returns a shelf for each title. Other books are left out.
pub fn gather(titles: [Title], libraries: [Library], today: Day, stage: Stage) -> List<Shelf> {
  proved require share_no_edition(titles)
  claim are_for(result, titles)
  claim every shelf in result { shelf.has_its_loans(libraries, stage) }
  claim every shelf in result { shelf.is_projected(libraries, today, stage) }
  claim every shelf in result {
    shelf.is_marked(today) and shelf.can_do_without_spares(today)
  }

  claim every shelf in result { shelf.has_real_requests(libraries) }
  claim every shelf in result {
    shelf.open_requests() == requests_for(shelf.title, libraries, stage)
  }

  shelf_of = positions_by_edition(titles)
  var shelves = titles.map(title => Shelf { title })
  for position, library in libraries {
    invariant every shelf in shelves {
      shelf.loans() == loans_of(shelf.title, libraries, stage, position)
    }

    invariant every shelf in shelves { shelf.has_real_requests(libraries) }
    invariant every shelf in shelves {
      shelf.open_requests() == requests_for(shelf.title, libraries[..position], stage)
    }

    if stage is :before_renewing and not library.is_current { continue }
    add_loans(edit shelves, shelf_of, libraries, position, today, stage)
    add_requests(edit shelves, shelf_of, libraries, position)
  }

  for edit shelf in shelves {
    invariant every each in shelves { each.is_projected(libraries, today, stage) }

    spec was = shelf
    shelf.mark_needed(today)
    proof marking_keeps_the_loans(shelf, was, libraries, today, stage)
  }

  shelves
}

pub spec fn are_for(shelves: [Shelf], titles: [Title]) -> Bool {
  shelves.size == titles.size and every at, shelf in shelves { shelf.title == titles[at] }
}

// For each library, the ids of the loans that a group needs beyond their due dates.
pub fn needed_longer(titles: [Title], libraries: [Library], today: Day) -> List<Set<Text>> {
  proved require share_no_edition(titles)
  claim result.size == libraries.size
  claim if gather(titles, libraries, today, :before_renewing) returns all_shelves {
    every at, needed in result {
      every id: Text {
        needed.has(id) == any shelf in all_shelves { has_needed(shelf.copies, at, id) }
      }
    }
  }

  var ids = libraries.map(_ => Set<Text>())
  shelves = gather(titles, libraries, today, :before_renewing)
  for done, shelf in shelves {
    invariant every at, needed in ids {
      every id: Text {
        needed.has(id) == any earlier in shelves[..done] { has_needed(earlier.copies, at, id) }
      }
    }

    spec before = ids
    for seen, held in shelf.copies {
      invariant every at, needed in ids {
        every id: Text {
          needed.has(id) == (before[at].has(id) or has_needed(shelf.copies[..seen], at, id))
        }
      }

      if held.is_needed_longer() { ids[held.library].add(held.loan.id) }
    }
  }

  ids
}

// Whether this loan is among the copies, and is needed on the day after its last.
pub spec fn has_needed(copies: [BorrowedCopy], library: Int, id: Text) -> Bool {
  any held in copies {
    held.library == library and held.loan.id == id and held.is_needed_on(held.return_by + 1)
  }
}
