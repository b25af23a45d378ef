// Puts each library's loans and requests on their titles' shelves.
part of shelves

// A title's loans at the first `count` libraries, each with its library's position.
pub spec fn loans_of(
  title: Title,
  libraries: [Library],
  stage: Stage,
  count: Int,
) -> [(Int, Loan)] {
  decreases max(count, 0)
  claim every pair in result {
    0 <= pair.0 < min(count, libraries.size)
      and libraries[pair.0].memory.loans().has(pair.1)
      and title.editions.has(pair.1.edition)
  }

  claim every at, library in libraries {
    every loan in library.memory.loans() {
      if at < count <= libraries.size
          and stage.counts(library)
          and title.editions.has(loan.edition) {
        result.has((at, loan))
      }
    }
  }

  library = libraries.get(count - 1) else return []
  earlier = loans_of(title, libraries, stage, count - 1)
  if not stage.counts(library) { return earlier }
  earlier + library.memory.loans()
    .filter(loan => title.editions.has(loan.edition))
    .map(loan => (count - 1, loan))
}

// How many requests for a title are in a library's account, or have been sent since it was read.
pub spec fn requests_at(library: Library, title: Title) -> Int {
  library.memory.requests().count(request => title.editions.has(request.edition))
    + library.memory.unchecked.count(
      change => change is :request(edition) and title.editions.has(edition)
    )
}

pub spec fn requests_for(title: Title, libraries: [Library], stage: Stage) -> Int {
  libraries.sum(library => if stage.counts(library) { requests_at(library, title) } else { 0 })
}

// The shelf has each of its title's loans once, and no others.
pub spec fn Shelf.has_its_loans(self, libraries: [Library], stage: Stage) -> Bool {
  is_permutation(@loans(), loans_of(@title, libraries, stage, libraries.size))
}

pub proof fn no_loan_is_missed(shelf: Shelf, libraries: [Library], stage: Stage) {
  require shelf.has_its_loans(libraries, stage)
  claim every at, library in libraries {
    every loan in library.memory.loans() {
      if stage.counts(library) and shelf.title.editions.has(loan.edition) {
        any held in shelf.copies { held.library == at and held.loan == loan }
      }
    }
  }
}

pub spec fn Shelf.loans(self) -> [(Int, Loan)] {
  @copies.map(held => (Int(held.library), held.loan))
}

// Each request on the shelf is for its title, and is in its library's account.
pub spec fn Shelf.has_real_requests(self, libraries: [Library]) -> Bool {
  every open in @requests {
    libraries.get(open.library) is some(library)
      and library.memory.requests().has(open.request)
      and @title.editions.has(open.request.edition)
  }
}

// Whether `shelf_of` leads to `at` from this title's editions, and from no others.
spec fn is_index(shelf_of: Map<Text, Size>, at: Int, title: Title) -> Bool {
  every edition: Text {
    (shelf_of.get(edition) is some(found) and found == at) == title.editions.has(edition)
  }
}

fn positions_by_edition(titles: [Title]) -> Map<Text, Size> {
  proved require share_no_edition(titles)
  claim every at, title in titles { is_index(result, at, title) }

  var positions = Map<Text, Size>()
  for at, title in titles {
    invariant every edition, found in positions {
      found < at and titles[found].editions.has(edition)
    }

    for done, edition in title.editions {
      invariant every i in 0..at {
        every known in titles[i].editions { positions.has(known) }
      }

      invariant every known in title.editions[..done] { positions.has(known) }

      positions[edition] = at
    }
  }

  positions
}

fn add_loans(
  edit shelves: [Shelf],
  shelf_of: Map<Text, Size>,
  libraries: [Library],
  position: Size,
  today: Day,
  stage: Stage,
) {
  require position < libraries.size
  proved require every at, shelf in shelves { is_index(shelf_of, at, shelf.title) }
  proved require every shelf in shelves { shelf.is_projected(libraries, today, stage) }
  claim every shelf in shelves { shelf.is_projected(libraries, today, stage) }
  claim every at, shelf in shelves {
    gained_loans(shelf, (old shelves)[at], position, libraries[position].memory.loans())
  }

  library = libraries[position]
  loans = library.memory.loans()
  for done, loan in loans {
    invariant every at, shelf in shelves {
      gained_loans(shelf, (old shelves)[at], position, loans[..done])
    }

    edit shelf = shelves[shelf_of.get(loan.edition) else continue]
    horizon = shelf.title.last_day() else today
    shelf.copies.push(project(library, position, loan, today, horizon, stage))
  }
}

spec fn gained_loans(shelf: Shelf, was: Shelf, position: Int, loans: [Loan]) -> Bool {
  shelf == Shelf { ..was, copies: shelf.copies }
    and shelf.loans()
      == was.loans()
        + loans.filter(loan => was.title.editions.has(loan.edition)).map(loan => (position, loan))
}

fn add_requests(
  edit shelves: [Shelf],
  shelf_of: Map<Text, Size>,
  libraries: [Library],
  position: Size,
) {
  require position < libraries.size
  proved require every at, shelf in shelves { is_index(shelf_of, at, shelf.title) }
  proved require every shelf in shelves { shelf.has_real_requests(libraries) }
  claim every shelf in shelves { shelf.has_real_requests(libraries) }
  claim every at, was in old shelves {
    gained_requests(shelves[at], was, requests_at(libraries[position], was.title))
  }

  requests = libraries[position].memory.requests()
  for done, request in requests {
    invariant every shelf in shelves { shelf.has_real_requests(libraries) }
    invariant every at, was in old shelves {
      gained_requests(
        shelves[at],
        was,
        requests[..done].count(each => was.title.editions.has(each.edition)),
      )
    }

    edit shelf = shelves[shelf_of.get(request.edition) else continue]
    shelf.requests.push(OpenRequest { library: position, request })
  }

  spec listed = shelves
  unchecked = libraries[position].memory.unchecked
  for done, change in unchecked {
    invariant every shelf in shelves { shelf.has_real_requests(libraries) }
    invariant every at, was in listed {
      gained_requests(
        shelves[at],
        was,
        unchecked[..done].count(each => each is :request(sent) and was.title.editions.has(sent)),
      )
    }

    if change is :request(edition) and shelf_of.get(edition) is some(at) {
      shelves[at].unchecked_requests += 1
    }
  }
}

spec fn gained_requests(shelf: Shelf, was: Shelf, count: Int) -> Bool {
  shelf.title == was.title
    and shelf.copies == was.copies
    and shelf.open_requests() == was.open_requests() + count
}
