// Marks the copies that the groups need, and until when.
part of shelves

pub spec fn BorrowedCopy.is_needed_on(self, day: Int) -> Bool {
  @needed_until is some(until) and day <= until
}

// How many copies the groups would lack on a day, if they had only these.
spec fn missing_with(title: Title, copies: [BorrowedCopy], day: Int) -> Int {
  missing_on(title, copies.map(held => held.kept_until), day)
}

// A copy is needed until the last day that it could cover, and that the better copies can't.
spec fn is_marked(held: BorrowedCopy, better: [Day], title: Title, today: Day) -> Bool {
  (held.needed_until is not some(until)
      or (today <= until <= held.best_until and missing_on(title, better, until) > 0))
    and every day in today..=held.best_until {
      if missing_on(title, better, day) > 0 { held.is_needed_on(day) }
    }
}

pub spec fn Shelf.is_marked(self, today: Day) -> Bool {
  kept = @copies.map(held => held.kept_until)
  (every at in 1..kept.size { kept[at - 1] >= kept[at] })
    and every at, held in @copies { is_marked(held, kept[..at], @title, today) }
}

// If every copy went back as soon as it's called spare, no day would lack more than it does anyway.
pub spec fn Shelf.can_do_without_spares(self, today: Day) -> Bool {
  every day: Day {
    if day >= today {
      missing_with(@title, @copies.filter(held => held.is_needed_on(day)), day)
        <= max(missing_with(@title, @copies, day), 0)
    }
  }
}

// A copy isn't spare on a day that it could cover and all the others can't, even if it's in doubt.
pub proof fn last_resort_is_needed(shelf: Shelf, today: Day, at: Size, day: Day) {
  require shelf.is_marked(today) and at < shelf.copies.size
  require today <= day <= shelf.copies[at].best_until
  require missing_with(shelf.title, shelf.copies.without(at), day) > 0
  claim shelf.copies[at].is_needed_on(day)
}

spec fn BorrowedCopy.unmarked(self) -> BorrowedCopy { BorrowedCopy { ..self, needed_until: none } }

// The groups rely first on the copies that last longest, and then on those that need renewing
// least.
fn Shelf.mark_needed(edit self, today: Day) {
  proved require every held in @copies { held.kept_until <= held.best_until }
  claim @is_marked(today)
  claim @can_do_without_spares(today)

  // No copy is lost, added or otherwise changed.
  claim identical(self, Shelf { ..old self, copies: @copies })
  claim is_permutation(
    @copies.map(held => held.unmarked()),
    (old @copies).map(held => held.unmarked()),
  )

  @copies.sort_by(held => (-held.kept_until, -held.return_by, held.library, held.loan.id[..]))
  spec sorted = @copies
  spec kept = sorted.map(held => held.kept_until)
  prove every at in 1..kept.size { kept[at - 1] >= kept[at] }
  var better = List<Day>()
  for at, edit held in @copies {
    invariant better == kept[..at]
    invariant every i in 0..at { is_marked(@copies[i], kept[..i], @title, today) }

    held.needed_until = @title.last_day_short(better, today, held.best_until)
    better.push(held.kept_until)
  }

  prove every day: Day {
    if day >= today {
      missing_with(@title, @copies.filter(held => held.is_needed_on(day)), day)
        <= max(missing_with(@title, @copies, day), 0)
    }
  } by {
    spares_are_not_missed(self, today, day, @copies.size)
  }
}

proof fn spares_are_not_missed(shelf: Shelf, today: Day, day: Day, count: Int) {
  require shelf.is_marked(today) and day >= today and 0 <= count <= shelf.copies.size
  require every held in shelf.copies { held.kept_until <= held.best_until }
  decreases count
  claim missing_with(shelf.title, shelf.copies[..count].filter(held => held.is_needed_on(day)), day)
    <= max(missing_with(shelf.title, shelf.copies[..count], day), 0)

  if count > 0 {
    spares_are_not_missed(shelf, today, day, count - 1)
    prove is_marked(
      shelf.copies[count - 1],
      shelf.copies.map(held => held.kept_until)[..count - 1],
      shelf.title,
      today,
    )
  }
}

proof fn marking_keeps_the_loans(
  shelf: Shelf,
  was: Shelf,
  libraries: [Library],
  today: Day,
  stage: Stage,
) {
  require shelf.title == was.title
  require is_permutation(
    shelf.copies.map(held => held.unmarked()),
    was.copies.map(held => held.unmarked()),
  )
  require was.has_its_loans(libraries, stage) and was.is_projected(libraries, today, stage)
  claim shelf.has_its_loans(libraries, stage)
  claim shelf.is_projected(libraries, today, stage)

  now = shelf.copies.map(held => held.unmarked())
  before = was.copies.map(held => held.unmarked())
  permutation_map(now, before, held => (Int(held.library), held.loan))
  prove shelf.loans() == now.map(held => (Int(held.library), held.loan))
  prove was.loans() == before.map(held => (Int(held.library), held.loan))
}
