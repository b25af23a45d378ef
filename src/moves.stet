// Decides which requests to move away from libraries that are shut. A move only cancels its
// request, and the usual rules place the new one once the account shows that.
import ./calendar { Day }
import ./libraries { Library }
import ./replacements { Offer }
import ./shelves { OpenRequest, Shelf }
import ./titles { missing_on }

const longest_wait = 7  // In days.

pub fn is_shut(library: Library, today: Day) -> Bool {
  claim result == every day in today..=today + 7 { not library.policy.calendar.is_open(day) }

  library.policy.calendar.open_on_or_after(today) > today + longest_wait
}

// A title's requests at the libraries that aren't shut, including those that are unchecked.
fn requests_within_reach(shelf: Shelf, libraries: [Library], today: Day) -> Int {
  listed = shelf.requests.count(open => not is_shut(libraries[open.library], today))
  listed + libraries.sum(library => {
    if is_shut(library, today) { return 0 }
    library.memory.unchecked.count(
      change => change is :request(edition) and shelf.title.editions.has(edition)
    )
  })
}

// Whether a library is shut, and the groups will go without before it opens, for all that's been
// requested at those that aren't.
pub fn keeps_groups_waiting(
  library: Library,
  shelf: Shelf,
  libraries: [Library],
  today: Day,
) -> Bool {
  claim result
    == (is_shut(library, today)
      and any day in today..library.policy.calendar.open_on_or_after(today) {
        missing_on(shelf.title, shelf.last_days(), day)
          > requests_within_reach(shelf, libraries, today)
      })

  opens = library.policy.calendar.open_on_or_after(today)
  is_shut(library, today)
    and shelf.title.shortage(shelf.last_days(), today, opens - 1)
      > requests_within_reach(shelf, libraries, today)
}

// The requests that are worth moving, in the order to try them. One stands for all those of its
// edition at its library, since they'd fare the same.
pub fn candidates(
  shelf: Shelf,
  movable: [OpenRequest],
  libraries: [Library],
  today: Day,
) -> List<OpenRequest> {
  claim every open in result {
    movable.has(open) and keeps_groups_waiting(libraries[open.library], shelf, libraries, today)
  }

  var found = List<OpenRequest>()
  for open in movable.sorted_by(open => open.request.collect_by is not none) {
    if not found.any(
      other => other.library == open.library and other.request.edition == open.request.edition
    ) {
      found.push(open)
    }
  }

  found.filter(open => keeps_groups_waiting(libraries[open.library], shelf, libraries, today))
}

pub fn without(shelf: Shelf, gone: OpenRequest) -> Shelf {
  Shelf { ..shelf, requests: shelf.requests.filter(open => open != gone) }
}

// Whether the usual rules would take up one of these offers at a library that isn't shut.
pub fn has_destination(shelf: Shelf, offers: [Offer], libraries: [Library], today: Day) -> Bool {
  claim if result {
    any offer in offers {
      offer.available > 0
        and libraries.get(offer.source.library) is some(library)
        and not is_shut(library, today)
    }
  }

  replacements.requests(shelf, offers).any(order => not is_shut(libraries[order.library], today))
}
