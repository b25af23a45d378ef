// Decides which copies to request, and which requests to cancel.
import ./accounts { Order }
import ./calendar { Day }
import ./lending { Days, Policy }
import ./libraries { Library }
import ./shelves { OpenRequest, Shelf }
import ./titles { missing_on }

// An edition at a library, which could make up for the copies that are lacking from the day that
// the library `opens` until `horizon`.
pub data Source { library: Size, edition: Text, opens: Day, lasts_until: Day, horizon: Day }

pub data Offer { source: Source, available: Size }

// A copy that would last to the end of the reading is requested at once. Any other has its own
// clock running from the day that it's collected, so it's only requested for a shortage that's
// near. Half its life is the limit, or each replacement would need replacing as soon as it came.
fn horizon_for(lasts_until: Day, reading_ends: Day, today: Day, lead_days: Days) -> Day {
  claim if lasts_until >= today { result <= lasts_until }
  claim if lasts_until >= reading_ends { result == reading_ends }
  claim every day in today..=min(today + lead_days, reading_ends) {
    if lasts_until - day >= day - today { day <= result }
  }

  if lasts_until >= reading_ends { return reading_ends }
  today + min(lead_days, (lasts_until - today) / 2)
}

// How many more copies a source may supply for a day. A replacement is another edition or another
// library's copy, so that's what would be lacking even if the source's own copies were all kept.
pub spec fn room_on(source: Source, shelf: Shelf, day: Int) -> Int {
  missing_on(shelf.title, shelf.last_days(), day)
    - shelf.copies.count(
      held => source.is_same(held.library, held.loan.edition) and held.kept_until < day
    )
    - shelf.requests.count(open => source.is_same(open.library, open.request.edition))
}

fn Source.is_same(self, library: Size, edition: Str) -> Bool {
  library == @library and edition == @edition
}

// The most copies that may be requested from this source.
fn Source.room(self, shelf: Shelf) -> Size {
  claim every day in @opens..=@horizon { room_on(self, shelf, day) <= result }
  claim result == 0 or any day in @opens..=@horizon { room_on(self, shelf, day) == result }

  kept = shelf.copies.map(held => {
    if @is_same(held.library, held.loan.edition) { @horizon } else { held.kept_until }
  })

  requested = shelf.requests.count(open => @is_same(open.library, open.request.edition))
  max(shelf.title.shortage(kept, @opens, @horizon) - requested, 0)
}

// Whether a library's copy of an edition would cover a day that the open requests don't.
pub spec fn would_help(source: Source, shelf: Shelf, library: Library, today: Day) -> Bool {
  library.is_current
    and shelf.title.editions.has(source.edition)
    and source.lasts_until > today
    and (any day in source.opens..=source.horizon {
      missing_on(shelf.title, shelf.last_days(), day) > shelf.open_requests()
    })
    and any day in source.opens..=source.horizon { room_on(source, shelf, day) > 0 }
}

// Whether a source's days are those of a copy that's borrowed from this library today.
spec fn is_timed(
  source: Source,
  library: Library,
  reading_ends: Day,
  today: Day,
  lead_days: Days,
) -> Bool {
  library.policy.calendar.is_first_open_from(source.opens, today)
    and source.lasts_until == library.policy.keep_new_copy_until(today, reading_ends)
    and source.horizon == horizon_for(source.lasts_until, reading_ends, today, lead_days)
}

// Whether the groups will go without before the source's library opens.
spec fn opens_late(source: Source, shelf: Shelf, today: Day) -> Bool {
  any day in today..source.opens { missing_on(shelf.title, shelf.last_days(), day) > 0 }
}

// Opening in time counts first, or else opening sooner, and then lasting longer.
spec fn is_no_worse(source: Source, other: Source, shelf: Shelf, today: Day) -> Bool {
  if source.opens < other.opens and opens_late(other, shelf, today) { return true }
  if other.opens < source.opens and opens_late(source, shelf, today) { return false }
  source.lasts_until >= other.lasts_until
}

// The sources that are worth asking about today, with the best first.
pub fn sources(shelf: Shelf, libraries: [Library], today: Day, lead_days: Days) -> List<Source> {
  // They're all the sources that would help a group that's reading or about to, and no others.
  claim every source: Source {
    result.has(source)
      == ((every library in libraries { library.memory.account is not none })
        and shelf.title.last_day_of_groups_started_by(today + lead_days) is some(ends)
        and libraries.get(source.library) is some(library)
        and is_timed(source, library, ends, today, lead_days)
        and would_help(source, shelf, library, today))
  }

  claim every at in 1..result.size { is_no_worse(result[at - 1], result[at], shelf, today) }

  // An account that has never been read may have any number of copies and requests.
  if libraries.any(library => library.memory.account is none) { return [] }
  reading_ends = shelf.title.last_day_of_groups_started_by(today + lead_days) else return []
  kept = shelf.last_days()

  var found = List<Source>()
  for done, edition in shelf.title.editions {
    invariant every each: Source {
      found.has(each)
        == (shelf.title.editions[..done].has(each.edition)
          and libraries.get(each.library) is some(from)
          and is_timed(each, from, reading_ends, today, lead_days)
          and would_help(each, shelf, from, today))
    }

    spec earlier = found
    for position, library in libraries {
      invariant every each: Source {
        found.has(each)
          == (earlier.has(each)
            or (each.edition == edition
              and each.library < position
              and is_timed(each, libraries[each.library], reading_ends, today, lead_days)
              and would_help(each, shelf, libraries[each.library], today)))
      }

      lasts_until = library.policy.keep_new_copy_until(today, reading_ends)
      if not library.is_current or lasts_until <= today { continue }
      horizon = horizon_for(lasts_until, reading_ends, today, lead_days)
      opens = library.policy.calendar.open_on_or_after(today)
      source = Source { library: position, edition, opens, lasts_until, horizon }
      is_short = shelf.title.shortage(kept, opens, horizon) > shelf.open_requests()
      if is_short and source.room(shelf) > 0 { found.push(source) }
    }
  }

  found.sort_by(source => (source.delay(shelf, today), -source.lasts_until))
  found
}

// The days until its library opens, or 0 if the groups can wait that long.
fn Source.delay(self, shelf: Shelf, today: Day) -> Int {
  claim result == if opens_late(self, shelf, today) { @opens - today } else { 0 }

  if shelf.title.shortage(shelf.last_days(), today, @opens - 1) > 0 { @opens - today } else { 0 }
}

// With `added` more requests, each day that the offer is meant for has those that it lacks, or else
// at least as many were added as the source has and may supply.
pub spec fn is_taken_up(offer: Offer, shelf: Shelf, added: Int) -> Bool {
  every day in offer.source.opens..=offer.source.horizon {
    missing_on(shelf.title, shelf.last_days(), day) <= shelf.open_requests() + added
      or min(offer.available, room_on(offer.source, shelf, day)) <= added
  }
}

// The requests to place, taking what's needed from each offer in turn.
pub fn requests(shelf: Shelf, offers: [Offer]) -> List<Order> {
  // With the new requests, no more are open than the groups will lack on some day to come.
  claim result.is_empty() or any offer in offers {
    any day in offer.source.opens..=offer.source.horizon {
      shelf.open_requests() + result.size <= missing_on(shelf.title, shelf.last_days(), day)
    }
  }

  claim every offer in offers { is_taken_up(offer, shelf, result.size) }

  // Each is for an edition that its library has offered.
  claim every order in result {
    any offer in offers {
      offer.available > 0
        and order.library == offer.source.library
        and order.change == :request(offer.source.edition)
    }
  }

  var orders = List<Order>()
  for offer in offers {
    shortage = shelf.title.shortage(shelf.last_days(), offer.source.opens, offer.source.horizon)
    wanted = shortage - shelf.open_requests() - orders.size
    for _ in 0..min(wanted, min(offer.available, offer.source.room(shelf))) {
      orders.push(Order { library: offer.source.library, change: :request(offer.source.edition) })
    }
  }

  orders
}

// The requests that are open however the unchecked changes turned out. `Shelf.open_requests` counts
// all that might be, which is right for placing more but not for canceling any.
pub fn sure_requests(shelf: Shelf, libraries: [Library]) -> Size {
  claim result <= shelf.requests.size
  claim if every library in libraries { library.memory.unchecked.is_empty() } {
    result == shelf.requests.size
  }

  shelf.requests.count(open => {
    not libraries[open.library].memory.unchecked.has(:cancel(open.request.id))
  })
}

// Cancels the requests that exceed the shortage, as far as `cancelable` allows. Those whose copies
// have arrived go last.
pub fn cancellations(
  shelf: Shelf,
  cancelable: [OpenRequest],
  libraries: [Library],
  today: Day,
) -> List<Order> {
  claim result.size
    == min(max(sure_requests(shelf, libraries) - shelf.shortage(today), 0), cancelable.size)
  claim every order in result {
    any open in cancelable { cancels(order, open) }
  }

  excess = max(sure_requests(shelf, libraries) - shelf.shortage(today), 0)
  cancelable
    .sorted_by(open => open.request.collect_by is not none)
    .first_items(excess)
    .map(open => cancellation(open))
}

// Whether a library's card has run out, so that a copy would be due on the day that it was
// collected, or the library stays closed for as long as the groups are short.
fn is_stranded(shelf: Shelf, policy: Policy, today: Day) -> Bool {
  claim result
    == (not policy.can_lend(today) or every day: Day {
      if day >= policy.calendar.open_on_or_after(today) {
        missing_on(shelf.title, shelf.last_days(), day) <= 0
      }
    })

  not policy.can_lend(today) or shelf.shortage(policy.calendar.open_on_or_after(today)) == 0
}

// Cancels the requests whose copies could be of no use, since each keeps one from being made
// elsewhere.
pub fn cancel_stranded(
  shelf: Shelf,
  cancelable: [OpenRequest],
  libraries: [Library],
  today: Day,
) -> List<Order> {
  claim every order in result {
    any open in cancelable {
      cancels(order, open) and is_stranded(shelf, libraries[open.library].policy, today)
    }
  }

  claim every open in cancelable {
    if is_stranded(shelf, libraries[open.library].policy, today) {
      any order in result { cancels(order, open) }
    }
  }

  cancelable
    .filter(open => is_stranded(shelf, libraries[open.library].policy, today))
    .map(open => cancellation(open))
}

pub spec fn cancels(order: Order, open: OpenRequest) -> Bool {
  order.library == open.library and order.change is :cancel(id) and id == open.request.id
}

pub fn cancellation(open: OpenRequest) -> Order {
  Order { library: open.library, change: :cancel(open.request.id) }
}
