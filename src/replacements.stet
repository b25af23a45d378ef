// Decides which copies to request, and which requests to cancel.
import ./accounts { Order }
import ./calendar { Day }
import ./lending { Days }
import ./libraries { Library }
import ./shelves { OpenRequest, Shelf }
import ./titles { missing_on }

// An edition at a library, which could make up for the copies that are lacking until `horizon`.
pub data Source { library: Size, edition: Text, lasts_until: Day, horizon: Day }

pub data Offer { source: Source, available: Size }

// A copy that would last to the end of the reading is requested at once. Any other has its own
// clock running from the day that it's collected, so it's only requested for a shortage that's
// near. Half its life is the limit, or each replacement would need replacing as soon as it came.
fn horizon_for(lasts_until: Day, reading_ends: Day, today: Day, lead_days: Days) -> Day {
  claim if lasts_until >= today { result <= lasts_until }

  if lasts_until >= reading_ends { return reading_ends }
  today + min(lead_days, (lasts_until - today) / 2)
}

// The sources that are worth asking about today, with the best first.
pub fn sources(shelf: Shelf, libraries: [Library], today: Day, lead_days: Days) -> List<Source> {
  // An account that has never been read may have any number of copies and requests.
  if libraries.any(library => library.memory.account is none) { return [] }
  reading_ends = shelf.title.last_day_of_groups_started_by(today + lead_days) else return []
  kept = shelf.last_days()

  var found = List<Source>()
  for edition in shelf.title.editions {
    for position, library in libraries {
      lasts_until = library.policy.keep_new_copy_until(today, reading_ends)
      if not library.is_current or lasts_until <= today { continue }
      horizon = horizon_for(lasts_until, reading_ends, today, lead_days)
      source = Source { library: position, edition, lasts_until, horizon }
      is_short = shelf.title.shortage(kept, today, horizon) > shelf.open_requests()
      if is_short and not is_being_lost(shelf, source) { found.push(source) }
    }
  }

  found.sort_by(source => -source.lasts_until)
  found
}

// A replacement is another edition or another library's copy, and never more of what's going back.
fn is_being_lost(shelf: Shelf, source: Source) -> Bool {
  shelf.copies.any(held => {
    held.library == source.library
      and held.loan.edition == source.edition
      and held.kept_until < source.horizon
  })
}

// The requests to place, taking what's needed from each offer in turn.
pub fn requests(shelf: Shelf, offers: [Offer], today: Day) -> List<Order> {
  // With the new requests, no more are open than the groups will lack on some day to come.
  claim result.is_empty() or any offer in offers {
    any day in today..=offer.source.horizon {
      shelf.open_requests() + result.size <= missing_on(shelf.title, shelf.last_days(), day)
    }
  }

  // If an offer has enough copies, no day up to its horizon is left short.
  claim every offer in offers {
    every day in today..=offer.source.horizon {
      min(missing_on(shelf.title, shelf.last_days(), day), offer.available)
        <= shelf.open_requests() + result.size
    }
  }

  var orders = List<Order>()
  for offer in offers {
    shortage = shelf.title.shortage(shelf.last_days(), today, offer.source.horizon)
    wanted = shortage - shelf.open_requests() - orders.size
    for _ in 0..min(wanted, offer.available) {
      orders.push(Order { library: offer.source.library, change: :request(offer.source.edition) })
    }
  }

  orders
}

// Cancels the requests that exceed the shortage, as far as `cancelable` allows. Those whose copies
// have arrived go last.
pub fn cancellations(shelf: Shelf, cancelable: [OpenRequest], today: Day) -> List<Order> {
  claim result.size == min(max(shelf.open_requests() - shelf.shortage(today), 0), cancelable.size)

  excess = max(shelf.open_requests() - shelf.shortage(today), 0)
  cancelable
    .sorted_by(open => open.request.collect_by is not none)
    .first_items(excess)
    .map(open => cancellation(open))
}

// Cancels the requests at libraries whose cards have run out. Such a copy would be due on the day
// that it was collected, if it were lent at all, and its request keeps one from being made
// elsewhere.
pub fn cancel_stranded(cancelable: [OpenRequest], libraries: [Library], today: Day) -> List<Order> {
  cancelable
    .filter(open => not libraries[open.library].policy.can_lend(today))
    .map(open => cancellation(open))
}

fn cancellation(open: OpenRequest) -> Order {
  Order { library: open.library, change: :cancel(open.request.id) }
}
