// One check of all the accounts. The libraries are worked on at the same time, a step at a time.
import tasks
import zone { Zone }
import ./accounts { Order }
import ./api { Api }
import ./calendar { Day }
import ./config { Config, LibraryConfig, editions_are_not_shared }
import ./desks { Desk }
import ./dropped
import ./errands
import ./libraries { Library }
import ./memory { Memory }
import ./moves
import ./replacements { Offer, Source }
import ./shelves { OpenRequest, Shelf }
import ./titles { Title, missing_on, share_no_edition }
import ./visits { Visit }

type Round { config: read Config, visits: List<Visit> }

fn desk_for(folder: Path, given: LibraryConfig) -> Desk {
  library = Library { name: given.name, policy: given.policy(), memory: Memory() }
  api = Api { url: given.address(), token_file: "{folder}/tokens/{given.name}" }
  Desk(library, api, desks.state_file(folder, given.name), 1s * given.settle_seconds)
}

fn today_in(local: Zone) -> Day { local.to_local(Clock.now()).date.day_number() }

fn Round.libraries(self) -> List<Library> { @visits.map(visit => visit.library()) }

fn Round.renewals(self, libraries: [Library], today: Day) -> List<Order> {
  proved require share_no_edition(@config.titles) and libraries.size == @visits.size

  // Each library gets its own renewals, once each, apart from those that this round is done with.
  claim result.all_distinct(order => order)
  claim every order in result { order.change is :renew(_) }
  claim if shelves.needed_longer(@config.titles, libraries, today) returns needed {
    every order: Order {
      result.has(order)
        == (order.library < libraries.size
          and @is_renewal(order, libraries[order.library], needed[order.library], today))
    }
  }

  var orders = List<Order>()
  needed_ids = shelves.needed_longer(@config.titles, libraries, today)
  for at, ids in needed_ids {
    invariant orders.all_distinct(order => order)
    invariant every order: Order {
      orders.has(order)
        == (order.library < at
          and @is_renewal(order, libraries[order.library], needed_ids[order.library], today))
    }

    changes = libraries[at].renewals(ids, today).filter(change => @visits[at].may_try(change))
    orders.append(changes.map(change => Order { library: at, change }))
  }

  orders
}

spec fn Round.is_renewal(
  self,
  order: Order,
  library: Library,
  needed: Set<Text>,
  today: Day,
) -> Bool {
  @visits.get(order.library) is some(visit)
    and visit.may_try(order.change)
    and any loan in library.memory.loans() {
      order.change == :renew(loan.id)
        and needed.has(loan.id)
        and library.is_ready_to_renew(loan, today)
    }
}

fn Round.cancellations(self, shelf: Shelf, libraries: [Library], today: Day) -> List<Order> {
  // A round goes on canceling for as long as there's an excess, and a request that it may try.
  claim every open in shelf.requests {
    if replacements.sure_requests(shelf, libraries) > shelf.shortage(today)
        and @visits[open.library].may_try(:cancel(open.request.id)) {
      not result.is_empty()
    }
  }

  cancelable =
    shelf.requests.filter(open => @visits[open.library].may_try(:cancel(open.request.id)))

  // Any excess that's left after these is seen in the next step.
  stranded = replacements.cancel_stranded(shelf, cancelable, libraries, today)
  if stranded.is_empty() {
    replacements.cancellations(shelf, cancelable, libraries, today)
  } else {
    stranded
  }
}

spec fn new_requests(orders: [Order], title: Title) -> Int {
  orders.count(order => order.change is :request(edition) and title.editions.has(edition))
}

// With these orders, no more requests are open than the groups will lack on some day to come.
spec fn are_within_shortage(orders: [Order], shelf: Shelf, today: Day) -> Bool {
  added = new_requests(orders, shelf.title)
  added == 0 or any day: Day {
    day >= today
      and shelf.open_requests() + added <= missing_on(shelf.title, shelf.last_days(), day)
  }
}

spec fn take_up(orders: [Order], offer: Offer, shelf: Shelf) -> Bool {
  replacements.is_taken_up(offer, shelf, new_requests(orders, shelf.title))
}

fn Round.sources(self, shelf: Shelf, libraries: [Library], today: Day) -> List<Source> {
  replacements.sources(shelf, libraries, today, @config.lead_days)
    .filter(source => @visits[source.library].may_try(:request(source.edition)))
}

fn Round.look_up(edit self, sources: [List<Source>]) {
  var editions = @visits.map(_ => Set<Text>())
  for of_shelf in sources {
    for source in of_shelf { editions[source.library].add(source.edition) }
  }

  tasks.each(edit @visits, (at, visit) => visit.look_up(editions[at].keys()))
}

fn Round.offer(self, source: Source) -> Offer {
  Offer { source, available: @visits[source.library].stock_of(source.edition) }
}

fn Round.requests(
  edit self,
  all_shelves: [Shelf],
  libraries: [Library],
  today: Day,
) -> List<Order> {
  proved require shelves.are_for(all_shelves, @config.titles) and share_no_edition(@config.titles)
  claim every order in result { order.change is :request(_) }
  claim every shelf in all_shelves { are_within_shortage(result, shelf, today) }

  // No source is passed over, unless this round is done with it.
  claim every shelf in all_shelves {
    every source in replacements.sources(shelf, libraries, today, @config.lead_days) {
      if (old @visits)[source.library].may_try(:request(source.edition)) {
        take_up(result, @offer(source), shelf)
      }
    }
  }

  sources = all_shelves.map(shelf => @sources(shelf, libraries, today))
  @look_up(sources)
  offers = sources.map(of_title => of_title.map(source => @offer(source)))
  requests_for_all(all_shelves, offers, today)
}

// `offers` has a list for each shelf.
fn requests_for_all(all_shelves: [Shelf], offers: [List<Offer>], today: Day) -> List<Order> {
  proved require offers.size == all_shelves.size
  proved require every at, of_title in offers {
    every offer in of_title {
      offer.source.opens >= today and every other, shelf in all_shelves {
        shelf.title.editions.has(offer.source.edition) == (other == at)
      }
    }
  }

  claim every order in result { order.change is :request(_) }
  claim every shelf in all_shelves { are_within_shortage(result, shelf, today) }
  claim every at, shelf in all_shelves {
    every offer in offers[at] { take_up(result, offer, shelf) }
  }

  var orders = List<Order>()
  for at, shelf in all_shelves {
    invariant every i in at..all_shelves.size { new_requests(orders, all_shelves[i].title) == 0 }
    invariant every i in 0..at {
      every offer in offers[i] { take_up(orders, offer, all_shelves[i]) }
    }

    added = replacements.requests(shelf, offers[at])
    prove every i, other in all_shelves {
      new_requests(added, other.title) == if i == at { added.size } else { 0 }
    }

    orders.append(added)
  }

  orders
}

// Renewals come first, since their outcomes decide the shortages.
fn Round.next_step(edit self, today: Day) -> List<Order> {
  claim if (old self).renewals((old self).libraries(), today) returns due {
    if due.is_empty() {
      (every order in result { order.change is not :renew(_) })
        and last Round.requests returned placed
        and every order in placed { result.has(order) }
    } else {
      result == due
    }
  }

  claim if shelves.gather(
    @config.titles,
    (old self).libraries(),
    today,
    :after_renewing,
  ) returns gathered {
    every shelf in gathered { are_within_shortage(result, shelf, today) }
  }

  proof editions_are_not_shared(@config)
  libraries = @libraries()
  renewals = @renewals(libraries, today)
  prove every title: Title { new_requests(renewals, title) == 0 }  // They add no requests.
  if not renewals.is_empty() { return renewals }

  all_shelves = shelves.gather(@config.titles, libraries, today, :after_renewing)
  cancellations = all_shelves.flat_map(shelf => @cancellations(shelf, libraries, today))
  prove every order in cancellations { order.change is :cancel(_) }
  prove every shelf in all_shelves { new_requests(cancellations, shelf.title) == 0 }
  cancellations + @requests(all_shelves, libraries, today)
}

// A request, and the shelf and the sources that there would be without it.
data Move { from: OpenRequest, rest: Shelf, sources: List<Source> }

spec fn Move.is_worth_making(self, shelf: Shelf, libraries: [Library], today: Day) -> Bool {
  shelf.requests.has(@from)
    and libraries.get(@from.library) is some(library)
    and moves.keeps_groups_waiting(library, shelf, libraries, today)
    and every source in @sources { shelf.title.editions.has(source.edition) }
}

fn Round.possible_moves(self, shelf: Shelf, libraries: [Library], today: Day) -> List<Move> {
  claim every move in result { move.is_worth_making(shelf, libraries, today) }

  movable = shelf.requests.filter(open => @visits[open.library].may_move(open.request.id))
  moves.candidates(shelf, movable, libraries, today).map(from => {
    rest = moves.without(shelf, from)
    sources = @sources(rest, libraries, today)
    Move { from, rest, sources }
  })
}

spec fn Round.has_seen_a_copy_for(self, move: Move, libraries: [Library], today: Day) -> Bool {
  any source in move.sources {
    @visits.get(source.library) is some(visit)
      and visit.has_seen_a_copy(source.edition)
      and libraries.get(source.library) is some(library)
      and not moves.is_shut(library, today)
  }
}

// Cancels the first of these requests that has somewhere to go.
fn Round.first_move(self, possible: [Move], libraries: [Library], today: Day) -> Order? {
  claim if result is some(order) {
    any move in possible {
      replacements.cancels(order, move.from) and @has_seen_a_copy_for(move, libraries, today)
    }
  }

  for move in possible {
    offers = move.sources.map(source => @offer(source))
    if moves.has_destination(move.rest, offers, libraries, today) {
      return replacements.cancellation(move.from)
    }
  }

  none
}

// Cancels at most one request for each title, so that no more give up their places until the round
// has seen how that one fares.
fn Round.begin_moves(edit self, today: Day) -> List<Order> {
  // It places no request, so it can't take a title above its shortage.
  claim every order in result { order.change is :cancel(_) }

  // A request is given up only if it keeps the groups waiting, and another copy is within reach.
  claim if (old self).libraries() returns known
      and shelves.gather(@config.titles, known, today, :after_renewing) returns gathered {
    every order in result {
      any shelf in gathered {
        any move: Move {
          replacements.cancels(order, move.from)
            and move.is_worth_making(shelf, known, today)
            and @has_seen_a_copy_for(move, known, today)
        }
      }
    }
  }

  proof editions_are_not_shared(@config)
  libraries = @libraries()
  all_shelves = shelves.gather(@config.titles, libraries, today, :after_renewing)
  possible = all_shelves.map(shelf => @possible_moves(shelf, libraries, today))
  @look_up(possible.flat_map(of_title => of_title.map(move => move.sources)))
  possible.filter_map(of_title => @first_move(of_title, libraries, today))
}

pub data Report {
  list: Text,       // What the volunteers are to do.
  went_well: Bool,  // This is false if a library or the disk failed, so there's work to try again.
}

pub fn run(folder: Path, config: Config, local: Zone) -> Report {
  visits = tasks.map(config.libraries, given => Visit.begin(desk_for(folder, given)))
  var round = Round { config, visits }

  // Each step is planned afresh, once every library has finished the one before. Moves come last,
  // so that a copy on a shelf goes to a new request before an old one is given up for it.
  loop {
    today = today_in(local)
    var orders = round.next_step(today)
    if orders.is_empty() { orders = round.begin_moves(today) }
    if orders.is_empty() { break }
    tasks.each(edit round.visits, (at, visit) => {
      visit.carry_out(orders.filter(order => order.library == at).map(order => order.change))
    })
  }

  dropped_libraries = dropped.find(folder, config)
  went_well = round.visits.all(visit => visit.went_well()) and dropped_libraries is not none

  proof editions_are_not_shared(config)
  list = errands.list(
    config.titles,
    round.libraries(),
    dropped_libraries,
    today_in(local),
    config.notice_days,
  )
  Report { list, went_well }
}
