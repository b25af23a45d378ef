// One check of all the accounts. The libraries are worked on at the same time, a step at a time.
import tasks
import zone { Zone }
import ./accounts { Order }
import ./api { Api }
import ./calendar { Day }
import ./config { Config, LibraryConfig, editions_are_not_shared }
import ./desks { Desk }
import ./errands
import ./libraries { Library }
import ./memory { Memory }
import ./replacements { Offer }
import ./shelves { Shelf }
import ./titles { share_no_edition }
import ./visits { Visit }

type Round { config: read Config, visits: List<Visit> }

fn desk_for(folder: Path, given: LibraryConfig) -> Desk {
  library = Library { name: given.name, policy: given.policy(), memory: Memory() }
  api = Api { url: given.address(), token_file: "{folder}/tokens/{given.name}" }
  Desk(library, api, "{folder}/state/{given.name}.json", 1s * given.settle_seconds)
}

fn today_in(local: Zone) -> Day { local.to_local(Clock.now()).date.day_number() }

fn Round.libraries(self) -> List<Library> { @visits.map(visit => visit.desk.library) }

fn Round.renewals(self, libraries: [Library], today: Day) -> List<Order> {
  proved require share_no_edition(@config.titles) and libraries.size == @visits.size

  // Each library gets its own renewals, once each, apart from those that this round is done with.
  claim result.all_distinct(order => order)
  claim if shelves.needed_longer(@config.titles, libraries, today) returns needed {
    every order: Order {
      result.has(order)
        == (order.library < libraries.size
          and @is_renewal(order, libraries[order.library], needed[order.library], today))
    }
  }

  var orders = List<Order>()
  needed_ids = shelves.needed_longer(@config.titles, libraries, today)
  for at, ids in needed_ids {
    invariant orders.all_distinct(order => order)
    invariant every order: Order {
      orders.has(order)
        == (order.library < at
          and @is_renewal(order, libraries[order.library], needed_ids[order.library], today))
    }

    changes = libraries[at].renewals(ids, today).filter(change => @visits[at].may_try(change))
    orders.append(changes.map(change => Order { library: at, change }))
  }

  orders
}

spec fn Round.is_renewal(
  self,
  order: Order,
  library: Library,
  needed: Set<Text>,
  today: Day,
) -> Bool {
  @visits.get(order.library) is some(visit)
    and visit.may_try(order.change)
    and any loan in library.memory.loans() {
      order.change == :renew(loan.id)
        and needed.has(loan.id)
        and library.is_ready_to_renew(loan, today)
    }
}

fn Round.cancellations(self, shelf: Shelf, libraries: [Library], today: Day) -> List<Order> {
  cancelable =
    shelf.requests.filter(open => @visits[open.library].may_try(:cancel(open.request.id)))

  // Any excess that's left after these is seen in the next step.
  stranded = replacements.cancel_stranded(cancelable, libraries, today)
  if stranded.is_empty() { replacements.cancellations(shelf, cancelable, today) } else { stranded }
}

fn Round.requests(
  edit self,
  all_shelves: [Shelf],
  libraries: [Library],
  today: Day,
) -> List<Order> {
  sources = all_shelves.map(shelf => {
    replacements.sources(shelf, libraries, today, @config.lead_days)
      .filter(source => @visits[source.library].may_try(:request(source.edition)))
  })

  var editions = @visits.map(_ => List<Text>())
  for of_title in sources {
    for source in of_title { editions[source.library].push(source.edition) }
  }

  tasks.each(edit @visits, (at, visit) => visit.look_up(editions[at]))

  var orders = List<Order>()
  for at, shelf in all_shelves {
    offers = sources[at].map(source => {
      Offer { source, available: @visits[source.library].stock_of(source.edition) }
    })

    orders.append(replacements.requests(shelf, offers, today))
  }

  orders
}

// Renewals come first, since their outcomes decide the shortages.
fn Round.next_step(edit self, today: Day) -> List<Order> {
  proof editions_are_not_shared(@config)
  libraries = @libraries()
  renewals = @renewals(libraries, today)
  if not renewals.is_empty() { return renewals }

  all_shelves = shelves.gather(@config.titles, libraries, today, :after_renewing)
  cancellations = all_shelves.flat_map(shelf => @cancellations(shelf, libraries, today))
  cancellations + @requests(all_shelves, libraries, today)
}

pub data Report {
  list: Text,       // What the volunteers are to do.
  went_well: Bool,  // This is false if a library didn't answer, so there's work to try again.
}

pub fn run(folder: Path, config: Config, local: Zone) -> Report {
  visits = tasks.map(config.libraries, given => Visit.begin(desk_for(folder, given)))
  var round = Round { config, visits }

  // Each step is planned afresh, once every library has finished the one before.
  loop {
    orders = round.next_step(today_in(local))
    if orders.is_empty() { break }
    tasks.each(edit round.visits, (at, visit) => {
      visit.carry_out(orders.filter(order => order.library == at).map(order => order.change))
    })
  }

  proof editions_are_not_shared(config)
  Report {
    list: errands.list(config.titles, round.libraries(), today_in(local), config.notice_days),
    went_well: round.visits.all(visit => visit.went_well()),
  }
}
