// These tests run the real main on a simulated machine, against the libraries in world.tests.
import json
import sim
import tasks
import server/scenarios {
  checkpoint, move_clock, read_file, start_command, wait, CommandResult, Behavior, Checkpoint,
  Peers, remove_file, run_command, set_peer, set_peer_behavior, write_file,
}
import ./house_rules { CountsFrom, HouseRules }
import ./world { Book, FakeGroup, FakeLoan, FakeRequest, World }

with scenarios
with Peers = World {}

// Runs a story with a config that describes the world as it has been set up.
fn with_world(story: fn(), environment: [Str] = []) {
  config = Peers.config_json()
  files: [(Str, [u8])] = [
    ("books/config.json", config),
    ("books/tokens/town", "town-token"),
    ("books/tokens/city", "city-token"),
    ("books/tokens/county", "county-token"),
  ]
  scenarios.run(main, autostart: false, settings: environment, files: files, story)
}

// Runs a story in which a group needs this many copies until this day of March.
fn with_group(copies: Int, finishes: Int, story: fn()) {
  Peers.set_group(copies, finishes)
  with_world(story)
}

// Runs the test for each way of counting a renewal. From the due date, a repeat on the same day
// would move the date again, so nothing but the check of the account can stop it.
fn count_renewals_each_way() {
  renews_from = each(CountsFrom.all)
  for name in ["town", "city"] {
    Peers.set_rules(name, HouseRules { ..Peers.rules(name), renews_from })
  }
}

fn town_loan(id: Str, due: Int, used: Int = 0) -> FakeLoan {
  FakeLoan { library: "town", id, due, used }
}

// Adds a setting to the config, in each object that has the field `beside`.
fn add_setting(setting: Str, beside: Str) {
  write_file(
    "books/config.json",
    Peers.config_json().replace("\"{beside}\"", "{setting}, \"{beside}\""),
  )
}

fn run_daily(days: Int) {
  for _ in 0..days {
    expect run_command("books").exit_code == 0
    move_clock(24h)
  }
}

test "a book is renewed late, around closed days, and only while its group needs it" {
  with_group(1, 25, () => {
    Peers.lend(town_loan("t1", due: 8))
    run_daily(33)
    expect Peers.renewals == [("t1", 4), ("t1", 16)]
  })
}

test "a holiday brings a renewal forward, and moves its due date on" {
  Peers.set_rules("town", HouseRules { holidays: [7, 8, 23], renews_from: :due_date })
  with_group(1, 24, () => {
    Peers.lend(town_loan("t1", due: 9))
    run_daily(24)
    expect Peers.renewals == [("t1", 5)] and Peers.loans[0].due == 24
  })
}

test "a book is renewed up to the card's expiry and no further, and is replaced" {
  Peers.set_rules("town", HouseRules { card_expires: 8 })
  count_renewals_each_way()
  with_group(1, 12, () => {
    Peers.lend(town_loan("t1", due: 4))
    Peers.shelve("town", "second", 1)
    Peers.shelve("city", "second", 1)
    run_daily(10)
    expect Peers.renewals == [("t1", 2)] and open_requests() == ["second at city"]
  })
}

test "a library that's down doesn't stop another's renewals" {
  with_group(1, 12, () => {
    Peers.lend(town_loan("t1", due: 3))
    set_peer("city", :down)
    expect run_command("books").exit_code == 1
    expect Peers.renewals == [("t1", 1)]
  })
}

test "a spare copy is renewed or kept when the other's renewal keeps failing" {
  (town_due, due, renewals) = each((1, 1, 1), (3, 9, 0))
  with_group(1, 24, () => {
    Peers.lend(town_loan("t1", town_due))
    Peers.lend(FakeLoan { library: "city", id: "c1", due, used: 1 })
    set_peer_behavior("town", Behavior { path: "/renewals", response: :status(500) })
    run = run_command("books")
    expect Peers.renewals.size == renewals
    expect not run.stdout.lines()
      .any(line => line.contains("c1") and line.contains("no longer needed"))
  })
}

test "libraries are worked on at the same time" {
  with_group(2, 12, () => {
    Peers.lend(town_loan("t1", due: 3))
    Peers.lend(FakeLoan { library: "city", id: "c1", due: 3 })
    for name in ["town", "city"] { set_peer(name, :slow(10s)) }
    expect start_command("books").wait_for_exit(35s) == 0
    expect Peers.renewals.size == 2
  })
}

test "a renewal that's made after its call has failed isn't sent again" {
  count_renewals_each_way()
  with_group(1, 12, () => {
    Peers.lend(town_loan("t1", due: 3))
    set_peer_behavior("town", Behavior { path: "/renewals", response: :late(100s) })
    since = checkpoint()
    expect run_command("books").exit_code == 0
    expect since.outgoing_calls("POST /renewals").size == 1 and Peers.renewals.size == 1
  })
}

test "a slow library is given its own time to act" {
  count_renewals_each_way()
  with_group(1, 12, () => {
    add_setting(`"settle_seconds": 900`, beside: "loan_days")
    Peers.lend(town_loan("t1", due: 3))
    set_peer_behavior("town", Behavior { path: "/renewals", response: :late(890s) })
    since = checkpoint()
    expect start_command("books").wait_for_exit(20m) == 0
    expect since.outgoing_calls("POST /renewals").size == 1 and Peers.renewals.size == 1
  })
}

test "a renewal that's on its way when the program is killed isn't sent again" {
  count_renewals_each_way()
  with_group(1, 12, () => {
    Peers.lend(town_loan("t1", due: 3))
    set_peer_behavior("town", Behavior { path: "/renewals", response: :late(100s) })
    since = checkpoint()
    first = start_command("books")
    wait(5s)
    first.signal(:kill)
    expect run_command("books").exit_code == 0
    expect since.outgoing_calls("POST /renewals").size == 1 and Peers.renewals.size == 1
  })
}

test "a renewal isn't sent again while the account that would show it can't be read" {
  count_renewals_each_way()
  with_group(1, 40, () => {
    Peers.lend(town_loan("t1", due: 3))
    set_peer_behavior("town", Behavior { path: "/renewals", response: :late(10s) })
    since = checkpoint()
    first = start_command("books")
    wait(1m)
    set_peer_behavior("town", Behavior { path: "/account", response: :status(500) })
    expect first.wait_for_exit(10m) == 1 and run_command("books").exit_code == 1

    set_peer("town", :ok)
    run_daily(2)
    expect since.outgoing_calls("POST /renewals").size == 1 and Peers.renewals.size == 1
  })
}

test "a renewal that keeps getting lost is checked before each of its three tries" {
  count_renewals_each_way()
  with_group(1, 12, () => {
    Peers.lend(town_loan("t1", due: 3))
    set_peer_behavior("town", Behavior { path: "/renewals", response: :status(503) })
    since = checkpoint()
    expect run_command("books").exit_code == 1
    calls = since.outgoing_calls("").filter(call => call.peer == "town")
    expect calls.map(call => call.text.starts_with("POST"))
      == [false, true, false, true, false, true, false]

    set_peer("town", :ok)
    move_clock(24h)
    run_daily(1)
    expect Peers.renewals == [("t1", 2)]
  })
}

test "whatever fails, each book is renewed once" {
  count_renewals_each_way()
  with_group(2, 12, () => {
    Peers.lend(town_loan("t1", due: 3))
    Peers.lend(FakeLoan { library: "city", id: "c1", due: 2 })
    _ = simulate(() => run_command("books"))
    run_daily(1)
    expect Peers.renewals.sorted() == [("c1", 1), ("t1", 1)]
  })
}

test "two runs at once renew a book once" {
  count_renewals_each_way()
  with_group(1, 12, () => {
    Peers.lend(town_loan("t1", due: 3))
    set_peer("town", :slow(2s))

    // A run takes six seconds, and the other has to get through its start's several waits by then.
    sim.set_max_delay(200ms)
    runs = simulate(only: [], () => tasks.map_index(2, _ => run_command("books")))
    expect runs.map(run => run.exit_code).sorted() == [0, 3]
    expect Peers.renewals.size == 1
  })
}

fn open_requests() -> List<Text> {
  Peers.requests.map(request => "{request.edition} at {request.library}").sorted()
}

test "replacements are requested from the sources that have copies, and only once" {
  with_group(3, 20, () => {
    for id in ["t1", "t2", "t3"] { Peers.lend(town_loan(id, due: 10, used: 2)) }
    Peers.shelve("town", "first", 5)
    Peers.shelve("city", "first", 1)
    Peers.shelve("city", "second", 5)
    run_daily(3)
    expect open_requests() == ["first at city", "second at city", "second at city"]
    expect Peers.requests_made == 3
  })
}

test "the library with the longer loan is asked first" {
  Peers.set_rules("town", HouseRules { max_renewals: 0 })
  Peers.set_rules("city", HouseRules { max_renewals: 0, loan_days: 28 })
  with_group(1, 25, () => {
    for name in ["town", "city"] { Peers.shelve(name, "first", 1) }
    run_daily(1)
    expect open_requests() == ["first at city"]
  })
}

// The days from `first` to `last`.
fn days_from(first: Int, last: Int) -> List<Int> {
  List.filled_by(last - first + 1, at => first + at)
}

test "a replacement isn't left waiting at a library that's closed until the group has finished" {
  Peers.set_rules("town", HouseRules { holidays: days_from(each(1, 2), 40) })
  with_group(1, 20, () => {
    Peers.lend(FakeLoan { library: "city", id: "c1", due: 6, used: 2 })
    for name in ["town", "city"] { Peers.shelve(name, "second", 1) }
    run_daily(2)
    expect open_requests() == ["second at city"]
  })
}

test "one copy that's being lost doesn't keep a group from the rest of its set" {
  with_group(8, 25, () => {
    Peers.lend(town_loan("t1", due: 20, used: 2))
    Peers.shelve("town", "first", 20)
    run_daily(2)
    expect Peers.requests.size == 7
  })
}

test "a refused renewal brings a request, which is canceled if the renewal works later" {
  with_group(1, 12, () => {
    Peers.lend(FakeLoan { ..town_loan("t1", due: 3), is_refused: true })
    Peers.shelve("city", "first", 1)
    run_daily(1)
    expect open_requests() == ["first at city"]

    Peers.allow_renewals()
    run_daily(1)
    expect Peers.renewals == [("t1", 2)] and open_requests().is_empty()
  })
}

test "a refusal is remembered though its library goes down before the account is read" {
  with_group(1, 12, () => {
    Peers.lend(FakeLoan { ..town_loan("t1", due: 3), is_refused: true })
    Peers.shelve("city", "first", 1)
    set_peer_behavior("town", Behavior { path: "/renewals", delay: 10s })
    first = start_command("books")
    wait(5s)
    set_peer_behavior("town", Behavior { path: "/account", response: :status(500) })
    expect first.wait_for_exit(10m) == 1 and open_requests() == ["first at city"]
    expect run_command("books").exit_code == 1 and open_requests() == ["first at city"]
  })
}

test "a copy that the library won't extend is replaced, and costs at most one renewal" {
  is_renewable = each(false, true)
  with_group(1, 12, () => {
    Peers.lend(FakeLoan { ..town_loan("t1", due: 3), is_renewable, is_stuck: true })
    Peers.shelve("city", "first", 1)
    run_daily(1)
    expect open_requests() == ["first at city"]

    run_daily(3)
    expect Peers.renewals.size == if is_renewable { 1 } else { 0 }
  })
}

test "the config says how early copies are requested and listed" {
  Peers.set_groups([FakeGroup { book: :holes, copies: 1, starts: 22, finishes: 25 }])
  with_world(() => {
    add_setting(`"lead_days": 20, "notice_days": 10`, beside: "titles")
    Peers.lend(FakeLoan { ..town_loan("t1", due: 12), edition: "atlas" })
    Peers.shelve("city", "first", 1)
    run_daily(2)
    expect Peers.requests.map(request => request.day) == [2]
    expect Peers.lists.map(list => list.contains("copy t1,")) == [false, true]
  })
}

test "a request that's still open when the card runs out is made elsewhere" {
  Peers.set_rules("town", HouseRules { card_expires: 3 })
  with_group(1, 20, () => {
    Peers.shelve("town", "first", 1)
    run_daily(1)
    Peers.shelve("city", "first", 1)
    run_daily(1)
    expect open_requests() == ["first at town"]

    // If it were collected today, it would be overdue before the next list.
    expect not run_command("books").stdout.contains("Collect")
    expect open_requests() == ["first at city"]
  })
}

test "if a library won't take a request, the next source is asked" {
  with_group(1, 20, () => {
    for name in ["town", "city"] { Peers.shelve(name, "first", 1) }
    (path, status, exit_code) =
      each(("/requests", 409, 0), ("/requests", 500, 1), ("/stock", 500, 1))
    set_peer_behavior("town", Behavior { path, response: :status(status) })
    expect run_command("books").exit_code == exit_code
    expect open_requests() == ["first at city"]
  })
}

test "a refused request goes to a library that has already taken others" {
  with_group(3, 20, () => {
    Peers.shelve("town", "first", 1)
    Peers.shelve("city", "first", 9)
    set_peer_behavior("town", Behavior { path: "/requests", response: :status(409) })
    run_daily(1)
    expect open_requests() == List.filled(3, Text("first at city"))
  })
}

test "a request that's accepted but doesn't show isn't sent again in that round" {
  with_group(1, 20, () => {
    Peers.shelve("town", "first", 9)
    set_peer_behavior("town", Behavior { path: "/requests", response: :status(200) })
    since = checkpoint()
    run_daily(1)
    expect since.outgoing_calls("POST /requests").size == 1
  })
}

test "an unanswered request isn't made elsewhere while its library is down" {
  with_group(1, 20, () => {
    for name in ["town", "city"] { Peers.shelve(name, "first", 1) }
    set_peer_behavior("town", Behavior { path: "/requests", response: :late(10s) })
    first = start_command("books")
    wait(1m)
    set_peer("town", :down)
    expect first.wait_for_exit(10m) == 1 and run_command("books").exit_code == 1
    expect open_requests() == ["first at town"]
  })
}

test "a cancellation that can't be checked doesn't cost the group its other request" {
  with_group(1, 20, () => {
    Peers.hold(FakeRequest { library: "town", id: "waiting", edition: "first", day: 1 })
    Peers.hold(FakeRequest { library: "city", id: "arrived", edition: "second", day: -1 })
    set_peer_behavior("town", Behavior { path: "/cancellations", response: :late(10s) })
    first = start_command("books")
    wait(1m)
    set_peer("town", :down)
    expect first.wait_for_exit(10m) == 1 and run_command("books").exit_code == 1
    expect open_requests() == ["second at city"]
  })
}

test "whatever fails, only the requests that the groups can do without are canceled" {
  with_group(1, 20, () => {
    for name in ["town", "city"] {
      Peers.hold(FakeRequest { library: name, id: name, edition: "first", day: 1 })
    }

    _ = simulate(() => run_command("books"))
    expect not Peers.requests.is_empty()
    run_daily(1)
    expect Peers.requests.size == 1 and Peers.requests_made == 0
  })
}

test "whatever fails, as many copies are requested as are lacking" {
  with_group(3, 20, () => {
    Peers.lend(town_loan("t1", due: 3))
    Peers.shelve("town", "second", 1)
    Peers.shelve("city", "second", 5)
    _ = simulate(() => run_command("books"))
    run_daily(1)
    expect Peers.requests.size == 2 and Peers.requests_made == 2
  })
}

test "whatever fails, each title gets the requests that its own groups lack" {
  set_time_limit(120s)
  count_renewals_each_way()
  Peers.set_groups([
    FakeGroup { book: :holes, copies: 1, starts: 1, finishes: 10 },
    FakeGroup { book: :holes, copies: 2, starts: 10, finishes: 20 },
    FakeGroup { book: :matilda, copies: 1, starts: 1, finishes: 9 },
    FakeGroup { book: :matilda, copies: 1, starts: 10, finishes: 20 },
  ])

  with_world(() => {
    Peers.lend(town_loan("t1", due: 3))
    for edition in ["second", "paperback"] { Peers.shelve("city", edition, 5) }
    _ = simulate(() => run_command("books"))
    run_daily(1)
    expect open_requests() == ["paperback at city", "second at city", "second at city"]
    expect Peers.requests_made == 3 and Peers.renewals.size == 1
  })
}

type Due = Int where 8 <= it <= 12
type Used = Int where 0 <= it <= 2
type Finish = Int where 1 <= it <= 70

test "a group that's served by the list always has its books, and none is ever overdue" (
  set: [(Bool, Due, Used); 3],
  finishes: Finish,
) {
  set_time_limit(120s)
  with_group(3, finishes, () => {
    for at, (is_town, due, used) in set {
      Peers.lend(FakeLoan {
        library: if is_town { "town" } else { "city" },
        id: "a{at}",
        due,
        used,
      })
    }

    for name in ["town", "city"] {
      for edition in ["first", "second"] { Peers.shelve(name, edition, 3) }
    }

    for today in 1..=finishes + 3 {
      run = run_command("books")
      expect run.exit_code == 0
      expect Peers.requests.size <= Peers.shortage(:holes, today)
      expect today > finishes or Peers.loans.size >= 3
      Peers.run_errands(run.stdout, today)
      expect Peers.loans.all(loan => loan.due > today)
      move_clock(24h)
    }

    expect Peers.loans.is_empty() and Peers.requests.is_empty()
  })
}

type Few = Int where 0 <= it <= 3
type Length = Int where 3 <= it <= 16
type DayOfTerm = Int where 1 <= it <= 30

data DrawnRules {
  closes_at_weekends: Bool,
  holiday: (DayOfTerm, Few),  // The day before it, and its length.
  loan_days: Length,
  renewal_days: Length,
  max_renewals: Few,
  renews_from: CountsFrom,
  retry_days: Few,
  card_days: DayOfTerm?,
}

fn DrawnRules.rules(self) -> HouseRules {
  (eve, length) = @holiday
  HouseRules {
    closes_at_weekends: @closes_at_weekends,
    holidays: List.filled_by(length, day => eve + 1 + day),
    loan_days: @loan_days,
    renewal_days: @renewal_days,
    max_renewals: @max_renewals,
    renews_from: @renews_from,
    retry_days: @retry_days,
    card_expires: @card_days.map(days => 10 + days),
  }
}

// Runs a day's round, and does what its list says.
fn serve_for_a_day(today: Int) {
  run = run_command("books")
  expect run.exit_code == 0
  for book in Book.all {
    expect Peers.requests_for(book) <= Peers.shortage(book, today)
    expect run.stdout.contains("{book.title}: up to") == (Peers.shortage(book, today) > 0)
  }

  Peers.run_errands(run.stdout, today)
  expect Peers.loans.all(loan => Peers.rules(loan.library).last_day(loan.due) > today)
  move_clock(24h)
}

test "under any rules, no group loses a copy that could have been kept, and none is overdue" (
  town: DrawnRules,
  city: DrawnRules,
  groups: [(Few, DayOfTerm, Length); 4],
  loans: [(Bool, Length, Used); 10],
) {
  set_time_limit(120s)
  Peers.set_rules("town", town.rules())
  Peers.set_rules("city", city.rules())
  Peers.set_groups(List.filled_by(4, at => {
    (copies, starts, days) = groups[at]
    FakeGroup { book: Book.all[at % 2], copies, starts, finishes: starts + days }
  }))

  with_world(() => {
    editions = ["first", "second", "hardback", "paperback", "atlas"]
    for at, (is_town, due, used) in loans {
      library = if is_town { "town" } else { "city" }
      Peers.lend(FakeLoan { library, id: "a{at}", edition: editions[at % 5], due, used })
      Peers.shelve(library, editions[(at + 1) % 5], 2)
    }

    var outlooks = Book.all.map(_ => Map<Int, Int>())
    for today in 1..=(Peers.groups.map(group => group.finishes).max() else 0) + 1 {
      serve_for_a_day(today)

      // A missed renewal, or a needed copy that was sent back, would make some day look worse.
      for at, book in Book.all {
        outlook = Peers.outlook(book, today)
        expect outlooks[at].all((day, lacking) => day <= today or outlook[day] <= lacking)
        outlooks[at] = outlook
      }
    }

    expect Peers.requests.is_empty()
  })
}

type Closure = Int where 0 <= it <= 40

test "whichever libraries are closed, a replacement can be collected as soon as any could" (
  closures: [(Closure, Length); 2],
  due: Length,
  finishes: DayOfTerm,
) {
  names = ["town", "city"]
  for at, (closed_until, days) in closures {
    Peers.set_rules(names[at], HouseRules {
      holidays: days_from(1, closed_until),
      loan_days: 30 + days,
    })
  }

  Peers.set_rules("county", HouseRules {})
  with_group(1, finishes, () => {
    Peers.lend(FakeLoan { library: "county", id: "c1", due, used: 2 })
    for name in names { Peers.shelve(name, "second", 1) }
    run_daily(1)

    // The day from which each library's copy would be of use.
    of_use = Map.of(names, name => (Text(name), max(Peers.rules(name).due_after(1, 0), due + 1)))
    soonest = of_use.values().min() else panic("there are two")
    expect Peers.requests.map(request => of_use[request.library])
      == if soonest <= finishes { [soonest] } else { List<Int>() }
  })
}

test "a group gets its whole set, and only a replacement has to come from another source" (
  loans: [(Bool, Length, Used); 4],
  more_copies: Few,
  finishes: DayOfTerm,
  stock: (Few, Few),
) {
  for name in ["town", "city"] { Peers.set_rules(name, HouseRules { loan_days: 40 }) }
  with_group(4 + more_copies, finishes + 1, () => {
    for at, (is_town, due, used) in loans {
      Peers.lend(FakeLoan {
        library: if is_town { "town" } else { "city" },
        id: "a{at}",
        due,
        used,
      })
    }

    Peers.shelve("town", "first", stock.0)
    Peers.shelve("city", "first", stock.1)
    run_daily(1)

    // A library may add to the set, or replace the other's copies, but not its own.
    for name in ["town", "city"] {
      own = Peers.loans.filter(loan => loan.library == name)
      others = Peers.loans.filter(loan => loan.library != name)
      lasting = others.count(
        loan => Peers.rules(loan.library).kept_until(loan.due, loan.used, 1) > finishes
      )
      allowed = 4 + more_copies - own.size - lasting
      requested = Peers.requests.count(request => request.library == name)
      expect requested <= allowed
      expect requested == allowed
        or Peers.stock[(Text(name), "first")] == 0
        or Peers.requests.size == Peers.shortage(:holes, 1)
    }
  })
}

type Soon = Int where 1 <= it <= 5

test "however a renewal fails, the groups keep all that the other copies can give them" (
  loans: [(Bool, Soon, Used, Bool); 5],
  copies: Few,
  finishes: DayOfTerm,
  way_to_fail: Few,
) {
  set_time_limit(120s)
  refusal_status = [u16(200), 403, 409, 500][way_to_fail]
  with_group(copies, finishes, () => {
    for at, (is_town, due, used, is_failing) in loans {
      library = if is_town { "town" } else { "city" }
      is_refused = is_failing and not Peers.rules(library).can_wait(due, 1)
      Peers.lend(FakeLoan { library, id: "a{at}", due, used, is_refused, refusal_status })
    }

    best_last_days = Peers.loans.map(loan => {
      if loan.is_refused {
        loan.due
      } else {
        Peers.rules(loan.library).kept_until(loan.due, loan.used, 1)
      }
    })

    run = start_command("books")
    _ = run.wait_for_exit(1h)
    Peers.run_errands(run.stdout(), 1)
    for day, lacking in Peers.outlook(:holes, 1) {
      expect day == 1 or lacking == max(copies - best_last_days.count(last => last >= day), 0)
    }
  })
}

test "one round requests all that's lacking from the libraries that take requests" (
  sources: [(Few, Few, Few); 3],
  copies: Length,
) {
  set_time_limit(120s)
  Peers.set_rules("county", HouseRules {})
  with_group(copies, 20, () => {
    var to_be_had = 0
    for at, name in ["town", "city", "county"] {
      (first, second, way_to_answer) = sources[at]
      Peers.shelve(name, "first", first)
      Peers.shelve(name, "second", second)
      if way_to_answer < 2 {
        to_be_had += first + second
      } else {
        status = if way_to_answer == 2 { u16(409) } else { 500 }
        set_peer_behavior(
          name,
          Behavior { path: "/requests", response: :status(status) },
          optional: true,
        )
      }
    }

    _ = start_command("books").wait_for_exit(2h)
    expect Peers.requests.size == min(copies, to_be_had)
  })
}

test "groups that share two titles have their books every day, past holidays and a card's expiry" {
  town = HouseRules { closes_at_weekends: true, holidays: [26, 29], renews_from: :due_date }
  Peers.set_rules("town", town)
  Peers.set_rules("city", HouseRules { loan_days: 21, renewal_days: 7, card_expires: 40 })
  Peers.set_rules("county", HouseRules { max_renewals: 1 })
  Peers.set_groups([
    FakeGroup { book: :holes, copies: 2, starts: 1, finishes: 30 },
    FakeGroup { book: :holes, copies: 2, starts: 25, finishes: 60 },
    FakeGroup { book: :matilda, copies: 3, starts: 8, finishes: 20 },
    FakeGroup { book: :matilda, copies: 1, starts: 38, finishes: 55 },
  ])

  with_world(() => {
    Peers.lend(town_loan("t1", due: 12, used: 1))
    Peers.lend(FakeLoan { library: "city", id: "c1", due: 9 })
    Peers.lend(FakeLoan { ..town_loan("t2", due: 29), edition: "atlas" })
    for name in ["town", "city", "county"] {
      for edition in ["first", "second", "hardback", "paperback"] { Peers.shelve(name, edition, 2) }
    }

    for today in 1..=64 {
      for book in Book.all {
        expect Peers.loans.count(loan => book.has(loan.edition)) >= Peers.demand(book, today)
      }

      serve_for_a_day(today)
    }

    expect Peers.loans.is_empty() and Peers.requests.is_empty()
  })
}

test "a library's books are still listed while it's down" {
  with_group(1, 20, () => {
    Peers.lend(town_loan("t1", due: 12))
    Peers.lend(FakeLoan { ..town_loan("t2", due: 14), edition: "atlas" })
    run_daily(1)
    set_peer("town", :down)
    move_clock(24h * 8)
    list = run_command("books").stdout
    expect list.contains("copy t1, by Fri 12 Mar: still needed, but not renewed yet")
    expect list.contains("copy t2, by Fri 12 Mar")
  })
}

test "a copy isn't sent back on the strength of one at a library that's down" {
  with_group(1, 30, () => {
    Peers.lend(FakeLoan { library: "city", id: "c1", due: 10 })
    run_daily(1)
    set_peer("city", :down)
    Peers.lend(town_loan("t1", due: 4, used: 1))
    expect not run_command("books").stdout.contains("copy t1,")
    expect Peers.renewals == [("t1", 2)]

    move_clock(24h * 7)
    expect run_command("books").stdout.contains("copy t1, by Tue 16 Mar: keep it until then")
    set_peer("city", :ok)
    expect run_command("books").stdout.contains("copy t1, by Tue 16 Mar: no longer needed")
  })
}

test "whatever fails, a book that's due is listed if its library or its saved state can be read" {
  with_group(1, 20, () => {
    Peers.lend(town_loan("t1", due: 2, used: 2))
    run_daily(1)
    run = simulate(() => run_command("books"))
    has_neither =
      [`town": only reading`, `town": can't check`].all(line => run.stderr.contains(line))
    expect run.stdout.is_empty() or run.stdout.contains("copy t1,") != has_neither
  })
}

test "the volunteers get the list once a day, and again if it changes" {
  with_group(1, 2, () => {
    Peers.lend(town_loan("t1", due: 3))
    first = run_command("books").stdout
    expect run_command("books").stdout == first and read_file("books/state/list.txt") == first
    expect Peers.lists == [first]

    Peers.lend(town_loan("t2", due: 3))
    run_daily(2)
    expect Peers.lists.size == 3
  })
}

test "a list that couldn't be sent is still printed, and is sent by the next run" {
  with_group(1, 2, () => {
    set_peer("volunteers", :status(500))
    run = run_command("books")
    expect run.exit_code == 1 and Peers.lists.is_empty()

    set_peer("volunteers", :ok)
    run_daily(1)
    expect Peers.lists == [run.stdout]
  })
}

test "the volunteers get the list though the record of what they have can't be read" {
  with_group(1, 2, () => {
    write_file("books/state/delivered.txt/in-the-way", "")
    run = run_command("books")
    expect run.exit_code == 1 and Peers.lists == [run.stdout]
  })
}

test "a worker checks every day, takes up a new config, and outlasts a broken one" {
  with_group(1, 2, () => {
    Peers.lend(town_loan("t1", due: 5))
    worker = start_command("books --watch")
    wait(1h)
    Peers.set_group(1, 12)
    write_file("books/config.json", Peers.config_json())
    wait(24h)
    write_file("books/config.json", "[")
    wait(48h)
    expect Peers.renewals == [("t1", 3)] and Peers.lists.size == 4
    expect worker.exit_code() is none and worker.stderr().contains("keeping the earlier config")
    expect run_command("books").exit_code == 2
  })
}

test "a worker goes by the local date, and checks at the config's hour" {
  Peers.set_group(1, 12)
  with_world(
    () => {
      add_setting(`"check_hour": 1`, beside: "titles")
      Peers.lend(town_loan("t1", due: 3))
      _ = start_command("books --watch")

      // It started at eleven on Sunday night there, when the library is closed.
      wait(90m)
      expect Peers.renewals.is_empty()
      wait(1h)
      expect Peers.renewals == [("t1", 1)]
    },
    environment: ["TZ=HST10"],
  )
}

test "a worker tries again an hour after a library was down, and keeps other runs out" {
  with_group(1, 12, () => {
    Peers.lend(town_loan("t1", due: 3))
    set_peer("town", :down)
    _ = start_command("books --watch")
    wait(30m)
    expect run_command("books").exit_code == 3
    set_peer("town", :ok)
    wait(1h)
    expect Peers.renewals == [("t1", 1)]
  })
}

test "a damaged state file is left as it is, and nothing is sent to its library" {
  with_group(1, 12, () => {
    run_daily(1)
    Peers.lend(town_loan("t1", due: 3))
    write_file("books/state/town.json", "[")
    run = run_command("books")
    expect run.exit_code == 1 and run.stderr.contains("is damaged")
    expect run.stdout.contains("copy t1, by Wed 3 Mar: still needed, but not renewed yet")
    expect read_file("books/state/town.json") == "[" and Peers.renewals.is_empty()
  })
}

test "an account that lists a loan twice isn't believed" {
  with_group(1, 20, () => {
    for _ in 0..2 { Peers.lend(town_loan("t1", due: 3)) }
    run = run_command("books")
    expect run.exit_code == 1 and run.stderr.contains("a loan is listed twice")
  })
}

table Mistake  | right: Str        | wrong: Str    | message: Str {
  same_name    | `"city"`          | `"Town"`      | "two have the same name"
  path         | `"city"`          | `"../city"`   | "without slashes"
  not_a_url    | "http"            | "ftp"         | "must be an http or https address"
  same_edition | `"second"`        | `"first"`     | "an edition is listed twice"
  backward     | "2027-02-01"      | "2028-02-01"  | "can't finish before it starts"
  misspelled   | "closed_weekdays" | "closed_days" | "closed_days"
  never_open   | `"sunday"`        | `"sunday","monday","tuesday","wednesday","thursday","friday"` | "must leave a day open"
}

test "a mistake in the config is reported" {
  with_group(1, 20, () => {
    for mistake in Mistake.all {
      write_file("books/config.json", Peers.config_json().replace(mistake.right, mistake.wrong))
      run = run_command("books")
      expect run.exit_code == 2 and run.stderr.contains(mistake.message)
    }
  })
}

// A day of January 2027, as the fake libraries count it. 32 is the first of February.
fn january(day: Int) -> Int { day - 59 }

// Runs a story on Thursday the 7th of January.
fn in_january(story: fn()) {
  with_world(() => {
    move_clock(24h * (january(7) - 1))
    story()
  })
}

const otters_read_holes = `{"title": "Holes", "editions": ["x", "y"], "groups": [`
  + `{"name": "Otters", "copies": 1, "starts": "2027-01-02", "finishes": "2027-02-16"}]}`

// Writes a config whose libraries have no tokens, and so can't be read.
fn configure(names: [Str], title: Str = "") {
  entries = names.map(name => {
    json.object()
      .put("name", name)
      .put("url", "https://library.example/api")
      .put("loan_days", 21)
      .put("renewal_days", 21)
      .put("max_renewals", 0)
      .put("settle_seconds", 1)
      .finish()
  })

  write_file("books/config.json", "\{\"libraries\": [{entries.join(",")}], \"titles\": [{title}]}")
}

// Writes a library's state file. A loan is an id, an edition and a due date, and a request is an
// edition.
fn save_reading(name: Str, loans: [(Str, Str, Str)], requests: [Str] = []) {
  loans_json = loans.map(((id, edition, due)) => {
    json.object()
      .put("id", id)
      .put("edition", edition)
      .put("due", due)
      .put("renewals_used", 0)
      .finish()
  })

  requests_json = List.filled_by(requests.size, at => {
    json.object().put("id", "R{at + 1}").put("edition", requests[at]).finish()
  })

  account = json.object().raw_list("loans", loans_json).raw_list("requests", requests_json).finish()
  write_file(
    "books/state/{name}.json",
    "\{\"account\": {account}, \"unchecked\": [], \"setbacks\": \{}}",
  )
}

test "a dropped library's loans are all listed, and count for no group" {
  in_january(() => {
    configure([], otters_read_holes)
    loans: [(Str, Str, Str)] = [
      ("T1", "x", "2027-01-09"),
      ("T2", "atlas", "2027-01-05"),
      ("T3", "y", "2027-03-01"),
    ]
    save_reading("Town", loans, ["y"])
    run = run_command("books")
    expect run.stdout == """
      Library errands for Thursday 7 January 2027

      At Town
        This library is no longer in the config, so this may be out of date.
        Return atlas, copy T2, now (the last day was Tue 5 Jan): no longer renewed
        Return Holes (x), copy T1, by Sat 9 Jan: no longer renewed
        Return Holes (y), copy T3, by Mon 1 Mar: no longer renewed
        Cancel 1 request there by hand.

      Running short
        Holes: up to 1 copy from Thu 7 Jan, 0 requested

      """
    expect run.exit_code == 0 and run.stderr.contains("Town.json")
  })
}

test "a dropped library has a section if it had requests or its file can't be read, but not if it's empty" {
  in_january(() => {
    configure([])
    save_reading("Town", [], ["x", "x"])
    save_reading("Village", [])
    write_file(each("books/state/City.json", "books/state/City.json/in-the-way"), "\{")
    run = run_command("books")
    expect run.stdout == """
      Library errands for Thursday 7 January 2027

      At City
        This library is no longer in the config, so this may be out of date.
        The account couldn't be checked, so this may be out of date or incomplete.

      At Town
        This library is no longer in the config, so this may be out of date.
        Cancel 2 requests there by hand.

      """
    expect run.exit_code == 0 and not run.stderr.contains("Village")
    expect run.stderr.contains("City.json") and run.stderr.contains("Town.json")
  })
}

test "dropped libraries come after those in the config" {
  in_january(() => {
    configure(["Village"])
    save_reading("City", [("C1", "x", "2027-01-07")])
    run = run_command("books")
    expect run.stdout == """
      Library errands for Thursday 7 January 2027

      At Village
        The account couldn't be checked, so this may be out of date or incomplete.

      At City
        This library is no longer in the config, so this may be out of date.
        Return x, copy C1, by Thu 7 Jan: no longer renewed

      """
    expect run.exit_code == 1 and run.stderr.contains("City.json")
  })
}

test "however libraries leave and rejoin the config, a book is listed from its last day on" (
  loans: [(Used, Length, Bool); 4],
  edits: [(Few, [Bool; 3]); 4],
  copies: Few,
) {
  set_time_limit(120s)
  names: List<Text> = ["town", "city", "county"]
  Peers.set_rules("county", HouseRules {})
  with_group(copies, 30, () => {
    for at, (library, due, is_for_group) in loans {
      edition = if is_for_group { "first" } else { "atlas" }
      Peers.lend(FakeLoan { library: names[library], id: "a{at}", edition, due })
    }

    run_daily(1)
    var today = 2
    for (gap, is_out) in edits {
      move_clock(24h * 2 * gap)
      today += 2 * gap
      left_out = [0, 1, 2].filter(at => is_out[at]).map(at => names[at])
      write_file("books/config.json", Peers.config_json(without: left_out))
      saved = left_out.map(name => read_file("books/state/{name}.json"))
      since = checkpoint()
      run = run_command("books")
      for loan in Peers.loans {
        expect Peers.rules(loan.library).last_day(loan.due) > today
          or run.stdout.contains("copy {loan.id},")
      }

      expect run.exit_code == 0
      expect since.outgoing_calls("").all(call => not left_out.has(call.peer))
      expect left_out.map(name => read_file("books/state/{name}.json")) == saved
    }
  })
}

test "a library is dropped by its name in any case, and is listed by name until its file goes" {
  in_january(() => {
    configure(["CITY"])
    for name in ["Town East", "Town", "City", "._Town"] { save_reading(name, [], ["x"]) }
    expect headings() == ["At CITY", "At Town", "At Town East"]

    remove_file("books/state/Town.json")
    expect headings() == ["At CITY", "At Town East"]
  })
}

fn headings() -> List<Text> {
  run = run_command("books")
  run.stdout.lines().filter(line => line.starts_with("At ")).map(line => Text(line))
}

test "whatever fails, a dropped library's book isn't left off the list without a warning" {
  in_january(() => {
    configure([])
    save_reading("Town", [("T1", "x", "2027-01-09")])
    run = simulate(() => run_command("books"))
    expect run.stdout.is_empty()
      or run.stdout.contains("copy T1,")
      or run.stdout.contains("incomplete")
  })
}

// Runs a story in which City is closed from the 7th of January until the day that it `reopens`.
fn with_city_closed(story: fn(), reopens: Int = 35, copies: Int = 1) {
  rules = HouseRules { loan_days: 21, renewal_days: 21 }
  holidays = days_from(january(7), january(reopens - 1))
  Peers.set_rules("town", HouseRules { ..rules, max_renewals: 0 })
  Peers.set_rules("city", HouseRules { ..rules, holidays })
  Peers.set_groups([FakeGroup { book: :holes, copies, starts: january(2), finishes: january(47) }])
  in_january(story)
}

fn wait_at_city(id: Str, has_arrived: Bool = false) {
  day = january(if has_arrived { 4 } else { 7 })
  Peers.hold(FakeRequest { library: "city", id, edition: "first", day })
}

// The group holds Town's copy, its replacement waits at City, and Town has another edition.
fn await_replacement(due: Int = 9, on_shelf: Int = 5) {
  Peers.lend(town_loan("t1", january(due)))
  Peers.shelve("town", "second", on_shelf)
  wait_at_city("waiting")
}

fn changes_sent(since: Checkpoint) -> List<Text> {
  since.outgoing_calls("POST")
    .filter(call => call.peer != "volunteers")
    .map(call => "{call.peer} {call.text.words().get(1) else panic("a call has a path")}")
}

test "a request moves from a library that's shut for more than a week" {
  with_city_closed(reopens: each(35, 15), story: () => {
    await_replacement()
    since = checkpoint()
    run = run_command("books")
    expect changes_sent(since) == ["city /cancellations", "town /requests"]
    expect open_requests() == ["second at town"] and run.exit_code == 0
    expect run.stdout.ends_with("Holes: up to 1 copy from Sun 10 Jan, 1 requested\n")
  })
}

test "as many requests move as there are copies for, and one that has arrived moves last" {
  with_city_closed(copies: 3, story: () => {
    for id in ["arrived", "a", "b"] { wait_at_city(id, has_arrived: id == "arrived") }
    Peers.shelve("town", "second", 2)
    expect run_command("books").exit_code == 0
    expect open_requests() == ["first at city", "second at town", "second at town"]
    expect Peers.requests[0].id == "arrived"

    since = checkpoint()
    expect run_command("books").exit_code == 0 and changes_sent(since).is_empty()
  })
}

test "a request doesn't move for a week's closure, an empty shelf, or a group that can wait" {
  (reopens, on_shelf, due) = each((14, 5, 9), (35, 0, 9), (35, 5, 34))
  with_city_closed(reopens: reopens, story: () => {
    await_replacement(due, on_shelf)
    since = checkpoint()
    expect run_command("books").exit_code == 0 and changes_sent(since).is_empty()
  })
}

test "a move that's refused leads back to the shut library, and ends there" {
  with_city_closed(() => {
    await_replacement()
    set_peer_behavior("town", Behavior { path: "/requests", response: :status(409) })
    since = checkpoint()
    expect run_command("books").exit_code == 0
    expect changes_sent(since) == ["city /cancellations", "town /requests", "city /requests"]
    expect open_requests() == ["first at city"]
  })
}

test "a move goes no further while its cancellation can't be checked" {
  with_city_closed(() => {
    await_replacement()
    set_peer_behavior("city", Behavior { path: "/cancellations", response: :late(10s) })
    since = checkpoint()
    run = start_command("books")
    wait(1m)
    set_peer("city", :down)
    expect run.wait_for_exit(10m) == 1 and changes_sent(since) == ["city /cancellations"]
  })
}

fn opening_day(library: Str) -> Int { Peers.rules(library).due_after(1, 0) }

fn opens_within_a_week(library: Str) -> Bool { opening_day(library) <= 8 }

// The most readers who go without before a library opens, though every request that can be
// collected within a week is. It's negative if there are more of those than they need by then.
fn left_waiting_for(library: Str) -> Int {
  lacking = Peers.outlook(:holes, 1).filter((day, _) => day < opening_day(library)).values().max()
  (lacking else 0) - Peers.requests.count(request => opens_within_a_week(request.library))
}

type Brief = Int where 0 <= it <= 9

test "whichever libraries close, no reader waits for one while another has a copy to spare" (
  closed_until: (Brief, Closure, Closure),
  dues: [Closure; 5],
  waiting: [(Bool, Bool); 4],
  on_shelf: Brief,
) {
  for name, last in Map.of_pairs([
    ("town", Int(closed_until.0)),
    ("city", closed_until.1),
    ("county", closed_until.2),
  ]) {
    Peers.set_rules(name, HouseRules { holidays: days_from(1, last), loan_days: 60 })
  }

  with_group(5, 50, () => {
    for at, due in dues { Peers.lend(town_loan("t{at}", due, used: 2)) }
    for at, (is_city, has_arrived) in waiting {
      library = if is_city { "city" } else { "county" }
      day = if has_arrived { -1 } else { 1 }
      Peers.hold(FakeRequest { library, id: "w{at}", edition: "first", day })
    }

    Peers.shelve("town", "second", on_shelf)
    before = copy Peers.requests
    run_daily(1)
    expect Peers.requests.size == min(4 + on_shelf, 5)
    for request in before {
      if Peers.requests.has(request) {
        expect opens_within_a_week(request.library)
          or left_waiting_for(request.library) <= 0
          or not opens_within_a_week("town")
          or Peers.stock[("town", "second")] == 0
      } else {
        expect opens_within_a_week("town") and not opens_within_a_week(request.library)
      }
    }

    // With one move fewer, a reader would have been left waiting.
    moved = before.filter(request => not Peers.requests.has(request))
    expect moved.is_empty() or moved.any(request => left_waiting_for(request.library) >= 0)
  })
}

test "whatever fails, a move leaves no more requests than are lacking, and is finished later" {
  set_time_limit(120s)
  with_city_closed(() => {
    await_replacement()
    _ = simulate(() => run_command("books"))
    run_daily(1)
    expect open_requests() == ["second at town"]
  })
}

test "when a move is refused, the title's other requests keep their places" {
  with_city_closed(copies: 3, story: () => {
    for id in ["a", "b", "c"] { wait_at_city(id) }
    Peers.shelve("town", "second", 5)
    set_peer_behavior("town", Behavior { path: "/requests", response: :status(409) })
    run_daily(1)
    expect Peers.requests.map(request => request.id) == ["b", "c", "r1"]
  })
}

test "a request isn't given up for a shelf that can't be seen" {
  with_city_closed(() => {
    await_replacement()
    set_peer_behavior("town", Behavior { path: each("/stock", "/account"), response: :status(500) })
    since = checkpoint()
    expect run_command("books").exit_code == 1 and changes_sent(since).is_empty()
  })
}

test "a request isn't moved in the round that placed it" {
  with_city_closed(() => {
    Peers.shelve("city", "first", 1)
    set_peer_behavior("city", Behavior { path: "/requests", delay: 10s })
    first = start_command("books")
    wait(5s)
    Peers.shelve("town", "second", 1)
    expect first.wait_for_exit(10m) == 0 and open_requests() == ["first at city"]

    run_daily(1)
    expect open_requests() == ["second at town"]
  })
}

test "the list says which unread libraries are holding requests back" {
  in_january(() => {
    configure(["Village", "Town", "City"], otters_read_holes)
    save_reading("Town", [("T1", "x", "2027-01-09")])
    run = run_command("books")
    expect run.stdout == """
      Library errands for Thursday 7 January 2027

      At Village
        The account couldn't be checked, so this may be out of date or incomplete.

      At Town
        The account couldn't be checked, so this may be out of date or incomplete.
        Return Holes (x), copy T1, by Sat 9 Jan: in use until Sat 9 Jan

      At City
        The account couldn't be checked, so this may be out of date or incomplete.

      Running short
        Nothing can be requested until Village's account has been read.
        Nothing can be requested until City's account has been read.
        Holes: up to 1 copy from Sun 10 Jan, 0 requested

      """
    expect run.exit_code == 1
  })
}

type StateFile = missing | saved | damaged

test "whichever accounts can be read, a copy that's on a shelf is requested or the list says why not" (
  accounts: [(Bool, StateFile); 2],
  copies: Few,
) {
  Peers.set_rules("county", HouseRules {})
  with_group(copies, 20, () => {
    Peers.shelve("county", "first", 5)
    var reasons = ""
    for at, name in ["town", "city"] {
      (has_token, state_file) = accounts[at]
      if not has_token { remove_file("books/tokens/{name}") }
      match state_file {
        :missing => {}
        :saved => save_reading(name, [])
        :damaged => write_file("books/state/{name}.json", "[")
      }

      if not has_token and state_file is not :saved {
        reasons.add("  Nothing can be requested until {name}'s account has been read.\n")
      }
    }

    list = run_command("books").stdout
    expect (Peers.requests.size < copies) == list.contains("Nothing can be requested")
    expect (copies > 0) == list.contains("Running short\n{reasons}  Holes:")
  })
}
