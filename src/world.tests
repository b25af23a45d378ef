// Fake libraries, for tests that run the whole program. They follow README.md's API, and share no
// code with the program. A test begins on Monday the 1st of March 2027, and days count from there.
import json
import time
import server/scenarios { FakeResponse, PeerRequest, Peers, peer_address }
import ./dates { march_date }
import ./house_rules { HouseRules }

pub data FakeLoan {
  library: Text,
  id: Text,
  edition: Text = "first",
  due: Int,
  used: Int = 0,
  is_refused: Bool = false,
  refusal_status: u16 = 409,
  is_renewable: Bool = true,
  is_stuck: Bool = false,      // A renewal is used up, but the due date stays.
  is_unchecked: Bool = false,  // A renewal has come since the account was last read.
}

pub data FakeRequest { library: Text, id: Text, edition: Text, day: Int }

pub table Book | title: Str | edition: Str | other_edition: Str {
  holes        | "Holes"    | "first"      | "second"
  matilda      | "Matilda"  | "hardback"   | "paperback"
}

pub fn Book.has(self, edition: Str) -> Bool { edition == @edition or edition == @other_edition }

fn book_of(edition: Str) -> Book {
  Book.all.first_where(book => book.has(edition)) else panic("that isn't one of the groups' books")
}

pub data FakeGroup { book: Book, copies: Int, starts: Int, finishes: Int }

pub shared type World {
  pub libraries: Map<Text, HouseRules> =
    Map.of_pairs([("town", HouseRules { closes_at_weekends: true }), ("city", HouseRules {})]),
  pub requests: List<FakeRequest> = [],
  pub lists: List<Text> = [],  // What the volunteers have received.
  pub requests_made: Int = 0,
  pub stock: Map<(Text, Text), Int> = Map(),  // By library and edition.
  pub groups: List<FakeGroup> = [],
  pub loans: List<FakeLoan> = [],
  pub renewals: List<(Text, Int)> = [],  // Each renewal that was made, and its day.
}

pub fn World.rules(self, library: Str) -> HouseRules {
  @libraries.get(library) else panic("there's no such library")
}

pub fn World.set_rules(edit self, library: Str, take rules: HouseRules) {
  @libraries[library] = rules
}

fn World.renew(edit self, library: Str, id: Str, today: Int) -> FakeResponse {
  edit loan = @loans.first_where(loan => loan.library == library and loan.id == id)
    else return FakeResponse { status: 409 }
  rules = @libraries.get(library) else panic("there's no such library")
  due = rules.renewed_due(loan.due, today)
  expect rules.is_open(today) and loan.used < rules.max_renewals and loan.is_renewable

  // Rules 1, 2 and 3 of NOTES.md are checked apart, so that none can hide a break of another.
  expect not loan.is_unchecked
  expect due > loan.due
  expect not rules.can_wait(loan.due, today)
  expect @groups.any(
    group => group.book.has(loan.edition) and group.finishes > rules.last_day(loan.due)
  )

  loan.is_unchecked = true
  if loan.is_refused { return FakeResponse { status: loan.refusal_status } }
  if not loan.is_stuck { loan.due = due }
  loan.used += 1
  @renewals.push((id, today))
  FakeResponse {}
}

pub fn World.lend(edit self, take loan: FakeLoan) { @loans.push(loan) }

pub fn World.hold(edit self, take request: FakeRequest) { @requests.push(request) }

pub fn World.shelve(edit self, library: Str, edition: Str, copies: Int) {
  @stock[(Text(library), Text(edition))] = copies
}

pub fn World.allow_renewals(edit self) {
  for edit loan in @loans { loan.is_refused = false }
}

// Does what the list says, as a volunteer who visits every open library each day. A book that's
// in use goes back on its last day.
pub fn World.run_errands(edit self, list: Str, today: Int) {
  for request in copy @requests {
    rules = @rules(request.library)
    if rules.is_open(today) and today >= request.day + 2 {
      expect list.contains("of {book_of(request.edition).title} ({request.edition})")
      due = rules.due_after(today, rules.loan_days)
      @lend(FakeLoan { library: request.library, id: request.id, edition: request.edition, due })
      @requests.retain(other => other.id != request.id)
    }
  }

  for loan in copy @loans {
    line = list.lines().first_where(line => line.contains("copy {loan.id},")) else continue
    rules = @rules(loan.library)
    is_last_day = rules.last_day(loan.due) == today
    if rules.is_open(today) and (line.ends_with("no longer needed") or is_last_day) {
      @stock.get_or_insert((loan.library, loan.edition), 0) += 1
      @loans.retain(other => other.id != loan.id)
    }
  }
}

pub fn World.set_groups(edit self, take groups: List<FakeGroup>) { @groups = groups }

// Leaves just one group, which has been reading Holes since the 1st of February.
pub fn World.set_group(edit self, copies: Int, finishes: Int) {
  @groups = [FakeGroup { book: :holes, copies, starts: -27, finishes }]
}

// The last day on which a copy can be counted on, once today's renewals have been tried.
fn World.kept_until(self, loan: FakeLoan, today: Int) -> Int {
  rules = @rules(loan.library)
  last_day = rules.last_day(loan.due)
  is_hopeless = loan.is_refused or loan.is_stuck or not loan.is_renewable
  if is_hopeless or last_day <= today { return last_day }
  rules.kept_until(loan.due, loan.used, today)
}

// How many copies of a book the groups need on a day.
pub fn World.demand(self, book: Book, day: Int) -> Int {
  @groups
    .filter(group => group.book == book and group.starts <= day <= group.finishes)
    .sum(group => group.copies)
}

// How many copies of a book will be lacking on each day, from today until the last group finishes.
pub fn World.outlook(self, book: Book, today: Int) -> Map<Int, Int> {
  last_days = @loans.filter(loan => book.has(loan.edition)).map(loan => @kept_until(loan, today))
  var lacking = Map<Int, Int>()
  for day in today..=(@groups.map(group => group.finishes).max() else today) {
    lacking[day] = max(@demand(book, day) - last_days.count(last_day => last_day >= day), 0)
  }

  lacking
}

pub fn World.shortage(self, book: Book, today: Int) -> Int {
  @outlook(book, today).values().max() else 0
}

pub fn World.requests_for(self, book: Book) -> Int {
  @requests.count(request => book.has(request.edition))
}

fn World.request(edit self, library: Str, edition: Str, today: Int) -> FakeResponse {
  expect @requests_for(book_of(edition)) < @shortage(book_of(edition), today)
  edit left = @stock.get_or_insert((Text(library), Text(edition)), 0)
  if left == 0 { return FakeResponse { status: 409 } }
  left -= 1
  @requests_made += 1
  @requests.push(FakeRequest { library, id: "r{@requests_made}", edition, day: today })
  FakeResponse { status: 201 }
}

fn World.cancel(edit self, id: Str) -> FakeResponse {
  at = @requests.find_where(request => request.id == id) else return FakeResponse { status: 409 }
  request = @requests.remove(at)
  @stock.get_or_insert((request.library, request.edition), 0) += 1
  FakeResponse {}
}

// A requested copy is ready after two days, and then waits for a week.
fn World.account(edit self, library: Str, today: Int) -> FakeResponse {
  for edit loan in @loans {
    if loan.library == library { loan.is_unchecked = false }
  }

  loans = @loans.filter(loan => loan.library == library).map(loan => {
    json.object()
      .put("id", loan.id)
      .put("edition", loan.edition)
      .put("due", march_date(loan.due))
      .put("renewals_used", loan.used)
      .put("renewable", loan.is_renewable)
      .finish()
  })

  requests = @requests.filter(request => request.library == library).map(request => {
    fields = json.object().put("id", request.id).put("edition", request.edition)
    if today < request.day + 2 { return fields.finish() }
    fields.put("collect_by", march_date(request.day + 9)).finish()
  })

  FakeResponse {
    body: json.object().raw_list("loans", loans).raw_list("requests", requests).finish(),
  }
}

pub World is Peers {
  fn respond(edit self, request: PeerRequest) -> FakeResponse {
    if request.peer == "volunteers" {
      expect request.route == ["POST", "chat"] and request.header("authorization") is none
      @lists.push(request.text_at("text"))
      return FakeResponse {}
    }

    expect request.header("authorization") == "Bearer {request.peer}-token"
    today = time.days_between(march_date(0), time.date(request.at))
    match request.route {
      ["GET", "account"] => @account(request.peer, today)
      ["GET", "stock"] => {
        edition = request.query.get("edition") else return FakeResponse { status: 400 }
        count = @stock.get((request.peer, edition)) else return FakeResponse { status: 404 }
        FakeResponse { body: json.object().put("available", count).finish() }
      }
      ["POST", "requests"] => @request(request.peer, request.text_at("edition"), today)
      ["POST", "cancellations"] => @cancel(request.text_at("request"))
      ["POST", "renewals"] => @renew(request.peer, request.text_at("loan"), today)
      else => FakeResponse { status: 404 }
    }
  }
}

fn World.title_json(self, book: Book) -> Text {
  groups = @groups.filter(group => group.book == book).map(group => {
    json.object()
      .put("name", "Otters")
      .put("copies", group.copies)
      .put("starts", march_date(group.starts))
      .put("finishes", march_date(group.finishes))
      .finish()
  })

  editions: List<Text> = [book.edition, book.other_edition]
  json.object()
    .put("title", book.title)
    .put("editions", editions)
    .raw_list("groups", groups)
    .finish()
}

pub fn World.config_json(self, without: [Text] = []) -> Text {
  names = @libraries.keys().filter(name => not without.has(name))
  json.object()
    .put("volunteers_url", "{peer_address("volunteers")}/chat")
    .raw_list("libraries", names.map(name => @rules(name).config_json(name)))
    .raw_list("titles", Book.all.map(book => @title_json(book)))
    .finish()
}
