// Fake libraries, for tests that run the whole program. They follow README.md's API, and share no
// code with the program. A test begins on Monday the 1st of March 2027, and days count from there.
import json
import time
import server/scenarios { FakeResponse, PeerRequest, Peers, peer_address }
import ./dates { march_date }

pub data FakeLoan {
  library: Text,
  id: Text,
  edition: Text = "first",
  due: Int,
  used: Int = 0,
  is_refused: Bool = false,
}

pub data FakeRequest { library: Text, id: Text, edition: Text, day: Int }

pub shared type World {
  pub requests: List<FakeRequest> = [],
  pub lists: List<Text> = [],  // What the volunteers have received.
  pub requests_made: Int = 0,
  pub stock: Map<(Text, Text), Int> = Map(),  // By library and edition.
  pub copies_needed: Int = 0,
  pub finishes: Int = 0,
  pub loans: List<FakeLoan> = [],
  pub renewals: List<(Text, Int)> = [],  // Each renewal that was made, and its day.
}

fn is_open(library: Str, day: Int) -> Bool { library != "town" or march_date(day).weekday() <= 5 }

fn due_after_two_weeks(library: Str, today: Int) -> Int {
  var due = today + 14
  while not is_open(library, due) { due += 1 }
  due
}

fn World.renew(edit self, library: Str, id: Str, today: Int) -> FakeResponse {
  edit loan = @loans.first_where(loan => loan.library == library and loan.id == id)
    else return FakeResponse { status: 409 }
  due = due_after_two_weeks(library, today)
  expect is_open(library, today) and loan.used < 2
  expect due > loan.due  // A renewal that's repeated on one day breaks this too.
  if loan.is_refused { return FakeResponse { status: 409 } }
  loan.due = due
  loan.used += 1
  @renewals.push((id, today))
  FakeResponse {}
}

pub fn World.lend(edit self, take loan: FakeLoan) { @loans.push(loan) }

pub fn World.shelve(edit self, library: Str, edition: Str, copies: Int) {
  @stock[(Text(library), Text(edition))] = copies
}

pub fn World.allow_renewals(edit self) {
  for edit loan in @loans { loan.is_refused = false }
}

// Does what the list says, as a volunteer who visits every open library each day. A book that's
// in use goes back on its last day.
pub fn World.run_errands(edit self, list: Str, today: Int) {
  for request in copy @requests {
    if is_open(request.library, today) and today >= request.day + 2 {
      expect list.contains("of Holes ({request.edition})")
      due = due_after_two_weeks(request.library, today)
      @lend(FakeLoan { library: request.library, id: request.id, edition: request.edition, due })
      @requests.retain(other => other.id != request.id)
    }
  }

  for loan in copy @loans {
    line = list.lines().first_where(line => line.contains("copy {loan.id},")) else continue
    if is_open(loan.library, today) and (line.ends_with("no longer needed") or loan.due == today) {
      @stock.get_or_insert((loan.library, loan.edition), 0) += 1
      @loans.retain(other => other.id != loan.id)
    }
  }
}

pub fn World.set_group(edit self, copies: Int, finishes: Int) {
  @copies_needed = copies
  @finishes = finishes
}

// Renews a copy in thought, each time on the third open day from the end, until it can't be.
fn can_be_kept(loan: FakeLoan, finishes: Int, today: Int) -> Bool {
  var due = loan.due
  if loan.is_refused or due <= today { return due >= finishes }
  for _ in loan.used..2 {
    var open_days = List<Int>()
    for day in today..=due {
      if is_open(loan.library, day) { open_days.push(day) }
    }

    due = due_after_two_weeks(loan.library, open_days.last_items(3)[0])
  }

  due >= finishes
}

pub fn World.shortage(self, today: Int) -> Int {
  if today > @finishes { return 0 }
  max(@copies_needed - @loans.count(loan => can_be_kept(loan, @finishes, today)), 0)
}

fn World.request(edit self, library: Str, edition: Str, today: Int) -> FakeResponse {
  expect @requests.size < @shortage(today)
  edit left = @stock.get_or_insert((Text(library), Text(edition)), 0)
  if left == 0 { return FakeResponse { status: 409 } }
  left -= 1
  @requests_made += 1
  @requests.push(FakeRequest { library, id: "r{@requests_made}", edition, day: today })
  FakeResponse { status: 201 }
}

fn World.cancel(edit self, id: Str) -> FakeResponse {
  at = @requests.find_where(request => request.id == id) else return FakeResponse { status: 409 }
  request = @requests.remove(at)
  @stock.get_or_insert((request.library, request.edition), 0) += 1
  FakeResponse {}
}

// A requested copy is ready after two days, and then waits for a week.
fn World.account(self, library: Str, today: Int) -> FakeResponse {
  loans = @loans.filter(loan => loan.library == library).map(loan => {
    json.object()
      .put("id", loan.id)
      .put("edition", loan.edition)
      .put("due", march_date(loan.due))
      .put("renewals_used", loan.used)
      .finish()
  })

  requests = @requests.filter(request => request.library == library).map(request => {
    fields = json.object().put("id", request.id).put("edition", request.edition)
    if today < request.day + 2 { return fields.finish() }
    fields.put("collect_by", march_date(request.day + 9)).finish()
  })

  FakeResponse {
    body: json.object().raw_list("loans", loans).raw_list("requests", requests).finish(),
  }
}

pub World is Peers {
  fn respond(edit self, request: PeerRequest) -> FakeResponse {
    if request.peer == "volunteers" {
      expect request.route == ["POST", "chat"] and request.header("authorization") is none
      @lists.push(request.text_at("text"))
      return FakeResponse {}
    }

    expect request.header("authorization") == "Bearer {request.peer}-token"
    today = time.days_between(march_date(0), time.date(request.at))
    match request.route {
      ["GET", "account"] => @account(request.peer, today)
      ["GET", "stock"] => {
        edition = request.query.get("edition") else return FakeResponse { status: 400 }
        count = @stock.get((request.peer, edition)) else return FakeResponse { status: 404 }
        FakeResponse { body: json.object().put("available", count).finish() }
      }
      ["POST", "requests"] => @request(request.peer, request.text_at("edition"), today)
      ["POST", "cancellations"] => @cancel(request.text_at("request"))
      ["POST", "renewals"] => @renew(request.peer, request.text_at("loan"), today)
      else => FakeResponse { status: 404 }
    }
  }
}

// Both libraries lend for two weeks and renew twice. "town" is closed at weekends.
fn library_json(name: Str) -> Text {
  closed: List<Text> = if name == "town" { ["saturday", "sunday"] } else { [] }
  json.object()
    .put("name", name)
    .put("url", peer_address(name))
    .put("loan_days", 14)
    .put("renewal_days", 14)
    .put("max_renewals", 2)
    .put("closed_weekdays", closed)
    .finish()
}

// A config in which one group reads Holes, which has the editions "first" and "second".
pub fn config_json(copies: Int, finishes: Int) -> Text {
  """
    \{
      "volunteers_url": "{peer_address("volunteers")}/chat",
      "libraries": [{library_json("town")}, {library_json("city")}],
      "titles": [\{"title": "Holes", "editions": ["first", "second"], "groups": [
        \{"name": "Otters", "copies": {copies}, "starts": "2027-02-01",
          "finishes": "{march_date(finishes)}"\}
      ]\}]
    \}
    """
}
