// Fake libraries, for tests that run the whole program. They follow README.md's API, and share no
// code with the program. A test begins on Monday the 1st of March 2027, and days count from there.
import json
import time
import server/scenarios { FakeResponse, PeerRequest, Peers, peer_address }
import ./dates { march_date }
import ./house_rules { HouseRules }

pub data FakeLoan {
  library: Text,
  id: Text,
  edition: Text = "first",
  due: Int,
  used: Int = 0,
  is_refused: Bool = false,
  is_unchecked: Bool = false,  // A renewal has come since the account was last read.
}

pub data FakeRequest { library: Text, id: Text, edition: Text, day: Int }

pub shared type World {
  pub libraries: Map<Text, HouseRules> =
    Map.of_pairs([("town", HouseRules { closes_at_weekends: true }), ("city", HouseRules {})]),
  pub requests: List<FakeRequest> = [],
  pub lists: List<Text> = [],  // What the volunteers have received.
  pub requests_made: Int = 0,
  pub stock: Map<(Text, Text), Int> = Map(),  // By library and edition.
  pub copies_needed: Int = 0,
  pub finishes: Int = 0,
  pub loans: List<FakeLoan> = [],
  pub renewals: List<(Text, Int)> = [],  // Each renewal that was made, and its day.
}

pub fn World.rules(self, library: Str) -> HouseRules {
  @libraries.get(library) else panic("there's no such library")
}

pub fn World.set_rules(edit self, library: Str, take rules: HouseRules) {
  @libraries[library] = rules
}

fn World.renew(edit self, library: Str, id: Str, today: Int) -> FakeResponse {
  edit loan = @loans.first_where(loan => loan.library == library and loan.id == id)
    else return FakeResponse { status: 409 }
  rules = @libraries.get(library) else panic("there's no such library")
  due = rules.renewed_due(loan.due, today)
  expect rules.is_open(today) and loan.used < rules.max_renewals

  // Rules 1, 2 and 3 of NOTES.md are checked apart, so that none can hide a break of another.
  expect not loan.is_unchecked
  expect due > loan.due
  expect not rules.can_wait(loan.due, today)

  loan.is_unchecked = true
  if loan.is_refused { return FakeResponse { status: 409 } }
  loan.due = due
  loan.used += 1
  @renewals.push((id, today))
  FakeResponse {}
}

pub fn World.lend(edit self, take loan: FakeLoan) { @loans.push(loan) }

pub fn World.shelve(edit self, library: Str, edition: Str, copies: Int) {
  @stock[(Text(library), Text(edition))] = copies
}

pub fn World.allow_renewals(edit self) {
  for edit loan in @loans { loan.is_refused = false }
}

// Does what the list says, as a volunteer who visits every open library each day. A book that's
// in use goes back on its last day.
pub fn World.run_errands(edit self, list: Str, today: Int) {
  for request in copy @requests {
    rules = @rules(request.library)
    if rules.is_open(today) and today >= request.day + 2 {
      expect list.contains("of Holes ({request.edition})")
      due = rules.due_after(today, rules.loan_days)
      @lend(FakeLoan { library: request.library, id: request.id, edition: request.edition, due })
      @requests.retain(other => other.id != request.id)
    }
  }

  for loan in copy @loans {
    line = list.lines().first_where(line => line.contains("copy {loan.id},")) else continue
    rules = @rules(loan.library)
    is_last_day = rules.last_day(loan.due) == today
    if rules.is_open(today) and (line.ends_with("no longer needed") or is_last_day) {
      @stock.get_or_insert((loan.library, loan.edition), 0) += 1
      @loans.retain(other => other.id != loan.id)
    }
  }
}

pub fn World.set_group(edit self, copies: Int, finishes: Int) {
  @copies_needed = copies
  @finishes = finishes
}

// The last day on which a copy can be counted on, once today's renewals have been tried.
fn World.kept_until(self, loan: FakeLoan, today: Int) -> Int {
  rules = @rules(loan.library)
  last_day = rules.last_day(loan.due)
  if loan.is_refused or last_day <= today { return last_day }
  rules.kept_until(loan.due, loan.used, today)
}

pub fn World.shortage(self, today: Int) -> Int {
  if today > @finishes { return 0 }
  max(@copies_needed - @loans.count(loan => @kept_until(loan, today) >= @finishes), 0)
}

fn World.request(edit self, library: Str, edition: Str, today: Int) -> FakeResponse {
  expect @requests.size < @shortage(today)
  edit left = @stock.get_or_insert((Text(library), Text(edition)), 0)
  if left == 0 { return FakeResponse { status: 409 } }
  left -= 1
  @requests_made += 1
  @requests.push(FakeRequest { library, id: "r{@requests_made}", edition, day: today })
  FakeResponse { status: 201 }
}

fn World.cancel(edit self, id: Str) -> FakeResponse {
  at = @requests.find_where(request => request.id == id) else return FakeResponse { status: 409 }
  request = @requests.remove(at)
  @stock.get_or_insert((request.library, request.edition), 0) += 1
  FakeResponse {}
}

// A requested copy is ready after two days, and then waits for a week.
fn World.account(edit self, library: Str, today: Int) -> FakeResponse {
  for edit loan in @loans {
    if loan.library == library { loan.is_unchecked = false }
  }

  loans = @loans.filter(loan => loan.library == library).map(loan => {
    json.object()
      .put("id", loan.id)
      .put("edition", loan.edition)
      .put("due", march_date(loan.due))
      .put("renewals_used", loan.used)
      .finish()
  })

  requests = @requests.filter(request => request.library == library).map(request => {
    fields = json.object().put("id", request.id).put("edition", request.edition)
    if today < request.day + 2 { return fields.finish() }
    fields.put("collect_by", march_date(request.day + 9)).finish()
  })

  FakeResponse {
    body: json.object().raw_list("loans", loans).raw_list("requests", requests).finish(),
  }
}

pub World is Peers {
  fn respond(edit self, request: PeerRequest) -> FakeResponse {
    if request.peer == "volunteers" {
      expect request.route == ["POST", "chat"] and request.header("authorization") is none
      @lists.push(request.text_at("text"))
      return FakeResponse {}
    }

    expect request.header("authorization") == "Bearer {request.peer}-token"
    today = time.days_between(march_date(0), time.date(request.at))
    match request.route {
      ["GET", "account"] => @account(request.peer, today)
      ["GET", "stock"] => {
        edition = request.query.get("edition") else return FakeResponse { status: 400 }
        count = @stock.get((request.peer, edition)) else return FakeResponse { status: 404 }
        FakeResponse { body: json.object().put("available", count).finish() }
      }
      ["POST", "requests"] => @request(request.peer, request.text_at("edition"), today)
      ["POST", "cancellations"] => @cancel(request.text_at("request"))
      ["POST", "renewals"] => @renew(request.peer, request.text_at("loan"), today)
      else => FakeResponse { status: 404 }
    }
  }
}

// A config in which one group reads Holes, which has the editions "first" and "second".
pub fn World.config_json(self) -> Text {
  """
    \{
      "volunteers_url": "{peer_address("volunteers")}/chat",
      "libraries": [{@libraries.map((name, rules) => rules.config_json(name)).join(", ")}],
      "titles": [\{"title": "Holes", "editions": ["first", "second"], "groups": [
        \{"name": "Otters", "copies": {@copies_needed}, "starts": "2027-02-01",
          "finishes": "{march_date(@finishes)}"\}
      ]\}]
    \}
    """
}
