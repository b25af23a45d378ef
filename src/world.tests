// Fake libraries, for tests that run the whole program. They follow README.md's API, and share no
// code with the program. A test begins on Monday the 1st of March 2027, and days count from there.
import json
import time
import server/scenarios { FakeResponse, PeerRequest, Peers, peer_address }
import ./dates { march_date }

pub data FakeLoan {
  library: Text,
  id: Text,
  edition: Text = "first",
  due: Int,
  used: Int = 0,
  is_refused: Bool = false,
}

pub shared type World {
  pub loans: List<FakeLoan> = [],
  pub renewals: List<(Text, Int)> = [],  // Each renewal that was made, and its day.
}

fn is_open(library: Str, day: Int) -> Bool { library != "town" or march_date(day).weekday() <= 5 }

fn due_after_two_weeks(library: Str, today: Int) -> Int {
  var due = today + 14
  while not is_open(library, due) { due += 1 }
  due
}

fn World.renew(edit self, library: Str, id: Str, today: Int) -> FakeResponse {
  edit loan = @loans.first_where(loan => loan.library == library and loan.id == id)
    else return FakeResponse { status: 409 }
  due = due_after_two_weeks(library, today)
  expect is_open(library, today) and loan.used < 2
  expect due > loan.due  // A renewal that's repeated on one day breaks this too.
  if loan.is_refused { return FakeResponse { status: 409 } }
  loan.due = due
  loan.used += 1
  @renewals.push((id, today))
  FakeResponse {}
}

pub fn World.lend(edit self, take loan: FakeLoan) { @loans.push(loan) }

fn World.account(self, library: Str) -> FakeResponse {
  loans = @loans.filter(loan => loan.library == library).map(loan => {
    json.object()
      .put("id", loan.id)
      .put("edition", loan.edition)
      .put("due", march_date(loan.due))
      .put("renewals_used", loan.used)
      .finish()
  })

  FakeResponse { body: "\{\"loans\": [{loans.join(",")}], \"requests\": []\}" }
}

pub World is Peers {
  fn respond(edit self, request: PeerRequest) -> FakeResponse {
    expect request.header("authorization") == "Bearer {request.peer}-token"
    today = time.days_between(march_date(0), time.date(request.at))
    match request.route {
      ["GET", "account"] => @account(request.peer)
      ["POST", "renewals"] => @renew(request.peer, request.text_at("loan"), today)
      else => FakeResponse { status: 404 }
    }
  }
}

// Both libraries lend for two weeks and renew twice. "town" is closed at weekends.
fn library_json(name: Str) -> Text {
  closed: List<Text> = if name == "town" { ["saturday", "sunday"] } else { [] }
  json.object()
    .put("name", name)
    .put("url", peer_address(name))
    .put("loan_days", 14)
    .put("renewal_days", 14)
    .put("max_renewals", 2)
    .put("closed_weekdays", closed)
    .finish()
}

// A config in which one group reads Holes, which has the editions "first" and "second".
pub fn config_json(copies: Int, finishes: Int) -> Text {
  """
    \{
      "libraries": [{library_json("town")}, {library_json("city")}],
      "titles": [\{"title": "Holes", "editions": ["first", "second"], "groups": [
        \{"name": "Otters", "copies": {copies}, "starts": "2027-02-01",
          "finishes": "{march_date(finishes)}"\}
      ]\}]
    \}
    """
}
