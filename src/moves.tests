import ./accounts { Request }
import ./calendar { Calendar }
import ./dates { march, march_date }
import ./samples { holes, library, loan }

fn closed_through(last: Int, requests: [Request] = []) -> Library {
  var closed = library("closed", [], requests)
  closed.policy.calendar = Calendar([], List.filled_by(last, at => march_date(at + 1)))
  closed
}

fn worth_moving(copies: u16, libraries: [Library]) -> List<Text> {
  shelf = shelves.gather([holes(copies, finishes: 40)], libraries, march(1), :after_renewing)[0]
  candidates(shelf, shelf.requests, libraries, march(1)).map(open => open.request.id)
}

test "an unchecked request makes a move needless, unless its library is shut too" {
  city = closed_through(20, [Request { id: "r", edition: "first" }])
  for (last_closed, expected) in [(7, 0), (8, 1)] {
    var town = closed_through(last_closed)
    town.memory.note_sending([:request("second")])
    town.is_current = false
    expect worth_moving(1, [town, city]).size == expected
  }
}

test "a request stays at a shut library that opens before the groups need it" {
  town = library("town", [loan("t1", 15, 2), loan("t2", 15, 2)])
  city = closed_through(15, [Request { id: "in time", edition: "first" }])
  county = closed_through(16, [Request { id: "late", edition: "first" }])
  expect worth_moving(2, [town, city, county]) == ["late"]
}

test "a copy that has arrived moves after another library's that hasn't" {
  arrived = Request { id: "arrived", edition: "first", collect_by: march_date(25) }
  waiting = Request { id: "waiting", edition: "first" }
  expect worth_moving(2, [closed_through(20, [arrived]), closed_through(20, [waiting])])
    == ["waiting", "arrived"]
}
