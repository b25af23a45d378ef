import ./accounts { Change, Request }
import ./dates { march, march_date }
import ./memory { Memory }
import ./samples { holes, library, loan }
import ./shelves
import ./titles { Title }

fn shelf_of(title: Title, libraries: [Library], day: Int) -> Shelf {
  shelves.gather([title], libraries, march(day), :after_renewing)[0]
}

// What's requested if every source has one copy.
fn requested(title: Title, libraries: [Library], day: Int = 1) -> List<Text> {
  shelf = shelf_of(title, libraries, day)
  offers = sources(shelf, libraries, march(day), 14).map(source => Offer { source, available: 1 })
  requests(shelf, offers).map(order => {
    :request(edition) = order.change else panic("that isn't a request")
    "{edition} at {libraries[order.library].name}"
  })
}

// A town library whose one copy has no renewals left.
fn town_until(due: Int) -> Library { library("town", [loan("a", due, 2)]) }

test "a copy that can't be kept is replaced from another library, or by another edition" {
  expect requested(holes(1, finishes: 20), [town_until(20), library("city")]).is_empty()
  expect requested(holes(1, finishes: 21), [town_until(20), library("city")]) == ["first at city"]
  expect requested(holes(1, finishes: 21), [town_until(20)]) == ["second at town"]
  expect requested(holes(9, finishes: 21), [town_until(20), library("city")])
    == ["first at town", "first at city", "second at town", "second at city"]
}

test "a replacement that wouldn't last to the end waits until the loss is near" {
  expect requested(holes(1, finishes: 99), [town_until(20)], day: 6).is_empty()
  expect requested(holes(1, finishes: 99), [town_until(20)], day: 7) == ["second at town"]
}

test "a short loan isn't replaced as soon as it's collected" {
  var town = library("town", [loan("a", 8)])
  town.policy.loan_days = 7
  town.policy.max_renewals = 0
  expect requested(holes(1, finishes: 99), [town], day: 5).is_empty()
  expect requested(holes(1, finishes: 99), [town], day: 6) == ["second at town"]
}

test "the source that lasts longest is preferred, and an expired card isn't used" {
  var city = library("city")
  city.policy.card_expires = march(15)
  expect requested(holes(1, finishes: 30), [town_until(5), city]) == ["second at town"]
  city.policy.card_expires = march(0)
  expect requested(holes(9, finishes: 30), [town_until(5), city])
    == ["first at town", "second at town"]
}

test "nothing is requested for a group that's far off or has finished" {
  expect requested(holes(1, finishes: 20, starts: 16), [library("town")]).is_empty()
  expect requested(holes(1, finishes: 20, starts: 15), [library("town")]) == ["first at town"]
  expect requested(holes(1, finishes: 20), [library("town")], day: 21).is_empty()
}

test "requests at a library that's down still count, even unanswered ones" {
  var city = library("city", [], [Request { id: "r", edition: "second" }])
  city.memory.note_sending([:request("first")])
  city.is_current = false
  expect requested(holes(2, finishes: 20), [library("town"), city]).is_empty()
  expect requested(holes(3, finishes: 20), [library("town"), city]) == ["first at town"]
}

test "nothing is requested while an account has never been read" {
  unread = Library { ..library("city"), memory: Memory(), is_current: false }
  expect requested(holes(2, finishes: 20), [library("town"), unread]).is_empty()
}

type Few = Int where 0 <= it <= 3

test "however the unchecked changes turned out, no request that's needed is canceled" (
  copies: Few,
  at_town: Few,
  at_city: Few,
  unchecked_cancellations: Few,
  unchecked_requests: Few,
) {
  requests = List.filled_by(3, at => Request { id: "r{at}", edition: "first" })
  var city = library("city", [], requests[..at_city])
  canceling = requests[..min(unchecked_cancellations, at_city)]
  city.memory.note_sending(canceling.map(request => Change.cancel(request.id)))
  city.memory.note_sending(List.filled(unchecked_requests, Change.request("first")))
  city.is_current = false
  libraries = [library("town", [], requests[..at_town]), city]
  shelf = shelf_of(holes(u16(copies), finishes: 20), libraries, 1)
  cancelable = shelf.requests.filter(open => open.library == 0)
  canceled = cancellations(shelf, cancelable, libraries, march(1)).size

  // At worst, each cancellation was made and none of the requests was.
  left = at_town - canceled + at_city - canceling.size
  expect canceled == 0 or left >= copies
  expect canceled == at_town or left <= copies
}

test "a request that's no longer needed is canceled, and a copy that has arrived is kept" {
  arrived = Request { id: "arrived", edition: "first", collect_by: march_date(9) }
  town = library("town", [], [arrived, Request { id: "waiting", edition: "second" }])
  shelf = shelf_of(holes(1, finishes: 20), [town], 1)
  expect cancellations(shelf, shelf.requests, [town], march(1)).map(order => order.change)
    == [:cancel("waiting")]
  expect cancellations(shelf, shelf.requests, [town], march(21)).size == 2
}
