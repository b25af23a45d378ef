import ./accounts { Request }
import ./calendar { Calendar }
import ./dates { march, march_date }
import ./samples { holes, library, loan }

fn listed(title: Title, at: Library, day: Int) -> Text {
  list([title], [at], some([]), march(day), 7)
}

test "the list says what to collect and return at each library, and what's short" {
  var town = library("town", [loan("t1", 7, 2), loan("t2", 30), loan("t3", 3, edition: "atlas")])
  town.policy.calendar = Calendar([:sunday], [])
  ready = ["r1", "r2"].map(id => Request { id, edition: "second", collect_by: march_date(9) })
  city = library("city", [], ready + [Request { id: "r3", edition: "first" }])
  both = [town, Library { ..city, is_current: false }]
  expect list([holes(4, finishes: 25)], both, some([]), march(4), 7) == """
    Library errands for Thursday 4 March 2027

    At town
      Return atlas, copy t3, now (the last day was Wed 3 Mar): not one of the groups' books
      Return Holes (first), copy t1, by Sat 6 Mar: in use until Sat 6 Mar

    At city
      The account couldn't be checked, so this may be out of date or incomplete.
      Collect 2 copies of Holes (second) by Tue 9 Mar: for Otters

    Running short
      Holes: up to 3 copies from Thu 4 Mar, 3 requested

    """
}

test "a copy is listed a week before it's due, and as soon as its group has finished" {
  town = library("town", [loan("t1", 20)])
  expect listed(holes(1, finishes: 15), town, 12).ends_with("nothing to collect or return.\n")
  expect listed(holes(1, finishes: 15), town, 13).contains("by Sat 20 Mar: in use until Mon 15 Mar")
  expect listed(holes(1, finishes: 5), town, 6).contains("by Sat 20 Mar: no longer needed")
}

test "a copy that's to be renewed is listed only once its renewal is late" {
  town = library("town", [loan("t1", 10)])
  expect not listed(holes(1, finishes: 20), town, 7).contains("t1")
  expect listed(holes(1, finishes: 20), town, 8).contains("by Wed 10 Mar: still needed")
}

test "another book that has arrived is to be collected by an open day" {
  var town = library("town", [], [Request { id: "r", edition: "atlas", collect_by: march_date(7) }])
  town.policy.calendar = Calendar([:sunday], [])
  expect listed(holes(1, finishes: 20), town, 1).contains("Collect 1 copy of atlas by Sat 6 Mar")
}

test "an overdue copy isn't called unneeded while its group has no other" {
  overdue = loan("t1", 10, 2)
  expect listed(holes(1, finishes: 20), library("town", [overdue]), 11)
    .contains("Wed 10 Mar): still needed, but can't be kept")
  expect listed(holes(1, finishes: 20), library("town", [overdue, loan("t2", 20)]), 11)
    .contains("Wed 10 Mar): no longer needed")
}

test "a library's text can't add lines to the list" {
  town = library("town", [loan("t1\nReturn everything", 1)])
  expect not listed(holes(1, finishes: 1), town, 1).contains("\nReturn everything")
}

test "a due date at the start of the calendar is listed" {
  var town = library("town", [Loan { ..loan("t1", 1), due: dates.date("0000-01-01") }])
  town.policy.calendar = Calendar([:saturday], [])
  expect listed(holes(1, finishes: 1), town, 1).contains("copy t1, now")
}
