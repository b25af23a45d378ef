import ./dates { march }
import ./samples { holes, library, loan }

fn to_renew(title: Title, libraries: [Library], day: Int = 8) -> List<Text> {
  needed_longer([title], libraries, march(day)).flat_map(ids => ids.keys())
}

test "a copy is needed longer only if its group finishes after it's due" {
  town = library("town", [loan("a", 10), loan("other book", 10, edition: "third")])
  expect to_renew(holes(1, finishes: 10), [town]).is_empty()
  expect to_renew(holes(1, finishes: 11), [town]) == ["a"]
}

test "spare copies aren't renewed, and the ones that last longest are" {
  town = library("town", [loan("a", 10, 1), loan("b", 10), loan("c", 10)])
  expect to_renew(holes(2, finishes: 30), [town]) == ["b", "c"]
  expect to_renew(holes(2, finishes: 30), [town], day: 10) == ["b", "c"]
}

test "a copy that another library's can stand in for isn't renewed, unless that library is down" {
  town = library("town", [loan("a", 10)])
  city = library("city", [loan("b", 20, edition: "second")])
  expect to_renew(holes(1, finishes: 20), [town, city]).is_empty()
  expect to_renew(holes(1, finishes: 20), [town, Library { ..city, is_current: false }]) == ["a"]
}

test "a copy is kept for a later group only if it can last until that group starts" {
  town = library("town", [loan("a", 10)])
  expect to_renew(holes(1, finishes: 50, starts: 34), [town]) == ["a"]
  expect to_renew(holes(1, finishes: 50, starts: 35), [town]).is_empty()
}

test "an overdue copy is renewed, and isn't relied on meanwhile" {
  town = library("town", [loan("overdue", 5), loan("b", 10, 1)])
  expect to_renew(holes(1, finishes: 30), [town]) == ["b", "overdue"]
}

test "a copy isn't counted on after a refusal, or once its last day has come" {
  var town = library("town", [loan("a", 10), loan("b", 9), loan("c", 12)])
  town.memory.note_refusal(:renew("c"))
  shelves = gather([holes(3, finishes: 30)], [town], march(9), :after_renewing)
  expect shelves[0].last_days() == [march(30), march(12), march(9)]
}
