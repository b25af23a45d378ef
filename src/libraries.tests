import ./accounts { Account }
import ./dates { march }
import ./samples { library, loan }

fn renewed_on(town: Library, day: Int) -> List<Change> {
  town.renewals(Set.of(["a", "b"]), march(day))
}

test "a loan is renewed if it's needed, renewable and nearly due" {
  reserved = Loan { ..loan("b", 10), renewable: false }
  town = library("town", [loan("a", 10), reserved, loan("unneeded", 10)])
  expect renewed_on(town, 7).is_empty()
  expect renewed_on(town, 8) == [:renew("a")]
  expect renewed_on(town, 11) == [:renew("a")]
}

test "a refusal is remembered until the due date moves, and doesn't stop another try" {
  var town = library("town", [loan("a", 10)])
  town.memory.note_refusal(:renew("a"))
  town.memory.observe(Account { loans: [loan("a", 10)], requests: [] })
  expect town.memory.setback(loan("a", 10)) == :refused
  expect renewed_on(town, 9) == [:renew("a")]

  town.memory.observe(Account { loans: [loan("a", 23, 1)], requests: [] })
  expect town.memory.setback(loan("a", 23, 1)) is none
}

test "a renewal that gained nothing isn't repeated, unless someone else made it" {
  var town = library("town", [loan("a", 10), loan("b", 10)])
  town.memory.note_sending([:renew("a")])
  for _ in 0..2 {
    town.memory.observe(Account { loans: [loan("a", 10, 1), loan("b", 10, 1)], requests: [] })
    expect renewed_on(town, 9) == [:renew("b")]
  }
}
