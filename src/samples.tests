// Small libraries and titles for the tests of the planning.
import ./accounts { Account, Request }
import ./calendar { Calendar }
import ./dates { march_date }
import ./lending { Count, Loan, Policy }
import ./libraries { Library }
import ./memory { Memory }
import ./titles { Group, Title }

pub fn loan(id: Str, due: Int, renewals_used: Count = 0, edition: Str = "first") -> Loan {
  Loan { id, edition, due: march_date(due), renewals_used }
}

// A library that never closes, lends for two weeks and renews twice, and has just been read.
pub fn library(name: Str, loans: [Loan] = [], requests: [Request] = []) -> Library {
  policy = Policy {
    calendar: Calendar([], []),
    loan_days: 14,
    renewal_days: 14,
    max_renewals: 2,
    renews_from: :renewal_day,
    retry_days: 2,
    card_expires: none,
  }

  var memory = Memory()
  memory.observe(Account { loans, requests })
  Library { name, policy, memory, is_current: true }
}

// A title that one group reads in March.
pub fn holes(copies: u16, finishes: Int, starts: Int = 1) -> Title {
  group = Group {
    name: "Otters",
    copies,
    starts: march_date(starts),
    finishes: march_date(finishes),
  }

  Title { name: "Holes", editions: ["first", "second"], groups: [group] }
}
