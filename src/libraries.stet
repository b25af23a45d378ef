// All that the planning knows about one library.
import ./accounts { Change }
import ./calendar { Day }
import ./lending { Loan, Policy }
import ./memory { Memory }

pub data Library {
  name: Text,
  policy: Policy,
  memory: Memory,
  // Whether the account has been read in this round, and since the last change was sent.
  is_current: Bool = false,
  // The loans whose renewals this round has finished trying, and whose due dates haven't moved.
  stalled: Set<Text> = Set(),
}

// Whether the library might renew a loan, leaving aside its calendar and its allowance.
pub fn Library.is_worth_asking(self, loan: Loan) -> Bool {
  loan.renewable and @memory.setback(loan) != :no_gain
}

// Whether a loan is to be renewed today, supposing that a group needs it for longer.
pub spec fn Library.is_ready_to_renew(self, loan: Loan, today: Day) -> Bool {
  @is_current
    and loan.renewable
    and @memory.setback(loan) is not some(:no_gain)
    and @policy.is_renewal_day(loan.due_day(), loan.renewals_used, today)
}

// The renewals to send today, of the loans whose ids are in `needed_longer`.
pub fn Library.renewals(self, needed_longer: Set<Text>, today: Day) -> List<Change> {
  // Nothing is renewed on the strength of an old reading.
  claim @is_current or result.is_empty()

  // Each renewal is within the allowance, and moves the due date.
  claim every change in result {
    any loan in @memory.loans() {
      change == :renew(loan.id)
        and loan.renewals_used < @policy.max_renewals
        and @policy.due_if_renewed(loan.due_day(), today) > loan.due_day()
    }
  }

  // None is early or unneeded, none is left out, and none is there twice.
  claim every change in result {
    any loan in @memory.loans() {
      change == :renew(loan.id) and needed_longer.has(loan.id) and @is_ready_to_renew(loan, today)
    }
  }

  claim every loan in @memory.loans() {
    if needed_longer.has(loan.id) and @is_ready_to_renew(loan, today) {
      result.has(:renew(loan.id))
    }
  }

  claim result.all_distinct(change => change)

  if not @is_current { return [] }
  @memory.loans()
    .filter(loan => needed_longer.has(loan.id) and @is_worth_asking(loan))
    .filter(loan => @policy.is_time_to_renew(loan.due_day(), loan.renewals_used, today))
    .map(loan => Change.renew(loan.id))
}
