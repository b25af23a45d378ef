// What is remembered about one library from run to run.
import json { Json }
import time
import ./accounts { Account, Change, Request }
import ./lending { Loan }

pub type Cause =
  | refused  // That costs no allowance, so it's worth asking again on another day.
  | no_gain  // The library used up a renewal, and left the due date where it was.

// A renewal that didn't work. It stands for as long as the loan has this due date.
data Setback { due: time.Date, cause: Cause }

pub type Memory {
  // The account as it was last read, which stands in while the library can't be reached.
  pub readonly account: Account? = none,
  // The changes that may have been sent since then.
  pub readonly unchecked: List<Change> = [],
  setbacks: Map<Text, Setback> = Map(),
}

pub Memory is Json { is_saved = true }

pub fn Memory.new() -> Memory { Memory {} }

pub fn Memory.loans(self) -> [Loan] {
  claim result.all_distinct(loan => loan.id)

  account = @account else return []
  account.loans
}

pub fn Memory.requests(self) -> [Request] {
  account = @account else return []
  account.requests
}

pub fn Memory.setback(self, loan: Loan) -> Cause? {
  setback = try @setbacks.get(loan.id)
  if setback.due == loan.due { setback.cause } else { none }
}

pub fn Memory.note_sending(edit self, changes: [Change]) { @unchecked.extend(changes) }

pub fn Memory.note_refusal(edit self, change: Change) {
  :renew(id) = change else return
  loan = @loans().first_where(loan => loan.id == id) else return
  @setbacks[id] = Setback { due: loan.due, cause: :refused }
}

spec fn Memory.shows_no_gain(self, loan: Loan) -> Bool {
  any before in @loans() {
    before.id == loan.id
      and (@setback(loan) is some(:no_gain)
        or (@unchecked.has(:renew(loan.id))
          and loan.renewals_used > before.renewals_used
          and loan.due <= before.due))
  }
}

// Takes in a reading of the account that shows the outcome of every unchecked change.
pub fn Memory.observe(edit self, take account: Account) {
  claim @account == account and @unchecked.is_empty()

  // A loan is given up on only if our own renewal gained nothing, and then for as long as it has
  // that due date.
  claim every loan in account.loans {
    (@setback(loan) is some(:no_gain)) == (old self).shows_no_gain(loan)
  }

  loans_before = Map.of(@loans(), loan => (loan.id, loan))
  sent = Set.of(@unchecked)
  var setbacks = Map<Text, Setback>()
  prove @loans().all_distinct(loan => loan.id) and account.loans.all_distinct(loan => loan.id)
  for at, loan in account.loans {
    invariant every later in account.loans[at..] { not setbacks.has(later.id) }
    invariant every seen in account.loans[..at] {
      (setbacks.get(seen.id) == Setback { due: seen.due, cause: :no_gain }) == @shows_no_gain(seen)
    }

    before = loans_before.get(loan.id) else continue
    is_wasted = loan.renewals_used > before.renewals_used and loan.due <= before.due
    if is_wasted and sent.has(:renew(loan.id)) {
      setbacks[loan.id] = Setback { due: loan.due, cause: :no_gain }
    } else if @setback(loan) is some(cause) {
      setbacks[loan.id] = Setback { due: loan.due, cause }
    }
  }

  self = Memory { account, unchecked: [], setbacks }
}
