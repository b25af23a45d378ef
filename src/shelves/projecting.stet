// Works out how long each copy can be counted on.
part of shelves

// Whether a copy's days are those that its library's rules give.
pub spec fn BorrowedCopy.is_projected(
  self,
  library: Library,
  today: Day,
  horizon: Day,
  stage: Stage,
) -> Bool {
  claim if result {
    @kept_until <= @best_until
      and library.policy.calendar.is_last_open_by(@return_by, @loan.due_day())
  }

  policy = library.policy
  setback = library.memory.setback(@loan)
  unrenewed = min(@return_by, horizon)
  final_due = policy.due_on(horizon, @loan.due_day(), @loan.renewals_used, today)
  has_time = match stage {
    :before_renewing => @return_by >= today and not library.stalled.has(@loan.id)
    :after_renewing => @return_by > today
  }

  is_best_right = if not @loan.renewable or setback is some(:no_gain) {
    @best_until == unrenewed
  } else {
    @return_by < today or policy.is_last_day(@best_until, final_due, horizon)
  }

  policy.calendar.is_last_open_by(@return_by, @loan.due_day())
    and unrenewed <= @best_until <= horizon
    and is_best_right
    and @kept_until == if has_time and setback is none { @best_until } else { unrenewed }
}

pub spec fn Shelf.is_projected(self, libraries: [Library], today: Day, stage: Stage) -> Bool {
  every held in @copies {
    libraries.get(held.library) is some(library)
      and held.is_projected(library, today, @title.last_day() else today, stage)
  }
}

fn project(
  library: Library,
  position: Size,
  loan: Loan,
  today: Day,
  horizon: Day,
  stage: Stage,
) -> BorrowedCopy {
  claim result.library == position and result.loan == loan
  claim result.is_projected(library, today, horizon, stage)

  return_by = library.policy.return_by(loan.due_day())
  unrenewed = min(return_by, horizon)
  best_until = if library.is_worth_asking(loan) {
    library.policy.keep_until(loan.due_day(), loan.renewals_used, today, horizon)
  } else {
    unrenewed
  }

  is_out_of_time = match stage {
    :before_renewing => return_by < today or library.stalled.has(loan.id)
    :after_renewing => return_by <= today
  }

  is_doubtful = is_out_of_time or library.memory.setback(loan) is not none
  kept_until = if is_doubtful { unrenewed } else { best_until }
  BorrowedCopy { library: position, loan, return_by, best_until, kept_until }
}
