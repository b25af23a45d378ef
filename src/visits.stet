// One round's dealings with one library. It counts the tries, so that every round comes to an end.
import ./accounts { Answer, Change }
import ./desks { Desk }
import ./libraries { Library }
import ./memory { Memory }

// How often a change that gets no answer is sent in one round.
const max_tries = 3

type Progress = unanswered(times: Int) | answered | given_up

pub type Visit {
  pub readonly desk: Desk,
  earlier_requests: Set<Text>,  // The ids of those that were open when the round began.
  tried: Map<Change, Progress> = Map(),
  stock: Map<Text, Size> = Map(),  // The editions that have been looked up.
  stalled: Set<Text> = Set(),
}

pub fn Visit.begin(take desk: Desk) -> Visit {
  // Once the account has been read, every change gets a try.
  claim every change: Change { result.may_try(change) == result.desk.library.is_current }

  desk.open() catch e {
    Log.line("{desk.library.name}: can't check the account: {e}")
  }

  earlier_requests = Set.of(desk.library.memory.requests().map(request => request.id))
  Visit { desk, earlier_requests }
}

pub fn Visit.library(self) -> Library { Library { ..@desk.library, stalled: @stalled } }

pub fn Visit.may_try(self, change: Change) -> Bool {
  @desk.library.is_current and @tried.get(change) is none | some(:unanswered(_))
}

pub fn Visit.may_move(self, request: Str) -> Bool {
  @earlier_requests.has(request) and @may_try(:cancel(request))
}

pub fn Visit.look_up(edit self, editions: [Text]) {
  for at, count in @desk.available(editions) {
    @stock[editions[at]] = count else 0
    if count is none { @tried[:request(editions[at])] = :given_up }
  }
}

pub spec fn Visit.has_seen_a_copy(self, edition: Text) -> Bool {
  @stock.get(edition) is some(count) and count > 0
}

pub fn Visit.stock_of(self, edition: Str) -> Size {
  @stock.get(edition) else panic("the edition was looked up")
}

pub fn Visit.carry_out(edit self, changes: [Change]) {
  if changes.is_empty() { return }
  before = @desk.library.memory
  answers = @desk.carry_out(changes) catch e {
    return Log.line("{@desk.library.name}: stopping here for this round: {e}")
  }

  // Requests for several copies of an edition are one change, and count as one try.
  var answers_to = Map<Change, List<Answer>>()
  for at, change in changes { answers_to.get_or_insert(change, []).push(answers[at]) }

  for change, given in answers_to {
    // Requests that all show in the account use up no try, since more may yet be needed.
    if change is :request(edition)
        and requested(@desk.library.memory, edition) >= requested(before, edition) + given.size {
      continue
    }

    @count_try(change, lacks_answer: given.has(:unanswered))
  }

  was_due = Map.of(before.loans(), loan => (loan.id, loan.due))
  for loan in @desk.library.memory.loans() {
    is_done_with = answers_to.has(:renew(loan.id)) and not @may_try(:renew(loan.id))
    if is_done_with and was_due.get(loan.id) == loan.due { @stalled.add(loan.id) }
  }
}

fn requested(memory: Memory, edition: Str) -> Size {
  memory.requests().count(request => request.edition == edition)
}

fn Visit.count_try(edit self, change: Change, lacks_answer: Bool) {
  times = if @tried.get(change) is some(:unanswered(earlier)) { earlier + 1 } else { 1 }
  @tried[change] = if not lacks_answer {
    :answered
  } else if times < max_tries {
    :unanswered(times)
  } else {
    :given_up
  }
}

pub fn Visit.went_well(self) -> Bool {
  @desk.library.is_current and not @tried.any((_, progress) => progress is :given_up)
}
