// One check of all the accounts. The libraries are worked on at the same time, a step at a time.
import tasks
import zone { Zone }
import ./accounts { Change }
import ./api { Api }
import ./calendar { Day }
import ./config { Config }
import ./desks { Desk }
import ./libraries { Library }
import ./memory { Memory }
import ./shelves

// How often a change that gets no answer is sent in one round.
const max_tries = 3

type Progress = unanswered(times: Int) | answered

// A round's dealings with one library.
type Visit { desk: Desk, tried: Map<Change, Progress> = Map() }

fn Visit.may_try(self, change: Change) -> Bool {
  match @tried.get(change) {
    none => true
    some(:unanswered(times)) => times < max_tries
    some(:answered) => false
  }
}

fn Visit.carry_out(edit self, changes: [Change]) {
  if changes.is_empty() { return }
  answers = @desk.carry_out(changes) catch e {
    return Log.line("{@desk.library.name}: stopping here for this round: {e}")
  }

  tried_before = copy @tried
  for at, change in changes {
    times = if tried_before.get(change) is some(:unanswered(earlier)) { earlier } else { 0 }
    @tried[change] = if answers[at] is :unanswered { :unanswered(times + 1) } else { :answered }
  }
}

fn Visit.went_well(self) -> Bool {
  @desk.library.is_current
    and @tried.all((change, progress) => progress is :answered or @may_try(change))
}

fn open_all(folder: Path, config: Config) -> List<Visit> {
  tasks.map(config.libraries, given => {
    library = Library { name: given.name, policy: given.policy(), memory: Memory() }
    api = Api { url: given.address(), token_file: "{folder}/tokens/{given.name}" }
    var desk = Desk(library, api, "{folder}/state/{given.name}.json", 1s * given.settle_seconds)
    desk.open() catch e { Log.line("{given.name}: can't check the account: {e}") }
    Visit { desk }
  })
}

fn today_in(local: Zone) -> Day { local.to_local(Clock.now()).date.day_number() }

// Returns the next changes to send to each library.
fn next_step(config: Config, visits: [Visit], today: Day) -> List<List<Change>> {
  libraries = visits.map(visit => visit.desk.library)
  needed = shelves.needed_longer(config.titles, libraries, today)
  List.filled_by(visits.size, at => {
    libraries[at].renewals(needed[at], today).filter(change => visits[at].may_try(change))
  })
}

// Returns false if a library didn't answer, so that there's work left to try again.
pub fn run(folder: Path, config: Config, local: Zone) -> Bool {
  var visits = open_all(folder, config)

  // Each step is planned afresh from the accounts. This ends because each change has few tries.
  loop {
    step = next_step(config, visits, today_in(local))
    if step.all(changes => changes.is_empty()) { break }
    tasks.each(edit visits, (at, visit) => visit.carry_out(step[at]))
  }

  visits.all(visit => visit.went_well())
}
