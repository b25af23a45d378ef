// The one way to change an account: note the changes on disk, send them, and read the account
// again.
//
// If a change gets no answer, or the program dies, the library may still be working on it. So the
// reading waits until the library must have finished, and nothing more is sent to it meanwhile.
import clock
import error
import io
import json
import tasks
import ./accounts { Answer, Change }
import ./api { Api }
import ./libraries { Library }
import ./memory { Memory }

const max_calls_at_once = 4

pub type Desk { pub readonly library: Library, api: Api, file: Path, settle_time: Duration }

pub fn Desk.new(take library: Library, take api: Api, file: Path, settle_time: Duration) -> Desk {
  Desk { library, api, file, settle_time }
}

// Picks up where the last round left off, and reads the account.
pub fn Desk.open(edit self) {
  claim before Api.account(_) {
    (last load(_) returned saved and saved.unchecked.is_empty()) or Desk.let_settle returned _
  }

  // Without its saved state, the library doesn't become current, so nothing can be sent to it.
  claim before Desk.read_account(_) { load(_) returned _ }
  claim if load(_) failed _ {
    @library.is_current == old @library.is_current and save never called
  }

  @library.memory = load(@file) catch e {
    // Its books still have to reach the volunteers' list.
    Log.line("{@library.name}: only reading the account: {e}")
    @let_settle()
    return @library.memory.observe(@api.account())
  }

  if not @library.memory.unchecked.is_empty() { @let_settle() }
  @read_account()
}

// Returns the library's answer to each change. If this fails, the library is no longer current.
pub fn Desk.carry_out(edit self, changes: [Change]) -> List<Answer> {
  require @library.is_current
  claim @library.is_current == succeeds

  // A crash can't hide a change that was sent.
  claim before Api.send(_, change) {
    last save(_, saved) returned _ and saved.unchecked.has(change)
  }

  // The account is read last, and not while a change may still be on its way.
  claim before Api.send(_, _) { Desk.let_settle never called and Api.account never called }
  claim before Api.account(_) {
    (last send_all returned replies and not replies.has(:unanswered)) or Desk.let_settle returned _
  }

  claim if succeeds { Api.account returned _ }

  // However it ends, the next round will know all that this one does, unless the disk failed.
  claim save(_, _) failed _ or (last save(_, saved) returned _ and saved == @library.memory)

  @library.is_current = false
  @library.memory.note_sending(changes)
  save(@file, @library.memory)

  answers = send_all(@api, changes)
  for at, change in changes {
    invariant answers.has(:refused) or (last save(_, saved) returned _ and saved == @library.memory)

    Log.line("{@library.name}: {describe(change)}: {answers[at]}")
    if answers[at] is :refused { @library.memory.note_refusal(change) }
  }

  if answers.has(:refused) { save(@file, @library.memory) }
  if answers.has(:unanswered) { @let_settle() }
  @read_account()
  answers
}

// How many copies of each edition can be requested, or none where the library didn't say.
pub fn Desk.available(self, editions: [Text]) -> List<Size?> {
  tasks.map(editions, max_tasks: max_calls_at_once, edition => {
    count = @api.available(edition) catch e {
      Log.line("{@library.name}: can't look up {edition}: {e}")
      return none
    }

    some(count)
  })
}

fn send_all(server: Api, changes: [Change]) -> List<Answer> {
  tasks.map(changes, max_tasks: max_calls_at_once, change => server.send(change))
}

fn describe(change: Change) -> LogLine {
  match change {
    :renew(loan) => "renewal of {loan}"
    :request(edition) => "request for {edition}"
    :cancel(request) => "cancellation of {request}"
  }
}

// This waits the whole time even after a restart, so that it doesn't depend on the wall clock.
fn Desk.let_settle(self) {
  claim if succeeds {
    last Timer.sleep(time) returned :woke and time == @settle_time
  }

  Log.line("{@library.name}: waiting {@settle_time} before checking what happened")
  if Timer.sleep(@settle_time) is not :woke { fail error.other("the wait was interrupted") }
}

fn Desk.read_account(edit self) {
  @library.memory.observe(@api.account())
  save(@file, @library.memory)
  @library.is_current = true
}

pub fn state_file(folder: Path, library: Str) -> Path { "{folder}/state/{library}.json" }

pub fn load(file: Path) -> Memory {
  saved = io.read(file) catch io.Error { reason: :missing, .. } { return Memory() }
  json.decode_saved<Memory>(saved) catch e { fail error.other("{file.display()} is damaged: {e}") }
}

fn save(file: Path, saved: Memory) {
  claim if succeeds { io.save returned _ }

  io.save(file, json.encode(saved))
}
