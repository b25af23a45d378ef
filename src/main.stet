// renewer FOLDER [--watch]
//
// Keeps a reading service's library books renewed. It's safe to stop at any moment, so it needs no
// handling of signals.
import cli
import clock
import io
import settings
import system
import zone { Zone }
import ./api
import ./config { Config }
import ./delivery
import ./desks
import ./rounds
import ./schedule

// Nothing goes round the checks that a Desk makes.
claim never uses api.Api.send except [desks.Desk.carry_out]
claim never uses api.Api.account except [desks.Desk.open, desks.Desk.carry_out]

// Keeps library books renewed, and lists what to collect and return.
data Options {
  folder: cli.File,  // the folder that has config.json and tokens/
  watch: Bool,       // keep running, and check the accounts every day
}

Options is cli.Cli { folder as "FOLDER" }

fn load_config() -> Config {
  settings.load(() => {
    settings.read_json<Config>("{cli.given<Options>().folder.path()}/config.json")
  })
}

// Returns whether all the work was done.
fn check_once(folder: Path, config: Config, local: Zone) -> Bool {
  report = rounds.run(folder, config, local)
  was_delivered = delivery.deliver(folder, report.list, config.volunteers_address())
  report.went_well and was_delivered
}

fn watch(folder: Path, take config: Config, local: Zone) {
  loop {
    began = Clock.now()
    went_well = check_once(folder, config, local)
    next = schedule.next_round(began, Clock.now(), went_well, config.check_hour, local)
    Log.line("the next check is at {next}")
    if clock.sleep_until(next) is not :woke { return }

    // A slip in editing the config mustn't let the books go overdue.
    config = load_config() catch e {
      Log.line("keeping the earlier config: {e}")
      continue
    }
  }
}

fn run(folder: Path, keeps_running: Bool) -> u8 {
  config = load_config()
  local = zone.local(system.time_zone())
  io.make_folders("{folder}/state")

  // Two runs at once would each send the same renewals.
  _lock = io.lock("{folder}/state/", 0s) catch io.Error { reason: :busy, .. } {
    return io.report(3, "renewer: another run is using {folder.display()}")
  }

  if not keeps_running {
    return if check_once(folder, config, local) { 0 } else { 1 }
  }

  watch(folder, config, local)
  0
}

fn main() -> u8 {
  options = cli.read<Options>("renewer") catch e { return cli.report(e) }
  run(options.folder.path(), options.watch) catch e { io.report(2, "renewer: {e}") }
}
