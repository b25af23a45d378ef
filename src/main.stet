// renewer FOLDER
//
// Keeps a reading service's library books renewed.
import cli
import io
import settings
import system
import zone
import ./config { Config }
import ./delivery
import ./rounds

// Keeps library books renewed, and lists what to collect and return.
data Options {
  folder: cli.File,  // the folder that has config.json and tokens/
}

Options is cli.Cli { folder as "FOLDER" }

fn load_config() -> Config {
  settings.load(() => {
    settings.read_json<Config>("{cli.given<Options>().folder.path()}/config.json")
  })
}

fn run(folder: Path) -> u8 {
  config = load_config()
  local = zone.local(system.time_zone())
  io.make_folders("{folder}/state")

  // Two runs at once would each send the same renewals.
  _lock = io.lock("{folder}/state/", 0s) catch io.Error { reason: :busy, .. } {
    return io.report(3, "renewer: another run is using {folder.display()}")
  }

  report = rounds.run(folder, config, local)
  was_delivered = delivery.deliver(folder, report.list, config.volunteers_address())
  if report.went_well and was_delivered { 0 } else { 1 }
}

fn main() -> u8 {
  options = cli.read<Options>("renewer") catch e { return cli.report(e) }
  run(options.folder.path()) catch e { io.report(2, "renewer: {e}") }
}
