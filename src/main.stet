// renewer FOLDER
//
// Keeps a reading service's library books renewed.
import cli
import io
import settings
import tasks
import ./api { Api }
import ./config { Config, LibraryConfig }

// Keeps library books renewed, and lists what to collect and return.
data Options {
  folder: cli.File,  // the folder that has config.json and tokens/
}

Options is cli.Cli { folder as "FOLDER" }

fn load_config() -> Config {
  settings.load(() => {
    settings.read_json<Config>("{cli.given<Options>().folder.path()}/config.json")
  })
}

fn show_loans(folder: Path, library: LibraryConfig) -> Bool {
  url = settings.parse_url(library.url) else {
    Log.line("{library.name}: its url isn't an http or https address")
    return false
  }

  account = Api(url, "{folder}/tokens/{library.name}").account() catch e {
    Log.line("{library.name}: can't read the account: {e}")
    return false
  }

  for loan in account.loans { Console.print("{loan.id} is due on {loan.due}") }
  true
}

fn main() -> u8 {
  options = cli.read<Options>("renewer") catch e { return cli.report(e) }
  config = load_config() catch e { return io.report(2, "renewer: {e}") }
  were_read = tasks.map(config.libraries, library => show_loans(options.folder.path(), library))
  if were_read.has(false) { 1 } else { 0 }
}
