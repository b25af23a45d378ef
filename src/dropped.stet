// The libraries that have left the config, and whose state files are still there.
import io
import ./config { Config, is_file_name }
import ./desks
import ./memory { Memory }

pub data DroppedLibrary {
  name: Text,
  memory: Memory?,  // This is none if its file is damaged or unreadable.
}

// Returns those that may still have loans or requests, in order of name, or none if state/ can't be
// listed.
pub fn find(folder: Path, config: Config) -> List<DroppedLibrary>? uses files.read, Log {
  file_names = io.list_names("{folder}/state") catch e {
    Log.line("can't look for libraries that have left the config: {e}")
    return none
  }

  configured = Set.of(config.libraries.map(library => library.name.lower_ascii()))
  names = file_names
    .filter_map(file => Text(try file.strip_suffix(".json")))
    .filter(name => is_file_name(name) and not configured.has(name.lower_ascii()))

  var found = List<DroppedLibrary>()
  for name in names.sorted() {
    file = desks.state_file(folder, name)
    memory = some(desks.load(file)) catch e {
      Log.line("{name}: can't get its last reading: {e}")
      none
    }

    if memory is some(last) and last.loans().is_empty() and last.requests().is_empty() { continue }
    Log.line(
      "{name} is no longer in the config: once its errands are done, remove {file.display()}"
    )
    found.push(DroppedLibrary { name, memory })
  }

  found
}
