// These tests run the real main on a simulated machine, against the libraries in world.tests.
import server/scenarios {
  CommandResult, Behavior, Peers, run_command, set_peer, set_peer_behavior, write_file,
}
import ./world { FakeLoan, World, config_json }

with scenarios
with Peers = World {}

// Runs a story in which a group needs this many copies until this day of March.
fn with_group(copies: Int, finishes: Int, story: fn()) {
  config = config_json(copies, finishes)
  files: [(Str, [u8])] = [
    ("books/config.json", config),
    ("books/tokens/town", "town-token"),
    ("books/tokens/city", "city-token"),
  ]
  scenarios.run(main, autostart: false, files: files, story)
}

test "a library that's down doesn't hide the other's loans" {
  with_group(1, 20, () => {
    Peers.lend(FakeLoan { library: "town", id: "t1", due: 3 })
    set_peer("city", :down)
    run = run_command("books")
    expect run.exit_code == 1 and run.stdout == "t1 is due on 2027-03-03\n"
  })
}

test "an account that lists a loan twice isn't believed" {
  with_group(1, 20, () => {
    for _ in 0..2 { Peers.lend(FakeLoan { library: "town", id: "t1", due: 3 }) }
    run = run_command("books")
    expect run.exit_code == 1 and run.stderr.contains("a loan is listed twice")
  })
}

table Mistake  | right: Str        | wrong: Str    | message: Str {
  same_name    | `"city"`          | `"Town"`      | "two have the same name"
  path         | `"city"`          | `"../city"`   | "without slashes"
  same_edition | `"second"`        | `"first"`     | "an edition is listed twice"
  backward     | "2027-02-01"      | "2028-02-01"  | "can't finish before it starts"
  misspelled   | "closed_weekdays" | "closed_days" | "closed_days"
  never_open   | `"sunday"`        | `"sunday","monday","tuesday","wednesday","thursday","friday"` | "must leave a day open"
}

test "a mistake in the config is reported" {
  with_group(1, 20, () => {
    for mistake in Mistake.all {
      write_file("books/config.json", config_json(1, 20).replace(mistake.right, mistake.wrong))
      run = run_command("books")
      expect run.exit_code == 2 and run.stderr.contains(mistake.message)
    }
  })
}
