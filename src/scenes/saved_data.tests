// Starting on data that was saved before, by this build or another.
import sim
import server/scenarios {
  checkpoint, main_host, read_file_bytes, send_sigterm, start, start_build, wait, write_file,
}
import server/state_machine
import ../commands { Command }
import ../main {
  Stop, one_pair, restart_after, send, two_pairs, with_server, with_server_that_may_panic,
  with_stopped_server,
}
import ../old_data
import ../registry { Refusal }
import ../requests
import ../segregation

with scenarios

const data_files: [Str] = ["data/state_machine.0", "data/state_machine.1"]

test "a manifest's name stays taken after a restart" {
  with_server(() => {
    expect send("before", "CREATE aurora 2 3 4 90000") == "CREATED 0"
    restart_after(each(Stop.all))
    expect send("after", "CREATE aurora 1 1 1 1") == "ERR name_taken"
  })
}

// README.md warns of this.
test "a restored backup uses version numbers again" {
  with_server(two_pairs, () => {
    expect send("before", "CREATE v 4 2 3 60000") == "CREATED 0"
    expect send("before", "AMEND v ann 1 0 ADD A 1-1-1 9 9") == "ACCEPTED 1 1"
    send_sigterm()
    backup = data_files.map(path => read_file_bytes(path) else panic("it wasn't saved"))
    start([])
    expect send("between", "AMEND v ann 2 1 WEIGHT A 5") == "ACCEPTED 2 2"

    send_sigterm()
    for at, path in data_files { write_file(path, backup[at]) }
    start([])
    expect send("after", "AMEND v ann 3 2 REMOVE A") == "STALE 3 1"
    expect send("after", "AMEND v bob 1 1 CLASS A 3") == "ACCEPTED 1 2"
    expect send("after", "GET v 2") == "MANIFEST 2 1 bob 1\n1-1-1 A 9 3"
  })
}

// ## Data from a build with other rules

// The state of a build that accepts every command.
type Unchecked { commands: List<Command> = [] }

Unchecked is state_machine.InRows {
  Row = Command

  fn each_row(self, save: fn(take Command)) {
    for command in @commands { save(command) }
  }

  fn restore(edit self, row: Command) { @commands.push(row) }
}

fn new_unchecked() -> Unchecked { Unchecked {} }

shared port UncheckedEngine = state_machine.Machine<Unchecked, Command, Int, Int, Refusal, Int>

type SavedIn = snapshot | log

// Leaves a data folder in which every one of these requests was accepted.
fn save_unchecked(lines: [Text], saved_in: SavedIn) {
  table = segregation.parse(one_pair)
  commands: List<Command> = lines.map(line => match requests.parse(line) {
    :create(name, vessel) => :create(name, vessel, table)
    :amend(name, amendment) => :amend(name, amendment)
    :limit(name, stack, kilos, was) => :limit(name, stack, kilos, was)
    :get(_, _) | :rules(_) => panic("not a command")
  })

  last_snapshot_timeout = if saved_in is :snapshot { 20s } else { 0s }
  main_host().run_function(() => {
    with UncheckedEngine = state_machine.new() {
      state_machine.run(
        UncheckedEngine,
        "data",
        new_unchecked,
        state_machine.Config<Command> { last_snapshot_timeout },
        execute: (state, command) => {
          state.restore(command)
          0
        },
        look_up: (_, _) => 0,
        serve: () => for command in commands {
          _ = state_machine.execute(UncheckedEngine, command) catch _ { panic("it wasn't saved") }
        },
      )
    }
  })
}

// Saves a manifest whose second amendment makes this change, and starts the real server on it.
fn start_after_saving(change: Str, saved_in: SavedIn, scenario: fn(List<Int>)) {
  start_after_requests(["AMEND aurora ann 2 1 {change}"], saved_in, scenario)
}

// The same, with these requests after the first amendment.
fn start_after_requests(later: List<Text>, saved_in: SavedIn, scenario: fn(List<Int>)) {
  with_server_that_may_panic([("table.txt", "7: 8\nEND")], () => {
    first: List<Text> = ["CREATE aurora 1 1 2 10", "AMEND aurora ann 1 0 ADD A 1-1-1 5 3"]
    save_unchecked(first + later, saved_in)
    since = checkpoint()
    start_build(1, each([], ["DATA_NEW_RULES=1"]))
    wait(1s)
    scenario(since.exit_codes())
  })
}

test "the server loads another build's amendments if they keep the rules" {
  start_after_saving("ADD B 1-1-2 5 3", each(SavedIn.all), exit_codes => {
    expect exit_codes == []
    expect send("bob", "GET aurora") == "MANIFEST 2 2 ann 2\n1-1-1 A 5 3\n1-1-2 B 5 3"
  })
}

test "the server won't start if a saved amendment breaks the rules" {
  (saved_in, exit_code) = each((SavedIn.snapshot, 101), (SavedIn.log, 4))
  if saved_in is :snapshot { sim.allow_panics(1) }
  changes = each("ADD B 1-1-2 6 3", "ADD B 1-1-2 5 5.1", "ADD B 1-1-2 5 3 + WEIGHT A 6", "REMOVE B")
  start_after_saving(changes, saved_in, exit_codes => {
    expect exit_codes == [exit_code]
    expect send("bob", "GET aurora") == ""
  })
}

test "the server won't start if a saved stack was ever heavier than its limit at the time" {
  (saved_in, exit_code) = each((SavedIn.snapshot, 101), (SavedIn.log, 4))
  if saved_in is :snapshot { sim.allow_panics(1) }
  later: List<Text> = each(
    ["LIMIT aurora 1-1 4", "LIMIT aurora 1-1 10"],
    ["LIMIT aurora 1-1 5", "AMEND aurora ann 2 1 WEIGHT A 6", "LIMIT aurora 1-1 10"],
    ["LIMIT aurora 1-1 4 10", "LIMIT aurora 1-1 10 4"],
  )
  start_after_requests(later, saved_in, exit_codes => {
    expect exit_codes == [exit_code]
    expect send("bob", "GET aurora") == ""
  })
}

// ## Data from an earlier build

fn start_on_old_data(saved: [List<u8>], settings: List<Text>, scenario: fn()) {
  files: [(Str, [u8])] = [
    ("table.txt", "7: 8\nEND"),
    (data_files[0], saved[0]),
    (data_files[1], saved[1]),
  ]
  with_stopped_server(files, () => {
    start(settings)
    scenario()
  })
}

test "manifests that were saved with one change to an amendment open, read the same and go on" {
  (saved, settings): (List<List<u8>>, List<Text>) =
    each((old_data.after_shutdown(), []), (old_data.after_crash(), ["DATA_NEW_RULES=1"]))
  start_on_old_data(saved, settings, () => {
    expect_old_versions("before")
    expect send("before", "AMEND aurora ann 3 2 WEIGHT A 1") == "STALE 3 5 1-1-1 1-1-2 4-1-1"
    expect send("before", "AMEND aurora ann 3 5 MOVE A 1-1-2 + MOVE B 4-1-1") == "ACCEPTED 3 6"

    restart_after(each(Stop.all))
    expect_old_versions("after")
    expect send("after", "GET aurora") == "MANIFEST 6 2 ann 3\n1-1-2 A 30000 3\n4-1-1 B 41000 5.1"
  })
}

fn expect_old_versions(reader: Str) {
  expect send(reader, "RULES aurora") == "RULES 4 2 2 60000 1 1\n1-2=5\n3 5.1"
  for version, listing in [
    "0",
    "1 ann 1\n1-1-1 A 30000 3",
    "2 ann 2\n1-1-1 A 30000 3\n1-1-2 B 9000 none",
    "2 bob 7\n1-1-2 B 9000 none\n4-1-1 A 30000 3",
    "2 bob 8\n1-1-2 B 41000 none\n4-1-1 A 30000 3",
    "2 cat 1\n1-1-2 B 41000 5.1\n4-1-1 A 30000 3",
  ] {
    expect send(reader, "GET aurora {version}") == "MANIFEST {version} {listing}"
  }
}

test "manifests that were saved before limits could change open, read the same and go on" {
  (saved, settings): (List<List<u8>>, List<Text>) = each(
    (old_data.restowed_after_shutdown(), []),
    (old_data.restowed_after_crash(), ["DATA_NEW_RULES=1"]),
  )
  start_on_old_data(saved, settings, () => {
    expect_restowed_versions("before")
    expect send("before", "RULES aurora") == "RULES 4 2 2 60000 1 1\n1-2=5\n3 5.1"
    expect send("before", "LIMIT aurora 1-1 28000") == "LIMITED 1-1 28000"

    restart_after(each(Stop.all))
    expect_restowed_versions("after")
    expect send("after", "RULES aurora") == "RULES 4 2 2 60000 2 1\n1-1=28000\n1-2=5\n3 5.1"
  })
}

fn expect_restowed_versions(reader: Str) {
  expect send(reader, "GET aurora 1") == "MANIFEST 1 2 ann 1\n1-1-1 A 30000 3\n1-1-2 B 28000 none"
  expect send(reader, "GET aurora") == "MANIFEST 2 1 bob 7\n1-1-1 B 28000 none"
}

test "limits that were saved with and without a was open, read the same and go on" {
  (saved, settings): (List<List<u8>>, List<Text>) = each(
    (old_data.limited_after_shutdown(), []),
    (old_data.limited_after_crash(), ["DATA_NEW_RULES=1"]),
  )
  start_on_old_data(saved, settings, () => {
    expect send("before", "RULES aurora") == "RULES 4 2 2 60000 2 1\n1-1=65000\n1-2=9\n3 5.1"
    expect send("before", "LIMIT aurora 1-2 60000 9") == "LIMITED 1-2 60000"

    restart_after(each(Stop.all))
    expect send("after", "GET aurora") == "MANIFEST 1 1 ann 1\n1-1-1 A 65000 3"
    expect send("after", "RULES aurora") == "RULES 4 2 2 60000 1 1\n1-1=65000\n3 5.1"
  })
}
