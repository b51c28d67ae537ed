// The helpers of the tests in scenes/, which run the real main on a simulated network, disk and
// clock.
import concurrency_check { Call, Timing }
import random
import sim
import tasks
import server/scenarios {
  checkpoint, close, kill, main_host, power_loss, send_sigterm, set_disk_fault, start, start_build,
  wait, write_bytes, write_file,
}
import ./model { Ask, Edits, Limit, Position, aurora }
import ./old_data
import ./registry { Command, Refusal }
import ./requests

with scenarios

const flags: [Str] = ["--listen", "127.0.0.1:8090", "--data", "data", "--segregation", "table.txt"]

const auroras_table: Text = model.table_file(aurora.forbidden)

pub const one_pair = "3: 5.1\nEND"

// Runs a scenario once the server has started on fresh data, with this in table.txt.
pub fn with_server(table: Str = auroras_table, scenario: fn()) {
  scenarios.run(main, settings: flags, files: [("table.txt", table)], scenario)
}

// Runs a scenario on a disk that has these files, and leaves it to start the server.
pub fn with_stopped_server(files: [(Str, [u8])], scenario: fn()) {
  scenarios.run(main, autostart: false, settings: flags, files: files, scenario)
}

// The same, for a server that may panic as it starts. That would fail the test, so it exits with
// the code that a real process would have.
pub fn with_server_that_may_panic(files: [(Str, [u8])], scenario: fn()) {
  scenarios.run(main_that_may_panic, autostart: false, settings: flags, files: files, scenario)
}

fn main_that_may_panic() -> u8 {
  tasks.isolated(() => main()) catch _ { 101 }
}

// Sends a request on the named connection, which stays open. Returns the reply, which is empty if
// there wasn't one.
pub fn send(connection: Str, request: Str) -> Text {
  write_bytes(connection, "{request}\n", 10s).bytes().utf8_lossy().trim_end()
}

pub type Stop = shutdown | crash | power_failure

pub fn restart_after(stop: Stop) {
  match stop {
    :shutdown => send_sigterm()
    :crash => kill()
    :power_failure => power_loss()
  }

  start([])
}

// ## Comparing with the model

// Creates a manifest on the server, and returns its model.
pub fn create_with_model(connection: Str, take plan: model.Plan) -> model.Model {
  expect send(connection, plan.create_request()) == "CREATED 0"
  model.new(plan)
}

// Asks both the server and the model, and returns the reply that they agree on.
pub fn agreed_reply(connection: Str, edit plain: model.Model, ask: Ask) -> Text {
  reply = send(connection, ask.line(plain.plan.name))
  expect reply == plain.reply(ask)
  reply
}

pub fn expect_models_reply(connection: Str, edit plain: model.Model, ask: Ask) {
  _ = agreed_reply(connection, edit plain, ask)
}

// Reads the rules and every version, and asks for the one that doesn't exist yet.
pub fn expect_models_manifest(connection: Str, edit plain: model.Model) {
  expect_models_reply(connection, edit plain, :rules)
  for version in 0..=plain.version() + 1 {
    expect_models_reply(connection, edit plain, :get(version))
  }
}

test "a manifest's name stays taken after a restart" {
  with_server(() => {
    expect send("before", "CREATE aurora 2 3 4 90000") == "CREATED 0"
    restart_after(each(Stop.all))
    expect send("after", "CREATE aurora 1 1 1 1") == "ERR name_taken"
  })
}

test "when two planners create a manifest at once, only one succeeds" {
  with_server(() => {
    replies = simulate(only: [], () => {
      tasks.map_index(2, i => send("planner-{i}", "CREATE aurora 2 3 4 90000"))
    })

    expect replies.sorted() == ["CREATED 0", "ERR name_taken"]
  })
}

test "planners who race to create a manifest are all shown the winner's limits" {
  with_server(() => {
    replies = simulate(only: [], () => {
      tasks.map_index(3, i => {
        created = send("planner-{i}", "CREATE aurora 2 3 4 9 1-1={i}")
        (created, send("planner-{i}", "RULES aurora"))
      })
    })

    winner = replies.find_where(reply => reply.0 == "CREATED 0") else panic("nobody won")
    for (_, shown) in replies { expect shown.lines()[1] == "1-1={winner}" }
  })
}

type Offset = Int where -3 <= it <= 1  // from the current version

type Step =
  | amend(Edits)
  | amend_other_version(Offset, Edits)
  | get(Offset)
  | rules
  | limit(Position, Limit, was: Limit?)
  | restart(Stop)

test "the server gives the same replies as a plain model" (steps: List<Step>) {
  with_server(() => {
    var plain = create_with_model("0", aurora), restarts = 0
    for number, step in steps {
      ask: Ask = match step {
        :amend(changes) => :amend(number % 2, number, plain.version(), changes)
        :amend_other_version(offset, changes) =>
          :amend(number % 2, number, max(plain.version() + offset, 0), changes)
        :get(offset) => :get(max(plain.version() + offset, 0))
        :rules => :rules
        :limit(position, kilos, was) => :limit(position, kilos, was)
        :restart(stop) => {
          restart_after(stop)
          restarts += 1
          :get(none)
        }
      }

      expect_models_reply("{restarts}", edit plain, ask)
    }
  })
}

// Short runs leave the vessel nearly empty, so this one goes on until every refusal is common.
test "the server still matches the model after many amendments" {
  with_server(() => {
    var plain = create_with_model("clerk", aurora), rng = random.new(each(0..5)), replies = ""
    for number in 0..300 {
      ask = model.random_amendment(edit rng, 0, number, plain.version())
      replies.add(agreed_reply("clerk", edit plain, ask))
    }

    for word in ["ACCEPTED", "occupied", "overweight", "segregation"] {
      expect replies.contains(word)
    }

    restart_after(:shutdown)
    for version in 0..=plain.version() {
      for ask in [Ask.get(version), Ask.amend(1, 0, version, [(0, :move(18))])] {
        expect_models_reply("reader", edit plain, ask)
      }
    }
  })
}

test "the server matches the model on restows, and on every version and base after them" {
  with_server(() => {
    var plain = create_with_model("clerk", aurora), rng = random.new(each(0..5)), replies = ""
    for number in 0..400 {
      ask = plain.random_restow(edit rng, number)
      replies.add(agreed_reply("clerk", edit plain, ask))
    }

    for word in ["ACCEPTED", "no_such_slot", "occupied", "overweight", "segregation"] {
      expect replies.contains(word)
    }

    restart_after(:crash)
    for version in 0..plain.version() {
      expect_models_reply("reader", edit plain, :get(version))
      expect_models_reply("reader", edit plain, :amend(1, 0, version, [(0, :remove)]))
    }
  })
}

test "two manifests match the model as their limits change between restows and restarts" {
  with_server(() => {
    var rng = random.new(each(0..5)), replies = ""
    var fleet = ["aurora", "borealis"].map(name => {
      create_with_model("planner", model.Plan { ..aurora, name })
    })

    for run, stop in [Stop.shutdown, Stop.crash, Stop.shutdown, Stop.power_failure] {
      for number in 0..100 {
        edit plain = fleet[rng.below(2)]
        ask = if rng.below(3) == 0 {
          plain.plan.random_limit(edit rng)
        } else {
          plain.random_restow(edit rng, number)
        }

        replies.add(agreed_reply("clerk{run}", edit plain, ask))
      }

      restart_after(stop)
      for edit plain in fleet { expect_models_manifest("reader{run}", edit plain) }
    }

    for word in ["ACCEPTED", "LIMITED", "ERR limit_changed", "ERR overweight"] {
      expect replies.contains(word)
    }
  })
}

// Each run of the server has a new table, creates two more manifests, and amends all of them.
test "several manifests each keep their own versions, limits and table over restarts" (
  seed: Int,
  stops: [Stop; 3],
) {
  with_server(() => {
    var rng = random.new(seed), fleet = List<model.Model>(), forbidden = aurora.forbidden
    for run, stop in stops {
      for name in ["north{run}", "south{run}"] {
        plan = model.random_plan(edit rng, name, forbidden)
        fleet.push(create_with_model("clerk{run}", plan))
      }

      for number in 0..20 * fleet.size {
        edit plain = fleet[rng.below(fleet.size)]
        ask = model.random_amendment(edit rng, run, number, plain.version())
        expect_models_reply("clerk{run}", edit plain, ask)
      }

      forbidden = model.random_pairs(edit rng)
      write_file("table.txt", model.table_file(forbidden))
      restart_after(stop)
      for edit plain in fleet { expect_models_manifest("reader{run}", edit plain) }
    }
  })
}

// Records a request and its reply, which is none if the client can't tell what became of it.
fn record(connection: Str, ask: Ask) -> Call<Ask, Text> {
  concurrency_check.call_or_unknown(ask, Timing { gaps: [0s, 0s, 1ms, 150ms] }, request => {
    reply = send(connection, request.line())
    if reply is "" | "ERR unconfirmed" { none } else { reply }
  })
}

// The version that a GET reported.
fn version_read(call: Call<Ask, Text>) -> Int? {
  ["MANIFEST", version, ..] = (try call.result).words().list() else return none
  version.to_int()
}

// Three clerks at once each read the manifest and then amend it, `rounds` times.
fn race_clerks(rounds: Int) -> List<List<Call<Ask, Text>>> {
  tasks.map_index(3, clerk => {
    var rng = random.new(Sim.below(1000)), calls = List<Call<Ask, Text>>()
    for number in 0..rounds {
      connection = "clerk-{clerk}-{number}"
      reading = record(connection, :get(none))
      calls.push(reading)
      base = version_read(reading) else continue
      calls.push(record(connection, model.random_amendment(edit rng, clerk, number, base)))
    }

    calls
  })
}

// Creates the manifest with some cargo for the clerks to fight over, and returns its model.
fn load_some_cargo() -> model.Model {
  var plain = create_with_model("planner", aurora)
  for ask in model.first_cargo { expect_models_reply("planner", edit plain, ask) }

  plain
}

fn read_every_version() -> List<Call<Ask, Text>> {
  latest = record("auditor", :get(none))
  current = version_read(latest) else panic("the manifest can't be read")
  var calls: List<Call<Ask, Text>> = [latest]
  for version in 0..current { calls.push(record("auditor", :get(version))) }

  calls
}

test "racing clerks get the replies that some one-at-a-time order would give" {
  with_server(() => {
    first = load_some_cargo()
    raced = simulate(only: [], () => race_clerks(4))
    calls = concurrency_check.merge(raced + [read_every_version()])
    expect calls.all(call => call.result is not none)
    expect concurrency_check.find_violation(first, calls, (plain, call) => {
      call.result == plain.reply(call.request)
    }) is none
  })
}

// This runs many times, with a crash, a power loss, a full disk or a failed sync at each step.
test "whatever fails during a race, nothing that a clerk was told is undone" {
  with_server(() => {
    first = load_some_cargo()
    raced = simulate(() => race_clerks(2))
    before_power_loss = read_every_version()
    restart_after(:power_failure)
    close("auditor")
    calls = concurrency_check.merge(raced + [before_power_loss, read_every_version()])
    expect concurrency_check.find_violation(first, calls, (plain, call) => {
      call.result == "ERR unavailable" or call.result == plain.reply(call.request)
    }) is none
  })
}

// Two officers change the limit of the stack that a clerk is loading, and read it back. With
// `was`, both name that as the limit that they replace.
fn race_officers(was: Limit?) -> List<List<Call<Ask, Text>>> {
  parts: [List<Ask>] = [
    [:amend(0, 1, 3, [(0, :weigh(6))]), :amend(0, 2, 4, [(0, :weigh(8))])],
    [:limit(0, 5, was), :rules],
    [:limit(0, 8, was), :rules],
  ]
  tasks.map_index(3, i => List.filled_by(2, at => record("racer-{i}-{at}", parts[i][at])))
}

test "limits and amendments that race get the replies that some one-at-a-time order would give" {
  with_server(() => {
    first = load_some_cargo()
    was: Limit? = each(none, 6)
    raced = simulate(only: [], () => race_officers(was))
    calls = concurrency_check.merge(raced + [read_every_version(), [record("auditor", :rules)]])
    expect calls.all(call => call.result is not none)
    expect concurrency_check.find_violation(first, calls, (plain, call) => {
      call.result == plain.reply(call.request)
    }) is none
  })
}

test "whatever fails while limits change, nothing that an officer or a clerk was told is undone" {
  with_server(() => {
    first = load_some_cargo()
    was: Limit? = each(none, 6)
    raced = simulate(() => race_officers(was))
    restart_after(:power_failure)
    calls = concurrency_check.merge(raced + [read_every_version(), [record("auditor", :rules)]])
    expect concurrency_check.find_violation(first, calls, (plain, call) => {
      call.result == "ERR unavailable" or call.result == plain.reply(call.request)
    }) is none
  })
}

test "of several officers who replace the same limit at once, exactly one succeeds" {
  with_server(() => {
    expect send("planner", "CREATE aurora 1 1 3 90000") == "CREATED 0"
    replies = simulate(only: [], () => {
      tasks.map_index(3, i => send("{i}", "LIMIT aurora 1-1 {i} 90000"))
    })

    winner = replies.find_where(reply => reply.starts_with("LIMITED")) else panic("nobody won")
    expect replies.count(reply => reply == "ERR limit_changed 1-1 {winner}") == 2
    expect send("planner", "RULES aurora").lines()[1] == "1-1={winner}"
  })
}

test "of several clerks who amend the same version at once, exactly one succeeds" {
  with_server(() => {
    expect send("planner", "CREATE aurora 1 1 3 90000") == "CREATED 0"
    replies = simulate(only: [], () => {
      tasks.map_index(3, i => send("{i}", "AMEND aurora clerk{i} 1 0 ADD C{i} 1-1-{i + 1} 5 none"))
    })

    winner = replies.find("ACCEPTED 1 1") else panic("nobody won")
    expect replies.count(reply => reply == "STALE 1 1 1-1-{winner + 1}") == 2
  })
}

test "whatever fails as the server shuts down and starts again, an amendment is applied once" {
  with_server(() => {
    expect send("planner", "CREATE aurora 1 1 1 90000") == "CREATED 0"
    amendment = "AMEND aurora ann 1 0 ADD A 1-1-1 5 none"
    reply = simulate(() => {
      first_reply = send("first try", amendment)
      restart_after(:shutdown)
      first_reply
    })

    retry = send("second try", amendment)
    expect retry == "STALE 1 1 1-1-1" or (retry == "ACCEPTED 1 1" and reply != "ACCEPTED 1 1")
    expect send("reader", "GET aurora") == "MANIFEST 1 1 ann 1\n1-1-1 A 5 none"
  })
}

test "whatever fails during a restow, a reader sees all of it or none" {
  with_server(() => {
    expect send("clerks", "CREATE aurora 2 1 2 9") == "CREATED 0"
    expect send(
      "clerks",
      "AMEND aurora ann 1 0 ADD A 1-1-1 5 none + ADD B 2-1-1 6 none + ADD C 1-1-2 1 3",
    ) == "ACCEPTED 1 1"
    before = "MANIFEST 1 3 ann 1\n1-1-1 A 5 none\n1-1-2 C 1 3\n2-1-1 B 6 none"
    after = "MANIFEST 2 2 ann 2\n1-1-1 B 6 none\n2-1-1 A 5 none"
    requests = ["AMEND aurora ann 2 1 MOVE A 2-1-1 + REMOVE C + MOVE B 1-1-1", "GET aurora"]
    replies = simulate(() => tasks.map_index(2, i => send("{i}", requests[i])))
    expect [before, after, "", "ERR unavailable", "ERR unconfirmed"].has(replies[1])

    restart_after(:power_failure)
    listing = send("auditor", "GET aurora")
    was_told = replies[0] == "ACCEPTED 2 2" or replies[1] == after
    expect listing == after or (listing == before and not was_told)
  })
}

test "an amendment that can't be saved isn't shown to anyone" {
  with_server(() => {
    expect send("ann", "CREATE aurora 1 1 1 90000") == "CREATED 0"
    set_disk_fault(:full)
    expect send("ann", "AMEND aurora ann 1 0 ADD A 1-1-1 5 none") == "ERR unavailable"
    expect send("bob", "GET aurora") == "MANIFEST 0 0"

    set_disk_fault(:ok)
    wait(5s)
    expect send("ann", "AMEND aurora ann 1 0 ADD A 1-1-1 5 none") == "ACCEPTED 1 1"
  })
}

test "a limit that can't be saved doesn't apply, and the connection stays open" {
  with_server(() => {
    expect send("clerks", "CREATE aurora 1 1 1 9") == "CREATED 0"
    set_disk_fault(:full)
    expect send("clerks", "LIMIT aurora 1-1 10") == "ERR unavailable"

    set_disk_fault(:ok)
    wait(5s)
    expect send("clerks", "AMEND aurora ann 1 0 ADD A 1-1-1 10 none")
      == "REFUSED 1 overweight 1-1 10 9"
    expect send("clerks", "LIMIT aurora 1-1 10") == "LIMITED 1-1 10"
  })
}

test "an amendment whose sync fails isn't reported as done, or as not done" {
  with_server(() => {
    expect send("ann", "CREATE aurora 1 1 1 90000") == "CREATED 0"
    set_disk_fault(:error)
    expect send("ann", "AMEND aurora ann 1 0 ADD A 1-1-1 5 none") == "ERR unconfirmed"
  })
}

// The state of a build that accepts every command.
type Unchecked { commands: List<Command> = [] }

Unchecked is state_machine.InRows {
  Row = Command

  fn each_row(self, save: fn(take Command)) {
    for command in @commands { save(command) }
  }

  fn restore(edit self, row: Command) { @commands.push(row) }
}

fn new_unchecked() -> Unchecked { Unchecked {} }

shared port UncheckedEngine = state_machine.Machine<Unchecked, Command, Int, Int, Refusal, Int>

type SavedIn = snapshot | log

// Leaves a data folder in which every one of these requests was accepted.
fn save_unchecked(lines: [Text], saved_in: SavedIn) {
  table = segregation.parse(one_pair)
  commands: List<Command> = lines.map(line => match requests.parse(line) {
    :create(name, vessel) => :create(name, vessel, table)
    :amend(name, amendment) => :amend(name, amendment)
    :limit(name, stack, kilos, was) => Command.for_limit(name, stack, kilos, was)
    :get(_, _) | :rules(_) => panic("not a command")
  })

  last_snapshot_timeout = if saved_in is :snapshot { 20s } else { 0s }
  main_host().run_function(() => {
    with UncheckedEngine = state_machine.new() {
      state_machine.run(
        UncheckedEngine,
        "data",
        new_unchecked,
        state_machine.Config<Command> { last_snapshot_timeout },
        execute: (state, command) => {
          state.restore(command)
          0
        },
        look_up: (_, _) => 0,
        serve: () => for command in commands {
          _ = state_machine.execute(UncheckedEngine, command) catch _ { panic("it wasn't saved") }
        },
      )
    }
  })
}

// Saves a manifest whose second amendment makes this change, and starts the real server on it.
fn start_after_saving(change: Str, saved_in: SavedIn, scenario: fn(List<Int>)) {
  start_after_requests(["AMEND aurora ann 2 1 {change}"], saved_in, scenario)
}

// The same, with these requests after the first amendment.
fn start_after_requests(later: List<Text>, saved_in: SavedIn, scenario: fn(List<Int>)) {
  with_server_that_may_panic([("table.txt", "7: 8\nEND")], () => {
    first: List<Text> = ["CREATE aurora 1 1 2 10", "AMEND aurora ann 1 0 ADD A 1-1-1 5 3"]
    save_unchecked(first + later, saved_in)
    since = checkpoint()
    start_build(1, each([], ["DATA_NEW_RULES=1"]))
    wait(1s)
    scenario(since.exit_codes())
  })
}

test "the server loads another build's amendments if they keep the rules" {
  start_after_saving("ADD B 1-1-2 5 3", each(SavedIn.all), exit_codes => {
    expect exit_codes == []
    expect send("bob", "GET aurora") == "MANIFEST 2 2 ann 2\n1-1-1 A 5 3\n1-1-2 B 5 3"
  })
}

test "the server won't start if a saved amendment breaks the rules" {
  (saved_in, exit_code) = each((SavedIn.snapshot, 101), (SavedIn.log, 4))
  if saved_in is :snapshot { sim.allow_panics(1) }
  changes = each("ADD B 1-1-2 6 3", "ADD B 1-1-2 5 5.1", "ADD B 1-1-2 5 3 + WEIGHT A 6", "REMOVE B")
  start_after_saving(changes, saved_in, exit_codes => {
    expect exit_codes == [exit_code]
    expect send("bob", "GET aurora") == ""
  })
}

test "the server won't start if a saved stack was ever heavier than its limit at the time" {
  (saved_in, exit_code) = each((SavedIn.snapshot, 101), (SavedIn.log, 4))
  if saved_in is :snapshot { sim.allow_panics(1) }
  later: List<Text> = each(
    ["LIMIT aurora 1-1 4", "LIMIT aurora 1-1 10"],
    ["LIMIT aurora 1-1 5", "AMEND aurora ann 2 1 WEIGHT A 6", "LIMIT aurora 1-1 10"],
    ["LIMIT aurora 1-1 4 10", "LIMIT aurora 1-1 10 4"],
  )
  start_after_requests(later, saved_in, exit_codes => {
    expect exit_codes == [exit_code]
    expect send("bob", "GET aurora") == ""
  })
}

fn start_on_old_data(saved: [List<u8>], settings: List<Text>, scenario: fn()) {
  files: [(Str, [u8])] = [
    ("table.txt", "7: 8\nEND"),
    ("data/state_machine.0", saved[0]),
    ("data/state_machine.1", saved[1]),
  ]
  with_stopped_server(files, () => {
    start(settings)
    scenario()
  })
}

test "manifests that were saved with one change to an amendment open, read the same and go on" {
  (saved, settings): (List<List<u8>>, List<Text>) =
    each((old_data.after_shutdown(), []), (old_data.after_crash(), ["DATA_NEW_RULES=1"]))
  start_on_old_data(saved, settings, () => {
    expect_old_versions("before")
    expect send("before", "AMEND aurora ann 3 2 WEIGHT A 1") == "STALE 3 5 1-1-1 1-1-2 4-1-1"
    expect send("before", "AMEND aurora ann 3 5 MOVE A 1-1-2 + MOVE B 4-1-1") == "ACCEPTED 3 6"

    restart_after(each(Stop.all))
    expect_old_versions("after")
    expect send("after", "GET aurora") == "MANIFEST 6 2 ann 3\n1-1-2 A 30000 3\n4-1-1 B 41000 5.1"
  })
}

fn expect_old_versions(reader: Str) {
  expect send(reader, "RULES aurora") == "RULES 4 2 2 60000 1 1\n1-2=5\n3 5.1"
  for version, listing in [
    "0",
    "1 ann 1\n1-1-1 A 30000 3",
    "2 ann 2\n1-1-1 A 30000 3\n1-1-2 B 9000 none",
    "2 bob 7\n1-1-2 B 9000 none\n4-1-1 A 30000 3",
    "2 bob 8\n1-1-2 B 41000 none\n4-1-1 A 30000 3",
    "2 cat 1\n1-1-2 B 41000 5.1\n4-1-1 A 30000 3",
  ] {
    expect send(reader, "GET aurora {version}") == "MANIFEST {version} {listing}"
  }
}

test "manifests that were saved before limits could change open, read the same and go on" {
  (saved, settings): (List<List<u8>>, List<Text>) = each(
    (old_data.restowed_after_shutdown(), []),
    (old_data.restowed_after_crash(), ["DATA_NEW_RULES=1"]),
  )
  start_on_old_data(saved, settings, () => {
    expect_restowed_versions("before")
    expect send("before", "RULES aurora") == "RULES 4 2 2 60000 1 1\n1-2=5\n3 5.1"
    expect send("before", "LIMIT aurora 1-1 28000") == "LIMITED 1-1 28000"

    restart_after(each(Stop.all))
    expect_restowed_versions("after")
    expect send("after", "RULES aurora") == "RULES 4 2 2 60000 2 1\n1-1=28000\n1-2=5\n3 5.1"
  })
}

fn expect_restowed_versions(reader: Str) {
  expect send(reader, "GET aurora 1") == "MANIFEST 1 2 ann 1\n1-1-1 A 30000 3\n1-1-2 B 28000 none"
  expect send(reader, "GET aurora") == "MANIFEST 2 1 bob 7\n1-1-1 B 28000 none"
}
