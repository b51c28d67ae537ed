// Clients who act at once, and disks and processes that fail while they do.
import concurrency_check { Call, Timing }
import random
import sim
import tasks
import server/scenarios { close, set_disk_fault, wait }
import ../main { create_with_model, expect_models_reply, restart_after, send, with_server }
import ../model { Ask, Limit, aurora }

with scenarios

// ## One winner

test "when two planners create a manifest at once, only one succeeds" {
  with_server(() => {
    replies = simulate(only: [], () => {
      tasks.map_index(2, i => send("planner-{i}", "CREATE aurora 2 3 4 90000"))
    })

    expect replies.sorted() == ["CREATED 0", "ERR name_taken"]
  })
}

test "planners who race to create a manifest are all shown the winner's limits" {
  with_server(() => {
    replies = simulate(only: [], () => {
      tasks.map_index(3, i => {
        created = send("planner-{i}", "CREATE aurora 2 3 4 9 1-1={i}")
        (created, send("planner-{i}", "RULES aurora"))
      })
    })

    winner = replies.find_where(reply => reply.0 == "CREATED 0") else panic("nobody won")
    for (_, shown) in replies { expect shown.lines()[1] == "1-1={winner}" }
  })
}

test "of several clerks who amend the same version at once, exactly one succeeds" {
  with_server(() => {
    expect send("planner", "CREATE aurora 1 1 3 90000") == "CREATED 0"
    replies = simulate(only: [], () => {
      tasks.map_index(3, i => send("{i}", "AMEND aurora clerk{i} 1 0 ADD C{i} 1-1-{i + 1} 5 none"))
    })

    winner = replies.find("ACCEPTED 1 1") else panic("nobody won")
    expect replies.count(reply => reply == "STALE 1 1 1-1-{winner + 1}") == 2
  })
}

test "of several officers who replace the same limit at once, exactly one succeeds" {
  with_server(() => {
    expect send("planner", "CREATE aurora 1 1 3 90000") == "CREATED 0"
    replies = simulate(only: [], () => {
      tasks.map_index(3, i => send("{i}", "LIMIT aurora 1-1 {i} 90000"))
    })

    winner = replies.find_where(reply => reply.starts_with("LIMITED")) else panic("nobody won")
    expect replies.count(reply => reply == "ERR limit_changed 1-1 {winner}") == 2
    expect send("planner", "RULES aurora").lines()[1] == "1-1={winner}"
  })
}

// ## Some one-at-a-time order

// Records a request and its reply, which is none if the client can't tell what became of it.
fn record(connection: Str, ask: Ask) -> Call<Ask, Text> {
  concurrency_check.call_or_unknown(ask, Timing { gaps: [0s, 0s, 1ms, 150ms] }, request => {
    reply = send(connection, request.line())
    if reply is "" | "ERR unconfirmed" { none } else { reply }
  })
}

// The version that a GET reported.
fn version_read(call: Call<Ask, Text>) -> Int? {
  ["MANIFEST", version, ..] = (try call.result).words().list() else return none
  version.to_int()
}

// Three clerks at once each read the manifest and then amend it, `rounds` times.
fn race_clerks(rounds: Int) -> List<List<Call<Ask, Text>>> {
  tasks.map_index(3, clerk => {
    var rng = random.new(Sim.below(1000)), calls = List<Call<Ask, Text>>()
    for number in 0..rounds {
      connection = "clerk-{clerk}-{number}"
      reading = record(connection, :get(none))
      calls.push(reading)
      base = version_read(reading) else continue
      calls.push(record(connection, model.random_amendment(edit rng, clerk, number, base)))
    }

    calls
  })
}

// Creates the manifest with some cargo for the clerks to fight over, and returns its model.
fn load_some_cargo() -> model.Model {
  var plain = create_with_model("planner", aurora)
  for ask in model.first_cargo { expect_models_reply("planner", edit plain, ask) }

  plain
}

fn read_every_version() -> List<Call<Ask, Text>> {
  latest = record("auditor", :get(none))
  current = version_read(latest) else panic("the manifest can't be read")
  var calls: List<Call<Ask, Text>> = [latest]
  for version in 0..current { calls.push(record("auditor", :get(version))) }

  calls
}

test "racing clerks get the replies that some one-at-a-time order would give" {
  with_server(() => {
    first = load_some_cargo()
    raced = simulate(only: [], () => race_clerks(4))
    calls = concurrency_check.merge(raced + [read_every_version()])
    expect calls.all(call => call.result is not none)
    expect concurrency_check.find_violation(first, calls, (plain, call) => {
      call.result == plain.reply(call.request)
    }) is none
  })
}

// This runs many times, with a crash, a power loss, a full disk or a failed sync at each step.
test "whatever fails during a race, nothing that a clerk was told is undone" {
  with_server(() => {
    first = load_some_cargo()
    raced = simulate(() => race_clerks(2))
    before_power_loss = read_every_version()
    restart_after(:power_failure)
    close("auditor")
    calls = concurrency_check.merge(raced + [before_power_loss, read_every_version()])
    expect concurrency_check.find_violation(first, calls, (plain, call) => {
      call.result == "ERR unavailable" or call.result == plain.reply(call.request)
    }) is none
  })
}

// Two officers change the limit of the stack that a clerk is loading, and read it back. With
// `was`, both name that as the limit that they replace.
fn race_officers(was: Limit?) -> List<List<Call<Ask, Text>>> {
  parts: [List<Ask>] = [
    [:amend(0, 1, 3, [(0, :weigh(6))]), :amend(0, 2, 4, [(0, :weigh(8))])],
    [:limit(0, 5, was), :rules],
    [:limit(0, 8, was), :rules],
  ]
  tasks.map_index(3, i => List.filled_by(2, at => record("racer-{i}-{at}", parts[i][at])))
}

test "limits and amendments that race get the replies that some one-at-a-time order would give" {
  with_server(() => {
    first = load_some_cargo()
    was: Limit? = each(none, 6)
    raced = simulate(only: [], () => race_officers(was))
    calls = concurrency_check.merge(raced + [read_every_version(), [record("auditor", :rules)]])
    expect calls.all(call => call.result is not none)
    expect concurrency_check.find_violation(first, calls, (plain, call) => {
      call.result == plain.reply(call.request)
    }) is none
  })
}

test "whatever fails while limits change, nothing that an officer or a clerk was told is undone" {
  with_server(() => {
    first = load_some_cargo()
    was: Limit? = each(none, 6)
    raced = simulate(() => race_officers(was))
    restart_after(:power_failure)
    calls = concurrency_check.merge(raced + [read_every_version(), [record("auditor", :rules)]])
    expect concurrency_check.find_violation(first, calls, (plain, call) => {
      call.result == "ERR unavailable" or call.result == plain.reply(call.request)
    }) is none
  })
}

// ## Failures during one change

test "whatever fails as the server shuts down and starts again, an amendment is applied once" {
  with_server(() => {
    expect send("planner", "CREATE aurora 1 1 1 90000") == "CREATED 0"
    amendment = "AMEND aurora ann 1 0 ADD A 1-1-1 5 none"
    reply = simulate(() => {
      first_reply = send("first try", amendment)
      restart_after(:shutdown)
      first_reply
    })

    retry = send("second try", amendment)
    expect retry == "STALE 1 1 1-1-1" or (retry == "ACCEPTED 1 1" and reply != "ACCEPTED 1 1")
    expect send("reader", "GET aurora") == "MANIFEST 1 1 ann 1\n1-1-1 A 5 none"
  })
}

test "whatever fails during a restow, a reader sees all of it or none" {
  with_server(() => {
    expect send("clerks", "CREATE aurora 2 1 2 9") == "CREATED 0"
    expect send(
      "clerks",
      "AMEND aurora ann 1 0 ADD A 1-1-1 5 none + ADD B 2-1-1 6 none + ADD C 1-1-2 1 3",
    ) == "ACCEPTED 1 1"
    before = "MANIFEST 1 3 ann 1\n1-1-1 A 5 none\n1-1-2 C 1 3\n2-1-1 B 6 none"
    after = "MANIFEST 2 2 ann 2\n1-1-1 B 6 none\n2-1-1 A 5 none"
    requests = ["AMEND aurora ann 2 1 MOVE A 2-1-1 + REMOVE C + MOVE B 1-1-1", "GET aurora"]
    replies = simulate(() => tasks.map_index(2, i => send("{i}", requests[i])))
    expect [before, after, "", "ERR unavailable", "ERR unconfirmed"].has(replies[1])

    restart_after(:power_failure)
    listing = send("auditor", "GET aurora")
    was_told = replies[0] == "ACCEPTED 2 2" or replies[1] == after
    expect listing == after or (listing == before and not was_told)
  })
}

test "an amendment that can't be saved isn't shown to anyone" {
  with_server(() => {
    expect send("ann", "CREATE aurora 1 1 1 90000") == "CREATED 0"
    set_disk_fault(:full)
    expect send("ann", "AMEND aurora ann 1 0 ADD A 1-1-1 5 none") == "ERR unavailable"
    expect send("bob", "GET aurora") == "MANIFEST 0 0"

    set_disk_fault(:ok)
    wait(5s)
    expect send("ann", "AMEND aurora ann 1 0 ADD A 1-1-1 5 none") == "ACCEPTED 1 1"
  })
}

test "a limit that can't be saved doesn't apply, and the connection stays open" {
  with_server(() => {
    expect send("clerks", "CREATE aurora 1 1 1 9") == "CREATED 0"
    set_disk_fault(:full)
    expect send("clerks", "LIMIT aurora 1-1 10") == "ERR unavailable"

    set_disk_fault(:ok)
    wait(5s)
    expect send("clerks", "AMEND aurora ann 1 0 ADD A 1-1-1 10 none")
      == "REFUSED 1 overweight 1-1 10 9"
    expect send("clerks", "LIMIT aurora 1-1 10") == "LIMITED 1-1 10"
  })
}

test "an amendment whose sync fails isn't reported as done, or as not done" {
  with_server(() => {
    expect send("ann", "CREATE aurora 1 1 1 90000") == "CREATED 0"
    set_disk_fault(:error)
    expect send("ann", "AMEND aurora ann 1 0 ADD A 1-1-1 5 none") == "ERR unconfirmed"
  })
}
