// Stacks' limits, as CREATE gives them and LIMIT changes them.
import server/scenarios
import ../main { Stop, one_pair, restart_after, send, two_pairs, with_server }

with scenarios

test "after a restart, every stack has the limit that it was given" {
  with_server(() => {
    expect send("ann", "CREATE aurora 3 3 3 100 1-1=5 3-3=5 2-1=101 1-2=0 3-1=99") == "CREATED 0"
    expect send("ann", "CREATE borealis 3 3 3 7 3-3=9 1-1=2") == "CREATED 0"
    restart_after(each(Stop.all))
    for (name, limits) in [
      ("aurora", [5, 0, 100, 101, 100, 100, 99, 100, 5]),
      ("borealis", [2, 7, 7, 7, 7, 7, 7, 7, 9]),
    ] {
      for at, limit in limits {
        stack = "{at / 3 + 1}-{at % 3 + 1}"
        expect send("bob", "AMEND {name} bob 1 0 ADD A {stack}-1 {limit + 1} none")
          == "REFUSED 1 overweight {stack} {limit + 1} {limit}"
      }
    }
  })
}

const changed_rules = "RULES 4 2 3 60000 3 1\n1-1=70000\n2-1=45000\n3-2=0\n3 5.1"

fn raise_and_lower_limits() {
  expect send("clerks", "CREATE aurora 4 2 3 60000 4-2=0") == "CREATED 0"
  expect send("clerks", "CREATE borealis 4 2 3 60000") == "CREATED 0"
  expect send("clerks", "AMEND aurora ann 1 0 ADD A 1-1-1 30000 none + ADD B 2-1-1 20000 none")
    == "ACCEPTED 1 1"
  expect send("clerks", "AMEND aurora ann 2 1 ADD C 1-1-2 35000 none")
    == "REFUSED 2 overweight 1-1 65000 60000"

  expect send("clerks", "LIMIT aurora 1-1 70000") == "LIMITED 1-1 70000"
  expect send("clerks", "AMEND aurora ann 2 1 ADD C 1-1-2 35000 none") == "ACCEPTED 2 2"
  expect send("clerks", "LIMIT aurora 1-1 070000") == "LIMITED 1-1 70000"

  expect send("clerks", "LIMIT aurora 2-1 45000") == "LIMITED 2-1 45000"
  expect send("clerks", "AMEND aurora bob 1 2 ADD D 2-1-2 25001 none")
    == "REFUSED 1 overweight 2-1 45001 45000"
  expect send("clerks", "AMEND aurora bob 2 2 ADD D 2-1-2 25000 none") == "ACCEPTED 2 3"

  expect send("clerks", "LIMIT aurora 4-2 60000") == "LIMITED 4-2 60000"
  expect send("clerks", "LIMIT aurora 3-2 0") == "LIMITED 3-2 0"
  expect send("clerks", "AMEND aurora bob 3 3 MOVE D 3-2-1") == "REFUSED 3 overweight 3-2 25000 0"
  expect send("clerks", "RULES aurora") == changed_rules
  expect send("clerks", "RULES borealis") == "RULES 4 2 3 60000 0 1\n3 5.1"
}

fn try_bad_limits() {
  expect send("clerks", "LIMIT aurora 1-1=5") == "ERR invalid arguments"
  expect send("clerks", "LIMIT aurora 01-1 x") == "ERR invalid stack"
  expect send("clerks", "LIMIT aurora 100-1 5") == "ERR invalid stack"
  expect send("clerks", "LIMIT nowhere 5-1 1000000001") == "ERR invalid limit"
  expect send("clerks", "LIMIT nowhere 5-1 5") == "ERR no_such_manifest"
  expect send("clerks", "LIMIT aurora 5-1 5") == "ERR no_such_stack"
}

test "an officer raises and lowers limits, and they survive a restart" {
  with_server(one_pair, () => {
    raise_and_lower_limits()
    try_bad_limits()
    for stop in [Stop.crash, Stop.shutdown] {
      restart_after(stop)
      expect send(stop.name, "RULES aurora") == changed_rules
      expect send(stop.name, "GET aurora").lines() == [
        "MANIFEST 3 4 bob 2",
        "1-1-1 A 30000 none",
        "1-1-2 C 35000 none",
        "2-1-1 B 20000 none",
        "2-1-2 D 25000 none",
      ]
    }
  })
}

test "a limit can't go below what the stack holds now, but can go below what it once held" {
  with_server(one_pair, () => {
    expect send("clerks", "CREATE aurora 1 1 2 100") == "CREATED 0"
    expect send("clerks", "AMEND aurora ann 1 0 ADD A 1-1-1 60 none + ADD B 1-1-2 30 none")
      == "ACCEPTED 1 1"
    expect send("clerks", "LIMIT aurora 1-1 89") == "ERR overweight 1-1 90 89"
    expect send("clerks", "RULES aurora") == "RULES 1 1 2 100 0 1\n3 5.1"

    expect send("clerks", "AMEND aurora ann 2 1 REMOVE A") == "ACCEPTED 2 2"
    expect send("clerks", "LIMIT aurora 1-1 30") == "LIMITED 1-1 30"
    restart_after(each(Stop.all))
    expect send("after", "GET aurora 1") == "MANIFEST 1 2 ann 1\n1-1-1 A 60 none\n1-1-2 B 30 none"
    expect send("after", "AMEND aurora ann 3 2 WEIGHT B 31") == "REFUSED 3 overweight 1-1 31 30"
  })
}

fn repeat_a_limit() {
  expect send("clerks", "CREATE v 4 2 3 60000") == "CREATED 0"
  expect send("clerks", "LIMIT v 2-1 70000 60000") == "LIMITED 2-1 70000"
  expect send("clerks", "LIMIT v 2-1 70000 60000") == "ERR limit_changed 2-1 70000"
  expect send("clerks", "LIMIT v 2-1 10000 070000") == "LIMITED 2-1 10000"
  expect send("clerks", "LIMIT v 2-1 70000 60000") == "ERR limit_changed 2-1 10000"
  expect send("clerks", "AMEND v ann 1 0 ADD A 2-1-1 60000 none")
    == "REFUSED 1 overweight 2-1 60000 10000"
}

test "a repeated LIMIT that names the limit it replaces doesn't undo a later one" {
  with_server(one_pair, () => {
    repeat_a_limit()
    expect send("clerks", "AMEND v ann 2 0 ADD A 1-1-1 30000 none") == "ACCEPTED 2 1"
    expect send("clerks", "LIMIT v 1-1 20000 50000") == "ERR limit_changed 1-1 60000"
    expect send("clerks", "LIMIT v 1-1 20000 60000") == "ERR overweight 1-1 30000 20000"
    expect send("clerks", "LIMIT v 1-1 30000") == "LIMITED 1-1 30000"
    expect send("clerks", "LIMIT v 5-1 5 5") == "ERR no_such_stack"
    expect send("clerks", "LIMIT nowhere 1-1 5 1000000001") == "ERR invalid limit"
    expect send("clerks", "LIMIT v 1-1 5 5 5") == "ERR invalid arguments"

    restart_after(each(Stop.all))
    expect send("after", "RULES v") == "RULES 4 2 3 60000 2 1\n1-1=30000\n2-1=10000\n3 5.1"
  })
}

// README.md warns of the second part.
test "a was of 0 is compared like any other, and a limit that was changed back isn't noticed" {
  with_server(two_pairs, () => {
    expect send("ann", "CREATE v 4 2 3 60000 4-2=0") == "CREATED 0"
    expect send("ann", "LIMIT v 4-2 5000 0") == "LIMITED 4-2 5000"
    expect send("ann", "LIMIT v 4-2 9000 0") == "ERR limit_changed 4-2 5000"
    expect send("ann", "LIMIT v 4-2 0 5000") == "LIMITED 4-2 0"
    expect send("ann", "LIMIT v 4-2 9000 0") == "LIMITED 4-2 9000"
    expect send("ann", "RULES v") == "RULES 4 2 3 60000 1 2\n4-2=9000\nnone 7\n3 5.1"
  })
}
