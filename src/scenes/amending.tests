// AMEND: what's accepted, and what a clerk who is refused is told.
import server/scenarios { write_bytes_until }
import ../main { Stop, one_pair, restart_after, send, two_pairs, with_server }

with scenarios

test "clerks amend in turn, and a stale one is told what changed" {
  with_server(() => {
    expect send("ann", "CREATE aurora 12 3 4 90000") == "CREATED 0"
    expect send("ann", "AMEND aurora ann 1 0 ADD FUEL1 10-1-1 30000 3") == "ACCEPTED 1 1"
    expect send("bob", "AMEND aurora bob 7 0 ADD TOYS1 1-1-1 9000 none") == "STALE 7 1 10-1-1"
    expect send("bob", "AMEND aurora bob 8 1 ADD TOYS1 1-1-1 9000 none") == "ACCEPTED 8 2"
    expect send("bob", "AMEND aurora bob 9 2 MOVE FUEL1 2-3-4") == "ACCEPTED 9 3"
    expect send("ann", "AMEND aurora ann 2 1 WEIGHT FUEL1 5") == "STALE 2 3 1-1-1 2-3-4 10-1-1"
    expect send("ann", "AMEND aurora ann 3 4 WEIGHT FUEL1 5") == "STALE 3 3"
    expect send("ann", "AMEND borealis ann 4 0 WEIGHT FUEL1 5") == "ERR no_such_manifest"
  })
}

// README.md warns of this. The server can't tell a base that was read from one that was guessed.
test "an amendment that's sent without waiting can land on another clerk's version" {
  with_server(() => {
    expect send("ann", "CREATE aurora 1 1 3 90000") == "CREATED 0"
    expect send("ann", "AMEND aurora ann 1 0 ADD A 1-1-1 5 none") == "ACCEPTED 1 1"
    both = "AMEND aurora bob 1 0 ADD B 1-1-2 5 none\nAMEND aurora bob 2 1 ADD C 1-1-3 5 none"
    expect send("bob", both) == "STALE 1 1 1-1-1\nACCEPTED 2 2"
    expect send("bob", "GET aurora") == "MANIFEST 2 2 bob 2\n1-1-1 A 5 none\n1-1-3 C 5 none"
  })
}

test "a STALE reply that's sent in pieces arrives whole, and before the next reply" {
  with_server(() => {
    expect send("ann", "CREATE aurora 99 40 30 90000") == "CREATED 0"
    slots = List.filled_by(1200, n => "99-{n / 30 + 1}-{n % 30 + 1}")
    amendments = List.filled_by(1200, n => "AMEND aurora ann 1 {n} ADD C{n} {slots[n]} 5 none\n")
    _ = write_bytes_until(
      "ann",
      amendments.join(""),
      60s,
      reply => reply.bytes().ends_with("ACCEPTED 1 1200\n"),
    )
    expect send("bob", "AMEND aurora bob 7 0 WEIGHT C0 6\nGET aurora 0")
      == "STALE 7 1200 {slots.join(" ")}\nMANIFEST 0 0"
  })
}

test "names that differ only in their capitals are different manifests" {
  with_server(two_pairs, () => {
    expect send("ann", "CREATE v 4 2 3 60000") == "CREATED 0"
    expect send("ann", "CREATE V 1 1 1 5") == "CREATED 0"
    expect send("ann", "AMEND v ann 1 0 ADD A 1-1-1 9 9") == "ACCEPTED 1 1"
    expect send("ann", "AMEND V ann 1 0 ADD A 1-1-1 9 9") == "REFUSED 1 overweight 1-1 9 5"
    expect send("ann", "GET V") == "MANIFEST 0 0"
  })
}

test "a refusal says which rule the amendment would break" {
  with_server(() => {
    expect send("ann", "CREATE aurora 3 3 3 90000 1-1=40000") == "CREATED 0"
    expect send("ann", "AMEND aurora ann 1 0 ADD FUEL1 1-1-1 30000 3") == "ACCEPTED 1 1"
    for (change, reason) in [
      ("ADD FUEL1 3-3-3 1 3", "already_aboard 1-1-1"),
      ("CLASS TOYS1 8", "no_such_container"),
      ("MOVE FUEL1 1-1-4", "no_such_slot 1-1-4"),
      ("ADD TOYS1 1-1-1 1 none", "occupied 1-1-1 FUEL1"),
      ("ADD TOYS1 1-1-2 10001 none", "overweight 1-1 40001 40000"),
      ("ADD BLEACH1 2-2-2 1 5.1", "segregation 1-1-1 3"),
    ] {
      expect send("ann", "AMEND aurora ann 2 1 {change}") == "REFUSED 2 {reason}"
    }
  })
}

test "a refusal of several changes also says which container is at fault" {
  with_server(() => {
    expect send("ann", "CREATE aurora 3 3 3 90000 1-1=40000") == "CREATED 0"
    expect send("ann", "AMEND aurora ann 1 0 ADD FUEL1 1-1-1 30000 3") == "ACCEPTED 1 1"
    for (change, reason) in [
      ("ADD RICE1 3-3-2 1 3", "already_aboard 3-3-3 for RICE1"),
      ("CLASS TOYS1 8", "no_such_container for TOYS1"),
      ("MOVE RICE1 1-1-4", "no_such_slot 1-1-4 for RICE1"),
      ("ADD TOYS1 1-1-1 1 none", "occupied 1-1-1 FUEL1 for TOYS1"),
      ("ADD TOYS1 1-1-2 10001 none", "overweight 1-1 40001 40000 for TOYS1"),
      ("ADD BLEACH1 2-2-2 1 5.1", "segregation 1-1-1 3 for BLEACH1"),
    ] {
      expect send("ann", "AMEND aurora ann 2 1 ADD RICE1 3-3-3 1 none + {change}")
        == "REFUSED 2 {reason}"
    }

    expect send("ann", "GET aurora") == "MANIFEST 1 1 ann 1\n1-1-1 FUEL1 30000 3"
  })
}

// ## Bay-plan numbers

test "bay-plan numbers can't put an oxidizer on top of a flammable liquid" {
  with_server(() => {
    expect send("ann", "CREATE aurora 20 8 6 120000") == "CREATED 0"
    expect send("ann", "AMEND aurora ann 1 0 ADD MSKU1234565 01-01-02 28000 3")
      == "ERR invalid slot"
    expect send("ann", "AMEND aurora ann 2 1 ADD TGHU7654320 01-01-04 21000 5.1")
      == "ERR invalid slot"
    expect send("ann", "GET aurora") == "MANIFEST 0 0"
  })
}

test "a slot or a stack with a leading zero is refused, even on a stale base" {
  with_server(() => {
    expect send("ann", "CREATE aurora 20 8 6 120000 10-1=0 2-1=90000 1-3=120000 1-1=60000")
      == "CREATED 0"
    for slot in ["01-01-02", "01-1-2", "1-01-2", "1-1-02"] {
      expect send("ann", "AMEND aurora ann 1 0 ADD MSKU1234565 {slot} 28000 3")
        == "ERR invalid slot"
    }

    expect send("ann", "GET aurora") == "MANIFEST 0 0"
    expect send("ann", "AMEND aurora ann 01 00 ADD MSKU1234565 20-1-1 028000 3") == "ACCEPTED 1 1"
    for base in [1, 0] {
      expect send("ann", "AMEND aurora ann 2 {base} MOVE MSKU1234565 20-1-02") == "ERR invalid slot"
    }

    expect send("ann", "GET aurora 01") == "MANIFEST 1 1 ann 1\n20-1-1 MSKU1234565 28000 3"
    for stack in ["01-2", "1-02"] {
      expect send("ann", "CREATE borealis 4 4 4 50000 {stack}=40000") == "ERR invalid stack"
    }

    expect send("ann", "GET borealis") == "ERR no_such_manifest"
  })
}

// README.md warns of this. Without a leading zero, the server can't tell which numbering was meant.
test "a bay-plan position with no leading zero is read as counted" {
  with_server(() => {
    expect send("ann", "CREATE aurora 20 12 14 120000") == "CREATED 0"
    expect send("ann", "AMEND aurora ann 1 0 ADD A 11-11-12 28000 3") == "ACCEPTED 1 1"
    expect send("ann", "AMEND aurora ann 2 1 ADD B 11-11-14 21000 5.1") == "ACCEPTED 2 2"
  })
}

// ## Restows

const third_version = "MANIFEST 3 3 bob 2\n1-1-1 C 20000 5.1\n3-2-1 B 41000 none\n4-1-1 A 30000 3"

const sixth_version = "MANIFEST 6 3 ann 5\n1-1-1 D 9000 none\n2-2-2 C 500 none\n4-1-1 A 30000 3"

fn swap_and_reweigh() {
  expect send("clerks", "CREATE aurora 4 2 2 60000") == "CREATED 0"
  expect send(
    "clerks",
    "AMEND aurora ann 1 0 ADD A 1-1-1 30000 3 + ADD B 1-1-2 28000 none + ADD C 4-1-1 20000 5.1",
  ) == "ACCEPTED 1 1"
  expect send("clerks", "AMEND aurora ann 2 1 MOVE A 4-1-1") == "REFUSED 2 occupied 4-1-1 C"
  expect send("clerks", "AMEND aurora ann 3 1 MOVE A 4-1-1 + MOVE C 1-1-1") == "ACCEPTED 3 2"
  expect send("clerks", "GET aurora")
    == "MANIFEST 2 3 ann 3\n1-1-1 C 20000 5.1\n1-1-2 B 28000 none\n4-1-1 A 30000 3"

  expect send("clerks", "AMEND aurora bob 1 2 WEIGHT B 41000")
    == "REFUSED 1 overweight 1-1 61000 60000"
  expect send("clerks", "AMEND aurora bob 2 2 WEIGHT B 41000 + MOVE B 2-2-1 + MOVE B 3-2-1")
    == "ACCEPTED 2 3"
  expect send("clerks", "AMEND aurora cat 1 2 REMOVE C") == "STALE 1 3 1-1-2 3-2-1"
}

fn try_bad_restows() {
  for (rest, reply) in [
    ("cat 2 3 REMOVE C + ADD D 3-1-1 9000 5.1", "2 segregation 4-1-1 3 for D"),
    ("cat 3 3 ADD D 2-1-1 9000 none + MOVE B 2-1-1", "3 occupied 2-1-1 D for B"),
    ("cat 4 3 ADD D 3-2-2 20000 none + WEIGHT B 42000", "4 overweight 3-2 62000 60000 for B"),
    ("cat 5 3 MOVE A 5-1-1 + REMOVE C + WEIGHT C 100", "5 no_such_container for C"),
    ("cat 6 3 MOVE A 2-2-2 + ADD A 1-2-1 100 none", "6 already_aboard 2-2-2 for A"),
  ] {
    expect send("clerks", "AMEND aurora {rest}") == "REFUSED {reply}"
    expect send("clerks", "GET aurora") == third_version
  }
}

fn remove_and_add_again() {
  expect send("clerks", "AMEND aurora cat 7 3 ADD D 1-1-1 9000 none + REMOVE C") == "ACCEPTED 7 4"
  expect send("clerks", "AMEND aurora cat 8 4 REMOVE B") == "ACCEPTED 8 5"
  expect send("clerks", "AMEND aurora cat 9 5 REMOVE B") == "REFUSED 9 no_such_container"
  expect send("clerks", "AMEND aurora ann 4 4 REMOVE A") == "STALE 4 5 3-2-1"

  expect send(
    "clerks",
    "AMEND aurora ann 5 5 ADD C 2-2-2 500 none + ADD E 1-2-1 500 none + REMOVE E",
  ) == "ACCEPTED 5 6"
  expect send("clerks", "AMEND aurora bob 3 5 REMOVE A") == "STALE 3 6 2-2-2"
}

fn try_malformed_restows() {
  for changes in ["REMOVE A +", "REMOVE A + + REMOVE C", "REMOVE A 4-1-1"] {
    expect send("clerks", "AMEND aurora ann 6 0 {changes}") == "ERR invalid change"
  }

  expect send("clerks", "AMEND aurora ann 6 0 REMOVE A + MOVE C 1-1-02 + WEIGHT D 0")
    == "ERR invalid slot"
  expect send("clerks", "AMEND aurora ann 6 0 {List.filled(1001, "WEIGHT A 1").join(" + ")}")
    == "ERR invalid arguments"
  expect send("clerks", "GET aurora") == sixth_version
}

test "clerks swap, reweigh and remove containers, and every version survives a restart" {
  with_server(one_pair, () => {
    swap_and_reweigh()
    try_bad_restows()
    remove_and_add_again()
    try_malformed_restows()
    for stop in [Stop.crash, Stop.shutdown] {
      restart_after(stop)
      expect send(stop.name, "GET aurora") == sixth_version
      expect send(stop.name, "GET aurora 3") == third_version
    }
  })
}

test "a removal leaves those above it where they are, and earlier versions still show it" {
  with_server(() => {
    expect send("clerks", "CREATE aurora 1 1 2 10") == "CREATED 0"
    expect send("clerks", "AMEND aurora ann 1 0 ADD A 1-1-1 6 none + ADD B 1-1-2 4 none")
      == "ACCEPTED 1 1"
    expect send("clerks", "AMEND aurora ann 2 1 REMOVE A") == "ACCEPTED 2 2"
    expect send("clerks", "AMEND aurora ann 3 2 ADD A 9-9-9 99 3 + REMOVE A") == "ACCEPTED 3 3"
    expect send("clerks", "AMEND aurora bob 1 2 REMOVE B") == "STALE 1 3"
    expect send("bob", "GET aurora 1") == "MANIFEST 1 2 ann 1\n1-1-1 A 6 none\n1-1-2 B 4 none"
    for version in [2, 3] {
      expect send("bob", "GET aurora {version}")
        == "MANIFEST {version} 1 ann {version}\n1-1-2 B 4 none"
    }
  })
}
