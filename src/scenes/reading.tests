// GET and RULES.
import server/scenarios { write_bytes_until, write_file }
import ../main { Stop, create_with_model, expect_models_reply, restart_after, send, with_server }
import ../model { aurora }

with scenarios

// ## GET

fn expect_three_versions(reader: Str) {
  expect send(reader, "GET aurora 0") == "MANIFEST 0 0"
  expect send(reader, "GET aurora 1") == "MANIFEST 1 1 ann 1\n10-1-1 FUEL1 30000 3"
  expect send(reader, "GET aurora 2")
    == "MANIFEST 2 2 bob 7\n1-1-1 TOYS1 9000 none\n10-1-1 FUEL1 30000 3"
  expect send(reader, "GET aurora")
    == "MANIFEST 3 2 bob 8\n1-1-1 TOYS1 9000 9\n10-1-1 FUEL1 30000 3"
  expect send(reader, "GET aurora 4") == "ERR no_such_version 3"
  expect send(reader, "GET borealis") == "ERR no_such_manifest"
}

test "every version can be fetched, before and after a restart" {
  with_server(() => {
    expect send("ann", "CREATE aurora 12 3 4 90000 1-1=9000") == "CREATED 0"
    expect send("ann", "AMEND aurora ann 1 0 ADD FUEL1 10-1-1 30000 3") == "ACCEPTED 1 1"
    expect send("bob", "AMEND aurora bob 7 1 ADD TOYS1 1-1-1 9000 none") == "ACCEPTED 7 2"
    expect send("bob", "AMEND aurora bob 8 2 CLASS TOYS1 9") == "ACCEPTED 8 3"
    expect_three_versions("before")

    restart_after(each(Stop.all))
    expect_three_versions("after")
    expect send("after", "AMEND aurora ann 2 1 WEIGHT TOYS1 9001") == "STALE 2 3 1-1-1"
    expect send("after", "AMEND aurora ann 3 3 WEIGHT TOYS1 9001")
      == "REFUSED 3 overweight 1-1 9001 9000"
  })
}

test "a manifest that needs memory reserved is listed whole" {
  with_server(() => {
    expect send("ann", "CREATE aurora 1 10 30 90000") == "CREATED 0"
    slots = List.filled_by(300, n => "1-{n / 30 + 1}-{n % 30 + 1}")
    amendments = List.filled_by(300, n => "AMEND aurora ann {n} {n} ADD C{n} {slots[n]} 5 none")
    accepted = List.filled_by(300, n => "ACCEPTED {n} {n + 1}\n").join("")
    replies = write_bytes_until(
      "ann",
      "{amendments.join("\n")}\n",
      10s,
      reply => reply.bytes().size >= accepted.size,
    )
    expect replies.bytes() == accepted

    lines = List.filled_by(300, n => "{slots[n]} C{n} 5 none")
    expect send("bob", "GET aurora") == "MANIFEST 300 300 ann 299\n{lines.join("\n")}"
  })
}

// ## RULES

test "RULES shows each manifest's own limits and table, though the operator's file has changed" {
  with_server("5.1: 8 3\n3: 5.1 2.1\n1.1: 1.1\nEND\n", () => {
    expect send("before", "CREATE aurora 20 8 6 120000 10-1=0 2-1=90000 1-3=120000 1-1=60000")
      == "CREATED 0"
    expect send("before", "CREATE borealis 4 4 4 50000 01-2=40000") == "ERR invalid stack"
    expect send("before", "RULES borealis") == "ERR no_such_manifest"
    expect send("before", "CREATE aurora 4 4 4 50000") == "ERR name_taken"
    auroras = "RULES 20 8 6 120000 3 4\n1-1=60000\n2-1=90000\n10-1=0\n1.1 1.1\n2.1 3\n3 5.1\n5.1 8"
    expect send("before", "RULES aurora") == auroras

    write_file("table.txt", "8: 4.3 none\nEND\n")
    restart_after(each(Stop.all))
    expect send("after", "CREATE borealis 04 04 04 050000") == "CREATED 0"
    expect send("after", "RULES borealis") == "RULES 4 4 4 50000 0 2\nnone 8\n4.3 8"
    expect send("after", "RULES aurora") == auroras
    expect send("after", "GET aurora") == "MANIFEST 0 0"
  })
}

test "RULES ranks every class as README.md lists them" {
  every_pair: model.Pairs = List.filled_by(21 * 21, n => (20 - n / 21, n % 21))
  with_server(model.table_file(every_pair), () => {
    var plain = create_with_model("ann", model.Plan { ..aurora, forbidden: every_pair })
    expect_models_reply("ann", edit plain, :rules)
  })
}

test "a bad RULES is told what's wrong, and leaves the connection open" {
  with_server(() => {
    expect send("ann", "RULES") == "ERR invalid arguments"
    expect send("ann", "RULES aurora 1") == "ERR invalid arguments"
    expect send("ann", "RULES a/b") == "ERR invalid manifest"
    expect send("ann", "RULES aurora") == "ERR no_such_manifest"
    expect send("ann", "CREATE aurora 1 1 1 9") == "CREATED 0"
  })
}

test "the largest vessel's rules arrive whole, and before the next reply" {
  with_server("8: 4.3 none\nEND\n", () => {
    limits = List.filled_by(3960, n => "{n / 40 + 1}-{n % 40 + 1}=1000000000")
    expect send("ann", "CREATE big 99 40 30 1 {limits.reversed().join(" ")}") == "CREATED 0"
    replies = write_bytes_until(
      "ann",
      "RULES big\nGET big\n",
      10s,
      reply => reply.bytes().ends_with("MANIFEST 0 0\n"),
    )
    expect replies.bytes()
      == "RULES 99 40 30 1 3960 2\n{limits.join("\n")}\nnone 8\n4.3 8\nMANIFEST 0 0\n"
  })
}
