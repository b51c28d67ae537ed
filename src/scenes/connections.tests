// Lines and connections: how requests arrive, when replies leave, and what closes a connection.
import server/scenarios { checkpoint, close, send_sigterm, set_disk_fault, wait, write_bytes }
import ../main { send, two_pairs, with_server }

with scenarios

test "a request may have tabs, extra spaces or CR LF, but a reply ends with LF alone" {
  (start, gap, end) =
    each(("", "\t", "\n"), ("", "   ", "\n"), ("  ", " ", "  \n"), ("", " ", "\r\n"))
  with_server(two_pairs, () => {
    for (request, reply) in [("CREATE v 4 2 3 60000", "CREATED 0\n"), ("GET v", "MANIFEST 0 0\n")] {
      expect write_bytes("ann", "{start}{request.replace(" ", gap)}{end}", 1s).bytes() == reply
    }

    to_blank_line = write_bytes("ann", end, 1s)
    expect to_blank_line.bytes() == "ERR unknown_command\n" and to_blank_line.is_closed()
  })
}

test "a bad argument leaves the connection open, but a line that isn't a command closes it" {
  with_server(() => {
    expect send("stranger", "CREATE aurora 0 3 4 90000") == "ERR invalid size"
    reply = write_bytes("stranger", "HELLO\nCREATE aurora 2 3 4 90000\n", 1s)
    expect reply.bytes() == "ERR unknown_command\n"
    expect reply.is_closed()
    expect send("planner", "CREATE aurora 2 3 4 90000") == "CREATED 0"
  })
}

test "a line may have 128 KiB, and no part of a longer one is carried out" {
  with_server(() => {
    expect send("ann", "CREATE aurora 1 1 1 9".pad_end(128 << 10)) == "CREATED 0"
    too_long = "CREATE borealis 1 1 1 9".pad_end((128 << 10) + 1)
    reply = write_bytes("ann", "{too_long}\n", 10s)
    expect reply.bytes() == "ERR too_long\n" and reply.is_closed()
    expect send("bob", "GET borealis") == "ERR no_such_manifest"
  })
}

test "an amendment that's cut off partway isn't applied with the weight that got through" {
  with_server(() => {
    expect send("ann", "CREATE aurora 1 1 1 90000") == "CREATED 0"
    expect send("ann", "AMEND aurora ann 1 0 ADD A 1-1-1 20000 none") == "ACCEPTED 1 1"
    expect write_bytes("ann", "AMEND aurora ann 2 1 WEIGHT A 30", 1s).bytes() == ""
    close("ann")
    wait(1s)
    expect send("bob", "GET aurora") == "MANIFEST 1 1 ann 1\n1-1-1 A 20000 none"
  })
}

test "a request has 30 seconds to arrive" {
  with_server(() => {
    expect send("ann", "CREATE aurora 1 1 1 9") == "CREATED 0"
    expect not write_bytes("ann", "GET aur", 28s).is_closed()
    expect send("ann", "ora") == "MANIFEST 0 0"

    expect not write_bytes("ann", "AMEND aurora ann 1 0 ", 20s).is_closed()
    expect write_bytes("ann", "ADD A 1-1-1 5 none", 12s).is_closed()
    expect send("bob", "GET aurora") == "MANIFEST 0 0"
  })
}

test "a connection is closed after 30 minutes of silence, and not before" {
  with_server(() => {
    expect send("ann", "CREATE aurora 1 1 1 9") == "CREATED 0"
    wait(29m)
    expect send("ann", "GET aurora") == "MANIFEST 0 0"
    wait(31m)
    expect write_bytes("ann", "", 1s).is_closed()
  })
}

test "a shutdown doesn't wait for an idle client" {
  with_server(() => {
    expect send("planner", "CREATE aurora 2 3 4 90000") == "CREATED 0"
    since = checkpoint()
    send_sigterm()
    expect since.exit_codes() == [0]
    elapsed_ms = checkpoint().at - since.at
    expect elapsed_ms < 1000
  })
}

test "a reply isn't held back while the next request waits" {
  (request, reply) = each(
    ("AMEND aurora ann 1 0 ADD A 1-1-1 5 none", "ACCEPTED 1 1"),
    ("AMEND aurora ann 1 7 ADD A 1-1-1 5 none", "STALE 1 0"),
    ("GET aurora", "MANIFEST 0 0"),
    ("GET", "ERR invalid arguments"),
  )
  with_server(() => {
    expect send("ann", "CREATE aurora 1 1 1 90000") == "CREATED 0"
    set_disk_fault(:slow(2s))
    expect send("ann", "{request}\nCREATE borealis 1 1 1 9") == reply
    expect write_bytes("ann", "", 10s).bytes() == "CREATED 0\n"
  })
}
