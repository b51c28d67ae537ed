// These tests run the real main on a simulated network, disk and clock.
import tasks
import server/scenarios {
  checkpoint, kill, power_loss, send_sigterm, start, wait, write_bytes, write_file,
}

with scenarios

const flags: [Str] = ["--listen", "127.0.0.1:8090", "--data", "data", "--segregation", "table.txt"]

fn with_server(scenario: fn()) {
  scenarios.run(main, settings: flags, files: [("table.txt", "3: 5.1\n")], scenario)
}

// Sends a request on the named connection, which stays open. Returns the reply, which is empty if
// there wasn't one.
fn send(connection: Str, request: Str) -> Text {
  write_bytes(connection, "{request}\n", 10s).bytes().utf8_lossy().trim_end()
}

type Stop = shutdown | crash | power_failure

fn restart_after(stop: Stop) {
  match stop {
    :shutdown => send_sigterm()
    :crash => kill()
    :power_failure => power_loss()
  }

  start([])
}

test "a manifest's name stays taken after a restart" {
  with_server(() => {
    expect send("before", "CREATE aurora 2 3 4 90000") == "CREATED 0"
    restart_after(each(Stop.all))
    expect send("after", "CREATE aurora 1 1 1 1") == "ERR name_taken"
  })
}

test "when two planners create a manifest at once, only one succeeds" {
  with_server(() => {
    replies = simulate(only: [], () => {
      tasks.map_index(2, i => send("planner-{i}", "CREATE aurora 2 3 4 90000"))
    })

    expect replies.sorted() == ["CREATED 0", "ERR name_taken"]
  })
}

test "a bad argument leaves the connection open, but a line that isn't a command closes it" {
  with_server(() => {
    expect send("stranger", "CREATE aurora 0 3 4 90000") == "ERR invalid size"
    reply = write_bytes("stranger", "HELLO\nCREATE aurora 2 3 4 90000\n", 1s)
    expect reply.bytes() == "ERR unknown_command\n"
    expect reply.is_closed()
    expect send("planner", "CREATE aurora 2 3 4 90000") == "CREATED 0"
  })
}

test "the server won't start with a mistake in its segregation table" {
  with_server(() => {
    send_sigterm()
    write_file("table.txt", "3: 5.1\n8: 4.4\n")
    since = checkpoint()
    start([])
    wait(1s)
    expect since.exit_codes() == [2]
    expect since.was_logged("line 2 of the segregation table")
  })
}

test "a shutdown doesn't wait for an idle client" {
  with_server(() => {
    expect send("planner", "CREATE aurora 2 3 4 90000") == "CREATED 0"
    since = checkpoint()
    send_sigterm()
    expect since.exit_codes() == [0]
    elapsed_ms = checkpoint().at - since.at
    expect elapsed_ms < 1000
  })
}
