// Helpers for the tests in scenes/, which run the real main on a simulated network, disk and clock.
// They're here because no other module can name main.
import tasks
import server/scenarios { kill, power_loss, send_sigterm, start, write_bytes }
import ./model { Ask, aurora }

const flags: [Str] = ["--listen", "127.0.0.1:8090", "--data", "data", "--segregation", "table.txt"]

const auroras_table: Text = model.table_file(aurora.forbidden)
pub const one_pair = "3: 5.1\nEND"
pub const two_pairs = "3: 5.1\nnone: 7\nEND"

// Runs a scenario once the server has started on fresh data, with this in table.txt.
pub fn with_server(table: Str = auroras_table, scenario: fn()) {
  scenarios.run(main, settings: flags, files: [("table.txt", table)], scenario)
}

// Runs a scenario on a disk that has these files, and leaves it to start the server.
pub fn with_stopped_server(files: [(Str, [u8])], scenario: fn()) {
  scenarios.run(main, autostart: false, settings: flags, files: files, scenario)
}

// The same, for a server that may panic as it starts. That would fail the test, so it exits with
// the code that a real process would have.
pub fn with_server_that_may_panic(files: [(Str, [u8])], scenario: fn()) {
  scenarios.run(main_that_may_panic, autostart: false, settings: flags, files: files, scenario)
}

fn main_that_may_panic() -> u8 {
  tasks.isolated(() => main()) catch _ { 101 }
}

// Sends a request on the named connection, which stays open. Returns the reply, which is empty if
// there wasn't one.
pub fn send(connection: Str, request: Str) -> Text {
  write_bytes(connection, "{request}\n", 10s).bytes().utf8_lossy().trim_end()
}

pub type Stop = shutdown | crash | power_failure

pub fn restart_after(stop: Stop) {
  match stop {
    :shutdown => send_sigterm()
    :crash => kill()
    :power_failure => power_loss()
  }

  start([])
}

// ## Comparing with the model

// Creates a manifest on the server, and returns its model.
pub fn create_with_model(connection: Str, take plan: model.Plan) -> model.Model {
  expect send(connection, plan.create_request()) == "CREATED 0"
  model.new(plan)
}

// Asks both the server and the model, and returns the reply that they agree on.
pub fn agreed_reply(connection: Str, edit plain: model.Model, ask: Ask) -> Text {
  reply = send(connection, ask.line(plain.plan.name))
  expect reply == plain.reply(ask)
  reply
}

pub fn expect_models_reply(connection: Str, edit plain: model.Model, ask: Ask) {
  _ = agreed_reply(connection, edit plain, ask)
}

// Reads the rules and every version, and asks for the one that doesn't exist yet.
pub fn expect_models_manifest(connection: Str, edit plain: model.Model) {
  expect_models_reply(connection, edit plain, :rules)
  for version in 0..=plain.version() + 1 {
    expect_models_reply(connection, edit plain, :get(version))
  }
}
