// manifests --listen HOST:PORT --data DIR --segregation FILE
//
// Keeps container manifests, which clients amend over a line protocol. README.md describes it.
import cli
import io
import net
import system
import tasks
import server/config
import server/listener
import server/state_machine
import ./memory
import ./registry
import ./replies
import ./segregation
import ./talk { Engine }

data Options is cli.Cli {
  listen: net.Address,    // where clients connect
  data: cli.File,         // the folder that holds the manifests
  segregation: cli.File,  // the segregation table for new manifests
}

fn read_table(file: cli.File) -> segregation.Table {
  segregation.parse(io.read(file.path()).utf8_lossy()) catch segregation.BadTable(problem) {
    fail config.exit_error(2, complaint(problem))
  }
}

const cut_short: Literal = "the segregation table may be cut short, and must end with END"

fn odd_line_break(number: Int) -> LogLine {
  "line {number} of the segregation table has a line break that isn't LF or CR LF"
}

fn complaint(problem: segregation.BadTable) -> LogLine {
  match problem {
    :no_end(none) => "{cut_short}"
    :no_end(some(number)) => "{cut_short}. Also, {odd_line_break(number)}"
    :bad_line(number) => "line {number} of the segregation table isn't CLASS: CLASS ..."
    :odd_line_break(number) => odd_line_break(number)
    :after_end(number) => "line {number} of the segregation table comes after END"
    :empty => "the segregation table has no pairs"
  }
}

// The engine's state can only be edited by a command, which it refuses when memory is full, or as a
// snapshot begins. So this takes one, which trims the manifests even if it can't then be saved.
fn trim_manifests() { _ = state_machine.snapshot_now(Engine) }

// With too little memory left, the listener would take connections and answer none of them.
fn check_memory() {
  if not memory.make_data_fit(trim_manifests) {
    fail config.exit_error(
      2,
      "the server needs more memory for its data. Raise STET_MEMORY, or the container's limit",
    )
  }
}

fn serve_clients(address: net.Address, table: segregation.Table) {
  check_memory()
  has_listened = listener.serve(
    address.host,
    address.port,
    talk.options,
    port => Console.line("listening on {address.line_with_port(port)}"),
    connection => talk.handle_connection(edit connection, table),
    talk.send_goodbye,
  )
  if not has_listened { tasks.quit(1) }
}

fn main() {
  system.private_file_modes()  // so that this machine's other users can't read what it saves
  options = cli.read<Options>("manifests")
  table = read_table(options.segregation)
  with Engine = state_machine.new() {
    state_machine.run(
      Engine,
      options.data.path(),
      registry.new,
      execute: (state, command) => state.execute(command),
      look_up: (state, query) => replies.fetched(state.look_up(query)),
      precheck: (state, command) => state.precheck(command),
      serve: () => serve_clients(options.listen, table),
    )
  }
}
