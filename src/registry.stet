// All of the server's manifests, and the commands and queries that reach them. The state machine
// runs these one at a time, and logs each command before its caller gets an answer.
import bytes { Bytes }
import server/state_machine
import ./names { Name }
import ./segregation
import ./vessel { Vessel }

pub type Registry { manifests: Map<Name, (Vessel, segregation.Table)> = Map() }

// A manifest's table is saved with it, so a later change to the operator's file can't make an
// accepted version unsafe, or change what a logged command does.
pub type Command = create(name: Name, vessel: Vessel, table: segregation.Table)
pub Command is Bytes

pub type Refusal = name_taken

pub shared port Engine = state_machine.Machine<Registry, Command, Name, Int, Refusal, Bool>

pub fn new() -> Registry { Registry {} }

// Returns the manifest's new version.
pub fn Registry.execute(edit self, command: Command) -> Int fails Refusal {
  match command {
    :create(name, vessel, table) => {
      if @manifests.has(name) { fail Refusal.name_taken }
      @manifests[name] = (vessel, table)
      0
    }
  }
}

pub fn Registry.look_up(self, name: Name) -> Bool { @manifests.has(name) }

// A snapshot is the commands that were accepted, so what's loaded passes the same checks again.
pub Registry is state_machine.InRows {
  Row = Command

  fn each_row(self, save: fn(take Command)) {
    for name, (vessel, table) in @manifests { save(:create(name, vessel, table)) }
  }

  fn restore(edit self, row: Command) {
    _ = @execute(row) catch _ { panic("a snapshot holds a command that the rules refuse") }
  }
}
