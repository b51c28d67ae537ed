// The commands that change the manifests, and the form in which the log and snapshots save them.
import bytes { Bytes }
import ./amendments { Amendment }
import ./names { Name }
import ./segregation
import ./vessel { Stack, Vessel, WeightLimit }

// A manifest's table is saved with it, so a later change to the operator's file can't make an
// accepted version unsafe, or change what a logged command does.
pub type Command =
  | create(name: Name, vessel: Vessel, table: segregation.Table)
  | amend(name: Name, amendment: Amendment)
  | limit(name: Name, stack: Stack, kilos: WeightLimit, was: WeightLimit?)

pub Command is Bytes { is_saved = true }

// A command as it's written to disk. LIMIT was saved before it had a `was`, and a case that has
// been saved can't gain a value, so a LIMIT that gives one is saved as a case of its own. Snapshots
// never need that case, so after a clean stop a build from before `was` still opens the data.
pub type SavedCommand =
  | create(name: Name, vessel: Vessel, table: segregation.Table)
  | amend(name: Name, amendment: Amendment)
  | limit(name: Name, stack: Stack, kilos: WeightLimit)
  | replace_limit(name: Name, stack: Stack, kilos: WeightLimit, was: WeightLimit)

pub Command is StandIn {
  fn stand_in(self) -> SavedCommand {
    match self {
      :create(name, vessel, table) => :create(name, vessel, table)
      :amend(name, amendment) => :amend(name, amendment)
      :limit(name, stack, kilos, none) => :limit(name, stack, kilos)
      :limit(name, stack, kilos, some(was)) => :replace_limit(name, stack, kilos, was)
    }
  }

  fn from_stand_in(take saved: SavedCommand) -> Command? {
    match take saved {
      :create(name, vessel, table) => :create(name, vessel, table)
      :amend(name, amendment) => :amend(name, amendment)
      :limit(name, stack, kilos) => :limit(name, stack, kilos, none)
      :replace_limit(name, stack, kilos, was) => :limit(name, stack, kilos, was)
    }
  }
}

// **A command is loaded as it was saved,** so a LIMIT neither loses its `was` nor gains one.
pub proof fn loads_as_saved(command: Command) {
  claim identical(Command.from_stand_in(command.stand_in()), some(command))
}
