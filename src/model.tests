// A slow, plain manifest, written from SPEC.md and the protocol's description. It keeps every
// version whole, checks every pair and every stack, and calls none of the server's code.
import random

// A small vessel and few containers, so that random amendments often collide.
pub const create_request = "CREATE aurora 3 2 3 10 1-1=6"
pub const table_file = "3: 5.1\n7: 7\n"

pub type Id = Int where 0 <= it <= 4
pub type Kilos = Int where 1 <= it <= 8
pub type Position = Int where 0 <= it <= 18  // The last is off the vessel.

pub table Class | code: Str {
  toys          | "none"
  fuel          | "3"
  bleach        | "5.1"
  isotopes      | "7"
}

pub type Edit = add(Position, Kilos, Class) | move(Position) | weigh(Kilos) | classify(Class)
pub type Ask = amend(clerk: Int, number: Int, base: Int, id: Id, Edit) | get(version: Int?)

// Leaves most amendments something to change, and something to clash with.
pub const first_cargo: List<Ask> = [
  :amend(9, 1, 0, 0, :add(0, 4, :fuel)),
  :amend(9, 2, 1, 1, :add(12, 5, :bleach)),
  :amend(9, 3, 2, 2, :add(7, 6, :toys)),
]

pub data Cargo { id: Text, slot: (Int, Int, Int), kilos: Int, class: Text }

data Version { cargo: List<Cargo> = [], touched: List<(Int, Int, Int)> = [], author: Text = "" }
pub type Model { versions: List<Version> = [Version {}] }

pub fn new() -> Model { Model {} }

pub fn Model.version(self) -> Int { @versions.size - 1 }

fn slot_at(position: Position) -> (Int, Int, Int) {
  (position / 6 + 1, position / 3 % 2 + 1, position % 3 + 1)
}

fn spell(slot: (Int, Int, Int)) -> Text { "{slot.0}-{slot.1}-{slot.2}" }

pub fn Ask.line(self) -> Text {
  match self {
    :get(none) => "GET aurora"
    :get(some(version)) => "GET aurora {version}"
    :amend(clerk, number, base, id, change) => {
      words = match change {
        :add(position, kilos, class) => "ADD C{id} {spell(slot_at(position))} {kilos} {class.code}"
        :move(position) => "MOVE C{id} {spell(slot_at(position))}"
        :weigh(kilos) => "WEIGHT C{id} {kilos}"
        :classify(class) => "CLASS C{id} {class.code}"
      }

      "AMEND aurora clerk{clerk} {number} {base} {words}"
    }
  }
}

pub fn random_amendment(edit rng: random.Rng, clerk: Int, number: Int, base: Int) -> Ask {
  position = rng.below(19)
  kilos = 1 + rng.below(8)
  class = Class.all[rng.below(4)]
  changes: [Edit; 4] = [
    :add(position, kilos, class),
    :move(position),
    :weigh(kilos),
    :classify(class),
  ]
  change = changes[rng.below(4)]
  :amend(clerk, number, base, rng.below(5), change)
}

// Carries out a request, and returns the reply that the server should give.
pub fn Model.reply(edit self, ask: Ask) -> Text {
  match ask {
    :get(version) => @listing(version else @version())
    :amend(clerk, number, base, id, change) => {
      if base != @version() { return "STALE {number} {@version()}{@changed_since(base)}" }
      if @amend("C{id}", change, " clerk{clerk} {number}") is some(reason) {
        return "REFUSED {number} {reason}"
      }

      "ACCEPTED {number} {@version()}"
    }
  }
}

fn Model.listing(self, number: Int) -> Text {
  version = @versions.get(number) else return "ERR no_such_version {@version()}"
  lines =
    version.cargo.sorted_by(c => c.slot).map(c => "\n{spell(c.slot)} {c.id} {c.kilos} {c.class}")
  "MANIFEST {number} {version.cargo.size}{version.author}{lines.join("")}"
}

fn Model.changed_since(self, base: Int) -> Text {
  var slots = List<(Int, Int, Int)>()
  for number, version in @versions {
    if number > base {
      for slot in version.touched { slots.push_unique(slot) }
    }
  }

  slots.sorted().map(slot => " {spell(slot)}").join("")
}

// Returns the reason for a refusal.
fn Model.amend(edit self, id: Str, change: Edit, author: Str) -> Text? {
  cargo = copy @versions[@version()].cargo
  before = cargo.filter(c => c.id == id)
  after = match (change, before[..]) {
    (:add(position, kilos, class), []) => Cargo {
      id,
      slot: slot_at(position),
      kilos,
      class: class.code,
    }
    (:add(_, _, _), [was, ..]) => return "already_aboard {spell(was.slot)}"
    (_, []) => return "no_such_container"
    (:move(position), [was, ..]) => Cargo { ..was, slot: slot_at(position) }
    (:weigh(kilos), [was, ..]) => Cargo { ..was, kilos }
    (:classify(class), [was, ..]) => Cargo { ..was, class: class.code }
  }

  // The amended container comes last, so that a clash is reported by the other one.
  next = cargo.filter(c => c.id != id).sorted_by(c => c.slot) + [after]
  if danger(next) is some(reason) { return reason }
  @versions.push(Version { cargo: next, touched: before.map(c => c.slot) + [after.slot], author })
  none
}

// Returns what's wrong with a whole load, if anything.
pub fn danger(cargo: [Cargo]) -> Text? {
  for i, a in cargo {
    if a.slot.0 > 3 or a.slot.1 > 2 or a.slot.2 > 3 { return "no_such_slot {spell(a.slot)}" }
    if cargo[i + 1..].any(b => b.slot == a.slot) { return "occupied {spell(a.slot)} {a.id}" }
  }

  for a in cargo {
    (bay, row, _) = a.slot
    total = cargo.filter(b => b.slot.0 == bay and b.slot.1 == row).sum(b => b.kilos)
    limit = if bay == 1 and row == 1 { 6 } else { 10 }
    if total > limit { return "overweight {bay}-{row} {total} {limit}" }
  }

  for i, a in cargo {
    for b in cargo[i + 1..] {
      gaps = [a.slot.0 - b.slot.0, a.slot.1 - b.slot.1, a.slot.2 - b.slot.2]
      if gaps.all(gap => gap.abs() <= 1) and "{a.class} {b.class}" is "3 5.1" | "5.1 3" | "7 7" {
        return "segregation {spell(a.slot)} {a.class}"
      }
    }
  }

  none
}
