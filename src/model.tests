// A slow, plain manifest, written from SPEC.md and the protocol's description. It keeps every
// version whole, checks every pair and every stack, and calls none of the server's code.
import random

pub const classes: [Str] = [
  "none", "1.1", "1.2", "1.3", "1.4", "1.5", "1.6", "2.1", "2.2", "2.3", "3", "4.1", "4.2", "4.3",
  "5.1", "5.2", "6.1", "6.2", "7", "8", "9",
]

pub type Class = Int where 0 <= it <= 20  // a position in `classes`
pub type Pairs = List<(Class, Class)>

const toys = 0
const fuel = 10
const bleach = 14

// What a manifest is created with. A model's own copy has the limits that apply now.
pub data Plan {
  name: Text,
  size: (Int, Int, Int),
  usual_limit: Int,
  own_limits: List<((Int, Int), Int)>,
  forbidden: Pairs,
}

// A small vessel and few containers, so that random amendments often collide.
pub const aurora = Plan {
  name: "aurora",
  size: (3, 2, 3),
  usual_limit: 10,
  own_limits: [((1, 1), 6)],
  forbidden: usual_pairs(),
}

// Fuel and bleach, and about a quarter of all dangerous pairs. Some are a class and itself.
fn usual_pairs() -> Pairs {
  var pairs: Pairs = [(fuel, bleach)]
  for a in 1..21 {
    for b in 1..21 {
      if (a + 2 * b) % 7 == 0 { pairs.push((a, b)) }
    }
  }

  pairs
}

// About a third of all dangerous pairs, either way round, on a few long lines or many short ones.
pub fn random_pairs(edit rng: random.Rng) -> Pairs {
  var pairs = Pairs()
  for a in 1..21 {
    for b in 1..21 {
      if rng.below(5) == 0 { pairs.push((a, b)) }
    }
  }

  if rng.below(2) == 0 { rng.shuffle(edit pairs) }
  pairs
}

// About half of its stacks have their own limit, which may be above the usual one or below it.
pub fn random_plan(edit rng: random.Rng, name: Str, forbidden: Pairs) -> Plan {
  size = (2 + rng.below(2), 2, 2 + rng.below(2))
  var own_limits = List<((Int, Int), Int)>()
  for bay in 1..=size.0 {
    for row in 1..=size.1 {
      if rng.below(2) == 0 { own_limits.push(((bay, row), rng.below(16))) }
    }
  }

  rng.shuffle(edit own_limits)
  Plan { name, size, usual_limit: 6 + rng.below(6), own_limits, forbidden }
}

pub fn Plan.create_request(self) -> Text {
  own_limits = @own_limits.map((((bay, row), limit)) => " {bay}-{row}={limit}")
  "CREATE {@name} {@size.0} {@size.1} {@size.2} {@usual_limit}{own_limits.join("")}"
}

// Pairs share a line for as long as their first class stays the same.
pub fn table_file(pairs: [(Class, Class)]) -> Text {
  var file = "# The model's table"
  for at, (a, b) in pairs {
    if at == 0 or pairs[at - 1].0 != a { file.add("\n{classes[a]}:") }
    file.add(" {classes[b]}")
  }

  "{file}\nEND"
}

pub type Id = Int where 0 <= it <= 4
pub type Kilos = Int where 1 <= it <= 8
pub type Position = Int where 0 <= it <= 18  // The last is off the vessel.

pub type Edit =
  | add(Position, Kilos, Class)
  | move(Position)
  | weigh(Kilos)
  | classify(Class)
  | remove

pub type Edits = List<(Id, Edit)> where 1 <= it.size <= 6
pub type Limit = Int where 0 <= it <= 16

pub type Ask =
  | amend(clerk: Int, number: Int, base: Int, Edits)
  | get(version: Int?)
  | rules
  | limit(Position, Limit, was: Limit?)  // for the stack that has this position

// Leaves most amendments something to change, and something to clash with.
pub const first_cargo: List<Ask> = [
  :amend(9, 1, 0, [(0, :add(0, 4, fuel))]),
  :amend(9, 2, 1, [(1, :add(12, 5, bleach))]),
  :amend(9, 3, 2, [(2, :add(7, 6, toys))]),
]

pub data Cargo { id: Text, slot: (Int, Int, Int), kilos: Int, class: Class }

data Version { cargo: List<Cargo> = [], touched: List<(Int, Int, Int)> = [], author: Text = "" }
pub type Model { pub readonly plan: Plan, versions: List<Version> = [Version {}] }

pub fn new(take plan: Plan) -> Model { Model { plan } }

pub fn Model.version(self) -> Int { @versions.size - 1 }

fn slot_at(position: Position) -> (Int, Int, Int) {
  (position / 6 + 1, position / 3 % 2 + 1, position % 3 + 1)
}

fn spell(slot: (Int, Int, Int)) -> Text { "{slot.0}-{slot.1}-{slot.2}" }

pub fn Ask.line(self, name: Str = "aurora") -> Text {
  match self {
    :get(none) => "GET {name}"
    :get(some(version)) => "GET {name} {version}"
    :rules => "RULES {name}"
    :limit(position, kilos, was) => {
      replaced = was.map(limit => " {limit}") else ""
      "LIMIT {name} {slot_at(position).0}-{slot_at(position).1} {kilos}{replaced}"
    }
    :amend(clerk, number, base, changes) => {
      words = changes.map(((id, change)) => spell_change(id, change)).join(" + ")
      "AMEND {name} clerk{clerk} {number} {base} {words}"
    }
  }
}

fn spell_change(id: Id, change: Edit) -> Text {
  match change {
    :add(position, kilos, class) => "ADD C{id} {spell(slot_at(position))} {kilos} {classes[class]}"
    :move(position) => "MOVE C{id} {spell(slot_at(position))}"
    :weigh(kilos) => "WEIGHT C{id} {kilos}"
    :classify(class) => "CLASS C{id} {classes[class]}"
    :remove => "REMOVE C{id}"
  }
}

// Removals are the rarest, so that the vessel stays crowded.
fn random_change(edit rng: random.Rng) -> (Id, Edit) {
  position = rng.below(19)
  kilos = 1 + rng.below(8)
  class = rng.below(classes.size)
  changes: [Edit; 5] = [
    :add(position, kilos, class),
    :move(position),
    :weigh(kilos),
    :classify(class),
    :remove,
  ]
  change = changes[rng.below(9) / 2]
  (rng.below(5), change)
}

// Half of these have one change, and the others two or three.
pub fn random_amendment(edit rng: random.Rng, clerk: Int, number: Int, base: Int) -> Ask {
  count = max(rng.below(4), 1)
  :amend(clerk, number, base, List.filled_by(count, _ => random_change(edit rng)))
}

// Half of these name the limit that they replace, and half of those are right if `plan` is current.
pub fn Plan.random_limit(self, edit rng: random.Rng) -> Ask {
  position = rng.below(19)
  current = @limit(slot_at(position).0, slot_at(position).1)
  named: [Limit?; 4] = [none, none, current, rng.below(17)]
  :limit(position, rng.below(17), named[rng.below(4)])
}

// Each of its changes makes sense in its turn, so it's judged by its result.
pub fn Model.random_restow(self, edit rng: random.Rng, number: Int) -> Ask {
  count = 2 + rng.below(5)
  var aboard = Set.of(@versions[@version()].cargo.map(c => c.id)), changes = List<(Id, Edit)>()
  while changes.size < count {
    (id, change) = random_change(edit rng)
    if (change is :add(_, _, _)) == aboard.has("C{id}") { continue }
    if change is :remove { aboard.swap_remove("C{id}") } else { aboard.add("C{id}") }
    changes.push((id, change))
  }

  :amend(0, number, @version(), changes)
}

// Carries out a request, and returns the reply that the server should give.
pub fn Model.reply(edit self, ask: Ask) -> Text {
  match ask {
    :get(version) => @listing(version else @version())
    :rules => @plan.rules()
    :limit(position, kilos, was) => @set_limit(slot_at(position).0, slot_at(position).1, kilos, was)
    :amend(clerk, number, base, changes) => {
      if base != @version() { return "STALE {number} {@version()}{@changed_since(base)}" }
      if @amend(changes, " clerk{clerk} {number}") is some((reason, id)) {
        culprit = if changes.size > 1 { " for {id}" } else { "" }
        return "REFUSED {number} {reason}{culprit}"
      }

      "ACCEPTED {number} {@version()}"
    }
  }
}

fn Model.set_limit(edit self, bay: Int, row: Int, kilos: Int, was: Limit?) -> Text {
  if bay > @plan.size.0 or row > @plan.size.1 { return "ERR no_such_stack" }
  current = @plan.limit(bay, row)
  if was is some(named) and named != current { return "ERR limit_changed {bay}-{row} {current}" }

  others = @plan.own_limits.filter(((stack, _)) => stack != (bay, row))
  plan = Plan { ..@plan, own_limits: others + [((bay, row), kilos)] }
  if plan.danger(@versions[@version()].cargo) is some(reason) { return "ERR {reason}" }

  @plan = plan
  "LIMITED {bay}-{row} {kilos}"
}

fn Model.listing(self, number: Int) -> Text {
  version = @versions.get(number) else return "ERR no_such_version {@version()}"
  lines = version.cargo
    .sorted_by(c => c.slot)
    .map(c => "\n{spell(c.slot)} {c.id} {c.kilos} {classes[c.class]}")
  "MANIFEST {number} {version.cargo.size}{version.author}{lines.join("")}"
}

fn Plan.rules(self) -> Text {
  limits = @own_limits
    .filter(((_, limit)) => limit != @usual_limit)
    .sorted()
    .map((((bay, row), limit)) => "\n{bay}-{row}={limit}")
  var pairs = @forbidden.map(((a, b)) => (min(a, b), max(a, b))).sorted()
  pairs.dedup()
  lines = limits + pairs.map(((a, b)) => "\n{classes[a]} {classes[b]}")
  "RULES {@size.0} {@size.1} {@size.2} {@usual_limit} {limits.size} {pairs.size}{lines.join("")}"
}

fn Model.changed_since(self, base: Int) -> Text {
  var slots = List<(Int, Int, Int)>()
  for number, version in @versions {
    if number > base {
      for slot in version.touched { slots.push_unique(slot) }
    }
  }

  slots.sorted().map(slot => " {spell(slot)}").join("")
}

// Returns the reason for a refusal, and the container at fault.
fn Model.amend(edit self, changes: [(Id, Edit)], author: Str) -> (Text, Text)? {
  before = copy @versions[@version()].cargo
  var after = copy before, named = List<Text>()
  for (number, change) in changes {
    id = "C{number}"
    if make_change(edit after, id, change) is some(reason) { return (reason, id) }
    named.push_unique(id)
  }

  var aboard = before.filter(c => not named.has(c.id))
  for id in named {
    // The one that's put back comes last, so that a clash is reported by the other one.
    aboard = aboard.sorted_by(c => c.slot) + after.filter(c => c.id == id)
    if @plan.danger(aboard) is some(reason) { return (reason, id) }
  }

  touched = (before + after).filter(c => named.has(c.id)).map(c => c.slot)
  @versions.push(Version { cargo: after, touched, author })
  none
}

// Returns why the change makes no sense, if it doesn't.
fn make_change(edit cargo: List<Cargo>, id: Str, change: Edit) -> Text? {
  before = cargo.filter(c => c.id == id)
  after: List<Cargo> = match (change, before[..]) {
    (:add(position, kilos, class), []) => [Cargo { id, slot: slot_at(position), kilos, class }]
    (:add(_, _, _), [was, ..]) => return "already_aboard {spell(was.slot)}"
    (_, []) => return "no_such_container"
    (:move(position), [was, ..]) => [Cargo { ..was, slot: slot_at(position) }]
    (:weigh(kilos), [was, ..]) => [Cargo { ..was, kilos }]
    (:classify(class), [was, ..]) => [Cargo { ..was, class }]
    (:remove, _) => []
  }

  cargo = cargo.filter(c => c.id != id) + after
  none
}

// Returns what's wrong with a whole load, if anything.
pub fn Plan.danger(self, cargo: [Cargo]) -> Text? {
  for i, a in cargo {
    if a.slot.0 > @size.0 or a.slot.1 > @size.1 or a.slot.2 > @size.2 {
      return "no_such_slot {spell(a.slot)}"
    }

    if cargo[i + 1..].any(b => b.slot == a.slot) { return "occupied {spell(a.slot)} {a.id}" }
  }

  for a in cargo {
    (bay, row, _) = a.slot
    total = cargo.filter(b => b.slot.0 == bay and b.slot.1 == row).sum(b => b.kilos)
    limit = @limit(bay, row)
    if total > limit { return "overweight {bay}-{row} {total} {limit}" }
  }

  for i, a in cargo {
    for b in cargo[i + 1..] {
      gaps = [a.slot.0 - b.slot.0, a.slot.1 - b.slot.1, a.slot.2 - b.slot.2]
      if gaps.all(gap => gap.abs() <= 1) and @forbids(a.class, b.class) {
        return "segregation {spell(a.slot)} {classes[a.class]}"
      }
    }
  }

  none
}

pub fn Plan.limit(self, bay: Int, row: Int) -> Int {
  @own_limits.first_where(((stack, _)) => stack == (bay, row))?.1 else @usual_limit
}

pub fn Plan.forbids(self, a: Class, b: Class) -> Bool {
  @forbidden.has((a, b)) or @forbidden.has((b, a))
}
