// Parses a client's line into a request. README.md describes the protocol.
import ./amendments { Amendment, Change, Step, Steps, Version, max_steps }
import ./names { ContainerId, Name }
import ./segregation { Hazard }
import ./stowage { Container, Weight }
import ./vessel { Bay, Row, Slot, Stack, Tier, Vessel, WeightLimit }

pub type Request =
  | create(name: Name, vessel: Vessel)
  | amend(name: Name, amendment: Amendment)
  | get(name: Name, version: Version?)
  | rules(name: Name)
  | limit(name: Name, stack: Stack, kilos: WeightLimit, was: WeightLimit?)

// The part of a request that's malformed or out of range. `arguments` means too many or too few.
pub type Part =
  | arguments
  | manifest
  | size
  | limit
  | stack
  | clerk
  | number
  | version
  | change
  | container
  | slot
  | weight
  | class

pub type BadRequest = unknown_command | invalid(Part)

spec fn says_number(word: [u8], number: Int) -> Bool { word.parse_digits(10) == number }

// A bay, a row or a tier is written as it's counted, so its first digit is 1 to 9.
spec fn says_position(word: [u8], position: Int) -> Bool {
  says_number(word, position) and word is ['1'..='9', ..]
}

spec fn says_stack(word: [u8], stack: Stack) -> Bool {
  word.parts('-') is [bay, row] and says_position(bay, stack.bay) and says_position(row, stack.row)
}

spec fn says_slot(word: [u8], slot: Slot) -> Bool {
  word.find_last('-') is some(dash)
    and says_stack(word[..dash], slot.stack)
    and says_position(word[dash + 1..], slot.tier)
}

// Whether the stacks with a limit of their own are just those that the words name, with the limits
// that the words give.
spec fn says_own_limits(words: [Str], own_limits: Map<Stack, WeightLimit>) -> Bool {
  own_limits.size == words.size and every at, entry in own_limits.entry_list() {
    (stack, limit) = words[at].bytes.cut('=')
    says_stack(stack, entry.key) and limit is some(digits) and says_number(digits, entry.value)
  }
}

spec fn says_change(action: Str, values: [Str], change: Change) -> Bool {
  match change {
    :add(container) => action == "ADD"
      and values is [slot, weight, class]
      and says_slot(slot, container.slot)
      and says_number(weight, container.weight)
      and class == container.hazard.code
    :move(to) => action == "MOVE" and values is [slot] and says_slot(slot, to)
    :set_weight(kilos) => action == "WEIGHT" and values is [weight] and says_number(weight, kilos)
    :set_hazard(hazard) => action == "CLASS" and values is [class] and class == hazard.code
    :remove => action == "REMOVE" and values is []
  }
}

spec fn says_step(words: [Str], step: Step) -> Bool {
  words is [action, id, ..] and id == step.id and says_change(action, words[2..], step.change)
}

// Whether there's a step for each run of words between the `+` words, in the same order.
spec fn says_steps(words: [Str], steps: [Step]) -> Bool {
  changes = words.split_where(word => word == "+")
  steps.size == changes.size and every at, step in steps { says_step(changes[at], step) }
}

// Whether a request is what these words say, with none of them left out.
spec fn says(words: [Str], request: Request) -> Bool {
  match request {
    :create(manifest, vessel) => words is ["CREATE", name, bays, rows, tiers, limit, ..]
      and name == manifest
      and says_number(bays, vessel.bays)
      and says_number(rows, vessel.rows)
      and says_number(tiers, vessel.tiers)
      and says_number(limit, vessel.usual_limit)
      and says_own_limits(words[6..], vessel.own_limits)
    :amend(manifest, amendment) => words is ["AMEND", name, clerk, number, base, _, _, ..]
      and name == manifest
      and clerk == amendment.clerk
      and says_number(number, amendment.number)
      and says_number(base, amendment.base)
      and says_steps(words[5..], amendment.steps)
    :get(manifest, none) => words is ["GET", name] and name == manifest
    :get(manifest, some(wanted)) =>
      words is ["GET", name, version] and name == manifest and says_number(version, wanted)
    :rules(manifest) => words is ["RULES", name] and name == manifest
    :limit(manifest, at, kilos, was) => words is ["LIMIT", name, stack, limit, ..]
      and name == manifest
      and says_stack(stack, at)
      and says_number(limit, kilos)
      and match was {
        none => words.size == 4
        some(replaced) => words.size == 5 and says_number(words[4], replaced)
      }
  }
}

pub fn parse(line: [u8]) -> Request fails BadRequest {
  // A line may be refused, but it's never misread.
  claim if succeeds { says(line.utf8_lossy().words().list(), result) }
  claim never panics

  text = line.utf8_lossy()
  words = text.words().list()
  match words {
    ["CREATE", name, bays, rows, tiers, limit, ..] =>
      :create(parse_name(name, :manifest), parse_vessel(bays, rows, tiers, limit, words[6..]))
    ["AMEND", name, clerk, number, base, _, _, ..] => :amend(
      parse_name(name, :manifest),
      Amendment {
        clerk: parse_name(clerk, :clerk),
        number: parse_number(number, :number),
        base: parse_version(base),
        steps: parse_steps(words[5..]),
      },
    )
    ["GET", name] => :get(parse_name(name, :manifest), none)
    ["GET", name, version] => :get(parse_name(name, :manifest), parse_version(version))
    ["RULES", name] => :rules(parse_name(name, :manifest))
    ["LIMIT", name, stack, limit] =>
      :limit(parse_name(name, :manifest), parse_stack(stack, :stack), parse_limit(limit), none)
    ["LIMIT", name, stack, limit, was] => :limit(
      parse_name(name, :manifest),
      parse_stack(stack, :stack),
      parse_limit(limit),
      parse_limit(was),
    )
    ["CREATE" | "AMEND" | "GET" | "RULES" | "LIMIT", ..] => fail BadRequest.invalid(:arguments)
    else => fail BadRequest.unknown_command
  }
}

fn parse_vessel(bays: Str, rows: Str, tiers: Str, limit: Str, own_limits: [Str]) -> Vessel {
  claim if succeeds {
    says_number(bays, result.bays)
      and says_number(rows, result.rows)
      and says_number(tiers, result.tiers)
      and says_number(limit, result.usual_limit)
      and says_own_limits(own_limits, result.own_limits)
  }

  var vessel = Vessel {
    bays: Bay.of(parse_number(bays, :size)) else fail BadRequest.invalid(:size),
    rows: Row.of(parse_number(rows, :size)) else fail BadRequest.invalid(:size),
    tiers: Tier.of(parse_number(tiers, :size)) else fail BadRequest.invalid(:size),
    usual_limit: parse_limit(limit),
  }

  for at, word in own_limits {
    invariant says_own_limits(own_limits[..at], vessel.own_limits)

    (stack_text, limit_text) = word.cut('=')
    stack = parse_stack(stack_text, :stack)
    if not vessel.has_stack(stack) or vessel.own_limits.has(stack) {
      fail BadRequest.invalid(:stack)
    }

    vessel.own_limits[stack] = parse_limit(limit_text else fail BadRequest.invalid(:limit))
  }

  vessel
}

fn parse_steps(words: [Str]) -> Steps {
  claim if succeeds { says_steps(words, result) }

  changes = words.split_where(word => word == "+")
  if changes.size > max_steps { fail BadRequest.invalid(:arguments) }
  changes.map(change => parse_step(change))
}

fn parse_step(words: [Str]) -> Step {
  claim if succeeds { says_step(words, result) }

  [action, id, ..] = words else fail BadRequest.invalid(:change)
  Step {
    id: ContainerId.of(id) else fail BadRequest.invalid(:container),
    change: parse_change(action, words[2..]),
  }
}

fn parse_change(action: Str, values: [Str]) -> Change {
  claim if succeeds { says_change(action, values, result) }

  match (action, values) {
    ("ADD", [slot, weight, class]) => :add(Container {
      slot: parse_slot(slot),
      weight: parse_weight(weight),
      hazard: parse_hazard(class),
    })
    ("MOVE", [slot]) => :move(parse_slot(slot))
    ("WEIGHT", [weight]) => :set_weight(parse_weight(weight))
    ("CLASS", [class]) => :set_hazard(parse_hazard(class))
    ("REMOVE", []) => :remove
    else => fail BadRequest.invalid(:change)
  }
}

// Reads BAY-ROW-TIER.
fn parse_slot(word: Str) -> Slot {
  claim if succeeds { says_slot(word, result) }

  (stack, tier) = word.cut_last('-')
  number = parse_position(tier else fail BadRequest.invalid(:slot), :slot)
  Slot {
    stack: parse_stack(stack, :slot),
    tier: Tier.of(number) else fail BadRequest.invalid(:slot),
  }
}

// Reads BAY-ROW.
fn parse_stack(word: Str, part: Part) -> Stack {
  claim if succeeds { says_stack(word, result) }

  [bay, row] = word.split('-').list() else fail BadRequest.invalid(part)
  Stack {
    bay: Bay.of(parse_position(bay, part)) else fail BadRequest.invalid(part),
    row: Row.of(parse_position(row, part)) else fail BadRequest.invalid(part),
  }
}

// Reads a bay, a row or a tier. A leading zero is the mark of a bay plan, whose tiers go 02,
// 04, 06. Read as counted, slots that touch on the ship wouldn't be neighbors.
fn parse_position(word: Str, part: Part) -> Int {
  if word.starts_with("0") { fail BadRequest.invalid(part) }
  parse_number(word, part)
}

fn parse_limit(word: Str) -> WeightLimit {
  WeightLimit.of(parse_number(word, :limit)) else fail BadRequest.invalid(:limit)
}

fn parse_weight(word: Str) -> Weight {
  Weight.of(parse_number(word, :weight)) else fail BadRequest.invalid(:weight)
}

fn parse_hazard(word: Str) -> Hazard { Hazard.from_code(word) else fail BadRequest.invalid(:class) }

fn parse_version(word: Str) -> Version {
  Version.of(parse_number(word, :version)) else fail BadRequest.invalid(:version)
}

fn parse_name(word: Str, part: Part) -> Name { Name.of(word) else fail BadRequest.invalid(part) }

fn parse_number(word: Str, part: Part) -> Int {
  word.parse_digits(10) else fail BadRequest.invalid(part)
}
