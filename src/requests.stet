// Parses a client's line into a request. README.md describes the protocol.
import ./manifest { Amendment, Change, Version }
import ./names { ContainerId, Name }
import ./segregation { Hazard }
import ./stowage { Container, Weight }
import ./vessel { Bay, Row, Slot, Stack, Tier, Vessel, WeightLimit }

pub type Request =
  | create(name: Name, vessel: Vessel)
  | amend(name: Name, amendment: Amendment)
  | get(name: Name, version: Version?)

// The part of a request that's malformed or out of range. `arguments` means too many or too few.
pub type Part =
  | arguments
  | manifest
  | size
  | limit
  | stack
  | clerk
  | number
  | version
  | change
  | container
  | slot
  | weight
  | class

pub type BadRequest = unknown_command | invalid(Part)

pub fn parse(line: [u8]) -> Request fails BadRequest {
  text = line.utf8_lossy()
  words = text.words().list()
  match words {
    ["CREATE", name, bays, rows, tiers, limit, ..] =>
      :create(parse_name(name, :manifest), parse_vessel(bays, rows, tiers, limit, words[6..]))
    ["AMEND", name, clerk, number, base, action, id, ..] => :amend(
      parse_name(name, :manifest),
      Amendment {
        clerk: parse_name(clerk, :clerk),
        number: parse_number(number, :number),
        base: parse_version(base),
        id: ContainerId.of(id) else fail BadRequest.invalid(:container),
        change: parse_change(action, words[7..]),
      },
    )
    ["GET", name] => :get(parse_name(name, :manifest), none)
    ["GET", name, version] => :get(parse_name(name, :manifest), parse_version(version))
    ["CREATE" | "AMEND" | "GET", ..] => fail BadRequest.invalid(:arguments)
    else => fail BadRequest.unknown_command
  }
}

fn parse_vessel(bays: Str, rows: Str, tiers: Str, limit: Str, own_limits: [Str]) -> Vessel {
  var vessel = Vessel {
    bays: Bay.of(parse_number(bays, :size)) else fail BadRequest.invalid(:size),
    rows: Row.of(parse_number(rows, :size)) else fail BadRequest.invalid(:size),
    tiers: Tier.of(parse_number(tiers, :size)) else fail BadRequest.invalid(:size),
    usual_limit: parse_limit(limit),
  }

  for word in own_limits {
    (stack_text, limit_text) = word.cut('=')
    stack = parse_stack(stack_text, :stack)
    if not vessel.has_stack(stack) or vessel.own_limits.has(stack) {
      fail BadRequest.invalid(:stack)
    }

    vessel.own_limits[stack] = parse_limit(limit_text else fail BadRequest.invalid(:limit))
  }

  vessel
}

fn parse_change(action: Str, values: [Str]) -> Change {
  match (action, values) {
    ("ADD", [slot, weight, class]) => :add(Container {
      slot: parse_slot(slot),
      weight: parse_weight(weight),
      hazard: parse_hazard(class),
    })
    ("MOVE", [slot]) => :move(parse_slot(slot))
    ("WEIGHT", [weight]) => :set_weight(parse_weight(weight))
    ("CLASS", [class]) => :set_hazard(parse_hazard(class))
    else => fail BadRequest.invalid(:change)
  }
}

// Reads BAY-ROW-TIER.
fn parse_slot(word: Str) -> Slot {
  (stack, tier) = word.cut_last('-')
  number = parse_number(tier else fail BadRequest.invalid(:slot), :slot)
  Slot {
    stack: parse_stack(stack, :slot),
    tier: Tier.of(number) else fail BadRequest.invalid(:slot),
  }
}

// Reads BAY-ROW.
fn parse_stack(word: Str, part: Part) -> Stack {
  [bay, row] = word.split('-').list() else fail BadRequest.invalid(part)
  Stack {
    bay: Bay.of(parse_number(bay, part)) else fail BadRequest.invalid(part),
    row: Row.of(parse_number(row, part)) else fail BadRequest.invalid(part),
  }
}

fn parse_limit(word: Str) -> WeightLimit {
  WeightLimit.of(parse_number(word, :limit)) else fail BadRequest.invalid(:limit)
}

fn parse_weight(word: Str) -> Weight {
  Weight.of(parse_number(word, :weight)) else fail BadRequest.invalid(:weight)
}

fn parse_hazard(word: Str) -> Hazard { Hazard.from_code(word) else fail BadRequest.invalid(:class) }

fn parse_version(word: Str) -> Version {
  Version.of(parse_number(word, :version)) else fail BadRequest.invalid(:version)
}

fn parse_name(word: Str, part: Part) -> Name { Name.of(word) else fail BadRequest.invalid(part) }

fn parse_number(word: Str, part: Part) -> Int {
  word.parse_digits(10) else fail BadRequest.invalid(part)
}
