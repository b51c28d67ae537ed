// Parses a client's line into a request. README.md describes the protocol.
import ./names { Name }
import ./vessel { Bay, Row, Stack, Tier, Vessel, WeightLimit }

pub type Request = create(name: Name, vessel: Vessel)

// The part of a request that's malformed or out of range. `arguments` means too many or too few.
pub type Part = arguments | manifest | size | limit | stack

pub type BadRequest = unknown_command | invalid(Part)

pub fn parse(line: [u8]) -> Request fails BadRequest {
  text = line.utf8_lossy()
  words = text.words().list()
  match words {
    ["CREATE", name, bays, rows, tiers, limit, ..] =>
      :create(parse_name(name, :manifest), parse_vessel(bays, rows, tiers, limit, words[6..]))
    ["CREATE", ..] => fail BadRequest.invalid(:arguments)
    else => fail BadRequest.unknown_command
  }
}

fn parse_vessel(bays: Str, rows: Str, tiers: Str, limit: Str, own_limits: [Str]) -> Vessel {
  var vessel = Vessel {
    bays: Bay.of(parse_number(bays, :size)) else fail BadRequest.invalid(:size),
    rows: Row.of(parse_number(rows, :size)) else fail BadRequest.invalid(:size),
    tiers: Tier.of(parse_number(tiers, :size)) else fail BadRequest.invalid(:size),
    usual_limit: parse_limit(limit),
  }

  for word in own_limits {
    (stack_text, limit_text) = word.cut('=')
    stack = parse_stack(stack_text, :stack)
    if not vessel.has_stack(stack) or vessel.own_limits.has(stack) {
      fail BadRequest.invalid(:stack)
    }

    vessel.own_limits[stack] = parse_limit(limit_text else fail BadRequest.invalid(:limit))
  }

  vessel
}

// Reads BAY-ROW.
fn parse_stack(word: Str, part: Part) -> Stack {
  [bay, row] = word.split('-').list() else fail BadRequest.invalid(part)
  Stack {
    bay: Bay.of(parse_number(bay, part)) else fail BadRequest.invalid(part),
    row: Row.of(parse_number(row, part)) else fail BadRequest.invalid(part),
  }
}

fn parse_limit(word: Str) -> WeightLimit {
  WeightLimit.of(parse_number(word, :limit)) else fail BadRequest.invalid(:limit)
}

fn parse_name(word: Str, part: Part) -> Name { Name.of(word) else fail BadRequest.invalid(part) }

fn parse_number(word: Str, part: Part) -> Int {
  word.parse_digits(10) else fail BadRequest.invalid(part)
}
