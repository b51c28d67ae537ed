test "CREATE gives the vessel's size, its usual limit and any stacks with their own" {
  own_limits = Map<Stack, WeightLimit>.of_pairs([(Stack { bay: 2, row: 3 }, 0)])
  expect parse("CREATE aurora 2 3 4 90000 2-3=0")
    == :create("aurora", Vessel { bays: 2, rows: 3, tiers: 4, usual_limit: 90_000, own_limits })
}

test "every valid CREATE is read back" (name: Name, drawn: Vessel) {
  var vessel = copy drawn
  vessel.own_limits.retain((stack, _) => stack.bay <= drawn.bays and stack.row <= drawn.rows)
  limits = vessel.own_limits.map((stack, limit) => " {stack.bay}-{stack.row}={limit}").join("")
  size = "{vessel.bays} {vessel.rows} {vessel.tiers}"
  expect parse("CREATE {name} {size} {vessel.usual_limit}{limits}") == :create(name, vessel)
}

fn spell(slot: Slot) -> Text { "{slot.stack.bay}-{slot.stack.row}-{slot.tier}" }

type Number = Int where it >= 0

fn spell_step(step: Step) -> Text {
  id = step.id
  match step.change {
    :add(added) => "ADD {id} {spell(added.slot)} {added.weight} {added.hazard.code}"
    :move(slot) => "MOVE {id} {spell(slot)}"
    :set_weight(weight) => "WEIGHT {id} {weight}"
    :set_hazard(hazard) => "CLASS {id} {hazard.code}"
    :remove => "REMOVE {id}"
  }
}

test "every valid AMEND is read back" (name: Name, drawn: Amendment, number: Number) {
  changes = drawn.steps.map(step => spell_step(step)).join(" + ")
  expect parse("AMEND {name} {drawn.clerk} {number} {drawn.base} {changes}")
    == :amend(name, Amendment { ..drawn, number })
}

type Zeros = Int where 0 <= it <= 2

fn padded(number: Int, zeros: Zeros) -> Text { "{"0".repeat(zeros)}{number}" }

test "a slot is read just when it's written as the server writes it" (at: Slot, zeros: [Zeros; 3]) {
  word =
    "{padded(at.stack.bay, zeros[0])}-{padded(at.stack.row, zeros[1])}-{padded(at.tier, zeros[2])}"
  for change in ["ADD A {word} 5 3", "MOVE A {word}"] {
    line = "AMEND aurora ann 1 0 {change}"
    if word == spell(at) {
      expect parse(line) succeeds
    } else {
      expect parse(line) fails :invalid(:slot)
    }
  }
}

test "a stack is read just when it's written as the server writes it" (
  at: Stack,
  zeros: [Zeros; 2],
) {
  word = "{padded(at.bay, zeros[0])}-{padded(at.row, zeros[1])}"
  line = "CREATE aurora 99 40 30 9 {word}=5"
  if word == "{at.bay}-{at.row}" {
    expect parse(line) succeeds
  } else {
    expect parse(line) fails :invalid(:stack)
  }
}

test "every other number may have leading zeros" {
  for (with_zeros, without) in [
    ("CREATE aurora 02 003 04 090 1-1=00 2-3=07", "CREATE aurora 2 3 4 90 1-1=0 2-3=7"),
    ("AMEND aurora ann 01 00 ADD A 1-1-1 05 3", "AMEND aurora ann 1 0 ADD A 1-1-1 5 3"),
    ("AMEND aurora ann 00 01 WEIGHT A 005", "AMEND aurora ann 0 1 WEIGHT A 5"),
    ("GET aurora 01", "GET aurora 1"),
  ] {
    expect parse(with_zeros) == parse(without)
  }
}

test "every valid GET is read back" (name: Name, version: Version) {
  expect parse("GET {name}") == :get(name, none)
  expect parse("GET {name} {version}") == :get(name, version)
}

test "every valid RULES is read back" (name: Name) { expect parse("RULES {name}") == :rules(name) }

test "every valid LIMIT is read back" (
  name: Name,
  stack: Stack,
  kilos: WeightLimit,
  was: WeightLimit,
  zeros: Zeros,
) {
  line = "LIMIT {name} {stack.bay}-{stack.row} {padded(kilos, zeros)}"
  expect parse(line) == :limit(name, stack, kilos, none)
  expect parse("{line} {padded(was, zeros)}") == :limit(name, stack, kilos, was)
}

test "a name may have each kind of character that README.md allows" {
  expect parse("GET azAZ09-_.") == :get("azAZ09-_.", none)
  expect parse("AMEND aurora azAZ09-_. 1 0 WEIGHT AZ09 1") succeeds
}

test "a bad CREATE is told which part is wrong" {
  expect parse("CREATE aurora 2 3 4") fails :invalid(:arguments)
  expect parse("CREATE a/b 2 3 4 9") fails :invalid(:manifest)
  expect parse("CREATE {"a".repeat(65)} 2 3 4 9") fails :invalid(:manifest)
  for size in ["0 1 1", "100 1 1", "1 41 1", "1 1 31", "1 1 x"] {
    expect parse("CREATE aurora {size} 9") fails :invalid(:size)
  }

  for limit in ["-1", "1000000001", "99999999999999999999", "9 1-1", "9 1-1=", "9 1-1=2.5"] {
    expect parse("CREATE aurora 2 3 4 {limit}") fails :invalid(:limit)
  }

  for stacks in ["3-1=5", "1-4=5", "0-1=5", "1=5", "1-1-1=5", "1-1=5 1-1=6", "1-1=5 01-1=6"] {
    expect parse("CREATE aurora 2 3 4 9 {stacks}") fails :invalid(:stack)
  }
}

test "a bad LIMIT is told the first part that's wrong" {
  for rest in ["", "aurora", "a/b 1-1", "aurora 1-1=5", "aurora 1-1 5 5 5"] {
    expect parse("LIMIT {rest}") fails :invalid(:arguments)
  }

  expect parse("LIMIT a/b 0-0 x") fails :invalid(:manifest)
  for stack in ["1", "1-", "1-1-1", "1-1=5", "0-1", "01-1", "1-01", "100-1", "1-41"] {
    expect parse("LIMIT aurora {stack} x") fails :invalid(:stack)
  }

  for limit in ["-1", "+1", "2.5", "1000000001", "99999999999999999999"] {
    for limits in ["{limit}", "{limit} 5", "5 {limit}"] {
      expect parse("LIMIT aurora 1-1 {limits}") fails :invalid(:limit)
    }
  }
}

test "a bad AMEND is told which part is wrong" {
  expect parse("AMEND aurora ann 1 0 MOVE") fails :invalid(:arguments)
  expect parse("AMEND aurora ann 1 0 REMOVE") fails :invalid(:arguments)
  expect parse("AMEND aurora zoë 1 0 MOVE A 1-1-1") fails :invalid(:clerk)
  expect parse("AMEND aurora ann -1 0 MOVE A 1-1-1") fails :invalid(:number)
  expect parse("AMEND aurora ann 1 9223372036854775808 MOVE A 1-1-1") fails :invalid(:version)
  expect parse("AMEND aurora ann 1 0 MOVE a 1-1-1") fails :invalid(:container)
  expect parse("AMEND aurora ann 1 0 CLASS A 5") fails :invalid(:class)
  for change in ["DROP A", "MOVE A", "ADD A 1-1-1 5", "WEIGHT A 5 000", "REMOVE A 1-1-1"] {
    expect parse("AMEND aurora ann 1 0 {change}") fails :invalid(:change)
  }

  for slot in ["1", "1-1", "1-1-", "1-1-1-1", "0-1-1", "1-41-1", "1-1-31"] {
    expect parse("AMEND aurora ann 1 0 MOVE A {slot}") fails :invalid(:slot)
  }

  for weight in ["0", "-5", "2.5", "1000000001"] {
    expect parse("AMEND aurora ann 1 0 WEIGHT A {weight}") fails :invalid(:weight)
  }
}

test "of several changes, the first that's malformed gets the error that it would get alone" {
  for (changes, part) in [
    ("WEIGHT A 1 +", Part.change),
    ("+ WEIGHT A 1", Part.change),
    ("+ +", Part.change),
    ("WEIGHT A 1 + + WEIGHT a 1", Part.change),
    ("WEIGHT A 1 + MOVE + WEIGHT a 1", Part.change),
    ("WEIGHT A 1 +WEIGHT B 1", Part.change),
    ("WEIGHT A 1 + DROP a + MOVE", Part.container),
    ("WEIGHT A 1 + MOVE C 1-1-02 + WEIGHT D 0", Part.slot),
    ("WEIGHT D 0 + MOVE C 1-1-02 +", Part.weight),
    ("+", Part.arguments),
  ] {
    expect parse("AMEND aurora ann 1 0 {changes}") fails :invalid(found) and found == part
  }
}

test "the number of changes is judged after the base, and before any change" {
  most = List.filled(1000, "WEIGHT A 1").join(" + ")
  expect parse("AMEND aurora ann 1 0 {most}") succeeds
  expect parse("AMEND aurora ann 1 0 {most} + WEIGHT A 1") fails :invalid(:arguments)
  expect parse("AMEND aurora ann 1 0 WEIGHT A 0 + {most}") fails :invalid(:arguments)
  expect parse("AMEND aurora ann 1 0 {most} +") fails :invalid(:arguments)
  expect parse("AMEND aurora ann 1 x {most} + WEIGHT A 1") fails :invalid(:version)
}

expect parse("GET aurora 1 2") fails :invalid(:arguments)
expect parse("GET aurora -1") fails :invalid(:version)
expect parse("") fails :unknown_command
expect parse("create aurora 2 3 4 9") fails :unknown_command
