// Hazard classes, and the table of those that mustn't be stowed next to each other.
import bytes { Bytes }

// The IMDG Code's classes and divisions, and one for cargo that isn't dangerous.
pub table Hazard        | code: Str {
  harmless              | "none"
  mass_explosive        | "1.1"
  projecting_explosive  | "1.2"
  fire_explosive        | "1.3"
  minor_explosive       | "1.4"
  insensitive_explosive | "1.5"
  insensitive_article   | "1.6"
  flammable_gas         | "2.1"
  inert_gas             | "2.2"
  toxic_gas             | "2.3"
  flammable_liquid      | "3"
  flammable_solid       | "4.1"
  self_heating          | "4.2"
  dangerous_when_wet    | "4.3"
  oxidizer              | "5.1"
  organic_peroxide      | "5.2"
  toxic                 | "6.1"
  infectious            | "6.2"
  radioactive           | "7"
  corrosive             | "8"
  miscellaneous         | "9"
}

pub fn Hazard.from_code(code: Str) -> Hazard? {
  Hazard.all.first_where(hazard => hazard.code == code)
}

// Each pair is kept the way round that the operator wrote it, so read them through `forbids`.
pub data Table { pairs: Set<(Hazard, Hazard)> }
pub Table is Bytes

pub fn Table.forbids(self, a: Hazard, b: Hazard) -> Bool {
  // Two classes are forbidden together exactly when the table lists them, either way round.
  claim result == any pair in @pairs { pair == (a, b) or pair == (b, a) }

  @pairs.has((a, b)) or @pairs.has((b, a))
}

// **Symmetry.** Whatever the table, a pair gets the same answer in either order.
pub proof fn order_is_ignored(segregation: Table, a: Hazard, b: Hazard) {
  claim segregation.forbids(a, b) == segregation.forbids(b, a)
}

pub type BadTable = bad_line(number: Int) | empty

// Reads lines such as "3: 2.1 5.1", which forbids class 3 next to 2.1 or 5.1. A `#` starts a
// comment. A table with no pairs is refused, since it's likelier to be the wrong file than meant.
pub fn parse(text: Str) -> Table fails BadTable {
  var pairs = Set<(Hazard, Hazard)>()
  for index, line in text.lines() {
    (rule, _) = line.cut('#')
    if rule.is_blank() { continue }
    pairs.extend(parse_rule(rule) else fail BadTable.bad_line(index + 1))
  }

  if pairs.is_empty() { fail BadTable.empty }
  Table { pairs }
}

fn parse_rule(rule: Str) -> List<(Hazard, Hazard)>? {
  (code, other_codes) = rule.cut(':')
  hazard = try Hazard.from_code(code.trim())
  var pairs = List<(Hazard, Hazard)>()
  for other in (try other_codes).words() { pairs.push((hazard, try Hazard.from_code(other))) }

  if pairs.is_empty() { none } else { pairs }
}
