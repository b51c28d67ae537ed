// Hazard classes, and the table of those that mustn't be stowed next to each other.
import bytes { Bytes }

// The IMDG Code's classes and divisions, and one for cargo that isn't dangerous.
pub table Hazard        | code: Str {
  harmless              | "none"
  mass_explosive        | "1.1"
  projecting_explosive  | "1.2"
  fire_explosive        | "1.3"
  minor_explosive       | "1.4"
  insensitive_explosive | "1.5"
  insensitive_article   | "1.6"
  flammable_gas         | "2.1"
  inert_gas             | "2.2"
  toxic_gas             | "2.3"
  flammable_liquid      | "3"
  flammable_solid       | "4.1"
  self_heating          | "4.2"
  dangerous_when_wet    | "4.3"
  oxidizer              | "5.1"
  organic_peroxide      | "5.2"
  toxic                 | "6.1"
  infectious            | "6.2"
  radioactive           | "7"
  corrosive             | "8"
  miscellaneous         | "9"
}

pub fn Hazard.from_code(code: Str) -> Hazard? {
  claim every hazard: Hazard { (result == hazard) == (hazard.code == code) }

  Hazard.all.first_where(hazard => hazard.code == code)
}

// Each pair is kept the way round that the operator wrote it, so read them through `forbids`.
pub data Table { pairs: Set<(Hazard, Hazard)> }
pub Table is Bytes

pub fn Table.forbids(self, a: Hazard, b: Hazard) -> Bool {
  // Two classes are forbidden together exactly when the table lists them, either way round.
  claim result == any pair in @pairs { pair == (a, b) or pair == (b, a) }

  @pairs.has((a, b)) or @pairs.has((b, a))
}

// **Symmetry.** Whatever the table, a pair gets the same answer in either order.
pub proof fn order_is_ignored(segregation: Table, a: Hazard, b: Hazard) {
  claim segregation.forbids(a, b) == segregation.forbids(b, a)
}

pub type BadTable =
  | no_end(odd_line: Int?)  // An odd line break can hide an END, so the first is reported too.
  | bad_line(number: Int)
  | odd_line_break(number: Int)
  | after_end(number: Int)
  | empty

// Whether a rule has `a` before its colon, and `b` among the words after it.
spec fn lists(rule: [u8], a: Hazard, b: Hazard) -> Bool {
  (before, after) = rule.cut(':')
  before.trim() == a.code.bytes and after is some(words) and words.word_list().has(b.code.bytes)
}

spec fn is_class(word: [u8]) -> Bool { Hazard.all.any(hazard => hazard.code.bytes == word) }

// A rule is a class, a colon, and one or more classes.
spec fn is_rule(rule: [u8]) -> Bool {
  (before, after) = rule.cut(':')
  is_class(before.trim())
    and after is some(words)
    and words.word_list().size > 0
    and every word in words.word_list() { is_class(word) }
}

spec fn has_just_the_pairs(pairs: Set<(Hazard, Hazard)>, lines: [Str]) -> Bool {
  every a: Hazard {
    every b: Hazard {
      pairs.has((a, b))
        == any line in lines { not rule_on(line).is_blank() and lists(rule_on(line), a, b) }
    }
  }
}

// A line without its comment.
fn rule_on(line: Str) -> Str {
  claim result == line[..line.find_or_end('#')]

  line.cut('#').0
}

// An editor may start a new line at any of these, but `lines` doesn't. So a comment that ran on
// past one would hide what looks like a rule.
fn has_odd_break(line: Str) -> Bool {
  ["\r", "\u{b}", "\u{c}", "\u{85}", "\u{2028}", "\u{2029}"].any(odd => line.contains(odd))
}

fn is_end(line: Str) -> Bool { rule_on(line).trim() == "END" }

// Reads lines such as "3: 2.1 5.1", which forbids class 3 next to 2.1 or 5.1, and then "END". A `#`
// starts a comment. A table with no pairs is refused, as it's likelier to be the wrong file.
pub fn parse(text: Str) -> Table fails BadTable {
  // **It hasn't lost its end.** The last line that says anything says END.
  claim if succeeds {
    any at, line in text.lines() {
      rule_on(line).trim() == "END"
        and text.lines()[at + 1..].all(later => rule_on(later).is_blank())
    }
  }

  // The table has every pair that the file lists, and no others.
  claim if succeeds {
    text.lines().find_where(line => is_end(line)) is some(at)
      and has_just_the_pairs(result.pairs, text.lines()[..at])
  }

  // It's read exactly when it has an END, no line has a mistake, and some line has a rule.
  claim succeeds
    == (text.lines().find_where(line => is_end(line)) is some(at)
      and text.lines()[..at].all(line => rule_on(line).is_blank() or is_rule(rule_on(line)))
      and text.lines()[at + 1..].all(line => rule_on(line).is_blank())
      and text.lines().all(line => not has_odd_break(line))
      and text.lines()[..at].any(line => not rule_on(line).is_blank()))

  // This comes first, since a cut may have left a last line that looks like a mistake.
  lines = text.lines()
  end = lines.find_where(line => is_end(line))
    else fail BadTable.no_end(lines.find_where(line => has_odd_break(line)).map(index => index + 1))

  pairs = parse_rules(lines[..end])
  for index in end..lines.size {
    if has_odd_break(lines[index]) { fail BadTable.odd_line_break(index + 1) }
    if index > end and not rule_on(lines[index]).is_blank() { fail BadTable.after_end(index + 1) }
  }

  if pairs.is_empty() { fail BadTable.empty }
  Table { pairs }
}

// Reads the lines that come before END.
fn parse_rules(lines: [Str]) -> Set<(Hazard, Hazard)> fails BadTable {
  claim if succeeds { has_just_the_pairs(result, lines) }
  claim if succeeds {
    result.is_empty() == lines.all(line => rule_on(line).is_blank())
  }

  claim succeeds
    == (lines.all(line => rule_on(line).is_blank() or is_rule(rule_on(line)))
      and lines.all(line => not has_odd_break(line)))

  var pairs = Set<(Hazard, Hazard)>()
  for index, line in lines {
    invariant has_just_the_pairs(pairs, lines[..index])

    // No line so far has a mistake.
    invariant lines[..index].all(done => rule_on(done).is_blank() or is_rule(rule_on(done)))

    // Every rule adds a pair.
    invariant pairs.is_empty() == lines[..index].all(done => rule_on(done).is_blank())

    if has_odd_break(line) { fail BadTable.odd_line_break(index + 1) }
    rule = rule_on(line)
    if rule.is_blank() { continue }
    listed = parse_rule(rule) else fail BadTable.bad_line(index + 1)
    pairs.extend(listed)
    prove pairs.has(listed[0])
  }

  pairs
}

fn parse_rule(rule: Str) -> List<(Hazard, Hazard)>? {
  claim (result is not none) == is_rule(rule)
  claim if result is some(listed) { listed.size > 0 }
  claim if result is some(listed) {
    every a: Hazard {
      every b: Hazard { listed.has((a, b)) == lists(rule, a, b) }
    }
  }

  (code, other_codes) = rule.cut(':')
  hazard = try Hazard.from_code(code.trim())
  var pairs = List<(Hazard, Hazard)>()
  for at, other in (try other_codes).words().list() {
    invariant other_codes is some(codes)
      and pairs.map(pair => pair.1.code.bytes) == codes.word_list()[..at]
    invariant every pair in pairs { pair.0 == hazard }

    pairs.push((hazard, try Hazard.from_code(other)))
  }

  if pairs.is_empty() { none } else { pairs }
}
