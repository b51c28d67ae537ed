test "a pair that's listed once is forbidden in either order, and no others are" {
  segregation = parse("# A comment\n\n3: 2.1 5.1  # Another\r\n7 : 7\nEND\n")
  a = each(Hazard.all)
  b = each(Hazard.all)
  expect segregation.forbids(a, b)
    == ("{a.code} {b.code}" is "3 2.1" | "2.1 3" | "3 5.1" | "5.1 3" | "7 7")
}

test "a mistake in a table is reported with its line" {
  line = each("3 5.1", "3:", ": 3", "3: 5", "10: 3", "3 8: 5.1", "3: 5.1, 8")
  expect parse("8: 4.3\n\n{line}\nEND\n") fails :bad_line(3)
}

expect parse("# Nothing but a comment\nEND\n") fails :empty

test "only END by itself ends a table" {
  line = each("", "EN", "end", "ENDS", "END 3", "END:", "E ND", "# END", "8: 4.3 END")
  expect parse("3: 5.1\n{line}\n") fails :no_end(none)
}

test "whatever follows END is reported with its line, unless it's blank or a comment" {
  line = each("4.1: 8", "END", "x # a note")
  expect parse("3: 5.1\nEND\n \n# a note\n{line}") fails :after_end(5)
  expect parse("END\n{line}") fails :after_end(2)
}

expect parse("3: 5.1\nEND # checked\r4.1: 8") fails :odd_line_break(2)
expect parse("3: 5.1\nEND\n# a note\r4.1: 8") fails :odd_line_break(3)

test "each class has a code of its own" {
  hazard = each(Hazard.all)
  expect Hazard.from_code(hazard.code) == hazard
}

const sample: [u8] = embed "../segregation.sample.txt"

test "the sample table is read to the end of its longest line, and to its last line" {
  segregation = parse(sample.utf8_lossy())
  expect segregation.forbids(:oxidizer, :mass_explosive)
  expect segregation.forbids(:corrosive, :mass_explosive)
  expect segregation.forbids(:corrosive, :radioactive)
  expect not segregation.forbids(:miscellaneous, :mass_explosive)
}

test "the sample table is refused if it's cut at any byte before its END is whole" {
  expect sample.ends_with("\nEND\n")
  for size in 0..sample.size - 1 {
    expect parse(sample[..size].utf8_lossy()) fails :no_end(none)
  }
}

// All that Unicode counts as ending a line, so an editor may show what follows on a new one.
table Ending          | text: Str {
  lf                  | "\n"
  cr_lf               | "\r\n"
  cr                  | "\r"
  vertical_tab        | "\u{b}"
  form_feed           | "\u{c}"
  next_line           | "\u{85}"
  line_separator      | "\u{2028}"
  paragraph_separator | "\u{2029}"
}

data Line { pair: (Hazard, Hazard)?, has_comment: Bool, ending: Ending }

test "a table is refused or has every pair that an editor shows, however its lines end" (
  lines: List<Line>,
) {
  var text = ""
  for line in lines {
    if line.pair is some((a, b)) { text.add("{a.code}: {b.code}") }
    if line.has_comment { text.add(" # Århus – see §7…") }
    text.add(line.ending.text)
  }

  shown = Set.of(lines.filter_map(line => line.pair))
  segregation = parse("{text}END") catch _ {
    expect shown.is_empty() or lines.any(line => line.ending is not :lf | :cr_lf)
    return
  }

  expect segregation.pairs == shown
}

test "wherever a table is cut, it's refused or has lost no pair" (
  pairs: List<(Hazard, Hazard)>,
  has_cr_lf: Bool,
) {
  line_break = if has_cr_lf { "\r\n" } else { "\n" }
  rules = pairs.first_items(8).map(((a, b)) => "{a.code}: {b.code} 9 # END")
  text = (["# Up to END"] + rules + ["END", "# Checked"]).join(line_break)
  whole = Set.of(pairs.first_items(8).flat_map(((a, b)) => [(a, b), (a, Hazard.miscellaneous)]))
  for size in 0..=text.size {
    segregation = parse(text[..size]) catch _ { continue }
    expect segregation.pairs == whole
  }
}
