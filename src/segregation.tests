test "a pair that's listed once is forbidden in either order, and no others are" {
  segregation = parse("# A comment\n\n3: 2.1 5.1  # Another\r\n7 : 7\n")
  a = each(Hazard.all)
  b = each(Hazard.all)
  expect segregation.forbids(a, b)
    == ("{a.code} {b.code}" is "3 2.1" | "2.1 3" | "3 5.1" | "5.1 3" | "7 7")
}

test "a mistake in a table is reported with its line" {
  line = each("3 5.1", "3:", ": 3", "3: 5", "10: 3", "3 8: 5.1", "3: 5.1, 8")
  expect parse("8: 4.3\n\n{line}\n") fails :bad_line(3)
}

expect parse("# Nothing but a comment\n") fails :empty

test "each class has a code of its own" {
  hazard = each(Hazard.all)
  expect Hazard.from_code(hazard.code) == hazard
}

const sample: [u8] = embed "../segregation.sample.txt"

test "the sample table is read to the end of its longest line, and to its last line" {
  segregation = parse(sample.utf8_lossy())
  expect segregation.forbids(:oxidizer, :mass_explosive)
  expect segregation.forbids(:corrosive, :mass_explosive)
  expect segregation.forbids(:corrosive, :radioactive)
  expect not segregation.forbids(:miscellaneous, :mass_explosive)
}
