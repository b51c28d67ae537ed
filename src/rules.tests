const small_vessel = Vessel { bays: 2, rows: 3, tiers: 4, usual_limit: 9 }

test "only the stacks whose limit differs are listed, in order of bay and then row" {
  var vessel = Vessel { ..small_vessel, bays: 99, rows: 40 }
  given: [(Bay, Row, WeightLimit)] = [
    (99, 40, 1_000_000_000),
    (10, 1, 0),
    (2, 10, 8),
    (1, 3, 9),
    (2, 9, 10),
  ]
  for (bay, row, limit) in given { vessel.own_limits[Stack { bay, row }] = limit }

  listed = Rules(vessel, segregation.parse("3: 8\nEND")).own_limits
  expect listed.map(own => "{own.bay}-{own.row}={own.kilos}")
    == ["2-9=10", "2-10=8", "10-1=0", "99-40=1000000000"]
}

test "a pair is listed once, however often and whichever way round the file gave it" {
  table = segregation.parse("9: 9 none\n5.1: 3 3\n3: 5.1 2.1\nnone: none\nEND")
  expect Rules(small_vessel, table).pairs.map(((a, b)) => "{a.code} {b.code}")
    == ["none none", "none 9", "2.1 3", "3 5.1", "9 9"]
}
