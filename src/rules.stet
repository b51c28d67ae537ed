// The rules that a manifest is held to, in the order that a client is shown them.
import ./segregation { Hazard }
import ./vessel { Bay, Row, Stack, Tier, Vessel, WeightLimit }

// Its numbers are narrow, so that all of the largest vessel's fit in 32 KB.
pub data OwnLimit { bay: u8, row: u8, kilos: u32 }

pub data Rules {
  bays: Bay,
  rows: Row,
  tiers: Tier,
  usual_limit: WeightLimit,
  own_limits: List<OwnLimit>,
  pairs: List<(Hazard, Hazard)>,
}

// Whether the list has just the stacks whose limit isn't the usual one, each with its limit, in
// order of bay and then row.
spec fn shows_limits(listed: [OwnLimit], vessel: Vessel) -> Bool {
  every own in listed { is_own_limit(own, vessel) }
    and every stack: Stack {
      if vessel.has_stack(stack) and vessel.limit(stack) != vessel.usual_limit {
        any own in listed { own.bay == stack.bay and own.row == stack.row }
      }
    }
    and listed.strictly_sorted((a, b) => a.bay < b.bay or (a.bay == b.bay and a.row < b.row))
}

spec fn is_own_limit(own: OwnLimit, vessel: Vessel) -> Bool {
  1 <= own.bay <= vessel.bays
    and 1 <= own.row <= vessel.rows
    and own.kilos == vessel.limit(Stack { bay: own.bay, row: own.row })
    and own.kilos != vessel.usual_limit
}

// Whether the list has just the pairs that the table forbids, each once and with its earlier class
// first, in order of first class and then second.
spec fn shows_pairs(listed: [(Hazard, Hazard)], table: segregation.Table) -> Bool {
  are_in_order(listed) and every a: Hazard {
    every b: Hazard {
      listed.has((a, b)) == (Int(a) <= Int(b) and table.forbids(a, b))
    }
  }
}

spec fn are_in_order(pairs: [(Hazard, Hazard)]) -> Bool {
  pairs.strictly_sorted((x, y) => Int(x.0) < Int(y.0) or (x.0 == y.0 and Int(x.1) < Int(y.1)))
}

// **What's shown is what's checked.** `limit` and `forbids` are the calls that say what's safe.
pub spec fn Rules.are_those_of(self, vessel: Vessel, table: segregation.Table) -> Bool {
  @bays == vessel.bays
    and @rows == vessel.rows
    and @tiers == vessel.tiers
    and @usual_limit == vessel.usual_limit
    and shows_limits(@own_limits, vessel)
    and shows_pairs(@pairs, table)
}

pub fn Rules.new(vessel: Vessel, table: segregation.Table) -> Rules {
  claim result.are_those_of(vessel, table)

  Rules {
    bays: vessel.bays,
    rows: vessel.rows,
    tiers: vessel.tiers,
    usual_limit: vessel.usual_limit,
    own_limits: list_limits(vessel),
    pairs: list_pairs(table),
  }
}

fn list_limits(vessel: Vessel) -> List<OwnLimit> {
  claim shows_limits(result, vessel)

  var listed = List<OwnLimit>()
  for bay in 1..vessel.bays + 1 {
    for row in 1..vessel.rows + 1 {
      limit = vessel.limit(Stack { bay, row })
      if limit != vessel.usual_limit {
        listed.push(OwnLimit { bay: u8(bay), row: u8(row), kilos: u32(limit) })
      }
    }
  }

  listed
}

fn list_pairs(table: segregation.Table) -> List<(Hazard, Hazard)> {
  claim shows_pairs(result, table)

  var listed = List<(Hazard, Hazard)>()
  for first, a in Hazard.all {
    for second, b in Hazard.all {
      invariant has_pairs_before(listed, table, first, second)

      // So the next pair belongs at the end.
      invariant every (x, y) in listed { Int(x) < first or (Int(x) == first and Int(y) < second) }

      if first <= second and table.forbids(a, b) { listed.push((a, b)) }
    }
  }

  listed
}

// Whether the list is right as far as the classes of these two ranks.
spec fn has_pairs_before(
  listed: [(Hazard, Hazard)],
  table: segregation.Table,
  first: Int,
  second: Int,
) -> Bool {
  are_in_order(listed) and every a: Hazard {
    every b: Hazard {
      is_done = Int(a) < first or (Int(a) == first and Int(b) < second)
      listed.has((a, b)) == (is_done and Int(a) <= Int(b) and table.forbids(a, b))
    }
  }
}
