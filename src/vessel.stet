// The shape of a vessel: which slots it has, and how much each stack may weigh.
import bytes { Bytes }

// The largest vessels afloat have about half as many bays, and 25 rows and tiers. Each number is
// one byte, since every version keeps its slots in memory for good.
pub type Bay = u8 where 1 <= it <= 99
pub type Row = u8 where 1 <= it <= 40
pub type Tier = u8 where 1 <= it <= 30

// In kilograms. A limit of 0 is for a stack that can't be used, as where the hull narrows.
pub type WeightLimit = Int where 0 <= it <= 1_000_000_000

pub data Stack { bay: Bay, row: Row }
pub data Slot { stack: Stack, tier: Tier }

pub data Vessel {
  bays: Bay,
  rows: Row,
  tiers: Tier,
  usual_limit: WeightLimit,
  own_limits: Map<Stack, WeightLimit> = Map(),  // for the stacks that don't have the usual one
}

pub Vessel is Bytes

pub fn Vessel.has_stack(self, stack: Stack) -> Bool { stack.bay <= @bays and stack.row <= @rows }

pub fn Vessel.has_slot(self, slot: Slot) -> Bool {
  claim result == (slot.stack.bay <= @bays and slot.stack.row <= @rows and slot.tier <= @tiers)

  @has_stack(slot.stack) and slot.tier <= @tiers
}

pub fn Vessel.limit(self, stack: Stack) -> WeightLimit {
  claim result == if @own_limits.has(stack) { @own_limits[stack] } else { @usual_limit }

  @own_limits.get(stack) else @usual_limit
}

// Whether both have the same size and the same usual limit.
pub spec fn Vessel.is_built_like(self, other: Vessel) -> Bool {
  @bays == other.bays
    and @rows == other.rows
    and @tiers == other.tiers
    and @usual_limit == other.usual_limit
}

// Whether this is `before`, except that this one stack has this limit.
pub spec fn Vessel.has_new_limit(self, before: Vessel, stack: Stack, kilos: Int) -> Bool {
  @is_built_like(before) and every other: Stack {
    @limit(other) == if other == stack { kilos } else { before.limit(other) }
  }
}

// Two slots are neighbors if they touch, even at an edge or a corner.
pub spec fn are_neighbors(a: Slot, b: Slot) -> Bool {
  a != b
    and -1 <= a.stack.bay - b.stack.bay <= 1
    and -1 <= a.stack.row - b.stack.row <= 1
    and -1 <= a.tier - b.tier <= 1
}

// Returns the first of this slot's neighbors that `matches`, in order of bay, row and tier.
pub fn Slot.find_neighbor(self, matches: pure fn(Slot) -> Bool) -> Slot? {
  claim if result is some(found) { are_neighbors(self, found) and matches(found) }
  claim if result is none {
    every other: Slot {
      if are_neighbors(self, other) { not matches(other) }
    }
  }

  for bay in @stack.bay - 1..@stack.bay + 2 {
    for row in @stack.row - 1..@stack.row + 2 {
      for tier in @tier - 1..@tier + 2 {
        other = Slot.at(bay, row, tier) else continue
        if other != self and matches(other) { return other }
      }
    }
  }

  none
}

// Returns none if no vessel could have this slot.
pub fn Slot.at(bay: Int, row: Int, tier: Int) -> Slot? {
  Slot { stack: Stack { bay: try Bay.of(bay), row: try Row.of(row) }, tier: try Tier.of(tier) }
}
