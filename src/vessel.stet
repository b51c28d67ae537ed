// The shape of a vessel: which slots it has, and how much each stack may weigh.
import bytes { Bytes }

// The largest vessels afloat have about half as many bays, and 25 rows and tiers.
pub type Bay = Int where 1 <= it <= 99
pub type Row = Int where 1 <= it <= 40
pub type Tier = Int where 1 <= it <= 30

// In kilograms. A limit of 0 is for a stack that can't be used, as where the hull narrows.
pub type WeightLimit = Int where 0 <= it <= 1_000_000_000

pub data Stack { bay: Bay, row: Row }

pub data Vessel {
  bays: Bay,
  rows: Row,
  tiers: Tier,
  usual_limit: WeightLimit,
  own_limits: Map<Stack, WeightLimit> = Map(),  // for the stacks that don't have the usual one
}

pub Vessel is Bytes

pub fn Vessel.has_stack(self, stack: Stack) -> Bool { stack.bay <= @bays and stack.row <= @rows }
