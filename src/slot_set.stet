// A set of slots with one bit for each, so that all of the largest vessel's fit in 15 KB.
import bitset { BitSet }
import ./vessel { Slot }

// If a vessel could have more, two slots would share a bit, and `add`'s claim would fail.
const max_rows = 40
const max_tiers = 30

pub type SlotSet { positions: BitSet = BitSet.new() }

pub fn SlotSet.new() -> SlotSet {
  claim every slot: Slot { not result.has(slot) }

  SlotSet {}
}

pub fn SlotSet.has(self, slot: Slot) -> Bool { @positions.has(position(slot)) }

pub fn SlotSet.add(edit self, slot: Slot) {
  claim every other: Slot { @has(other) == (other == slot or (old self).has(other)) }

  @positions.add(position(slot))
}

// Visits the slots in order of bay, row and tier.
pub fn SlotSet.each<E>(self, visit: fn(Slot) fails E) {
  for at in @positions.iter() {
    stack = at / max_tiers
    slot = Slot.at(stack / max_rows + 1, stack % max_rows + 1, at % max_tiers + 1)
    visit(slot else panic("only slots are added"))
  }
}

fn position(slot: Slot) -> Size {
  ((slot.stack.bay - 1) * max_rows + slot.stack.row - 1) * max_tiers + slot.tier - 1
}
