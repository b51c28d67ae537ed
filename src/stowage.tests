fn slot(bay: Int, row: Int, tier: Int) -> Slot { Slot.at(bay, row, tier) else panic("not a slot") }

fn container(at: Slot, weight: Weight = 1, hazard: Hazard = :harmless) -> Container {
  Container { slot: at, weight, hazard }
}

const first_stack = Stack { bay: 1, row: 1 }

// Five slots each way. The first stack holds 50 kg, and the others 100.
fn empty_hold() -> Stowage {
  own_limits = Map<Stack, WeightLimit>.of_pairs([(first_stack, 50)])
  table = segregation.parse("3: 5.1\n7: 7") catch _ { panic("not a table") }
  Stowage(Vessel { bays: 5, rows: 5, tiers: 5, usual_limit: 100, own_limits }, table)
}

test "a stack can be filled to exactly its own limit" {
  var hold = empty_hold()
  hold.put("A", container(slot(1, 1, 1), 30))
  expect hold.put("B", container(slot(1, 1, 5), 21)) fails :overweight(_, 51, 50)
  hold.put("B", container(slot(1, 1, 5), 20))
  expect hold.put("C", container(slot(1, 2, 1), 101)) fails :overweight(_, 101, 100)
  hold.put("C", container(slot(1, 2, 1), 100))
}

test "a container counts once in its stack, and frees its slot and its weight when it leaves" {
  var hold = empty_hold()
  hold.put("A", container(slot(1, 1, 1), 50))
  hold.put("A", container(slot(1, 1, 2), 50))
  expect hold.put("B", container(slot(1, 1, 2))) fails :occupied(_, "A")
  hold.put("A", container(slot(2, 1, 1), 50))
  hold.put("B", container(slot(1, 1, 2), 50))
}

test "a forbidden class is kept out of just the 26 slots that touch, whichever came first" {
  (first, second) =
    each((Hazard.flammable_liquid, Hazard.oxidizer), (Hazard.oxidizer, Hazard.flammable_liquid))
  var hold = empty_hold(), refused = List<Slot>()
  hold.put("A", container(slot(3, 3, 3), hazard: first))
  for n in 0..125 {
    at = slot(n / 25 + 1, n / 5 % 5 + 1, n % 5 + 1)
    hold.check("B", container(at, hazard: second)) catch violation {
      if violation == :segregation(slot(3, 3, 3), first) { refused.push(at) }
    }
  }

  expect refused.size == 26
  expect refused.all(at => 2 <= at.stack.bay <= 4 and 2 <= at.stack.row <= 4 and 2 <= at.tier <= 4)
}

test "a container isn't its own neighbor when it moves one slot" {
  var hold = empty_hold()
  hold.put("A", container(slot(1, 1, 1), hazard: :radioactive))
  hold.put("A", container(slot(1, 1, 2), hazard: :radioactive))
  expect hold.put("B", container(slot(1, 1, 1), hazard: :radioactive)) fails :segregation(_, _)
}

test "a slot has to be on the vessel" {
  outside = each(slot(6, 1, 1), slot(1, 6, 1), slot(1, 1, 6))
  expect empty_hold().check("A", container(outside)) fails :no_such_slot(_)
}
