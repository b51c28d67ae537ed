fn slot(bay: Int, row: Int, tier: Int) -> Slot { Slot.at(bay, row, tier) else panic("not a slot") }

fn container(at: Slot, weight: Weight = 1, hazard: Hazard = :harmless) -> Container {
  Container { slot: at, weight, hazard }
}

fn Stowage.stow(edit self, id: ContainerId, one: Container) {
  @restow(Map.of_pairs([(id, one)])) catch misfit { fail misfit.violation }
}

fn Stowage.check_one(self, id: ContainerId, one: Container) {
  @check(Map.of_pairs([(id, one)])) catch misfit { fail misfit.violation }
}

const first_stack = Stack { bay: 1, row: 1 }

// Five slots each way. The first stack holds 50 kg, and the others 100.
fn empty_hold() -> Stowage {
  own_limits = Map<Stack, WeightLimit>.of_pairs([(first_stack, 50)])
  table = segregation.parse("3: 5.1\n7: 7\nEND") catch _ { panic("not a table") }
  Stowage(Vessel { bays: 5, rows: 5, tiers: 5, usual_limit: 100, own_limits }, table)
}

test "a stack can be filled to exactly its own limit" {
  var hold = empty_hold()
  hold.stow("A", container(slot(1, 1, 1), 30))
  expect hold.stow("B", container(slot(1, 1, 5), 21)) fails :overweight(_, 51, 50)
  hold.stow("B", container(slot(1, 1, 5), 20))
  expect hold.stow("C", container(slot(1, 2, 1), 101)) fails :overweight(_, 101, 100)
  hold.stow("C", container(slot(1, 2, 1), 100))
}

test "a container counts once in its stack, and frees its slot and its weight when it leaves" {
  var hold = empty_hold()
  hold.stow("A", container(slot(1, 1, 1), 50))
  hold.stow("A", container(slot(1, 1, 2), 50))
  expect hold.stow("B", container(slot(1, 1, 2))) fails :occupied(_, "A")
  hold.stow("A", container(slot(2, 1, 1), 50))
  hold.stow("B", container(slot(1, 1, 2), 50))
}

test "a forbidden class is kept out of just the 26 slots that touch, whichever came first" {
  (first, second) =
    each((Hazard.flammable_liquid, Hazard.oxidizer), (Hazard.oxidizer, Hazard.flammable_liquid))
  var hold = empty_hold(), refused = List<Slot>()
  hold.stow("A", container(slot(3, 3, 3), hazard: first))
  for n in 0..125 {
    at = slot(n / 25 + 1, n / 5 % 5 + 1, n % 5 + 1)
    hold.check_one("B", container(at, hazard: second)) catch violation {
      if violation == :segregation(slot(3, 3, 3), first) { refused.push(at) }
    }
  }

  expect refused.size == 26
  expect refused.all(at => 2 <= at.stack.bay <= 4 and 2 <= at.stack.row <= 4 and 2 <= at.tier <= 4)
}

test "a container isn't its own neighbor when it moves one slot" {
  var hold = empty_hold()
  hold.stow("A", container(slot(1, 1, 1), hazard: :radioactive))
  hold.stow("A", container(slot(1, 1, 2), hazard: :radioactive))
  expect hold.stow("B", container(slot(1, 1, 1), hazard: :radioactive)) fails :segregation(_, _)
}

test "a slot has to be on the vessel" {
  outside = each(slot(6, 1, 1), slot(1, 6, 1), slot(1, 1, 6))
  expect empty_hold().check_one("A", container(outside)) fails :no_such_slot(_)
}

test "two containers swap, though neither slot is free and neither stack could hold both" {
  var hold = empty_hold()
  (here, there) = (slot(2, 1, 1), slot(4, 1, 1))
  hold.stow("A", container(here, 100, :flammable_liquid))
  hold.stow("B", container(there, 90, :oxidizer))
  hold.restow(Map.of_pairs([
    ("A", container(there, 100, :flammable_liquid)),
    ("B", container(here, 90, :oxidizer)),
  ]))
  expect hold.check_one("C", container(here)) fails :occupied(_, "B")
  expect hold.check_one("C", container(slot(2, 1, 2), 11)) fails :overweight(_, 101, 100)
}

test "a container that stays off frees its slot, its weight and its neighbors" {
  var hold = empty_hold()
  hold.stow("A", container(slot(1, 1, 1), 50, :flammable_liquid))
  hold.restow(Map.of_pairs([("A", none)]))
  expect hold.containers.is_empty()
  hold.stow("B", container(slot(1, 1, 2), 25, :oxidizer))
  hold.stow("C", container(slot(1, 1, 1), 25))
}

test "of two that don't fit together, the later is at fault, and nothing is changed" {
  var hold = empty_hold()
  hold.stow("A", container(slot(5, 5, 5)))
  before = copy hold
  first = container(slot(1, 1, 1), 30, :flammable_liquid)
  for (second, violation) in [
    (container(slot(1, 1, 1)), Violation.occupied(slot(1, 1, 1), "B")),
    (container(slot(1, 1, 5), 21), Violation.overweight(first_stack, 51, 50)),
    (container(slot(2, 2, 2), 1, :oxidizer), Violation.segregation(first.slot, first.hazard)),
  ] {
    hold.restow(Map.of_pairs([("B", first), ("A", second)])) catch misfit {
      expect misfit == Misfit { id: "A", violation } and hold == before
      continue
    }

    panic("it was accepted")
  }
}

test "a stack's limit can be raised, and lowered as far as what it holds" {
  var hold = empty_hold()
  hold.set_limit(first_stack, 70)
  hold.stow("A", container(slot(1, 1, 1), 60))
  before = copy hold
  expect hold.set_limit(first_stack, 59) fails :overweight(_, 60, 59)
  expect hold == before

  hold.set_limit(first_stack, 60)
  expect hold.stow("B", container(slot(1, 1, 2))) fails :overweight(_, 61, 60)
  hold.stow("A", container(slot(1, 2, 1), 100))
  hold.set_limit(first_stack, 0)
}

test "a stack that the vessel doesn't have can't be given a limit" {
  var hold = empty_hold()
  stack = each(Stack { bay: 6, row: 5 }, Stack { bay: 5, row: 6 })
  expect hold.set_limit(stack, 1) fails :no_such_stack
  expect hold == empty_hold()
}
