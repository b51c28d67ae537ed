// Where each container is, and the rules that make that safe. Other modules can change a Stowage
// only through `restow`, which checks them.
import ./names { ContainerId }
import ./segregation { Hazard }
import ./vessel { Slot, Stack, Vessel, WeightLimit, are_neighbors }

pub type Weight = Int where 1 <= it <= 1_000_000_000  // in kilograms

pub data Container { slot: Slot, weight: Weight, hazard: Hazard }
pub type Containers = Map<ContainerId, Container>

// Containers to lift off, each with what it's put back as, or none if it stays off. They're all
// lifted first, and then put back in this order.
pub type Restow = Map<ContainerId, Container?>

pub type Violation =
  | no_such_slot(Slot)
  | occupied(slot: Slot, by: ContainerId)
  | overweight(stack: Stack, weight: Int, limit: WeightLimit)
  | segregation(neighbor: Slot, hazard: Hazard)

// The first container that can't be put back, and why.
pub data Misfit { id: ContainerId, violation: Violation }

pub spec fn stack_weight(containers: SpecMap<ContainerId, Container>, stack: Stack) -> Int {
  containers.entry_list()
    .map(entry => entry.value)
    .sum(container => if container.slot.stack == stack { container.weight } else { 0 })
}

// Whether `a` and `b` can't both be aboard.
pub spec fn clash(table: segregation.Table, a: Container, b: Container) -> Bool {
  a.slot == b.slot or (are_neighbors(a.slot, b.slot) and table.forbids(a.hazard, b.hazard))
}

// **Safety.** Each container has one of the vessel's slots to itself, no neighbors are forbidden
// together, and each stack is within its limit.
pub spec fn is_safe(
  vessel: Vessel,
  table: segregation.Table,
  containers: SpecMap<ContainerId, Container>,
) -> Bool {
  every _, container in containers { vessel.has_slot(container.slot) }
    and every id, a in containers {
      every other_id, b in containers { id == other_id or not clash(table, a, b) }
    }
    and every stack: Stack { stack_weight(containers, stack) <= vessel.limit(stack) }
}

pub type Stowage {
  pub readonly vessel: Vessel,
  pub readonly table: segregation.Table,
  pub readonly containers: Containers = Map(),
  // These two are worked out from `containers`, so that a check needn't visit them all.
  occupants: Map<Slot, ContainerId> = Map(),
  stack_weights: Map<Stack, Int> = Map(),
}
  claim is_safe(@vessel, @table, SpecMap.of(@containers))
  claim every id, container in @containers { @occupants.get(container.slot) == id }
  claim every slot, id in @occupants { @containers.has(id) and @containers[id].slot == slot }
  claim every stack: Stack {
    (@stack_weights.get(stack) else 0) == stack_weight(SpecMap.of(@containers), stack)
  }

pub fn Stowage.new(take vessel: Vessel, take table: segregation.Table) -> Stowage {
  Stowage { vessel, table }
}

// The load with this container in place of any that has the same id, or with none of that id.
pub spec fn with_container(
  load: SpecMap<ContainerId, Container>,
  id: ContainerId,
  container: Container?,
) -> SpecMap<ContainerId, Container> {
  if container is some(aboard) { load.with_entry(id, aboard) } else { load.without(id) }
}

// The load after a restow that has these entries.
pub spec fn restowed(
  load: SpecMap<ContainerId, Container>,
  entries: [MapEntry<ContainerId, Container?>],
) -> SpecMap<ContainerId, Container> {
  last = entries.last() else return load
  with_container(restowed(load, entries[..entries.size - 1]), last.key, last.value)
}

// Whether the whole load would be safe after a restow.
pub spec fn Stowage.allows(self, restow: Restow) -> Bool {
  is_safe(@vessel, @table, restowed(SpecMap.of(@containers), restow.entry_list()))
}

// How far a restow would have got. It has only what differs from the Stowage, so trying a restow
// takes no longer on a large vessel.
type Trial { put_back: Map<Slot, ContainerId> = Map(), weight_changes: Map<Stack, Int> = Map() }

// Fails as `restow` would.
pub fn Stowage.check(self, restow: Restow) fails Misfit {
  claim succeeds == @allows(restow)

  var trial = Trial {}
  for id, _ in restow {
    if @containers.get(id) is some(was) {
      trial.weight_changes.get_or_insert(was.slot.stack, 0) -= was.weight
    }
  }

  for id, end in restow {
    container = end else continue
    @check_fit(container, restow, trial) catch violation { fail Misfit { id, violation } }
    trial.put_back[container.slot] = id
    trial.weight_changes.get_or_insert(container.slot.stack, 0) += container.weight
  }
}

// Fails with the first rule that would be broken by putting `container` back next.
fn Stowage.check_fit(self, container: Container, restow: Restow, trial: Trial) fails Violation {
  slot = container.slot
  if not @vessel.has_slot(slot) { fail Violation.no_such_slot(slot) }
  if trial.put_back.get(slot) is some(occupant) { fail Violation.occupied(slot, occupant) }
  if @occupants.get(slot) is some(occupant) and not restow.has(occupant) {
    fail Violation.occupied(slot, occupant)
  }

  weight = (@stack_weights.get(slot.stack) else 0)
    + (trial.weight_changes.get(slot.stack) else 0)
    + container.weight
  limit = @vessel.limit(slot.stack)
  if weight > limit { fail Violation.overweight(slot.stack, weight, limit) }

  conflict = slot.find_neighbor(neighbor => {
    @hazard_at(neighbor, restow, trial) is some(hazard) and @table.forbids(container.hazard, hazard)
  })

  if conflict is some(neighbor) {
    hazard = @hazard_at(neighbor, restow, trial) else panic("it has just been found")
    fail Violation.segregation(neighbor, hazard)
  }
}

fn Stowage.hazard_at(self, slot: Slot, restow: Restow, trial: Trial) -> Hazard? {
  if trial.put_back.get(slot) is some(id) { return restow[id]?.hazard }
  id = try @occupants.get(slot)
  if restow.has(id) { none } else { @containers[id].hazard }
}

// Carries out all of a restow, or none of it.
pub fn Stowage.restow(edit self, restow: Restow) fails Misfit {
  claim succeeds == (old self).allows(restow)
  claim if fails { identical(self, old self) }
  claim if succeeds {
    SpecMap.of(@containers) == restowed(SpecMap.of(old @containers), restow.entry_list())
  }

  claim identical(@vessel, old @vessel) and identical(@table, old @table)

  @check(restow)
  for id, _ in restow { @lift(id) }

  for id, end in restow {
    if end is some(container) { @put(id, container) }
  }
}

fn Stowage.lift(edit self, id: ContainerId) {
  was = @containers.swap_remove(id) else return
  @occupants.swap_remove(was.slot)
  @stack_weights.get_or_insert(was.slot.stack, 0) -= was.weight
}

fn Stowage.put(edit self, id: ContainerId, container: Container) {
  proved require not @containers.has(id)
  proved require is_safe(@vessel, @table, SpecMap.of(@containers).with_entry(id, container))

  @containers[id] = container
  @occupants[container.slot] = id
  @stack_weights.get_or_insert(container.slot.stack, 0) += container.weight
}
