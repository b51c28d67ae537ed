// Where each container is, and the rules that make that safe. Other modules can change a Stowage
// only through `put`, which checks them.
import ./names { ContainerId }
import ./segregation { Hazard }
import ./vessel { Slot, Stack, Vessel, WeightLimit, are_neighbors }

pub type Weight = Int where 1 <= it <= 1_000_000_000  // in kilograms

pub data Container { slot: Slot, weight: Weight, hazard: Hazard }
pub type Containers = Map<ContainerId, Container>

pub type Violation =
  | no_such_slot(Slot)
  | occupied(slot: Slot, by: ContainerId)
  | overweight(stack: Stack, weight: Int, limit: WeightLimit)
  | segregation(neighbor: Slot, hazard: Hazard)

pub spec fn stack_weight(containers: SpecMap<ContainerId, Container>, stack: Stack) -> Int {
  containers.entry_list()
    .map(entry => entry.value)
    .sum(container => if container.slot.stack == stack { container.weight } else { 0 })
}

// Whether `a` and `b` can't both be aboard.
pub spec fn clash(table: segregation.Table, a: Container, b: Container) -> Bool {
  a.slot == b.slot or (are_neighbors(a.slot, b.slot) and table.forbids(a.hazard, b.hazard))
}

// **Safety.** Each container has one of the vessel's slots to itself, no neighbors are forbidden
// together, and each stack is within its limit.
pub spec fn is_safe(
  vessel: Vessel,
  table: segregation.Table,
  containers: SpecMap<ContainerId, Container>,
) -> Bool {
  every _, container in containers { vessel.has_slot(container.slot) }
    and every id, a in containers {
      every other_id, b in containers { id == other_id or not clash(table, a, b) }
    }
    and every stack: Stack { stack_weight(containers, stack) <= vessel.limit(stack) }
}

pub type Stowage {
  pub readonly vessel: Vessel,
  pub readonly table: segregation.Table,
  pub readonly containers: Containers = Map(),
  // These two are worked out from `containers`, so that a check needn't visit them all.
  occupants: Map<Slot, ContainerId> = Map(),
  stack_weights: Map<Stack, Int> = Map(),
}
  claim is_safe(@vessel, @table, SpecMap.of(@containers))
  claim every id, container in @containers { @occupants.get(container.slot) == id }
  claim every slot, id in @occupants { @containers.has(id) and @containers[id].slot == slot }
  claim every stack: Stack {
    (@stack_weights.get(stack) else 0) == stack_weight(SpecMap.of(@containers), stack)
  }

pub fn Stowage.new(take vessel: Vessel, take table: segregation.Table) -> Stowage {
  Stowage { vessel, table }
}

// Whether `container` fits among the others, in place of any that has the same id.
pub spec fn Stowage.has_room_for(self, id: ContainerId, container: Container) -> Bool {
  stack = container.slot.stack
  replaced = if @containers.get(id) is some(was) and was.slot.stack == stack {
    was.weight
  } else {
    0
  }

  @vessel.has_slot(container.slot)
    and every other_id, other in @containers {
      other_id == id or not clash(@table, container, other)
    }
    and stack_weight(SpecMap.of(@containers), stack) - replaced + container.weight
      <= @vessel.limit(stack)
}

// There's room for a container exactly when the whole load would be safe with it.
pub proof fn room_means_safe(stowage: Stowage, id: ContainerId, container: Container) {
  claim stowage.has_room_for(id, container) == is_safe(
    stowage.vessel,
    stowage.table,
    SpecMap.of(stowage.containers).with_entry(id, container),
  )
}

// Fails with the first rule that `put` would break.
pub fn Stowage.check(self, id: ContainerId, container: Container) fails Violation {
  claim succeeds == @has_room_for(id, container)

  slot = container.slot
  if not @vessel.has_slot(slot) { fail Violation.no_such_slot(slot) }
  if @occupants.get(slot) is some(occupant) and occupant != id {
    fail Violation.occupied(slot, occupant)
  }

  weight = @weight_without(id, slot.stack) + container.weight
  limit = @vessel.limit(slot.stack)
  if weight > limit { fail Violation.overweight(slot.stack, weight, limit) }

  conflict = slot.find_neighbor(neighbor => {
    @occupants.get(neighbor) is some(occupant)
      and occupant != id
      and @table.forbids(container.hazard, @containers[occupant].hazard)
  })

  if conflict is some(neighbor) {
    fail Violation.segregation(neighbor, @containers[@occupants[neighbor]].hazard)
  }
}

fn Stowage.weight_without(self, id: ContainerId, stack: Stack) -> Int {
  weight = @stack_weights.get(stack) else 0
  if @containers.get(id) is some(own) and own.slot.stack == stack {
    weight - own.weight
  } else {
    weight
  }
}

// Adds a container, or replaces the one that has this id.
pub fn Stowage.put(edit self, id: ContainerId, container: Container) fails Violation {
  claim succeeds == (old self).has_room_for(id, container)
  claim if fails { identical(self, old self) }
  claim if succeeds {
    identical(SpecMap.of(@containers), (SpecMap.of(old @containers)).with_entry(id, container))
  }

  claim identical(@vessel, old @vessel) and identical(@table, old @table)

  @check(id, container)
  if @containers.get(id) is some(was) {
    @occupants.swap_remove(was.slot)
    @stack_weights.get_or_insert(was.slot.stack, 0) -= was.weight
  }

  @containers[id] = container
  @occupants[container.slot] = id
  @stack_weights.get_or_insert(container.slot.stack, 0) += container.weight
}
