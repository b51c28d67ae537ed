// Where each container is, and the rules that make that safe. Other modules can change a Stowage
// only through `restow` and `set_limit`, which check them.
import ./names { ContainerId }
import ./segregation { Hazard }
import ./vessel { Slot, Stack, Vessel, WeightLimit, are_neighbors }

pub type Weight = Int where 1 <= it <= 1_000_000_000  // in kilograms

pub data Container { slot: Slot, weight: Weight, hazard: Hazard }
pub type Containers = Map<ContainerId, Container>
pub type Load = SpecMap<ContainerId, Container>

// Containers to lift off, each with what it's put back as, or none if it stays off. They're all
// lifted first, and then put back in this order.
pub type Restow = Map<ContainerId, Container?>

pub type Violation =
  | no_such_slot(Slot)
  | occupied(slot: Slot, by: ContainerId)
  | overweight(stack: Stack, weight: Int, limit: WeightLimit)
  | segregation(neighbor: Slot, hazard: Hazard)

// The first container that can't be put back, and why.
pub data Misfit { id: ContainerId, violation: Violation }

// Why a stack can't be given a limit.
pub type LimitFault =
  | no_such_stack
  | limit_changed(stack: Stack, current: WeightLimit)
  | overweight(stack: Stack, weight: Int, limit: WeightLimit)

pub spec fn stack_weight(containers: Load, stack: Stack) -> Int {
  containers.entry_list()
    .map(entry => entry.value)
    .sum(container => if container.slot.stack == stack { container.weight } else { 0 })
}

// Whether `a` and `b` can't both be aboard.
pub spec fn clash(table: segregation.Table, a: Container, b: Container) -> Bool {
  a.slot == b.slot or (are_neighbors(a.slot, b.slot) and table.forbids(a.hazard, b.hazard))
}

// Each container has one of the vessel's slots to itself, and no neighbors are forbidden together.
pub spec fn is_well_placed(vessel: Vessel, table: segregation.Table, containers: Load) -> Bool {
  every _, container in containers { vessel.has_slot(container.slot) }
    and every id, a in containers {
      every other_id, b in containers { id == other_id or not clash(table, a, b) }
    }
}

// **Safety.** The containers are well placed, and each stack is within its limit.
pub spec fn is_safe(vessel: Vessel, table: segregation.Table, containers: Load) -> Bool {
  is_well_placed(vessel, table, containers)
    and every stack: Stack { stack_weight(containers, stack) <= vessel.limit(stack) }
}

pub type Stowage {
  pub readonly vessel: Vessel,
  pub readonly table: segregation.Table,
  pub readonly containers: Containers = Map(),
  // These two are worked out from `containers`, so that a check needn't visit them all.
  occupants: Map<Slot, ContainerId> = Map(),
  stack_weights: Map<Stack, Int> = Map(),
}
  claim is_safe(@vessel, @table, SpecMap.of(@containers))
  claim every id, container in @containers { @occupants.get(container.slot) == id }
  claim every slot, id in @occupants { @containers.has(id) and @containers[id].slot == slot }
  claim every stack: Stack {
    (@stack_weights.get(stack) else 0) == stack_weight(SpecMap.of(@containers), stack)
  }

pub fn Stowage.new(take vessel: Vessel, take table: segregation.Table) -> Stowage {
  Stowage { vessel, table }
}

// Frees the room that was set aside for growth.
pub fn Stowage.trim(edit self) {
  claim identical(SpecMap.of(@containers), SpecMap.of(old @containers))
  claim identical(@vessel, old @vessel) and identical(@table, old @table)

  @containers.shrink_to_fit()
  @occupants.shrink_to_fit()
  @stack_weights.shrink_to_fit()
}

// The load with this container in place of any that has the same id, or with none of that id.
pub spec fn with_container(load: Load, id: ContainerId, container: Container?) -> Load {
  if container is some(aboard) { load.with_entry(id, aboard) } else { load.without(id) }
}

// The load after a restow.
pub spec fn restowed(load: Load, restow: Restow) -> Load {
  opaque

  claim every id: ContainerId {
    result.get(id) == if restow.has(id) { restow[id] } else { load.get(id) }
  }

  with_ends(load, restow, SpecMap.of(restow).keys())
}

// The load after the part of a restow that's about these containers.
spec fn with_ends(load: Load, restow: Restow, ids: [ContainerId]) -> Load {
  claim every id: ContainerId {
    result.get(id) == if ids.has(id) and restow.has(id) { restow[id] } else { load.get(id) }
  }

  last = ids.last() else return load
  so_far = with_ends(load, restow, ids[..ids.size - 1])
  if restow.has(last) { with_container(so_far, last, restow[last]) } else { so_far }
}

// Whether one more container fits among those of `load`.
spec fn has_room_for(
  vessel: Vessel,
  table: segregation.Table,
  load: Load,
  container: Container,
) -> Bool {
  stack = container.slot.stack
  vessel.has_slot(container.slot)
    and every _, other in load { not clash(table, container, other) }
    and stack_weight(load, stack) + container.weight <= vessel.limit(stack)
}

// Whether the whole load would be safe after a restow.
pub spec fn Stowage.allows(self, restow: Restow) -> Bool {
  is_safe(@vessel, @table, restowed(SpecMap.of(@containers), restow))
}

// How far a restow would have got. It has only what differs from the Stowage, so trying a restow
// takes no longer on a large vessel.
type Trial {
  put_back: Map<Slot, (ContainerId, Hazard)> = Map(),
  weight_changes: Map<Stack, Int> = Map(),
  load: ProofOnly<Load>,  // what would be aboard by now
}

// Whether the trial's changes give each stack's weight in its load.
spec fn Stowage.weighs(self, trial: Trial) -> Bool {
  every stack: Stack {
    (@stack_weights.get(stack) else 0) + (trial.weight_changes.get(stack) else 0)
      == stack_weight(trial.load, stack)
  }
}

// Whether the trial's load is those that the restow doesn't name, and those in `put_back`.
spec fn Stowage.places(self, restow: Restow, trial: Trial) -> Bool {
  every id: ContainerId { restow.has(id) or trial.load.get(id) == @containers.get(id) }
    and every id, container in trial.load {
      not restow.has(id) or trial.put_back.get(container.slot) == (id, container.hazard)
    }
    and every slot, (id, _) in trial.put_back {
      restow.has(id) and trial.load.get(id)?.slot == slot
    }
}

// Fails as `restow` would.
pub fn Stowage.check(self, restow: Restow) fails Misfit {
  claim succeeds == @allows(restow)
  claim never panics

  spec whole = restowed(SpecMap.of(@containers), restow)
  var trial = @lift_all(restow)
  for id, end in restow {
    invariant every other: ContainerId {
      trial.load.get(other) == if _rest.has(other) { none } else { whole.get(other) }
    }

    invariant @weighs(trial)
    invariant @places(restow, trial)
    invariant is_safe(@vessel, @table, trial.load)  // So only the next container can be at fault.

    container = end else continue
    proof room_means_safe(@vessel, @table, trial.load, id, container)
    proof part_is_safe(@vessel, @table, trial.load.with_entry(id, container), whole)
    @check_fit(container, restow, trial) catch violation { fail Misfit { id, violation } }

    // No stack's weight is negative, so the sums below can't overflow.
    proof part_is_lighter(trial.load, trial.load, container.slot.stack)
    proof part_is_lighter(SpecMap.of(@containers), SpecMap.of(@containers), container.slot.stack)
    trial.put_back[container.slot] = (id, container.hazard)
    trial.weight_changes.get_or_insert(container.slot.stack, 0) += container.weight
    trial.load = proof_only(trial.load.with_entry(id, container))
  }

  proof part_is_safe(@vessel, @table, whole, trial.load)
}

// Begins a trial, with every container that the restow names lifted off.
fn Stowage.lift_all(self, restow: Restow) -> Trial {
  claim every id: ContainerId {
    result.load.get(id) == if restow.has(id) { none } else { @containers.get(id) }
  }

  claim result.put_back.is_empty() and @weighs(result)
  claim is_safe(@vessel, @table, result.load)
  claim never panics

  var trial = Trial { load: proof_only(SpecMap.of(@containers)) }
  for id, _ in restow {
    invariant every other: ContainerId {
      trial.load.get(other)
        == if restow.has(other) and not _rest.has(other) { none } else { @containers.get(other) }
    }

    invariant trial.put_back.is_empty() and @weighs(trial)

    was = @containers.get(id) else continue
    proof part_is_lighter(trial.load, SpecMap.of(@containers), was.slot.stack)
    prove every stack: Stack {
      stack_weight(trial.load.without(id), stack)
        == stack_weight(trial.load, stack) - if was.slot.stack == stack { was.weight } else { 0 }
    } by {
      weight_without(trial.load, id, stack)
    }

    trial.weight_changes.get_or_insert(was.slot.stack, 0) -= was.weight
    trial.load = proof_only(trial.load.without(id))
  }

  proof part_is_safe(@vessel, @table, trial.load, SpecMap.of(@containers))
  trial
}

// Fails with the first rule that would be broken by putting `container` back next.
fn Stowage.check_fit(self, container: Container, restow: Restow, trial: Trial) fails Violation {
  proved require @weighs(trial) and @places(restow, trial) and is_safe(@vessel, @table, trial.load)
  claim succeeds == has_room_for(@vessel, @table, trial.load, container)
  claim never panics

  proof part_is_lighter(trial.load, trial.load, container.slot.stack)
  slot = container.slot
  if not @vessel.has_slot(slot) { fail Violation.no_such_slot(slot) }
  if trial.put_back.get(slot) is some((occupant, _)) { fail Violation.occupied(slot, occupant) }
  if @occupants.get(slot) is some(occupant) and not restow.has(occupant) {
    fail Violation.occupied(slot, occupant)
  }

  weight = (@stack_weights.get(slot.stack) else 0)
    + (trial.weight_changes.get(slot.stack) else 0)
    + container.weight
  limit = @vessel.limit(slot.stack)
  if weight > limit { fail Violation.overweight(slot.stack, weight, limit) }

  conflict = slot.find_neighbor(neighbor => {
    @hazard_at(neighbor, restow, trial) is some(hazard) and @table.forbids(container.hazard, hazard)
  })

  if conflict is some(neighbor) {
    hazard = @hazard_at(neighbor, restow, trial) else panic("it has just been found")
    fail Violation.segregation(neighbor, hazard)
  }
}

fn Stowage.hazard_at(self, slot: Slot, restow: Restow, trial: Trial) -> Hazard? {
  claim if @places(restow, trial) and is_safe(@vessel, @table, trial.load) {
    every _, container in trial.load { container.slot != slot or result == container.hazard }
      and (result is none or any _, container in trial.load { container.slot == slot })
  }

  claim never panics

  if trial.put_back.get(slot) is some((_, hazard)) { return hazard }
  id = try @occupants.get(slot)
  if restow.has(id) { none } else { @containers[id].hazard }
}

// Carries out all of a restow, or none of it.
pub fn Stowage.restow(edit self, restow: Restow) fails Misfit {
  claim succeeds == (old self).allows(restow)
  claim if fails { identical(self, old self) }
  claim if succeeds {
    SpecMap.of(@containers) == restowed(SpecMap.of(old @containers), restow)
  }

  claim identical(@vessel, old @vessel) and identical(@table, old @table)

  claim never panics

  spec before = SpecMap.of(@containers)
  spec whole = restowed(before, restow)
  @check(restow)
  for id, _ in restow {
    invariant every other: ContainerId {
      @containers.get(other)
        == if restow.has(other) and not _rest.has(other) { none } else { before.get(other) }
    }

    @lift(id)
  }

  for id, end in restow {
    invariant every other: ContainerId {
      @containers.get(other) == if _rest.has(other) { none } else { whole.get(other) }
    }

    container = end else continue
    proof part_is_safe(@vessel, @table, SpecMap.of(@containers).with_entry(id, container), whole)
    @put(id, container)
  }
}

fn Stowage.lift(edit self, id: ContainerId) {
  claim every other: ContainerId {
    @containers.get(other) == if other == id { none } else { (old @containers).get(other) }
  }

  claim identical(@vessel, old @vessel) and identical(@table, old @table)
  claim never panics

  was = @containers.swap_remove(id) else return
  @occupants.swap_remove(was.slot)
  @stack_weights.get_or_insert(was.slot.stack, 0) -= was.weight
}

fn Stowage.put(edit self, id: ContainerId, container: Container) {
  proved require not @containers.has(id)
  proved require is_safe(@vessel, @table, SpecMap.of(@containers).with_entry(id, container))
  claim identical(SpecMap.of(@containers), SpecMap.of(old @containers).with_entry(id, container))
  claim identical(@vessel, old @vessel) and identical(@table, old @table)
  claim never panics

  @containers[id] = container
  @occupants[container.slot] = id
  @stack_weights.get_or_insert(container.slot.stack, 0) += container.weight
}

// ## Changing a limit

// Whether the vessel has this stack, its limit is `was` if that's given, and what's in it would be
// within the new limit.
pub spec fn Stowage.allows_limit(self, stack: Stack, kilos: Int, was: WeightLimit?) -> Bool {
  @vessel.has_stack(stack)
    and (was is none or was == @vessel.limit(stack))
    and stack_weight(SpecMap.of(@containers), stack) <= kilos
}

// Whether a fault is true of this stack and these limits, and is the first that is.
pub spec fn Stowage.explains(
  self,
  stack: Stack,
  kilos: Int,
  was: WeightLimit?,
  fault: LimitFault,
) -> Bool {
  if not @vessel.has_stack(stack) { return fault is :no_such_stack }
  if was is some(named) and named != @vessel.limit(stack) {
    return fault == :limit_changed(stack, @vessel.limit(stack))
  }

  fault is :overweight(named, weight, limit)
    and named == stack
    and limit == kilos
    and weight == stack_weight(SpecMap.of(@containers), stack)
}

// Fails as `set_limit` would.
pub fn Stowage.check_limit(self, stack: Stack, kilos: WeightLimit, was: WeightLimit?)
    fails LimitFault {
  claim succeeds == @allows_limit(stack, kilos, was)
  claim if fails fault { @explains(stack, kilos, was, fault) }
  claim never panics

  if not @vessel.has_stack(stack) { fail LimitFault.no_such_stack }
  current = @vessel.limit(stack)
  if was is some(named) and named != current { fail LimitFault.limit_changed(stack, current) }
  weight = @stack_weights.get(stack) else 0
  if weight > kilos { fail LimitFault.overweight(stack, weight, kilos) }
}

// `was` is the limit that the caller means to replace. With none, any limit is replaced.
pub fn Stowage.set_limit(edit self, stack: Stack, kilos: WeightLimit, was: WeightLimit? = none)
    fails LimitFault {
  claim succeeds == (old self).allows_limit(stack, kilos, was)
  claim if fails fault {
    identical(self, old self) and @explains(stack, kilos, was, fault)
  }

  claim if succeeds { @vessel.has_new_limit(old @vessel, stack, kilos) }
  claim identical(@containers, old @containers) and identical(@table, old @table)
  claim never panics

  @check_limit(stack, kilos, was)
  @vessel.own_limits[stack] = kilos
}

// ## Lemmas

// Whether `whole` has each of these containers, just as it is.
pub spec fn is_part_of(some_of: Load, whole: Load) -> Bool {
  every id: ContainerId { not some_of.has(id) or some_of.get(id) == whole.get(id) }
}

proof fn weight_without(load: Load, id: ContainerId, stack: Stack) {
  claim stack_weight(load.without(id), stack)
    == stack_weight(load, stack)
      - if load.get(id) is some(was) and was.slot.stack == stack { was.weight } else { 0 }
}

pub proof fn part_is_lighter(some_of: Load, whole: Load, stack: Stack) {
  require is_part_of(some_of, whole)
  claim 0 <= stack_weight(some_of, stack) <= stack_weight(whole, stack)
  decreases some_of.size()

  if some_of.entry_list().first() is some(entry) {
    part_is_lighter(some_of.without(entry.key), whole.without(entry.key), stack)
  }
}

// Taking containers off never makes a load unsafe. So they can be put back in any order.
pub proof fn part_is_safe(vessel: Vessel, table: segregation.Table, some_of: Load, whole: Load) {
  require is_part_of(some_of, whole)
  claim if is_safe(vessel, table, whole) { is_safe(vessel, table, some_of) }

  prove every stack: Stack { stack_weight(some_of, stack) <= stack_weight(whole, stack) } by {
    part_is_lighter(some_of, whole, stack)
  }
}

// There's room for a container exactly when the whole load would be safe with it.
proof fn room_means_safe(
  vessel: Vessel,
  table: segregation.Table,
  load: Load,
  id: ContainerId,
  container: Container,
) {
  require is_safe(vessel, table, load) and not load.has(id)
  claim has_room_for(vessel, table, load, container)
    == is_safe(vessel, table, load.with_entry(id, container))
}
