// What a clerk can ask for in an amendment, and what its changes mean. Amendments are saved.
import bytes { Bytes }
import ./names { ContainerId, Name }
import ./segregation { Hazard }
import ./stowage { Container, Load, Violation, Weight, with_container }
import ./vessel { Slot }

pub type Version = Int where it >= 0

pub type Change = add(Container) | move(Slot) | set_weight(Weight) | set_hazard(Hazard) | remove

// One of an amendment's changes, with the container that it names.
pub data Step { id: ContainerId, change: Change }

pub const max_steps = 1000
pub type Steps = List<Step> where 1 <= it.size <= max_steps

// `number` is the clerk's own label, and `base` is the version that they last read.
pub data Amendment { clerk: Name, number: Int, base: Version, steps: Steps }

pub Amendment is Bytes {
  is_saved = true
  version = 2

  fn upgrade(take old: AmendmentV1) -> Amendment {
    step = Step { id: old.id, change: old.change }
    Amendment { clerk: old.clerk, number: old.number, base: old.base, steps: [step] }
  }
}

// As it was saved when an amendment had just one change.
data AmendmentV1 { clerk: Name, number: Int, base: Version, id: ContainerId, change: Change }
pub AmendmentV1 is Bytes

// Why an amendment with a current base is refused, for one of its containers.
pub type Fault = already_aboard(Slot) | no_such_container | unsafe(Violation)

// Makes one change to a container, which is none while it isn't aboard.
pub fn apply(change: Change, now: Container?) -> Container? fails Fault {
  match (change, now) {
    (:add(container), none) => container
    (:add(_), some(aboard)) => fail Fault.already_aboard(aboard.slot)
    (_, none) => fail Fault.no_such_container
    (:move(slot), some(aboard)) => Container { ..aboard, slot }
    (:set_weight(weight), some(aboard)) => Container { ..aboard, weight }
    (:set_hazard(hazard), some(aboard)) => Container { ..aboard, hazard }
    (:remove, some(_)) => none
  }
}

// ## What the claims take changes to mean

// What a change makes of its container, given how that is now. It's none if it isn't aboard.
// This is written apart from `apply`, so that a slip in one can't change both.
spec fn asked_for(change: Change, now: Container?) -> Container? {
  was = now else return if change is :add(container) { container } else { none }
  match change {
    :add(_) => none
    :move(slot) => Container { slot, weight: was.weight, hazard: was.hazard }
    :set_weight(weight) => Container { slot: was.slot, weight, hazard: was.hazard }
    :set_hazard(hazard) => Container { slot: was.slot, weight: was.weight, hazard }
    :remove => none
  }
}

pub spec fn is_named(id: ContainerId, steps: [Step]) -> Bool {
  any step in steps { step.id == id }
}

// The load after these changes have been made in order, whether or not it's safe.
pub spec fn after(load: Load, steps: [Step]) -> Load {
  claim every id: ContainerId { is_named(id, steps) or result.get(id) == load.get(id) }

  last = steps.last() else return load
  so_far = after(load, steps[..steps.size - 1])
  with_container(so_far, last.id, asked_for(last.change, so_far.get(last.id)))
}

// Whether each change adds a container that isn't aboard by then, or alters one that is.
pub spec fn make_sense(load: Load, steps: [Step]) -> Bool {
  every at, step in steps {
    (step.change is :add(_)) != after(load, steps[..at]).has(step.id)
  }
}

// Changes that make sense take a container off only if one of them removes it.
pub proof fn only_remove_takes_off(load: Load, steps: [Step], id: ContainerId) {
  require make_sense(load, steps) and load.has(id)
  claim after(load, steps).has(id) or any step in steps { step.id == id and step.change is :remove }

  if steps.size > 0 { only_remove_takes_off(load, steps[..steps.size - 1], id) }
}
