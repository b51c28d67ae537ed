// One manifest: its current stowage, and the amendments that led there. Version 0 is empty, and
// version n is what the first n accepted amendments made. A stack's limit may change between them.
import ./amendments {
  Amendment, Fault, Version, after, apply, is_named, make_sense, only_remove_takes_off,
}
import ./history { Entry, Outcome, replay, replay_one_more, unsettled, was_touched }
import ./limit_history { LimitChange, limit_for, limit_lasts }
import ./names { ContainerId }
import ./segregation
import ./slot_set { SlotSet }
import ./stowage {
  Container, Containers, LimitFault, Load, Restow, Stowage, is_safe, is_well_placed,
  part_is_lighter, part_is_safe, restowed, stack_weight,
}
import ./vessel { Slot, Stack, Vessel, WeightLimit }

part manifest/versions, manifest/staleness, manifest/lemmas

pub type Manifest {
  pub readonly stowage: Stowage,
  pub readonly history: List<Entry> = [],
  // An earlier version may be too heavy for today's limits, so the earlier limits are kept too.
  pub readonly limit_changes: List<LimitChange> = [],
  original: Box<Vessel>? = none,  // It's only copied from the stowage when a limit first changes.
}
  // **One line of versions.** Each accepted amendment was based on the version that it replaced.
  claim every version, entry in @history { entry.amendment.base == version }

  // The history is a true record, and every version in it was safe when it was made.
  claim SpecMap.of(@stowage.containers) == replay(@history)
  claim every version, entry in @history { entry.is_true_of(replay(@history[..version])) }
  claim every version in 0..=@history.size { @was_safe(replay(@history[..version]), version) }

  // The changes of limit are a true record too, and none left its stack overweight.
  claim @stowage.vessel.is_built_like(@first_vessel())
  claim every stack: Stack {
    @stowage.vessel.limit(stack)
      == limit_for(@first_vessel(), @limit_changes, @history.size + 1, stack)
  }

  claim every at, change in @limit_changes {
    change.version <= @history.size
      and every earlier in 0..at { @limit_changes[earlier].version <= change.version }
      and @stowage.vessel.has_stack(change.stack)
      and stack_weight(replay(@history[..change.version]), change.stack) <= change.kilos
  }

// Whether a load is safe under the limits that applied when this version was made.
pub spec fn Manifest.was_safe(self, load: Load, version: Int) -> Bool {
  is_well_placed(@first_vessel(), @stowage.table, load) and every stack: Stack {
    stack_weight(load, stack) <= limit_for(@first_vessel(), @limit_changes, version, stack)
  }
}

pub fn Manifest.new(take vessel: Vessel, take table: segregation.Table) -> Manifest {
  claim result.version() == 0 and result.stowage.containers.is_empty()
  claim identical(result.stowage.vessel, vessel) and identical(result.stowage.table, table)
  claim identical(result.first_vessel(), vessel) and result.limit_changes.is_empty()

  Manifest { stowage: Stowage(vessel, table) }
}

pub fn Manifest.version(self) -> Version { @history.size }

// The vessel with the limits that it was created with.
pub fn Manifest.first_vessel(self) -> read Vessel {
  if @original is some(kept) { kept.value } else { @stowage.vessel }
}

// ## Amending

pub type Refusal = stale(current: Version, changed: SlotSet) | faulty(id: ContainerId, fault: Fault)

// **Acceptance.** The base is current, each change makes sense in its turn, and the result is safe.
pub spec fn Manifest.accepts(self, amendment: Amendment) -> Bool {
  amendment.base == @history.size
    and make_sense(replay(@history), amendment.steps)
    and is_safe(@stowage.vessel, @stowage.table, after(replay(@history), amendment.steps))
}

// **What an amendment does.** Whether this is `before` with one more version, which has all of that
// amendment's changes, and with the same earlier versions, table and limits.
pub spec fn Manifest.follows(self, before: Manifest, amendment: Amendment) -> Bool {
  @history.size == before.history.size + 1
    and @history[..before.history.size] == before.history
    and @history[before.history.size].amendment == amendment
    and SpecMap.of(@stowage.containers) == after(replay(before.history), amendment.steps)
    and identical(@stowage.vessel, before.stowage.vessel)
    and identical(@stowage.table, before.stowage.table)
    and identical(@first_vessel(), before.first_vessel())
    and @limit_changes == before.limit_changes
}

// Fails as `amend` would.
pub fn Manifest.check(self, amendment: Amendment) fails Refusal {
  claim succeeds == @accepts(amendment)
  claim if fails refusal { @reports_staleness(amendment.base, refusal) }

  restow = @plan(amendment)
  @stowage.check(restow) catch misfit { fail Refusal.faulty(misfit.id, :unsafe(misfit.violation)) }
}

pub fn Manifest.amend(edit self, amendment: Amendment) fails Refusal {
  claim succeeds == (old self).accepts(amendment)
  claim if succeeds { @follows(old self, amendment) }
  claim if fails refusal { (old self).reports_staleness(amendment.base, refusal) }
  claim if fails { identical(self, old self) }
  claim never panics

  // The next two say what must never happen to cargo, whatever `follows` takes a change to mean.

  // **No container is lost.** One leaves only by a REMOVE that names it.
  claim every id, _ in (old @stowage).containers {
    @stowage.containers.has(id)
      or any step in amendment.steps { step.id == id and step.change is :remove }
  } by {
    only_remove_takes_off(replay(old @history), amendment.steps, id)
  }

  // **No container is disturbed** unless the amendment names it.
  claim every id: ContainerId {
    is_named(id, amendment.steps)
      or @stowage.containers.get(id) == (old @stowage).containers.get(id)
  }

  prove every stack: Stack {
    limit_for(@first_vessel(), @limit_changes, @history.size + 2, stack)
      == @stowage.vessel.limit(stack)
  } by {
    limit_lasts(@first_vessel(), @limit_changes, @history.size + 1, stack)
  }

  spec wanted = after(replay(@history), amendment.steps)
  restow = @plan(amendment)
  outcomes = amendment.steps.map(step => {
    Outcome { from: @stowage.containers.get(step.id)?.slot, container: restow[step.id] }
  })

  @stowage.restow(restow) catch misfit { fail Refusal.faulty(misfit.id, :unsafe(misfit.violation)) }
  proof same_size(SpecMap.of(@stowage.containers), wanted)
  entry = Entry { amendment, outcomes, count: @stowage.containers.size }
  prove entry.is_true_of(replay(@history))
  @history.push(entry)
}

// Makes the changes on paper, and returns how each container ends up, in order of first mention.
fn Manifest.plan(self, amendment: Amendment) -> Restow fails Refusal {
  spec before = replay(@history)
  spec steps = amendment.steps
  claim succeeds == (amendment.base == @history.size and make_sense(before, steps))
  claim if fails refusal { @reports_staleness(amendment.base, refusal) }
  claim if succeeds {
    restowed(SpecMap.of(@stowage.containers), result) == after(before, steps)
      and @stowage.allows(result) == is_safe(@stowage.vessel, @stowage.table, after(before, steps))
      and every step in steps { result.has(step.id) }
  }

  claim never panics

  if amendment.base != @version() {
    fail Refusal.stale(@version(), @slots_changed_since(amendment.base))
  }

  var restow = Restow()
  for at, step in amendment.steps {
    invariant make_sense(before, steps[..at])
    invariant every id: ContainerId {
      after(before, steps[..at]).get(id) == if restow.has(id) { restow[id] } else { before.get(id) }
    }

    invariant every done in steps[..at] { restow.has(done.id) }

    edit now = restow.get_or_insert(step.id, @stowage.containers.get(step.id))
    now = apply(step.change, now) catch fault { fail Refusal.faulty(step.id, fault) }
  }

  spec planned = restowed(SpecMap.of(@stowage.containers), restow)
  prove steps[..steps.size] == steps
  proof part_is_safe(@stowage.vessel, @stowage.table, planned, after(before, steps))
  proof part_is_safe(@stowage.vessel, @stowage.table, after(before, steps), planned)
  restow
}

// ## Changing a limit

// Whether this is `before` with that stack's limit changed, and the same containers and versions.
pub spec fn Manifest.is_limited(self, before: Manifest, stack: Stack, kilos: WeightLimit) -> Bool {
  count = before.limit_changes.size
  @stowage.vessel.has_new_limit(before.stowage.vessel, stack, kilos)
    and identical(@stowage.containers, before.stowage.containers)
    and identical(@stowage.table, before.stowage.table)
    and @history == before.history
    and identical(@first_vessel(), before.first_vessel())
    and @limit_changes.size == count + 1
    and @limit_changes[..count] == before.limit_changes
    and @limit_changes[count] == LimitChange { version: before.version(), stack, kilos }
}

pub fn Manifest.set_limit(edit self, stack: Stack, kilos: WeightLimit, was: WeightLimit? = none)
    fails LimitFault {
  claim succeeds == (old @stowage).allows_limit(stack, kilos, was)
  claim if succeeds { @is_limited(old self, stack, kilos) }
  claim if fails fault {
    identical(self, old self) and @stowage.explains(stack, kilos, was, fault)
  }

  claim never panics

  proof part_is_lighter(replay(@history[..@history.size]), SpecMap.of(@stowage.containers), stack)
  @stowage.check_limit(stack, kilos, was)  // A refusal mustn't leave a copy of the vessel behind.
  if @original is none { @original = Box.of(@stowage.vessel) }
  @stowage.set_limit(stack, kilos, was)
  @limit_changes.push(LimitChange { version: @history.size, stack, kilos })
}

// ## Freeing spare memory

// Whether both have the same versions, table and limits, however they're laid out in memory.
pub spec fn Manifest.is_same_as(self, other: Manifest) -> Bool {
  identical(@history, other.history)
    and identical(@limit_changes, other.limit_changes)
    and identical(@first_vessel(), other.first_vessel())
    and identical(@stowage.vessel, other.stowage.vessel)
    and identical(@stowage.table, other.stowage.table)
}

// Frees the room that was set aside for growth.
pub fn Manifest.trim(edit self) {
  claim @is_same_as(old self)

  @stowage.trim()
  @history.shrink_to_fit()
  @limit_changes.shrink_to_fit()
}
