// One manifest: its current stowage, and the amendments that led there. Version 0 is empty, and
// version n is what the first n accepted amendments made.
import bytes { Bytes }
import ./names { ContainerId, Name }
import ./segregation { Hazard }
import ./slot_set { SlotSet }
import ./stowage {
  Container, Containers, Restow, Stowage, Violation, Weight, is_safe, with_container,
}
import ./vessel { Slot, Vessel }

pub type Version = Int where it >= 0

pub type Change = add(Container) | move(Slot) | set_weight(Weight) | set_hazard(Hazard) | remove

// One of an amendment's changes, with the container that it names.
pub data Step { id: ContainerId, change: Change }

pub const max_steps = 1000
pub type Steps = List<Step> where 1 <= it.size <= max_steps

// `number` is the clerk's own label, and `base` is the version that they last read.
pub data Amendment { clerk: Name, number: Int, base: Version, steps: Steps }

pub Amendment is Bytes {
  is_saved = true
  version = 2

  fn upgrade(take old: AmendmentV1) -> Amendment {
    step = Step { id: old.id, change: old.change }
    Amendment { clerk: old.clerk, number: old.number, base: old.base, steps: [step] }
  }
}

// As it was saved when an amendment had just one change.
data AmendmentV1 { clerk: Name, number: Int, base: Version, id: ContainerId, change: Change }
pub AmendmentV1 is Bytes

pub type Fault = already_aboard(Slot) | no_such_container | unsafe(Violation)
pub type Refusal = stale(current: Version, changed: SlotSet) | faulty(id: ContainerId, fault: Fault)

// The slot that a container had before a whole amendment, and what the container was after it.
pub data Outcome { from: Slot?, container: Container? }

// An accepted amendment, with an outcome for each step's container, and the number left aboard.
pub data Entry { amendment: Amendment, outcomes: List<Outcome>, count: Size }

// What a change makes of its container, given how that is now. It's none if it isn't aboard.
spec fn asked_for(change: Change, now: Container?) -> Container? {
  was = now else return if change is :add(container) { container } else { none }
  match change {
    :add(_) => none
    :move(slot) => Container { slot, weight: was.weight, hazard: was.hazard }
    :set_weight(weight) => Container { slot: was.slot, weight, hazard: was.hazard }
    :set_hazard(hazard) => Container { slot: was.slot, weight: was.weight, hazard }
    :remove => none
  }
}

// The load after these changes have been made in order, whether or not it's safe.
spec fn after(
  load: SpecMap<ContainerId, Container>,
  steps: [Step],
) -> SpecMap<ContainerId, Container> {
  last = steps.last() else return load
  so_far = after(load, steps[..steps.size - 1])
  with_container(so_far, last.id, asked_for(last.change, so_far.get(last.id)))
}

// Whether each change adds a container that isn't aboard by then, or alters one that is.
spec fn make_sense(load: SpecMap<ContainerId, Container>, steps: [Step]) -> Bool {
  every at, step in steps {
    (step.change is :add(_)) != after(load, steps[..at]).has(step.id)
  }
}

// The containers in the version that these entries lead to.
spec fn replay(history: [Entry]) -> SpecMap<ContainerId, Container> {
  last = history.last() else return SpecMap<ContainerId, Container>()
  after(replay(history[..history.size - 1]), last.amendment.steps)
}

proof fn replay_one_more(history: [Entry], index: Int) {
  require 0 <= index < history.size
  claim identical(
    replay(history[..index + 1]),
    after(replay(history[..index]), history[index].amendment.steps),
  )
}

// Whether this is a true record of what its amendment did to that load.
spec fn Entry.is_true_of(self, before: SpecMap<ContainerId, Container>) -> Bool {
  steps = @amendment.steps
  make_sense(before, steps)
    and @count == after(before, steps).size()
    and @outcomes.size == steps.size
    and every at, step in steps {
      @outcomes[at].from == before.get(step.id)?.slot
        and @outcomes[at].container == after(before, steps).get(step.id)
    }
}

pub type Manifest { pub readonly stowage: Stowage, pub readonly history: List<Entry> = [] }
  // **One line of versions.** Each accepted amendment was based on the version that it replaced.
  claim every version, entry in @history { entry.amendment.base == version }

  // The history is a true record, and every version in it was safe.
  claim SpecMap.of(@stowage.containers) == replay(@history)
  claim every version, entry in @history { entry.is_true_of(replay(@history[..version])) }
  claim every version in 0..=@history.size {
    is_safe(@stowage.vessel, @stowage.table, replay(@history[..version]))
  }

pub fn Manifest.new(take vessel: Vessel, take table: segregation.Table) -> Manifest {
  claim result.version() == 0 and result.stowage.containers.is_empty()
  claim identical(result.stowage.vessel, vessel) and identical(result.stowage.table, table)

  Manifest { stowage: Stowage(vessel, table) }
}

pub fn Manifest.version(self) -> Version { @history.size }

// Counts a version's containers without building it. Returns none if it doesn't exist yet.
pub fn Manifest.count_at(self, version: Version) -> Size? {
  claim (result is none) == (version > @version())
  claim if result is some(count) { count == replay(@history[..version]).size() }

  if version > @version() { return none }
  if version == 0 { 0 } else { @history[version - 1].count }
}

// Returns none for a version that doesn't exist yet.
pub fn Manifest.containers_at(self, version: Version) -> Containers? {
  claim (result is none) == (version > @version())
  claim if result is some(containers) {
    SpecMap.of(containers) == replay(@history[..version])
      and is_safe(@stowage.vessel, @stowage.table, SpecMap.of(containers))
  }

  if version > @version() { return none }
  if version == @version() {
    var current = copy @stowage.containers
    current.shrink_to_fit()  // A copy has room for as many as were ever aboard.
    return current
  }

  // A slot holds what the latest amendment to touch it left there. Going backward, no room is taken
  // by containers that were removed before this version, which could be a whole vessel's.
  var containers = Containers(), settled = SlotSet()
  for entry in reverse @history[..version] {
    entry.add_unsettled(edit containers, settled)
    entry.add_touched(edit settled)
  }

  containers
}

// Adds the containers that this amendment left aboard, except those in `settled` slots.
fn Entry.add_unsettled(self, edit containers: Containers, settled: SlotSet) {
  for at, outcome in @outcomes {
    if outcome.container is some(container) and not settled.has(container.slot) {
      containers[@amendment.steps[at].id] = container
    }
  }
}

// **Acceptance.** The base is current, each change makes sense in its turn, and the result is safe.
pub spec fn Manifest.accepts(self, amendment: Amendment) -> Bool {
  amendment.base == @history.size
    and make_sense(replay(@history), amendment.steps)
    and is_safe(@stowage.vessel, @stowage.table, after(replay(@history), amendment.steps))
}

// Whether this is `before` with one more version, which has all of that amendment's changes.
pub spec fn Manifest.follows(self, before: Manifest, amendment: Amendment) -> Bool {
  @history.size == before.history.size + 1
    and @history[..before.history.size] == before.history
    and @history[before.history.size].amendment == amendment
    and SpecMap.of(@stowage.containers) == after(replay(before.history), amendment.steps)
    and identical(@stowage.vessel, before.stowage.vessel)
    and identical(@stowage.table, before.stowage.table)
}

pub fn Manifest.amend(edit self, amendment: Amendment) fails Refusal {
  claim succeeds == (old self).accepts(amendment)
  claim if succeeds { @follows(old self, amendment) }
  claim if fails refusal { (old self).reports_staleness(amendment.base, refusal) }

  claim never panics
  claim if fails { identical(self, old self) }
  claim if succeeds { @version() == old @version() + 1 }

  // Earlier versions stay as they were.
  claim @history[..old @version()] == old @history

  // **No container is lost.** One leaves only by a REMOVE that names it.
  claim every id, _ in (old @stowage).containers {
    @stowage.containers.has(id)
      or amendment.steps.any(step => step.id == id and step.change is :remove)
  }

  // It leaves the containers that it doesn't name alone, and the rules too.
  claim every id: ContainerId {
    amendment.steps.any(step => step.id == id)
      or @stowage.containers.get(id) == (old @stowage).containers.get(id)
  }

  claim identical(@stowage.vessel, old @stowage.vessel)
  claim identical(@stowage.table, old @stowage.table)

  restow = @plan(amendment)
  outcomes = amendment.steps.map(step => {
    Outcome { from: @stowage.containers.get(step.id)?.slot, container: restow[step.id] }
  })

  @stowage.restow(restow) catch misfit { fail Refusal.faulty(misfit.id, :unsafe(misfit.violation)) }
  @history.push(Entry { amendment, outcomes, count: @stowage.containers.size })
}

// Whether this is `later` as it was at that version.
pub spec fn Manifest.is_as_of(self, later: Manifest, version: Int) -> Bool {
  0 <= version <= later.history.size
    and @history == later.history[..version]
    and identical(@stowage.vessel, later.stowage.vessel)
    and identical(@stowage.table, later.stowage.table)
}

// An amendment in the history is accepted again by the version that it was based on.
pub proof fn next_is_accepted(earlier: Manifest, later: Manifest, version: Int) {
  require earlier.is_as_of(later, version) and version < later.history.size
  claim earlier.accepts(later.history[version].amendment)

  replay_one_more(later.history, version)
}

// It then makes the version that it made the first time.
pub proof fn next_is_the_same(earlier: Manifest, next: Manifest, later: Manifest, version: Int) {
  require earlier.is_as_of(later, version) and version < later.history.size
  require next.follows(earlier, later.history[version].amendment)
  claim next.is_as_of(later, version + 1)
}

// Whether `slots` has the old and the new slot of each container that differs between two versions.
spec fn covers_changes(
  slots: SlotSet,
  then: SpecMap<ContainerId, Container>,
  now: SpecMap<ContainerId, Container>,
) -> Bool {
  every id: ContainerId {
    then.get(id) == now.get(id)
      or (has_slot_of(slots, then.get(id)) and has_slot_of(slots, now.get(id)))
  }
}

spec fn has_slot_of(slots: SlotSet, container: Container?) -> Bool {
  if container is some(aboard) { slots.has(aboard.slot) } else { true }
}

// Whether a container that the amendment names had this slot before it, or has it after it.
spec fn Entry.touches(self, slot: Slot) -> Bool {
  any outcome in @outcomes { outcome.from == slot or outcome.container?.slot == slot }
}

spec fn was_touched(history: [Entry], base: Version, slot: Slot) -> Bool {
  any version in base..history.size { history[version].touches(slot) }
}

// **Stale amendments.** A base that isn't current is refused as stale, and no other is. The refusal
// has the current version and just the slots touched since, so no change is hidden.
pub spec fn Manifest.reports_staleness(self, base: Version, refusal: Refusal) -> Bool {
  :stale(current, changed) = refusal else return base == @history.size
  base != @history.size
    and current == @history.size
    and every slot: Slot { changed.has(slot) == was_touched(@history, base, slot) }
    and (base > current
      or covers_changes(changed, replay(@history[..base]), SpecMap.of(@stowage.containers)))
}

// Fails as `amend` would.
pub fn Manifest.check(self, amendment: Amendment) fails Refusal {
  claim succeeds == @accepts(amendment)
  claim if fails refusal { @reports_staleness(amendment.base, refusal) }

  // **Stale amendments** are told the current version, and no change since their base is hidden.
  claim if amendment.base < @version() {
    fails Refusal.stale(current, changed)
      and current == @version()
      and covers_changes(
        changed,
        replay(@history[..amendment.base]),
        SpecMap.of(@stowage.containers),
      )
  }

  restow = @plan(amendment)
  @stowage.check(restow) catch misfit { fail Refusal.faulty(misfit.id, :unsafe(misfit.violation)) }
}

// Makes the changes on paper, and returns how each container ends up, in order of first mention.
fn Manifest.plan(self, amendment: Amendment) -> Restow fails Refusal {
  if amendment.base != @version() {
    fail Refusal.stale(@version(), @slots_changed_since(amendment.base))
  }

  var restow = Restow()
  for step in amendment.steps {
    edit now = restow.get_or_insert(step.id, @stowage.containers.get(step.id))
    now = apply(step.change, now) catch fault { fail Refusal.faulty(step.id, fault) }
  }

  restow
}

fn apply(change: Change, now: Container?) -> Container? fails Fault {
  match (change, now) {
    (:add(container), none) => container
    (:add(_), some(aboard)) => fail Fault.already_aboard(aboard.slot)
    (_, none) => fail Fault.no_such_container
    (:move(slot), some(aboard)) => Container { ..aboard, slot }
    (:set_weight(weight), some(aboard)) => Container { ..aboard, weight }
    (:set_hazard(hazard), some(aboard)) => Container { ..aboard, hazard }
    (:remove, some(_)) => none
  }
}

// The slots that later amendments touched. A base in the future has none.
fn Manifest.slots_changed_since(self, base: Version) -> SlotSet {
  claim every slot: Slot { result.has(slot) == was_touched(@history, base, slot) }
  claim if base <= @version() {
    covers_changes(result, replay(@history[..base]), SpecMap.of(@stowage.containers))
  }

  var slots = SlotSet()
  for index in base..@history.size {
    // The set has just the slots touched so far, and those cover all that has changed so far.
    invariant if base <= @version() {
      every slot: Slot {
        slots.has(slot) == was_touched(@history[..index], base, slot)
      }
    }

    invariant if base <= @version() {
      covers_changes(slots, replay(@history[..base]), replay(@history[..index]))
    }

    @history[index].add_touched(edit slots)
  }

  slots
}

fn Entry.add_touched(self, edit slots: SlotSet) {
  claim every slot: Slot { slots.has(slot) == ((old slots).has(slot) or @touches(slot)) }

  for outcome in @outcomes {
    if outcome.from is some(from) { slots.add(from) }
    if outcome.container is some(container) { slots.add(container.slot) }
  }
}
