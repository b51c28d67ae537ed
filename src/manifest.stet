// One manifest: its current stowage, and the amendments that led there. Version 0 is empty, and
// version n is what the first n accepted amendments made.
import bytes { Bytes }
import ./names { ContainerId, Name }
import ./segregation { Hazard }
import ./slot_set { SlotSet }
import ./stowage { Container, Containers, Restow, Stowage, Violation, Weight, is_safe }
import ./vessel { Slot, Vessel }

pub type Version = Int where it >= 0

pub type Change = add(Container) | move(Slot) | set_weight(Weight) | set_hazard(Hazard)

// `number` is the clerk's own label, and `base` is the version that they last read.
pub data Amendment { clerk: Name, number: Int, base: Version, id: ContainerId, change: Change }
pub Amendment is Bytes

pub type Refusal =
  | stale(current: Version, changed: SlotSet)
  | already_aboard(Slot)
  | no_such_container
  | unsafe(Violation)

// An accepted amendment, with the slot that its container was in, and what the container became.
pub data Entry { amendment: Amendment, from: Slot?, container: Container }

// The containers in the version that these entries lead to.
spec fn replay(history: [Entry]) -> SpecMap<ContainerId, Container> {
  last = history.last() else return SpecMap<ContainerId, Container>()
  replay(history[..history.size - 1]).with_entry(last.amendment.id, last.container)
}

proof fn replay_one_more(history: [Entry], index: Int) {
  require 0 <= index < history.size
  claim identical(
    replay(history[..index + 1]),
    replay(history[..index]).with_entry(history[index].amendment.id, history[index].container),
  )
}

proof fn replay_never_shrinks(history: [Entry], version: Int) {
  require 0 <= version <= history.size
  claim replay(history[..version]).size() <= replay(history).size()
}

pub type Manifest { pub readonly stowage: Stowage, pub readonly history: List<Entry> = [] }
  // **One line of versions.** Each accepted amendment was based on the version that it replaced.
  claim every version, entry in @history { entry.amendment.base == version }

  // The history is a true record, and every version in it was safe.
  claim identical(SpecMap.of(@stowage.containers), replay(@history))
  claim every version, entry in @history {
    entry.from == replay(@history[..version]).get(entry.amendment.id)?.slot
  }
  claim every version, entry in @history {
    asked_for(entry.amendment.change, replay(@history[..version]).get(entry.amendment.id))
      == entry.container
  }
  claim every version in 0..=@history.size {
    is_safe(@stowage.vessel, @stowage.table, replay(@history[..version]))
  }

pub fn Manifest.new(take vessel: Vessel, take table: segregation.Table) -> Manifest {
  claim result.version() == 0 and result.stowage.containers.is_empty()
  claim identical(result.stowage.vessel, vessel) and identical(result.stowage.table, table)

  Manifest { stowage: Stowage(vessel, table) }
}

pub fn Manifest.version(self) -> Version { @history.size }

// Counts a version's containers without building it. Returns none if it doesn't exist yet.
pub fn Manifest.count_at(self, version: Version) -> Size? {
  claim (result is none) == (version > @version())
  claim if result is some(count) { count == replay(@history[..version]).size() }

  if version > @version() { return none }
  if version == @version() { return @stowage.containers.size }

  var count = 0
  for index in 0..version {
    // Only an amendment that adds a container has no slot that it came from.
    invariant count == replay(@history[..index]).size()

    if @history[index].from is none { count += 1 }
  }

  count
}

// Returns none for a version that doesn't exist yet.
pub fn Manifest.containers_at(self, version: Version) -> Containers? {
  claim (result is none) == (version > @version())
  claim if result is some(containers) {
    identical(SpecMap.of(containers), replay(@history[..version]))
      and is_safe(@stowage.vessel, @stowage.table, SpecMap.of(containers))
  }

  // No container is ever removed.
  claim if result is some(containers) { containers.size <= @stowage.containers.size }

  if version > @version() { return none }
  if version == @version() { return @stowage.containers }

  proof replay_never_shrinks(@history, version)
  var containers = Containers()
  for index in 0..version {
    invariant identical(SpecMap.of(containers), replay(@history[..index]))

    entry = @history[index]
    proof replay_one_more(@history, index)
    containers[entry.amendment.id] = entry.container
  }

  containers
}

// What a change asks for, given its container as it is now. It's none if the change adds a
// container that's aboard, or alters one that isn't.
spec fn asked_for(change: Change, now: Container?) -> Container? {
  was = now else return if change is :add(container) { container } else { none }
  match change {
    :add(_) => none
    :move(slot) => Container { slot, weight: was.weight, hazard: was.hazard }
    :set_weight(weight) => Container { slot: was.slot, weight, hazard: was.hazard }
    :set_hazard(hazard) => Container { slot: was.slot, weight: was.weight, hazard }
  }
}

// **Acceptance.** The base is current, the change makes sense, and the whole load would be safe.
pub spec fn Manifest.accepts(self, amendment: Amendment) -> Bool {
  aboard = SpecMap.of(@stowage.containers)
  amendment.base == @history.size
    and asked_for(amendment.change, aboard.get(amendment.id)) is some(container)
    and is_safe(@stowage.vessel, @stowage.table, aboard.with_entry(amendment.id, container))
}

// Whether this is `before` with one more version, which that amendment made as it asked.
pub spec fn Manifest.follows(self, before: Manifest, amendment: Amendment) -> Bool {
  was_aboard = SpecMap.of(before.stowage.containers)
  @history.size == before.history.size + 1
    and @history[..before.history.size] == before.history
    and @history[before.history.size].amendment == amendment
    and asked_for(amendment.change, was_aboard.get(amendment.id)) is some(container)
    and identical(SpecMap.of(@stowage.containers), was_aboard.with_entry(amendment.id, container))
    and identical(@stowage.vessel, before.stowage.vessel)
    and identical(@stowage.table, before.stowage.table)
}

pub fn Manifest.amend(edit self, amendment: Amendment) fails Refusal {
  spec id = amendment.id
  spec wanted = asked_for(amendment.change, (old @stowage).containers.get(id))

  // It's accepted exactly when its base is current, it makes sense, and the result is safe.
  claim succeeds == (old self).accepts(amendment)
  claim if succeeds { @follows(old self, amendment) }
  claim if fails refusal { (old self).reports_staleness(amendment.base, refusal) }

  claim never panics
  claim if fails { identical(self, old self) }
  claim if succeeds { @version() == old @version() + 1 }

  // Earlier versions stay as they were.
  claim @history[..old @version()] == old @history

  // It does what was asked to its own container, and leaves the others and the rules alone.
  claim if succeeds { @stowage.containers.get(id) == wanted }
  claim every other: ContainerId {
    other == id or @stowage.containers.get(other) == (old @stowage).containers.get(other)
  }

  claim identical(@stowage.vessel, old @stowage.vessel)
  claim identical(@stowage.table, old @stowage.table)

  entry = @check(amendment)
  restow: Restow = Map.of_pairs([(amendment.id, entry.container)])
  @stowage.restow(restow) catch _ { panic("it has just been checked") }
  @history.push(entry)
}

// Whether this is `later` as it was at that version.
pub spec fn Manifest.is_as_of(self, later: Manifest, version: Int) -> Bool {
  0 <= version <= later.history.size
    and @history == later.history[..version]
    and identical(@stowage.vessel, later.stowage.vessel)
    and identical(@stowage.table, later.stowage.table)
}

// An amendment in the history is accepted again by the version that it was based on.
pub proof fn next_is_accepted(earlier: Manifest, later: Manifest, version: Int) {
  require earlier.is_as_of(later, version) and version < later.history.size
  claim earlier.accepts(later.history[version].amendment)

  replay_one_more(later.history, version)
}

// It then makes the version that it made the first time.
pub proof fn next_is_the_same(earlier: Manifest, next: Manifest, later: Manifest, version: Int) {
  require earlier.is_as_of(later, version) and version < later.history.size
  require next.follows(earlier, later.history[version].amendment)
  claim next.is_as_of(later, version + 1)
}

// Whether `slots` has the old and the new slot of each container that differs between two versions.
spec fn covers_changes(
  slots: SlotSet,
  then: SpecMap<ContainerId, Container>,
  now: SpecMap<ContainerId, Container>,
) -> Bool {
  every id: ContainerId {
    then.get(id) == now.get(id)
      or (has_slot_of(slots, then.get(id)) and has_slot_of(slots, now.get(id)))
  }
}

spec fn has_slot_of(slots: SlotSet, container: Container?) -> Bool {
  if container is some(aboard) { slots.has(aboard.slot) } else { true }
}

// Whether an amendment since `base` took a container from this slot, or left one in it.
spec fn was_touched(history: [Entry], base: Version, slot: Slot) -> Bool {
  base < history.size
    and history[base..].count(entry => entry.from == slot or entry.container.slot == slot) > 0
}

// **Stale amendments.** A base that isn't current is refused as stale, and no other is. The refusal
// has the current version and just the slots touched since, so no change is hidden.
pub spec fn Manifest.reports_staleness(self, base: Version, refusal: Refusal) -> Bool {
  :stale(current, changed) = refusal else return base == @history.size
  base != @history.size
    and current == @history.size
    and every slot: Slot { changed.has(slot) == was_touched(@history, base, slot) }
    and (base > current
      or covers_changes(changed, replay(@history[..base]), SpecMap.of(@stowage.containers)))
}

// Returns what `amend` would add to the history, or fails as it would.
pub fn Manifest.check(self, amendment: Amendment) -> Entry fails Refusal {
  claim succeeds == @accepts(amendment)
  claim if fails refusal { @reports_staleness(amendment.base, refusal) }

  // **Stale amendments** are told the current version, and no change since their base is hidden.
  claim if amendment.base < @version() {
    fails Refusal.stale(current, changed)
      and current == @version()
      and covers_changes(
        changed,
        replay(@history[..amendment.base]),
        SpecMap.of(@stowage.containers),
      )
  }

  if amendment.base != @version() {
    fail Refusal.stale(@version(), @slots_changed_since(amendment.base))
  }

  now = @stowage.containers.get(amendment.id)
  container = apply(amendment.change, now)
  restow: Restow = Map.of_pairs([(amendment.id, container)])
  @stowage.check(restow) catch misfit { fail Refusal.unsafe(misfit.violation) }
  Entry { amendment, from: now?.slot, container }
}

fn apply(change: Change, now: Container?) -> Container fails Refusal {
  match (change, now) {
    (:add(container), none) => container
    (:add(_), some(aboard)) => fail Refusal.already_aboard(aboard.slot)
    (_, none) => fail Refusal.no_such_container
    (:move(slot), some(aboard)) => Container { ..aboard, slot }
    (:set_weight(weight), some(aboard)) => Container { ..aboard, weight }
    (:set_hazard(hazard), some(aboard)) => Container { ..aboard, hazard }
  }
}

// The slots that later amendments touched. A base in the future has none.
fn Manifest.slots_changed_since(self, base: Version) -> SlotSet {
  claim every slot: Slot { result.has(slot) == was_touched(@history, base, slot) }
  claim if base <= @version() {
    covers_changes(result, replay(@history[..base]), SpecMap.of(@stowage.containers))
  }

  var slots = SlotSet()
  for index in base..@history.size {
    // The set has just the slots touched so far, and those cover all that has changed so far.
    invariant if base <= @version() {
      every slot: Slot {
        slots.has(slot) == was_touched(@history[..index], base, slot)
      }
    }

    invariant if base <= @version() {
      covers_changes(slots, replay(@history[..base]), replay(@history[..index]))
    }

    entry = @history[index]
    if entry.from is some(from) { slots.add(from) }
    slots.add(entry.container.slot)
  }

  // This step spares the first claim a long search.
  prove @history[..@history.size] == @history
  slots
}
