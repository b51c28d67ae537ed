// Works out what a clerk is told if their base isn't the current version.
part of manifest

// **Stale amendments.** A base that isn't current is refused as stale, and no other is. The refusal
// has the current version and just the slots touched since, so no change is hidden.
pub spec fn Manifest.reports_staleness(self, base: Version, refusal: Refusal) -> Bool {
  :stale(current, changed) = refusal else return base == @history.size
  base != @history.size
    and current == @history.size
    and every slot: Slot { changed.has(slot) == was_touched(@history, base, slot) }
    and (base > current
      or covers_changes(changed, replay(@history[..base]), SpecMap.of(@stowage.containers)))
}

// Whether `slots` has the old and the new slot of each container that differs between two versions.
spec fn covers_changes(slots: SlotSet, then: Load, now: Load) -> Bool {
  every id: ContainerId {
    then.get(id) == now.get(id)
      or (has_slot_of(slots, then.get(id)) and has_slot_of(slots, now.get(id)))
  }
}

spec fn has_slot_of(slots: SlotSet, container: Container?) -> Bool {
  if container is some(aboard) { slots.has(aboard.slot) } else { true }
}

// The slots that later amendments touched. A base in the future has none.
fn Manifest.slots_changed_since(self, base: Version) -> SlotSet {
  claim every slot: Slot { result.has(slot) == was_touched(@history, base, slot) }
  claim if base <= @version() {
    covers_changes(result, replay(@history[..base]), SpecMap.of(@stowage.containers))
  }

  var slots = SlotSet()
  for index in base..@history.size {
    // The set has just the slots touched so far, and those cover all that has changed so far.
    invariant if base <= @version() {
      every slot: Slot {
        slots.has(slot) == was_touched(@history[..index], base, slot)
      }
    }

    invariant if base <= @version() {
      covers_changes(slots, replay(@history[..base]), replay(@history[..index]))
    }

    proof replay_one_more(@history, index)
    proof touches_just_the_named(self, index)
    @history[index].add_touched(edit slots)
  }

  slots
}
