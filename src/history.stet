// The record that a manifest keeps of each accepted amendment, and what can be read from those.
import ./amendments { Amendment, Version, after, is_named, make_sense }
import ./names { ContainerId }
import ./slot_set { SlotSet }
import ./stowage { Container, Containers, Load }
import ./vessel { Slot }

// The slot that a container had before a whole amendment, and what the container was after it.
pub data Outcome { from: Slot?, container: Container? }

// An accepted amendment, with an outcome for each step's container, and the number left aboard.
pub data Entry { amendment: Amendment, outcomes: List<Outcome>, count: Size }

// The containers in the version that these entries lead to.
pub spec fn replay(history: [Entry]) -> Load {
  last = history.last() else return Load()
  after(replay(history[..history.size - 1]), last.amendment.steps)
}

pub proof fn replay_one_more(history: [Entry], index: Int) {
  require 0 <= index < history.size
  claim identical(
    replay(history[..index + 1]),
    after(replay(history[..index]), history[index].amendment.steps),
  )
}

// Whether this is a true record of what its amendment did to that load.
pub spec fn Entry.is_true_of(self, before: Load) -> Bool {
  steps = @amendment.steps
  make_sense(before, steps)
    and @count == after(before, steps).size()
    and @outcomes.size == steps.size
    and every at, step in steps {
      @outcomes[at].from == before.get(step.id)?.slot
        and @outcomes[at].container == after(before, steps).get(step.id)
    }
}

// ## The slots that an amendment touched

// Whether a container that the amendment names had this slot before it, or has it after it.
pub spec fn Entry.touches(self, slot: Slot) -> Bool {
  any outcome in @outcomes { outcome.from == slot or outcome.container?.slot == slot }
}

pub spec fn was_touched(history: [Entry], base: Version, slot: Slot) -> Bool {
  any version in base..history.size { history[version].touches(slot) }
}

pub fn Entry.add_touched(self, edit slots: SlotSet) {
  claim every slot: Slot { slots.has(slot) == ((old slots).has(slot) or @touches(slot)) }

  for outcome in @outcomes {
    if outcome.from is some(from) { slots.add(from) }
    if outcome.container is some(container) { slots.add(container.slot) }
  }
}

// ## Rebuilding a version from its last amendment backward

// A slot is settled once a later amendment has said what it holds.
pub spec fn unsettled(container: Container?, settled: SlotSet) -> Container? {
  if container is some(aboard) and not settled.has(aboard.slot) { aboard } else { none }
}

// Adds the containers that this amendment left aboard, except those in `settled` slots.
pub fn Entry.add_unsettled(
  self,
  edit containers: Containers,
  settled: SlotSet,
  left: ProofOnly<Load>,
) {
  spec steps = @amendment.steps
  proved require @outcomes.size == steps.size
    and every at, step in steps { @outcomes[at].container == left.get(step.id) }
  claim every id: ContainerId {
    containers.get(id)
      == if is_named(id, steps) {
        unsettled(left.get(id), settled) else (old containers).get(id)
      } else {
        (old containers).get(id)
      }
  }

  claim never panics

  for at, outcome in @outcomes {
    if outcome.container is some(container) and not settled.has(container.slot) {
      containers[@amendment.steps[at].id] = container
    }
  }
}
