// Words the server's replies, each without its last line break. README.md describes the protocol.
import ./manifest
import ./registry { Edition }
import ./vessel { Slot, Stack }

pub fn listing(edition: Edition) -> Text {
  var reply = "MANIFEST {edition.version} {edition.containers.size}"
  if edition.made_by is some(amendment) { reply.add(" {amendment.clerk} {amendment.number}") }

  var entries = edition.containers.entry_list()
  entries.sort_by(entry => slot_order(entry.value.slot))
  for MapEntry { key: id, value: container } in entries {
    reply.add("\n{slot_text(container.slot)} {id} {container.weight} {container.hazard.code}")
  }

  reply
}

// `number` is the amendment's own.
pub fn refused(number: Int, refusal: manifest.Refusal) -> Text {
  reason = match refusal {
    :stale(current, changed) => return stale(number, current, changed)
    :already_aboard(slot) => "already_aboard {slot_text(slot)}"
    :no_such_container => "no_such_container"
    :unsafe(:no_such_slot(slot)) => "no_such_slot {slot_text(slot)}"
    :unsafe(:occupied(slot, by)) => "occupied {slot_text(slot)} {by}"
    :unsafe(:overweight(stack, weight, limit)) => "overweight {stack_text(stack)} {weight} {limit}"
    :unsafe(:segregation(neighbor, hazard)) => "segregation {slot_text(neighbor)} {hazard.code}"
  }

  "REFUSED {number} {reason}"
}

fn stale(number: Int, current: manifest.Version, changed: [Slot]) -> Text {
  var reply = "STALE {number} {current}"
  for slot in changed.sorted_by(slot_order) { reply.add(" {slot_text(slot)}") }

  reply
}

fn slot_order(slot: Slot) -> (Int, Int, Int) { (slot.stack.bay, slot.stack.row, slot.tier) }

fn slot_text(slot: Slot) -> Text { "{stack_text(slot.stack)}-{slot.tier}" }

fn stack_text(stack: Stack) -> Text { "{stack.bay}-{stack.row}" }
