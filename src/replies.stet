// Words the server's replies, each without its last line break. README.md describes the protocol.
import ./amendments { Fault, Version }
import ./manifest
import ./registry { Edition, Lookup }
import ./rules { Rules }
import ./slot_set { SlotSet }
import ./stowage { LimitFault }
import ./vessel { Slot, Stack, WeightLimit }

// When memory is short, the listener cuts off a reader who pauses during one large write.
pub const piece_size = 8 << 10

// The reply to a GET or a RULES, unless it would list more than the query had room for.
pub type Fetched = reply(Frozen<Text>) | needs_room(count: Size)

// The engine calls this. When memory is short, a connection is ended if it holds much of its own,
// but a Frozen isn't counted as the connection's.
pub fn fetched(lookup: Lookup) -> Fetched {
  var reply: Text = match lookup {
    :found(edition) => listing(edition)
    :rules(shown) => rules(shown)
    :no_such_manifest => "ERR no_such_manifest"
    :no_such_version(current) => "ERR no_such_version {current}"
    :needs_room(count) => return :needs_room(count)
  }

  reply.shrink_to_fit()  // It's kept for as long as its reader takes.
  :reply(Frozen.of(reply))
}

fn listing(edition: Edition) -> Text {
  var reply = "MANIFEST {edition.version} {edition.containers.size}"
  if edition.made_by is some(amendment) { reply.add(" {amendment.clerk} {amendment.number}") }

  var entries = edition.containers.entry_list()
  entries.sort_by(entry => slot_order(entry.value.slot))
  for MapEntry { key: id, value: container } in entries {
    reply.add("\n{slot_text(container.slot)} {id} {container.weight} {container.hazard.code}")
  }

  reply
}

// `number` and `step_count` are the amendment's own. A STALE reply can list a megabyte of slots, so
// the start of a long one is given to `send_ahead` in pieces, and only its end is returned.
pub fn refused<E>(
  number: Int,
  step_count: Size,
  refusal: manifest.Refusal,
  send_ahead: fn(Str) fails E,
) -> Text {
  match refusal {
    :stale(current, changed) => stale(number, current, changed, send_ahead)
    :faulty(_, fault) if step_count == 1 => "REFUSED {number} {reason(fault)}"
    :faulty(id, fault) => "REFUSED {number} {reason(fault)} for {id}"
  }
}

fn reason(fault: Fault) -> Text {
  match fault {
    :already_aboard(slot) => "already_aboard {slot_text(slot)}"
    :no_such_container => "no_such_container"
    :unsafe(:no_such_slot(slot)) => "no_such_slot {slot_text(slot)}"
    :unsafe(:occupied(slot, by)) => "occupied {slot_text(slot)} {by}"
    :unsafe(:overweight(stack, weight, limit)) => "overweight {stack_text(stack)} {weight} {limit}"
    :unsafe(:segregation(neighbor, hazard)) => "segregation {slot_text(neighbor)} {hazard.code}"
  }
}

fn stale<E>(number: Int, current: Version, changed: SlotSet, send_ahead: fn(Str) fails E) -> Text {
  var piece = "STALE {number} {current}"
  changed.each(slot => {
    if piece.size >= piece_size {
      send_ahead(piece)
      piece.clear()
    }

    piece.add(" {slot_text(slot)}")
  })

  piece
}

pub fn limited(stack: Stack, kilos: WeightLimit) -> Text { "LIMITED {stack_text(stack)} {kilos}" }

pub fn limit_refused(fault: LimitFault) -> Text {
  match fault {
    :no_such_stack => "ERR no_such_stack"
    :limit_changed(stack, current) => "ERR limit_changed {stack_text(stack)} {current}"
    :overweight(stack, weight, limit) => "ERR overweight {stack_text(stack)} {weight} {limit}"
  }
}

fn rules(shown: Rules) -> Text {
  size = "{shown.bays} {shown.rows} {shown.tiers}"
  var reply = "RULES {size} {shown.usual_limit} {shown.own_limits.size} {shown.pairs.size}"
  for own in shown.own_limits { reply.add("\n{own.bay}-{own.row}={own.kilos}") }
  for (a, b) in shown.pairs { reply.add("\n{a.code} {b.code}") }

  reply
}

fn slot_order(slot: Slot) -> (Int, Int, Int) { (slot.stack.bay, slot.stack.row, slot.tier) }

fn slot_text(slot: Slot) -> Text { "{stack_text(slot.stack)}-{slot.tier}" }

fn stack_text(stack: Stack) -> Text { "{stack.bay}-{stack.row}" }
