// Words every reply, each without its last line break. README.md describes the protocol.
import error
import server/listener
import ./amendments { Fault, Version }
import ./registry { Edition, Lookup, Refusal }
import ./requests { BadRequest }
import ./rules { Rules }
import ./slot_set { SlotSet }
import ./stowage { LimitFault }
import ./vessel { Slot, Stack, WeightLimit }

// When memory is short, the listener cuts off a reader who pauses during one large write.
pub const piece_size = 8 << 10

const no_such_manifest = "ERR no_such_manifest"

// ## Confirmations

pub fn created(version: Version) -> Text { "CREATED {version}" }

pub fn accepted(number: Int, version: Version) -> Text { "ACCEPTED {number} {version}" }

pub fn limited(stack: Stack, kilos: WeightLimit) -> Text { "LIMITED {stack_text(stack)} {kilos}" }

// ## Listings

// The reply to a GET or a RULES, unless it would list more than the query had room for.
pub type Fetched = reply(Frozen<Text>) | needs_room(count: Size)

// The engine calls this. When memory is short, a connection is ended if it holds much of its own,
// but a Frozen isn't counted as the connection's.
pub fn fetched(lookup: Lookup) -> Fetched {
  var reply: Text = match lookup {
    :found(edition) => listing(edition)
    :rules(shown) => rules(shown)
    :no_such_manifest => no_such_manifest
    :no_such_version(current) => "ERR no_such_version {current}"
    :needs_room(count) => return :needs_room(count)
  }

  reply.shrink_to_fit()  // It's kept for as long as its reader takes.
  :reply(Frozen.of(reply))
}

fn listing(edition: Edition) -> Text {
  var reply = "MANIFEST {edition.version} {edition.containers.size}"
  if edition.made_by is some(amendment) { reply.add(" {amendment.clerk} {amendment.number}") }

  var entries = edition.containers.entry_list()
  entries.sort_by(entry => slot_order(entry.value.slot))
  for MapEntry { key: id, value: container } in entries {
    reply.add("\n{slot_text(container.slot)} {id} {container.weight} {container.hazard.code}")
  }

  reply
}

fn rules(shown: Rules) -> Text {
  size = "{shown.bays} {shown.rows} {shown.tiers}"
  var reply = "RULES {size} {shown.usual_limit} {shown.own_limits.size} {shown.pairs.size}"
  for own in shown.own_limits { reply.add("\n{own.bay}-{own.row}={own.kilos}") }
  for (a, b) in shown.pairs { reply.add("\n{a.code} {b.code}") }

  reply
}

// ## Refusals and failures

pub fn bad_request(problem: BadRequest) -> Text {
  match problem {
    :unknown_command => "ERR unknown_command"
    :invalid(part) => "ERR invalid {part.name}"
  }
}

// A STALE reply can list a megabyte of slots, so the start of a long one is given to `send_ahead`
// in pieces, and only its end is returned.
pub fn refused<E>(refusal: Refusal, send_ahead: fn(Str) fails E) -> Text {
  match refusal {
    :name_taken => "ERR name_taken"
    :no_such_manifest => no_such_manifest
    :amendment(number, _, :stale(current, changed)) => stale(number, current, changed, send_ahead)
    :amendment(number, 1, :faulty(_, fault)) => "REFUSED {number} {reason(fault)}"
    :amendment(number, _, :faulty(id, fault)) => "REFUSED {number} {reason(fault)} for {id}"
    :limit(fault) => limit_refused(fault)
  }
}

fn stale<E>(number: Int, current: Version, changed: SlotSet, send_ahead: fn(Str) fails E) -> Text {
  var piece = "STALE {number} {current}"
  changed.each(slot => {
    if piece.size >= piece_size {
      send_ahead(piece)
      piece.clear()
    }

    piece.add(" {slot_text(slot)}")
  })

  piece
}

fn reason(fault: Fault) -> Text {
  match fault {
    :already_aboard(slot) => "already_aboard {slot_text(slot)}"
    :no_such_container => "no_such_container"
    :unsafe(:no_such_slot(slot)) => "no_such_slot {slot_text(slot)}"
    :unsafe(:occupied(slot, by)) => "occupied {slot_text(slot)} {by}"
    :unsafe(:overweight(stack, weight, limit)) => "overweight {stack_text(stack)} {weight} {limit}"
    :unsafe(:segregation(neighbor, hazard)) => "segregation {slot_text(neighbor)} {hazard.code}"
  }
}

fn limit_refused(fault: LimitFault) -> Text {
  match fault {
    :no_such_stack => "ERR no_such_stack"
    :limit_changed(stack, current) => "ERR limit_changed {stack_text(stack)} {current}"
    :overweight(stack, weight, limit) => "ERR overweight {stack_text(stack)} {weight} {limit}"
  }
}

// The reply when the engine couldn't serve a request, as when its disk or memory is full.
pub fn failed(failure: error.Error) -> Text {
  if failure.had_no_effect() { "ERR unavailable" } else { "ERR unconfirmed" }
}

// What a client is told when the listener ends their connection, if anything. It's written straight
// to the socket, so unlike the others it has its line break.
pub fn goodbye(ending: listener.EndReason) -> Str? {
  match ending {
    :full => "ERR busy\n"
    :too_long => "ERR too_long\n"
    :draining | :idle | :stopped(_) | :closed | :aborted => none
  }
}

// ## Slots and stacks

fn slot_order(slot: Slot) -> (Int, Int, Int) { (slot.stack.bay, slot.stack.row, slot.tier) }

fn slot_text(slot: Slot) -> Text { "{stack_text(slot.stack)}-{slot.tier}" }

fn stack_text(stack: Stack) -> Text { "{stack.bay}-{stack.row}" }
