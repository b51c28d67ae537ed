// Words every reply, each without its last line break. README.md describes the protocol.
import error
import server/listener
import ./amendments { Fault, Version }
import ./memory
import ./registry { Edition, Lookup, Refusal }
import ./requests { BadRequest }
import ./rules { Rules }
import ./stowage { LimitFault }
import ./vessel { Slot, Stack, WeightLimit }

const no_such_manifest = "ERR no_such_manifest"

// ## Confirmations

pub fn created(version: Version) -> Text { "CREATED {version}" }

pub fn accepted(number: Int, version: Version) -> Text { "ACCEPTED {number} {version}" }

pub fn limited(stack: Stack, kilos: WeightLimit) -> Text { "LIMITED {stack_text(stack)} {kilos}" }

// ## Listings

// A Lookup as it leaves the engine: in words, unless it has more lines than the query allowed.
pub type Fetched = reply(Frozen<Text>) | too_many_lines(count: Size)

// The engine calls this, so that a connection never has to hold the Lookup or words of its own.
pub fn fetched(lookup: Lookup) -> Fetched {
  reply: Text = match lookup {
    :found(edition) => listing(edition)
    :rules(shown) => rules(shown)
    :no_such_manifest => no_such_manifest
    :no_such_version(current) => "ERR no_such_version {current}"
    :too_many_lines(count) => return :too_many_lines(count)
  }

  :reply(memory.keep_for_reader(reply))
}

fn listing(edition: Edition) -> Text {
  var reply = "MANIFEST {edition.version} {edition.containers.size}"
  if edition.made_by is some(amendment) { reply.add(" {amendment.clerk} {amendment.number}") }

  var entries = edition.containers.entry_list()
  entries.sort_by(entry => slot_order(entry.value.slot))
  for MapEntry { key: id, value: container } in entries {
    reply.add("\n{slot_text(container.slot)} {id} {container.weight} {container.hazard.code}")
  }

  reply
}

fn rules(shown: Rules) -> Text {
  size = "{shown.bays} {shown.rows} {shown.tiers}"
  var reply = "RULES {size} {shown.usual_limit} {shown.own_limits.size} {shown.pairs.size}"
  for own in shown.own_limits { reply.add("\n{own.bay}-{own.row}={own.kilos}") }
  for (a, b) in shown.pairs { reply.add("\n{a.code} {b.code}") }

  reply
}

// ## Refusals and failures

pub fn bad_request(problem: BadRequest) -> Text {
  match problem {
    :unknown_command => "ERR unknown_command"
    :invalid(part) => "ERR invalid {part.name}"
  }
}

// This gives its words to `add` as it goes, since a STALE can list a megabyte of slots. Unlike a
// listing, that's never held whole, so any number of clerks can be refused when memory is full.
pub fn refused<E>(refusal: Refusal, add: fn(Str) fails E) {
  match refusal {
    :name_taken => add("ERR name_taken")
    :no_such_manifest => add(no_such_manifest)
    :amendment(number, _, :stale(current, changed)) => {
      add("STALE {number} {current}")
      changed.each(slot => add(" {slot_text(slot)}"))
    }
    :amendment(number, 1, :faulty(_, fault)) => add("REFUSED {number} {reason(fault)}")
    :amendment(number, _, :faulty(id, fault)) => add("REFUSED {number} {reason(fault)} for {id}")
    :limit(fault) => add(limit_refused(fault))
  }
}

fn reason(fault: Fault) -> Text {
  match fault {
    :already_aboard(slot) => "already_aboard {slot_text(slot)}"
    :no_such_container => "no_such_container"
    :unsafe(:no_such_slot(slot)) => "no_such_slot {slot_text(slot)}"
    :unsafe(:occupied(slot, by)) => "occupied {slot_text(slot)} {by}"
    :unsafe(:overweight(stack, weight, limit)) => "overweight {stack_text(stack)} {weight} {limit}"
    :unsafe(:segregation(neighbor, hazard)) => "segregation {slot_text(neighbor)} {hazard.code}"
  }
}

fn limit_refused(fault: LimitFault) -> Text {
  match fault {
    :no_such_stack => "ERR no_such_stack"
    :limit_changed(stack, current) => "ERR limit_changed {stack_text(stack)} {current}"
    :overweight(stack, weight, limit) => "ERR overweight {stack_text(stack)} {weight} {limit}"
  }
}

// The reply when the engine couldn't serve a request, as when its disk or memory is full.
pub fn failed(failure: error.Error) -> Text {
  if failure.had_no_effect() { "ERR unavailable" } else { "ERR unconfirmed" }
}

// What a client is told when the listener ends their connection, if anything. It's written straight
// to the socket, so unlike the others it has its line break.
pub fn goodbye(ending: listener.EndReason) -> Str? {
  match ending {
    :full => "ERR busy\n"
    :too_long => "ERR too_long\n"
    :draining | :idle | :stopped(_) | :closed | :aborted => none
  }
}

// ## Slots and stacks

fn slot_order(slot: Slot) -> (Int, Int, Int) { (slot.stack.bay, slot.stack.row, slot.tier) }

fn slot_text(slot: Slot) -> Text { "{slot.stack.bay}-{slot.stack.row}-{slot.tier}" }

fn stack_text(stack: Stack) -> Text { "{stack.bay}-{stack.row}" }
