// Handles one connection: it reads each line, passes the request to the engine, and sends the
// reply.
import error
import net
import server/listener
import server/state_machine
import ./amendments { Version }
import ./commands { Command }
import ./memory
import ./names { Name }
import ./outgoing { Reply }
import ./registry { Query, Refusal, Registry, Subject }
import ./replies { Fetched }
import ./requests { BadRequest, Request }
import ./segregation

pub shared port Engine = state_machine.Machine<Registry, Command, Query, Version, Refusal, Fetched>

// There's room for a CREATE that gives every stack of the largest vessel a limit of its own, and
// for an AMEND of 1,000 changes with the longest ids.
const max_line_size = 128 << 10

pub const options: listener.Options = listener.Options {
  idle_timeout: 30m,  // A clerk may think for a while between reading and amending.
  request_read_timeout: 30s,
  shutdown_timeout: 4s,
  files_per_connection: 0,
  memory_per_connection: memory.bytes_per_connection,
}

// A manifest that this client creates gets `table`.
pub fn handle_connection(edit connection: listener.Connection, table: segregation.Table) {
  loop {
    connection.mark_idle()  // A shutdown doesn't wait for a connection that is between requests.
    line = connection.read_line(max_line_size)
    var reply = Reply()
    respond(edit connection, edit reply, requests.parse(line), table) catch e {
      match e {
        BadRequest(problem) => {
          reply.add(edit connection, replies.bad_request(problem))

          // The client may be speaking another protocol, so its later lines mustn't be carried out.
          if problem is :unknown_command { return reply.finish(edit connection) }
        }
        Refusal(refusal) => replies.refused(refusal, words => reply.add(edit connection, words))
        listener.EndReason(reason) => fail reason
        error.Error(failure) => {
          Log.line("can't serve a request: {failure}")
          reply.add(edit connection, replies.failed(failure))
        }
      }
    }

    reply.finish(edit connection)
  }
}

// Carries out a request, and adds its answer to `reply`. If it's refused, nothing has been added.
fn respond(
  edit connection: listener.Connection,
  edit reply: Reply,
  request: Request,
  table: segregation.Table,
) {
  match request {
    :create(name, vessel) => {
      version = state_machine.execute(Engine, :create(name, vessel, table))
      reply.add(edit connection, replies.created(version))
    }
    :amend(name, amendment) => {
      version = state_machine.execute(Engine, :amend(name, amendment))
      reply.add(edit connection, replies.accepted(amendment.number, version))
    }
    :limit(name, stack, kilos, was) => {
      _ = state_machine.execute(Engine, :limit(name, stack, kilos, was))
      reply.add(edit connection, replies.limited(stack, kilos))
    }
    :get(name, version) => fetch(edit connection, edit reply, name, :edition(version))
    :rules(name) => fetch(edit connection, edit reply, name, :rules)
  }
}

// Only the engine knows a listing's length, so this first asks for one that needs no reservation.
fn fetch(edit connection: listener.Connection, edit reply: Reply, name: Name, subject: Subject) {
  // A listing of over 100 lines gets 400 bytes for each beforehand. These numbers are written out,
  // so that a slip in memory.stet can't change the claim too.
  claim before state_machine.look_up<Registry, Command, Query, Version, Refusal, Fetched>(
    _, query,
  ) {
    query.max_lines <= 100
      or (last listener.Connection.reserve_memory(_, bytes) returned _
        and bytes >= query.max_lines * 400)
      or (last memory.set_aside(bytes) returned _ and bytes >= query.max_lines * 400)
  }

  small = Query { name, subject, max_lines: memory.unreserved_lines }
  var needed = add_listing(edit connection, edit reply, small)
  while needed is some(lines) {
    needed = memory.with_lines_reserved(edit connection, lines, (reader, max_lines) => {
      add_listing(edit reader, edit reply, Query { name, subject, max_lines })
    })
  }
}

// If the listing is longer than the query allows, this adds nothing, and returns how long it is.
fn add_listing(edit connection: listener.Connection, edit reply: Reply, query: Query) -> Size? {
  match state_machine.look_up(Engine, query) {
    :reply(words) => reply.add(edit connection, words.value)
    :too_many_lines(count) => return count
  }

  none
}

// The listener calls this whenever a connection ends, unless handle_connection returned normally.
pub fn send_goodbye(socket: net.Conn, reason: listener.EndReason) {
  if replies.goodbye(reason) is some(reply) { _ = Net.write(socket, reply) }
}
