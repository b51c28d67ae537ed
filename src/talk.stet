// Handles one connection: it reads each line, passes the request to the engine, and sends the
// reply.
import error
import net
import server/listener
import server/state_machine
import ./amendments { Version }
import ./commands { Command }
import ./memory
import ./names { Name }
import ./outgoing { Reply }
import ./registry { Query, Refusal, Registry, Subject }
import ./replies { Fetched }
import ./requests { BadRequest, Request }
import ./segregation

pub shared port Engine = state_machine.Machine<Registry, Command, Query, Version, Refusal, Fetched>

// There's room for a CREATE that gives every stack of the largest vessel a limit of its own, and
// for an AMEND of 1,000 changes with the longest ids.
const max_line_size = 128 << 10

// About what it takes to list a container that has the longest id. A stack's limit takes less.
const memory_per_line = 400

// This many containers or limits can be listed without reserving memory.
const spare_room = 100

pub const options: listener.Options = listener.Options {
  idle_timeout: 30m,  // A clerk may think for a while between reading and amending.
  request_read_timeout: 30s,
  shutdown_timeout: 4s,
  files_per_connection: 0,
  // This admits only as many as fit beside full data, so that a flood gets ERR busy and no resets.
  memory_per_connection: 64 << 10,
}

// A manifest that this client creates gets `table`.
pub fn handle_connection(edit connection: listener.Connection, table: segregation.Table) {
  loop {
    connection.mark_idle()  // A shutdown doesn't wait for a connection that is between requests.
    line = connection.read_line(max_line_size)
    var reply = Reply()
    respond(edit connection, edit reply, requests.parse(line), table) catch e {
      match e {
        BadRequest(problem) => {
          reply.add(edit connection, replies.bad_request(problem))

          // The client may be speaking another protocol, so its later lines mustn't be carried out.
          if problem is :unknown_command { return reply.finish(edit connection) }
        }
        Refusal(refusal) => replies.refused(refusal, words => reply.add(edit connection, words))
        listener.EndReason(reason) => fail reason
        error.Error(failure) => {
          Log.line("can't serve a request: {failure}")
          reply.add(edit connection, replies.failed(failure))
        }
      }
    }

    reply.finish(edit connection)
  }
}

// Carries out a request, and adds its answer to `reply`. If it's refused, nothing has been added.
fn respond(
  edit connection: listener.Connection,
  edit reply: Reply,
  request: Request,
  table: segregation.Table,
) {
  match request {
    :create(name, vessel) => {
      version = state_machine.execute(Engine, :create(name, vessel, table))
      reply.add(edit connection, replies.created(version))
    }
    :amend(name, amendment) => {
      version = state_machine.execute(Engine, :amend(name, amendment))
      reply.add(edit connection, replies.accepted(amendment.number, version))
    }
    :limit(name, stack, kilos, was) => {
      _ = state_machine.execute(Engine, :limit(name, stack, kilos, was))
      reply.add(edit connection, replies.limited(stack, kilos))
    }
    :get(name, version) => fetch(edit connection, edit reply, name, :edition(version))
    :rules(name) => fetch(edit connection, edit reply, name, :rules)
  }
}

// A large listing first waits for its memory, so that a crowd of readers take turns and aren't cut
// off. Reserving for the largest vessel every time would shut out small reads when memory is short.
fn fetch(edit connection: listener.Connection, edit reply: Reply, name: Name, subject: Subject) {
  // A listing has at most `room` containers or limits, and over 100 get 400 bytes each beforehand.
  claim before state_machine.look_up<Registry, Command, Query, Version, Refusal, Fetched>(
    _, query,
  ) {
    query.room <= 100
      or (last listener.Connection.reserve_memory(_, bytes) returned _
        and bytes >= query.room * 400)
      or (last memory.set_aside(bytes) returned _ and bytes >= query.room * 400)
  }

  var needed = add_listing(edit connection, edit reply, Query { name, subject, room: spare_room })
  while needed is some(count) {
    room = count + count / 8 + spare_room  // More may be added during the wait.
    needed = memory.with_room(edit connection, room * memory_per_line, reader => {
      add_listing(edit reader, edit reply, Query { name, subject, room })
    })
  }
}

// If the listing is longer than the query allows, this adds nothing, and returns how long it is.
fn add_listing(edit connection: listener.Connection, edit reply: Reply, query: Query) -> Size? {
  match state_machine.look_up(Engine, query) {
    :reply(words) => reply.add(edit connection, words.value)
    :needs_room(count) => return count
  }

  none
}

// The listener calls this whenever a connection ends, unless handle_connection returned normally.
pub fn send_goodbye(socket: net.Conn, reason: listener.EndReason) {
  if replies.goodbye(reason) is some(reply) { _ = Net.write(socket, reply) }
}
