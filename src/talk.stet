// Handles one connection: it reads each line, passes the request to the engine, and sends the
// reply.
import error
import net
import server/listener
import server/state_machine
import ./amendments { Version }
import ./commands { Command }
import ./memory
import ./names { Name }
import ./registry { Query, Refusal, Registry, Subject }
import ./replies { Fetched, piece_size }
import ./requests { BadRequest, Request }
import ./segregation

pub shared port Engine = state_machine.Machine<Registry, Command, Query, Version, Refusal, Fetched>

// There's room for a CREATE that gives every stack of the largest vessel a limit of its own, and
// for an AMEND of 1,000 changes with the longest ids.
const max_line_size = 128 << 10

// About what it takes to list a container that has the longest id. A stack's limit takes less.
const memory_per_line = 400

// This many containers or limits can be listed without reserving memory.
const spare_room = 100

pub const options: listener.Options = listener.Options {
  idle_timeout: 30m,  // A clerk may think for a while between reading and amending.
  request_read_timeout: 30s,
  shutdown_timeout: 4s,
  files_per_connection: 0,
  // This admits only as many as fit beside full data, so that a flood gets ERR busy and no resets.
  memory_per_connection: 64 << 10,
}

// A manifest that this client creates gets `table`.
pub fn handle_connection(edit connection: listener.Connection, table: segregation.Table) {
  loop {
    connection.mark_idle()  // A shutdown doesn't wait for a connection that is between requests.
    line = connection.read_line(max_line_size)
    reply = respond(edit connection, requests.parse(line), table) catch e {
      match e {
        // The client may be speaking another protocol, so its later lines mustn't run as commands.
        BadRequest(:unknown_command) =>
          return connection.send("{replies.bad_request(:unknown_command)}\n")
        BadRequest(problem) => replies.bad_request(problem)
        Refusal(refusal) => replies.refused(refusal, piece => connection.send(piece))
        listener.EndReason(reason) => fail reason
        error.Error(failure) => {
          Log.line("can't serve a request: {failure}")
          replies.failed(failure)
        }
      }
    }

    connection.send("{reply}\n")

    // The next request may be here already, and have to wait for disk or memory.
    connection.flush()
  }
}

fn respond(
  edit connection: listener.Connection,
  request: Request,
  table: segregation.Table,
) -> Text {
  match request {
    :create(name, vessel) => {
      version = state_machine.execute(Engine, :create(name, vessel, table))
      replies.created(version)
    }
    :amend(name, amendment) => {
      version = state_machine.execute(Engine, :amend(name, amendment))
      replies.accepted(amendment.number, version)
    }
    :limit(name, stack, kilos, was) => {
      _ = state_machine.execute(Engine, :limit(name, stack, kilos, was))
      replies.limited(stack, kilos)
    }
    :get(name, version) => fetch(edit connection, name, :edition(version))
    :rules(name) => fetch(edit connection, name, :rules)
  }
}

// A large listing first waits for its memory, so that a crowd of readers take turns and aren't cut
// off. Reserving for the largest vessel every time would shut out small reads when memory is short.
fn fetch(edit connection: listener.Connection, name: Name, subject: Subject) -> Text {
  // A listing has at most `room` containers or limits, and over 100 get 400 bytes each beforehand.
  claim before state_machine.look_up<Registry, Command, Query, Version, Refusal, Fetched>(
    _, query,
  ) {
    query.room <= 100
      or (last listener.Connection.reserve_memory(_, bytes) returned _
        and bytes >= query.room * 400)
      or (last memory.set_aside(bytes) returned _ and bytes >= query.room * 400)
  }

  var progress = try_to_send(edit connection, Query { name, subject, room: spare_room })
  loop {
    match progress {
      :sent(end) => return end
      :needs_room(count) => {
        room = count + count / 8 + spare_room  // More may be added during the wait.
        progress = memory.with_room(edit connection, room * memory_per_line, reader => {
          try_to_send(edit reader, Query { name, subject, room })
        })
      }
    }
  }
}

// A reply that has been sent still lacks its end, which is left for the caller.
type Progress = sent(end: Text) | needs_room(count: Size)

fn try_to_send(edit connection: listener.Connection, query: Query) -> Progress {
  match state_machine.look_up(Engine, query) {
    :reply(reply) => :sent(send_all_but_end(edit connection, reply.value))
    :needs_room(count) => :needs_room(count)
  }
}

// Returns the last piece. The others are flushed, or `send` could gather them into a large write.
fn send_all_but_end(edit connection: listener.Connection, reply: Str) -> Text {
  var sent = 0
  while reply.size - sent > piece_size {
    connection.send(reply[sent..sent + piece_size])
    connection.flush()
    sent += piece_size
  }

  reply[sent..]
}

// The listener calls this whenever a connection ends, unless handle_connection returned normally.
pub fn send_goodbye(socket: net.Conn, reason: listener.EndReason) {
  if replies.goodbye(reason) is some(reply) { _ = Net.write(socket, reply) }
}
