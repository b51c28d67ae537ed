// The one way that a reply goes out. However long it is, it's sent in small pieces.
import server/listener

// When memory is short, the listener cuts off a reader who pauses during one large write.
const piece_size = 8 << 10

// A reply that's being put together. All but its last piece is sent as it's added. That one waits
// for `finish`, so a short reply is a single write, and no memory stays reserved during it.
pub type Reply { unsent: List<u8> = [] }

pub fn Reply.new() -> Reply { Reply {} }

pub fn Reply.add(edit self, edit connection: listener.Connection, text: [u8]) {
  if @unsent.size + text.size > piece_size and not @unsent.is_empty() {
    send_now(edit connection, @unsent)
    @unsent.clear()
  }

  var rest = text
  while rest.size > piece_size {
    send_now(edit connection, rest[..piece_size])
    rest = rest[piece_size..]
  }

  @unsent.extend(rest)
}

// Sends what's left, and the line break that tells the client that the reply is whole.
pub fn Reply.finish(edit self, edit connection: listener.Connection) {
  @unsent.push('\n')
  send_now(edit connection, @unsent)
  @unsent.clear()
}

// If the next request is here already, `send` alone holds its bytes back. Pieces would then be
// gathered into a large write, and a reply would wait while that request waits for disk or memory.
fn send_now(edit connection: listener.Connection, piece: [u8]) {
  connection.send(piece)
  connection.flush()
}
