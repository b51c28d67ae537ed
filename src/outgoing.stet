// The one way that a reply goes out. However long it is, it's sent in small pieces.
import server/listener
import ./memory { bytes_per_write }

// A reply that's being put together. All but its last piece is sent as it's added. That one waits
// for `finish`, so a short reply is a single write, and no memory stays reserved during it.
pub type Reply { unsent: List<u8> = [] }

pub fn Reply.new() -> Reply { Reply {} }

pub fn Reply.add(edit self, edit connection: listener.Connection, text: [u8]) {
  if @unsent.size + text.size > bytes_per_write and not @unsent.is_empty() {
    send_now(edit connection, @unsent)
    @unsent.clear()
  }

  var rest = text
  while rest.size > bytes_per_write {
    send_now(edit connection, rest[..bytes_per_write])
    rest = rest[bytes_per_write..]
  }

  @unsent.extend(rest)
}

// Sends what's left, and the line break that tells the client that the reply is whole.
pub fn Reply.finish(edit self, edit connection: listener.Connection) {
  @unsent.push('\n')
  send_now(edit connection, @unsent)
  @unsent.clear()
}

// If the next request is here already, `send` alone holds its bytes back. Pieces would then be
// gathered into a large write, and a reply would wait while that request waits for disk or memory.
fn send_now(edit connection: listener.Connection, piece: [u8]) {
  connection.send(piece)
  connection.flush()
}
