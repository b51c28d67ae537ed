// Shares out the process's memory. The state machine refuses changes once the manifests take 78%
// of it, and undoes one that takes them past 80%. The listener's reservations stop at 75%.
import runtime
import serving
import server/listener
import server/slots

// A reader waits this long for memory, as in the listener's own line.
const longest_wait = 30s

// Whether the manifests leave too little for connections and their replies. Those that were written
// under this limit never do, once they've been trimmed.
pub fn is_overfull() -> Bool { serving.lasts_past(82, 0) }

// Runs `work`, which builds and sends a reply, once there's room for `bytes` more. If there's no
// room in time, it fails with `:full`.
//
// Replies may always have a twentieth of memory between them, so that the manifests can't crowd out
// their readers. With 256 MB, that's enough for a lone reader to list 24,000 containers.
pub fn with_room<R, E>(
  edit connection: listener.Connection,
  bytes: Size,
  work: fn(edit listener.Connection) -> R fails E,
) -> R {
  share = readers_share()
  if bytes > share or is_plentiful(bytes) {
    connection.reserve_memory(bytes)
    return work(edit connection)
  }

  slots.run_when_free_by_size("readers' share", bytes, share, longest_wait, () => {
    _room = set_aside(bytes)
    work(edit connection)
  }) else fail listener.EndReason.full
}

// Unlike the listener's reservations, this may go up to 90% of memory, and it doesn't wait.
pub fn set_aside(bytes: Size) -> runtime.Reservation {
  claim if succeeds {
    any runtime.reserve(asked, _) returned room { asked == bytes and room is not none }
  }

  runtime.reserve(bytes, is_lasting: false) else fail listener.EndReason.full
}

// With no limit on memory, readers need no share.
fn readers_share() -> Size { (runtime.read(:memory_limit) else 0) / 20 }

// Whether the listener would have `bytes` to spare, with a margin for readings that lag.
fn is_plentiful(bytes: Size) -> Bool {
  limit = runtime.read(:memory_limit) else return true
  in_use = runtime.read(:memory) else return true
  in_use + bytes <= limit / 100 * 70
}
