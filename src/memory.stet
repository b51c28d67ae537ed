// The policy for sharing out the process's memory among manifests, connections and replies.
//
// These are its levels, as parts of the limit. The libraries set those that have no name here.
//   70%  Above `plentiful_percent`, readers take turns at their own share.
//   75%  The listener's reservations stop.
//   78%  The state machine refuses changes, and it undoes one that takes the manifests past 80%.
//   82%  Above `overfull_percent`, the server won't start.
//   90%  The readers' share can't be reserved either.
import runtime
import serving
import server/listener
import server/slots

// It's below the listener's 75%, as a margin for readings that lag.
const plentiful_percent = 70

// It's above the state machine's 80%, so data always opens under the limit it was written under.
const overfull_percent = 82

// ## Starting

// Whether the manifests that have been loaded leave enough for connections and their replies.
//
// A list doubles while memory is plentiful, and grows by less once it's short, so loading can take
// more than writing did. `trim` gives that back. It's slow, so it's only for data that doesn't fit.
pub fn make_data_fit(trim: fn()) -> Bool {
  if data_fits() { return true }
  trim()
  data_fits()
}

fn data_fits() -> Bool { not serving.lasts_past(overfull_percent, 0) }

// ## Connections

// With this, the listener admits eight connections for each MB of memory. That many fit beside full
// data, so a flood gets ERR busy and no resets.
pub const bytes_per_connection = 64 << 10

// When memory is short, the listener cuts off a reader who pauses during a much larger write.
pub const bytes_per_write = 8 << 10

// Makes a long reply safe to hold for as long as its reader takes. When memory is short, a
// connection is ended if it holds much of its own, but a Frozen from the engine isn't its own.
pub fn keep_for_reader(take reply: Text) -> Frozen<Text> {
  reply.shrink_to_fit()
  Frozen.of(reply)
}

// ## Listings
//
// A listing is measured in lines, one for each container or for each stack's own limit.

// About what it takes to list a container that has the longest id. A stack's limit takes less.
const bytes_per_line = 400

// This many lines can be listed without reserving memory. Reserving for the largest vessel every
// time would shut out small reads when memory is short.
pub const unreserved_lines = 100

// Listings may always have a twentieth of memory between them, so that the manifests can't crowd
// out their readers. With 256 MB, that's enough for a lone reader to list 24,000 containers.
const readers_share_divisor = 20

// A reader waits this long for that share, as in the listener's own line.
const longest_wait = 30s

// Runs `work`, which builds and sends a listing, once there's memory for one of `lines` lines and
// some more, since it may grow during the wait. `work` is told how many it may list. So a crowd of
// readers take turns and aren't cut off. If there's no memory in time, this fails with `:full`.
pub fn with_lines_reserved<R, E>(
  edit connection: listener.Connection,
  lines: Size,
  work: fn(edit listener.Connection, Size) -> R fails E,
) -> R {
  max_lines = lines + lines / 8 + unreserved_lines
  bytes = max_lines * bytes_per_line
  share = readers_share()
  if bytes > share or is_plentiful(bytes) {
    connection.reserve_memory(bytes)
    return work(edit connection, max_lines)
  }

  slots.run_when_free_by_size("readers' share", bytes, share, longest_wait, () => {
    _reservation = set_aside(bytes)
    work(edit connection, max_lines)
  }) else fail listener.EndReason.full
}

// Unlike the listener's reservations, this may go up to 90% of memory, and it doesn't wait.
pub fn set_aside(bytes: Size) -> runtime.Reservation {
  claim if succeeds {
    any runtime.reserve(asked, _) returned granted { asked == bytes and granted is not none }
  }

  runtime.reserve(bytes, is_lasting: false) else fail listener.EndReason.full
}

// With no limit on memory, readers need no share.
fn readers_share() -> Size { (runtime.read(:memory_limit) else 0) / readers_share_divisor }

// Whether the listener would have `bytes` to spare.
fn is_plentiful(bytes: Size) -> Bool {
  limit = runtime.read(:memory_limit) else return true
  in_use = runtime.read(:memory) else return true
  in_use + bytes <= limit / 100 * plentiful_percent
}
