// Reads frames from a connection.
import tasks
import server/listener { Connection }
import ./refusal { Refusal }
import ./wire { Dialect, Header, PartHead }

const never_woken = tasks.Notify.new()

// Waits for the client alone. A connection that has no use for the broker's news waits here, since
// waking thousands of them takes the workers' time.
pub fn wait_for_input(edit connection: Connection, timeout: Duration) -> listener.InputWaitResult {
  connection.wait_for_input_or(never_woken, timeout, () => false)
}

pub fn read_header(edit connection: Connection) -> Header {
  wire.parse_header(connection.read_exact(wire.header_size))
}

// Call this after the cells of `previous`. It returns none at the end of the frame.
pub fn read_next_part(
  edit connection: Connection,
  previous: PartHead,
  dialect: Dialect,
) -> PartHead? {
  claim if succeeds { (result is none) == (previous.bytes_after == 0) }

  if previous.bytes_after == 0 { return none }
  wire.parse_next_part(connection.read_exact(dialect.selection_size()), previous, dialect)
}

// Reads the rest of a publish frame and drops it. A bad part is refused all the same.
pub fn skip_parts(edit connection: Connection, first: PartHead, dialect: Dialect) {
  var head = first
  loop {
    skip(edit connection, head.size)
    head = read_next_part(edit connection, head, dialect) else return
  }
}

// Reads `size` bytes and drops them, which takes no memory.
fn skip(edit connection: Connection, size: Int) {
  var left = size
  while left > 0 { left -= connection.read_some(min(left, 8 << 10)).size }
}

// Refuses a body that's too large before reading any of it.
pub fn read_body(edit connection: Connection, header: Header, max_size: Int) -> List<u8> {
  if header.body_size > max_size { fail Refusal.malformed }
  connection.read_exact(header.body_size)
}
