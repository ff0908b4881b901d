// Reads frames from a connection.
import net
import tasks
import server/listener { Connection }
import ./refusal { Refusal }
import ./wire { Dialect, Header, PartHead }

// More than this is read straight from the socket, and not through the connection's buffer.
const max_buffered_read = 16 << 10

const never_woken = tasks.Notify.new()

// Waits for the client alone. A connection that has no use for the broker's news waits here, since
// waking thousands of them takes the workers' time.
pub fn wait_for_input(edit connection: Connection, timeout: Duration) -> listener.InputWaitResult {
  connection.wait_for_input_or(never_woken, timeout, () => false)
}

pub fn read_header(edit connection: Connection) -> Header {
  wire.parse_header(connection.read_exact(wire.header_size))
}

// Call this after the cells of `previous`. It returns none at the end of the frame.
pub fn read_next_part(
  edit connection: Connection,
  previous: PartHead,
  dialect: Dialect,
) -> PartHead? {
  claim if succeeds { (result is none) == (previous.bytes_after == 0) }

  if previous.bytes_after == 0 { return none }
  wire.parse_next_part(read_patiently(edit connection, dialect.selection_size()), previous, dialect)
}

// Reads the rest of a publish frame and drops it. A bad part is refused all the same.
pub fn skip_parts(edit connection: Connection, first: PartHead, dialect: Dialect) {
  var head = first
  loop {
    skip(edit connection, head.size)
    head = read_next_part(edit connection, head, dialect) else return
  }
}

// Reads `size` bytes and drops them, which takes no memory.
fn skip(edit connection: Connection, size: Int) {
  var left = size
  while left > 0 {
    count = min(left, wait_for_more(edit connection))
    connection.skip(count)
    left -= count
  }
}

// Reads `size` bytes of a report. `Connection.read_exact` would end the connection of a worker that
// paused for seconds, if steps had half filled the memory. Room has been found for these already.
pub fn read_patiently(edit connection: Connection, size: Int) -> List<u8> {
  var bytes = List<u8>()
  bytes.reserve_exact(size)
  while bytes.size < size {
    left = size - bytes.size

    // `Net.read` would let go of an empty list's room if the worker paused.
    if left > max_buffered_read and connection.buffered_size() == 0 and not bytes.is_empty() {
      read_from_socket(edit connection, edit bytes, left)
    } else {
      count = min(left, wait_for_more(edit connection))
      bytes.extend(connection.buffered()[..count])
      connection.skip(count)
    }
  }

  bytes
}

// Waits inside a frame until the connection's buffer has something, and returns how much.
fn wait_for_more(edit connection: Connection) -> Int {
  if connection.buffered_size() == 0 {
    _ = tasks.yield_now()
    if wait_for_input(edit connection, connection.idle_timeout) is not :input {
      fail listener.EndReason.idle
    }
  }

  connection.buffered_size()
}

fn read_from_socket(edit connection: Connection, edit into: List<u8>, max_size: Int) {
  connection.flush()
  _ = tasks.yield_now()
  result = tasks.limit_waits(
    connection.idle_timeout,
    () => Net.read(connection.socket, edit into, max_size),
  )
  match result {
    :ok(_) => {}
    :closed => fail listener.EndReason.closed
    :timed_out => fail listener.EndReason.idle
    :canceled => fail listener.EndReason.draining
    :malformed => fail listener.EndReason.aborted
  }
}

// Refuses a body that's too large before reading any of it.
pub fn read_body(edit connection: Connection, header: Header, max_size: Int) -> List<u8> {
  if header.body_size > max_size { fail Refusal.malformed }
  connection.read_exact(header.body_size)
}
