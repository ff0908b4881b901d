// Reads frames from a connection.
import tasks
import server/listener { Connection }
import ./refusal { Refusal }
import ./wire { Header }

const never_woken = tasks.Notify.new()

// Waits for the client alone. A connection that has no use for the broker's news waits here, since
// waking thousands of them takes the workers' time.
pub fn wait_for_input(edit connection: Connection, timeout: Duration) -> listener.InputWaitResult {
  connection.wait_for_input_or(never_woken, timeout, () => false)
}

pub fn read_header(edit connection: Connection) -> Header {
  wire.parse_header(connection.read_exact(wire.header_size))
}

// Reads `size` bytes and drops them, which takes no memory.
pub fn skip(edit connection: Connection, size: Int) {
  var left = size
  while left > 0 { left -= connection.read_some(min(left, 8 << 10)).size }
}

// Refuses a body that's too large before reading any of it.
pub fn read_body(edit connection: Connection, header: Header, max_size: Int) -> List<u8> {
  if header.body_size > max_size { fail Refusal.malformed }
  connection.read_exact(header.body_size)
}
