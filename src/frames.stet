// Reads frames from a connection.
import server/listener { Connection }
import ./refusal { Refusal }
import ./wire { Header }

pub fn read_header(edit connection: Connection) -> Header {
  wire.parse_header(connection.read_exact(wire.header_size))
}

// Refuses a body that's too large before reading any of it.
pub fn read_body(edit connection: Connection, header: Header, max_size: Int) -> List<u8> {
  if header.body_size > max_size { fail Refusal.malformed }
  connection.read_exact(header.body_size)
}
