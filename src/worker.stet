// Serves a worker, which owns one block for as long as it's connected.
import server/listener { Connection }
import ./broker { Hub }
import ./frames
import ./refusal { Refusal }
import ./wire { Header }

pub fn serve(edit connection: Connection, join_header: Header) {
  join = wire.parse_join(frames.read_body(edit connection, join_header, wire.join_size))
  _ownership = Hub.join(join.run, join.block)
  connection.send(wire.ok_frame())
  connection.idle_timeout = forever  // A step may take hours. TCP keepalive finds a dead worker.
  connection.mark_idle()
  match frames.read_header(edit connection).kind {
    :join => fail Refusal.malformed
  }
}
