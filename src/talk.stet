// Greets each connection, and hands it on by its first frame.
import net
import server/listener { Connection }
import ./fields { Field }
import ./frames
import ./grid { Grid }
import ./refusal { Refusal }
import ./room { Room }
import ./viewer
import ./wire
import ./worker

pub const options: listener.Options = listener.Options {
  shutdown_timeout: 4s,
  files_per_connection: 0,
  memory_per_connection: room.connection_size,
  queues_new_callers: false,  // A simulation's workers all connect at once, and stay.
}

pub fn handle_connection(edit connection: Connection, grid: Grid, field: Field)
    fails listener.EndReason {
  _hold = Room.hold(room.connection_size)
  connection.send(wire.grid_frame(grid, field.cell_size))
  serve(edit connection, grid, field) catch Refusal(refusal) {
    connection.send(wire.error_frame(refusal))
  }
}

fn serve(edit connection: Connection, grid: Grid, field: Field) {
  connection.mark_idle()
  header = frames.read_header(edit connection)
  match header.kind {
    :join => worker.serve(edit connection, field, header)
    :subscribe | :ready => viewer.serve(edit connection, grid, field, header)
    :publish | :acknowledge | :look => fail Refusal.malformed
  }
}

pub fn send_goodbye(socket: net.Conn, reason: listener.EndReason) {
  match reason {
    :full | :too_long => _ = Net.write(socket, wire.error_frame(:full))
    :draining | :idle | :stopped(_) | :closed | :aborted => {}
  }
}
