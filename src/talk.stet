// Greets each connection, and hands it on by the frame that says what it is.
import net
import server/listener { Connection }
import ./fields { Fields }
import ./frames
import ./grid { Grid }
import ./refusal { Refusal }
import ./room { Room }
import ./viewer
import ./wire { Dialect }
import ./worker

pub const options: listener.Options = listener.Options {
  shutdown_timeout: 4s,
  files_per_connection: 0,
  memory_per_connection: room.connection_size,
  queues_new_callers: false,  // A simulation's workers all connect at once, and stay.
}

pub fn handle_connection(edit connection: Connection, grid: Grid, fields: Frozen<Fields>)
    fails listener.EndReason {
  // Nobody is served, and so no worker is accepted, until there's memory for its connection.
  claim before worker.serve { last room.shortfall returned missing and missing <= 0 }
  claim before viewer.serve { last room.shortfall returned missing and missing <= 0 }

  _hold = Room.hold(room.connection_size)
  connection.send(wire.grid_frame(grid, fields.first().cell_size))
  if not room.find_for_connection() { return turn_away(edit connection) }

  serve(edit connection, grid, fields) catch Refusal(refusal) {
    connection.send(wire.error_frame(refusal))
  }
}

// Unless it's closed here, the listener keeps it for seconds, to be sure that the error is read.
fn turn_away(edit connection: Connection) {
  connection.send(wire.error_frame(:full))
  connection.flush()
  if not room.may_linger() { Net.close(connection.socket) }
}

fn serve(edit connection: Connection, grid: Grid, fields: Frozen<Fields>) {
  connection.mark_idle()
  var header = frames.read_header(edit connection)
  dialect = Dialect { fields, has_field_numbers: header.kind is :fields }
  if dialect.has_field_numbers {
    if header.body_size != 0 { fail Refusal.malformed }
    connection.send(wire.fields_frame(fields))

    // It has sent a frame, so it may now be silent for as long as it likes.
    connection.mark_idle()
    _ = frames.wait_for_input(edit connection, forever)
    header = frames.read_header(edit connection)
  }

  match header.kind {
    :join => worker.serve(edit connection, dialect, header)
    :subscribe | :ready => viewer.serve(edit connection, grid, dialect, header)
    :fields | :publish | :acknowledge | :look => fail Refusal.malformed
  }
}

pub fn send_goodbye(socket: net.Conn, reason: listener.EndReason) {
  match reason {
    :full | :too_long => _ = Net.write(socket, wire.error_frame(:full))
    :draining | :idle | :stopped(_) | :closed | :aborted => {}
  }
}
