// Greets each connection, and hands it on by the frame that says what it is.
import net
import tasks
import server/listener { Connection }
import ./broker { Hub }
import ./fields { Fields }
import ./frames
import ./grid { Grid }
import ./refusal { Refusal }
import ./room { Room }
import ./viewer
import ./wire { Dialect }
import ./worker

// Tiny reports go on counting as memory in use for up to a second after they're given up.
const settling_time = 2s

pub const options: listener.Options = listener.Options {
  shutdown_timeout: 4s,
  files_per_connection: 0,
  memory_per_connection: room.connection_size,
  queues_new_callers: false,  // A simulation's workers all connect at once, and stay.
}

pub fn handle_connection(edit connection: Connection, grid: Grid, fields: Frozen<Fields>)
    fails listener.EndReason {
  // Nobody is served, and so no worker is accepted, until there's memory for its connection.
  claim before worker.serve { last room.shortfall returned missing and missing <= 0 }
  claim before viewer.serve { last room.shortfall returned missing and missing <= 0 }

  _hold = Room.hold(room.connection_size)
  connection.send(wire.grid_frame(grid, fields.first().cell_size))
  if not make_room() { return turn_away(edit connection) }

  serve(edit connection, grid, fields) catch Refusal(refusal) {
    connection.send(wire.error_frame(refusal))
  }
}

// Returns whether there's memory for the connections, with this one. Open steps make way for it.
fn make_room() -> Bool {
  claim if result { last room.shortfall returned missing and missing <= 0 }
  claim result or last Hub.make_way_for returned none
  claim before Hub.make_way_for(_, shortfall) {
    last room.shortfall returned missing and shortfall == missing and missing > 0
  }

  if room.shortfall(:report, Room.needed_now()) <= 0 { Room.end_shortage() }
  loop {
    shortfall = room.shortfall(:connection, Room.needed_now())
    if shortfall <= 0 { return true }

    if Hub.make_way_for(none, shortfall) is some(lost) {
      Log.line("short of memory, so step {lost} makes way for a connection")
    } else {
      may_wait = Room.time_in_shortage(Clock.monotonic()) < settling_time and may_linger()
      if not may_wait or tasks.sleep(10ms) is not :woke { return false }
    }
  }
}

// A crowd that isn't being served mustn't take the memory that the workers need.
fn may_linger() -> Bool { room.shortfall(:unserved_client, Room.needed_now()) <= 0 }

// Unless it's closed here, the listener keeps it for seconds, to be sure that the error is read.
fn turn_away(edit connection: Connection) {
  connection.send(wire.error_frame(:full))
  connection.flush()
  if not may_linger() { Net.close(connection.socket) }
}

fn serve(edit connection: Connection, grid: Grid, fields: Frozen<Fields>) {
  connection.mark_idle()
  var header = frames.read_header(edit connection)
  dialect = Dialect { fields, has_field_numbers: header.kind is :fields }
  if dialect.has_field_numbers {
    if header.body_size != 0 { fail Refusal.malformed }
    connection.send(wire.fields_frame(fields))

    // It has sent a frame, so it may now be silent for as long as it likes.
    connection.mark_idle()
    _ = frames.wait_for_input(edit connection, forever)
    header = frames.read_header(edit connection)
  }

  match header.kind {
    :join => worker.serve(edit connection, dialect, header)
    :subscribe | :ready => viewer.serve(edit connection, grid, dialect, header)
    :fields | :publish | :acknowledge | :look => fail Refusal.malformed
  }
}

pub fn send_goodbye(socket: net.Conn, reason: listener.EndReason) {
  match reason {
    :full | :too_long => _ = Net.write(socket, wire.error_frame(:full))
    :draining | :idle | :stopped(_) | :closed | :aborted => {}
  }
}
