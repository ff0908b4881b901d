// Serves a worker, which owns one block for as long as it's connected.
import sha256 { sha256 }
import tasks
import server/listener { Connection }
import server/slots
import ./broker { Hub, Ownership, demand_changed }
import ./frames
import ./pace { Pace }
import ./parts
import ./parts { Part, Selection }
import ./patch { Patch }
import ./piece { Piece, piece_overhead }
import ./refusal { Refusal }
import ./room { Hold, Room }
import ./wire { Dialect, Header, PartHead }
import ./work

// A frame doesn't say how many parts it has, so it begins with room for up to this many.
const usual_part_count = 16

unique type Worker {
  ownership: Ownership,
  dialect: Dialect,
  last_step: u64? = none,
  is_short_of_memory: Bool = false,
  // the last list's digest, since keeping the list would cost up to 72 KB for each worker
  told_needs: [u8; 32]? = none,
  has_acknowledged: Bool = true,
  demand_version: Int? = none,  // the demand that `told_needs` is known to be right for
  rests_until: MonotonicTime,   // when its needs may next be worked out
  unanswered_looks: Size = 0,
}

pub fn serve(edit connection: Connection, dialect: Dialect, join_header: Header) {
  // A worker only ever reports the block that it asked for, and was granted.
  claim before Hub.join(run, block) {
    last wire.parse_join returned asked and run == asked.run and block == asked.block
  }

  claim before Hub.report(piece, _) {
    any Hub.join(_, _) returned ownership { piece.block == ownership.block }
  }

  // Needs are worked out in one place, and the claims there cover it.
  claim never uses Hub.needs except [Worker.catch_up]

  // It only stands in the workers' own line, and never where viewers wait for each other.
  claim never uses work.in_turn
  claim before slots.run_when_free(line) { line == "frames" }

  join = wire.parse_join(frames.read_body(edit connection, join_header, wire.join_size))
  var worker = Worker {
    ownership: Hub.join(join.run, join.block),
    dialect,
    rests_until: Clock.monotonic(),
  }

  connection.send(wire.ok_frame())
  loop {
    worker.catch_up(edit connection)
    connection.mark_idle()
    if listener.is_draining() { fail listener.EndReason.draining }

    if worker.wait(edit connection) is :input {
      worker.handle(edit connection, frames.read_header(edit connection))
    }

    // Frames may have piled up. Taking turns keeps the workers in step, and lets a waiting viewer
    // take each step before the next replaces it.
    _ = tasks.sleep(0s)
  }
}

// Waits for a frame, or until it may be time to check the needs. A step may take hours, and TCP
// keepalive finds a dead worker.
fn Worker.wait(self, edit connection: Connection) -> listener.InputWaitResult {
  if not @has_acknowledged { return frames.wait_for_input(edit connection, forever) }

  rest = @rests_until - Clock.monotonic()
  if rest > 0s { return frames.wait_for_input(edit connection, rest) }
  connection.wait_for_input_or(
    demand_changed,
    forever,
    () => Hub.demand_version() != @demand_version,
  )
}

fn Worker.handle(edit self, edit connection: Connection, header: Header) {
  // No frame is answered here, or changes when needs are due, so none gets around `catch_up`.
  claim never uses wire.ok_frame
  claim @rests_until == old @rests_until and @demand_version == old @demand_version

  match header.kind {
    :publish => {
      @publish(edit connection, header)
      Pace.note_report(Clock.monotonic())
    }
    :acknowledge => {
      if header.body_size != 0 or @has_acknowledged { fail Refusal.malformed }
      @has_acknowledged = true
    }
    :look => {
      if header.body_size != 0 { fail Refusal.malformed }
      @unanswered_looks += 1
    }
    :fields | :join | :subscribe | :ready => fail Refusal.malformed
  }
}

// Sends the worker's needs if they're due, and then answers its looks. During a rest they aren't
// due, so a look is answered at once, and the worker keeps the list that it has.
fn Worker.catch_up(edit self, edit connection: Connection) {
  // Looking never gets needs worked out during a rest, or sent to a worker that isn't reading.
  claim Worker.tell_needs.calls.size <= 1
  claim before Worker.tell_needs {
    old @has_acknowledged and last Clock.monotonic returned now and now >= old @rests_until
  }

  // A look is only answered once the worker has read its last list, and has its current needs,
  // unless it's still in the rest that began when they were last worked out.
  claim before wire.ok_frame() {
    old @has_acknowledged
      and (Worker.tell_needs returned _
        or (last Hub.demand_version returned version and version == old @demand_version)
        or (last Clock.monotonic returned now and now < old @rests_until))
  }

  // Nothing else holds an answer back.
  claim if succeeds and old @has_acknowledged {
    wire.ok_frame.calls.size == old @unanswered_looks and @unanswered_looks == 0
  }

  // Only one list of needs is ever on its way. Otherwise restless viewers could fill the socket of
  // a worker that isn't reading, and this task would stop taking its steps.
  if not @has_acknowledged { return }

  if Hub.demand_version() != @demand_version and Clock.monotonic() >= @rests_until {
    @tell_needs(edit connection)
  }

  // These don't wait for a new list to be acknowledged, or viewers could put them off forever.
  for _ in 0..@unanswered_looks { connection.send(wire.ok_frame()) }
  @unanswered_looks = 0
}

fn Worker.tell_needs(edit self, edit connection: Connection) {
  // The version is read first, so a change during the send isn't taken for one that was told.
  claim before Hub.demand_version() { Hub.needs never called }
  claim last Hub.demand_version returned version and @demand_version == version

  // The worker ends up with the needs of its own block, for the fields that it deals in.
  claim before Hub.needs(block, field_count) {
    block == old @ownership.block
      and field_count
        == if old @dialect.has_field_numbers { (old @dialect).fields.count() } else { 1 }
  }

  claim before wire.needs_frame(listed, dialect) {
    last Hub.needs returned needs and listed == needs and dialect == old @dialect
  }

  claim before Connection.send(_, bytes) { last wire.needs_frame returned frame and bytes == frame }
  claim if succeeds {
    last wire.needs_frame returned frame and @told_needs == sha256(frame)
  }

  claim if succeeds { @told_needs == old @told_needs or Connection.send returned _ }
  claim if succeeds and Connection.send called { not @has_acknowledged }

  // The rest is as long as the broker says, and a slow send doesn't put its start off.
  claim before Clock.monotonic() { Connection.send never called }
  claim last Clock.monotonic returned now
    and last Hub.rest_after_needs returned rest
    and @rests_until == now + rest

  @demand_version = Hub.demand_version()
  frame = wire.needs_frame(Hub.needs(@ownership.block, @dialect.field_count()), @dialect)
  digest = sha256(frame)
  @rests_until = Clock.monotonic() + Hub.rest_after_needs()
  if digest == @told_needs { return }

  connection.send(frame)
  connection.flush()  // Otherwise, with frames waiting, the connection would keep a copy.
  @told_needs = digest
  @has_acknowledged = false
}

fn Worker.publish(edit self, edit connection: Connection, header: Header) {
  // The piece is filed under the frame's step, along with the step that this worker came from.
  claim before Hub.report(piece, previous) {
    previous == old @last_step
      and (previous is not some(before) or before < piece.step)
      and last wire.parse_publish returned frame
      and piece.step == frame.step
  }

  // It has the frame's own values for the cells that this worker owns, unless there was no room.
  claim before Hub.report(piece, _) {
    last wire.parse_publish returned frame
      and if frame.first is some(selection) {
        (Worker.find_room returned false and piece.parts.is_empty())
          or (last Worker.read_parts(_, _, _, head, _) returned some(sent)
            and head.selection == selection
            and any Worker.keep(_, _, cropped) returned kept { cropped == sent and piece == kept })
      } else {
        piece.parts.is_empty()
      }
  }

  claim if succeeds {
    Hub.report.calls.size == 1
      and last wire.parse_publish returned frame
      and @last_step == frame.step
  }

  // The listener's own reads end a connection that pauses while memory is half full.
  claim never uses Connection.read_exact
  claim never uses Connection.read_some

  // Every report takes memory, so unless there's room for it, only the oldest step may keep it.
  claim before Hub.report(_, _) { room.make_room called }
  claim if succeeds {
    after room.make_room(newcomer, _) returned false {
      any Hub.give_up_unless_oldest(step) returned _ { newcomer == :report(step) }
    }
  }

  // A step is only given up here if this frame found no room.
  claim before Hub.give_up_unless_oldest(lost) {
    (last Worker.find_room(_, asked, _) returned false and asked == lost)
      or (Worker.find_room never called
        and last room.make_room(newcomer, _) returned false
        and newcomer == :report(lost))
  }

  start =
    frames.read_patiently(edit connection, min(header.body_size, @dialect.publish_head_size()))
  wire.Publish { step, first } = wire.parse_publish(start, @dialect)
  if @last_step is some(last) and step <= last { fail Refusal.old_step }

  piece = if first is some(selection) {
    head = wire.first_part(selection, header.body_size - start.size, @dialect)
    if head.is_frame_too_long() {
      // No room is made for a frame that's sure to be refused. One of its parts will say why.
      frames.skip_parts(edit connection, head, @dialect)
      panic("a frame that's too long has a bad part")
    }

    size = parts.memory_for(head.size + head.bytes_after, min(head.most_parts(), usual_part_count))
    if @find_room(step, size) {
      _arriving = Room.hold_frame(size)
      var holds = List<Hold>()
      sent = @read_parts(edit connection, step, head, edit holds)
      if sent is some(whole) {
        @keep(step, whole)
      } else {
        Piece.without_cells(step, @ownership.block)
      }
    } else {
      frames.skip_parts(edit connection, head, @dialect)
      Piece.without_cells(step, @ownership.block)
    }
  } else {
    @is_short_of_memory = not room.make_room(:report(step), Room.needed_for(piece_overhead))
    Piece.without_cells(step, @ownership.block)
  }

  Hub.report(piece, @last_step)
  if @is_short_of_memory and Hub.give_up_unless_oldest(step) {
    Log.line("short of memory, so step {step} is given up")
  }

  @last_step = step
}

// There's already room for the frame's cells. Room for more parts than usual is added to `holds` as
// they come, and if there's none, the whole frame is dropped.
fn Worker.read_parts(
  edit self,
  edit connection: Connection,
  step: u64,
  first: PartHead,
  edit holds: List<Hold>,
) -> List<Part>? {
  // Each head is followed by its own cells, and the parts stay in the order that they came.
  claim before read_cells(_, head) {
    if read_cells.calls.size == 0 {
      head == first
    } else {
      last frames.read_next_part returned some(next) and head == next
    }
  }

  claim if succeeds and result is some(whole) {
    last frames.read_next_part returned none
      and frames.read_next_part.calls.size == whole.size
      and read_cells.calls.size == whole.size
      and every i, part in whole { read_cells.calls[i].result == part }
  }

  claim if succeeds and result is none { Worker.find_room returned false }

  var sent = List<Part>(), head = first, places = min(first.most_parts(), usual_part_count)
  sent.reserve_exact(places)
  loop {
    invariant frames.read_next_part.calls.size == sent.size
    invariant read_cells.calls.size == sent.size
    invariant every i, part in sent { read_cells.calls[i].result == part }

    if sent.size == places {
      more = min(4 * places, head.most_parts()) - places
      size = more * parts.part_overhead
      if not @find_room(step, size) { break }
      holds.push(Room.hold(size))
      sent.reserve_exact(more)
      places += more
    }

    sent.push(read_cells(edit connection, head))
    head = frames.read_next_part(edit connection, head, @dialect) else return sent
  }

  frames.skip_parts(edit connection, head, @dialect)
  none
}

fn read_cells(edit connection: Connection, head: PartHead) -> Part {
  claim frames.read_patiently.calls.size <= 1
  claim if succeeds {
    result.field == head.selection.field
      and result.patch.layout == head.selection.layout
      and last frames.read_patiently returned bytes
      and result.patch.bytes == bytes
  }

  Selection { field, layout } = head.selection
  bytes = frames.read_patiently(edit connection, head.size)
  Part { field, patch: Patch { layout, cell_size: field.cell_size, bytes } }
}

fn Worker.keep(self, step: u64, sent: [Part]) -> Piece {
  claim if succeeds { result.step == step and result.block == @ownership.block }
  claim if succeeds { result.is_cropped_from(sent) }

  block = @ownership.block
  work.crop_in_turn(parts.memory_of(sent), () => Piece.new(step, block, sent))
}

// Returns whether there's memory for `size` more bytes of a frame. Without it, viewers
// miss the step and the simulation goes on.
fn Worker.find_room(edit self, step: u64, size: Int) -> Bool {
  claim last room.make_room returned has_room and result == has_room

  has_room = room.make_room(:report(step), Room.needed_for(size))
  if not has_room and not @is_short_of_memory {
    Log.line("short of memory, so a block's cells are dropped from step {step}")
  }

  @is_short_of_memory = not has_room
  has_room
}
