// Takes in one worker's reports. Each is a `P` frame, and becomes a piece of its step.
import server/listener { Connection }
import ./broker { Hub }
import ./frames
import ./grid { Block }
import ./pace { Pace }
import ./parts
import ./parts { Part, Selection }
import ./patch { Patch }
import ./piece { Piece }
import ./refusal { Refusal }
import ./room { Finder, Hold, Room }
import ./wire { Dialect, Header, PartHead }
import ./work

// A frame doesn't say how many parts it has, so it begins with room for up to this many.
const usual_part_count = 16

pub type Reporter { block: Block, dialect: Dialect, finder: Finder, last_step: u64? = none }

pub fn Reporter.new(block: Block, dialect: Dialect) -> Reporter {
  Reporter { block, dialect, finder: Finder.new() }
}

pub fn Reporter.publish(edit self, edit connection: Connection, header: Header) {
  // The piece is filed under the frame's step, along with the step that this worker came from.
  claim before Hub.report(piece, previous) {
    previous == old @last_step
      and (previous is not some(before) or before < piece.step)
      and last wire.parse_publish returned frame
      and piece.step == frame.step
  }

  // It has the frame's own values for the cells that this worker owns, unless there was no room.
  claim before Hub.report(piece, _) {
    last wire.parse_publish returned frame
      and if frame.first is some(selection) {
        (Finder.find returned false and piece.parts.is_empty()) or is_kept_from(piece, selection)
      } else {
        piece.parts.is_empty()
      }
  }

  claim if succeeds {
    Hub.report.calls.size == 1
      and last wire.parse_publish returned frame
      and @last_step == frame.step
  }

  // The listener's own reads end a connection that pauses while memory is half full.
  claim never uses Connection.read_exact
  claim never uses Connection.read_some

  // Every report takes memory, so unless there's room for it, only the oldest step may keep it.
  claim before Hub.report(_, _) { Finder.find called }
  claim if succeeds {
    after Finder.find(_, step, _) returned false { Hub.give_up_unless_oldest(step) called }
  }

  // A step is only given up here if this frame found no room.
  claim before Hub.give_up_unless_oldest(lost) {
    last Finder.find(_, asked, _) returned false and asked == lost
  }

  start =
    frames.read_patiently(edit connection, min(header.body_size, @dialect.publish_head_size()))
  wire.Publish { step, first } = wire.parse_publish(start, @dialect)
  if @last_step is some(last) and step <= last { fail Refusal.old_step }

  piece = if first is some(selection) {
    head = wire.first_part(selection, header.body_size - start.size, @dialect)
    @read_piece(edit connection, step, head)
  } else {
    @empty_piece(step)
  }

  // Even without room, the step has to learn that this worker has passed it.
  had_room = piece is not none
  Hub.report(piece else Piece.without_cells(step, @block), @last_step)
  if not had_room { room.give_up(step) }

  @last_step = step
  Pace.note_report(Clock.monotonic())
}

// Whether the piece was cropped from the parts that were last read, which began with `first`.
spec fn is_kept_from(piece: Piece, first: Selection) -> Bool {
  last Reporter.read_parts(_, _, _, head, _) returned some(sent)
    and head.selection == first
    and any Reporter.keep(_, _, cropped) returned kept { cropped == sent and piece == kept }
}

// Returns none if there's no room even for that.
fn Reporter.empty_piece(edit self, step: u64) -> Piece? {
  if @finder.find(step, :empty) { Piece.without_cells(step, @block) } else { none }
}

// Reads the rest of a frame. If there's no room for its cells, it drops them and returns none.
fn Reporter.read_piece(
  edit self,
  edit connection: Connection,
  step: u64,
  head: PartHead,
) -> Piece? {
  if head.is_frame_too_long() {
    // No room is made for a frame that's sure to be refused. One of its parts will say why.
    frames.skip_parts(edit connection, head, @dialect)
    panic("a frame that's too long has a bad part")
  }

  size = parts.memory_for(head.size + head.bytes_after, min(head.most_parts(), usual_part_count))
  if not @finder.find(step, :cells(size)) {
    frames.skip_parts(edit connection, head, @dialect)
    return none
  }

  _hold = Room.hold_frame(size)
  _arrival = if work.is_small(size) { none } else { Pace.begin_arrival() }
  var holds = List<Hold>()
  sent = try @read_parts(edit connection, step, head, edit holds)
  @keep(step, sent)
}

// There's already room for the frame's cells. Room for more parts than usual is added to `holds` as
// they come, and if there's none, the whole frame is dropped.
fn Reporter.read_parts(
  edit self,
  edit connection: Connection,
  step: u64,
  first: PartHead,
  edit holds: List<Hold>,
) -> List<Part>? {
  // Each head is followed by its own cells, and the parts stay in the order that they came.
  claim before read_cells(_, head) {
    if read_cells.calls.size == 0 {
      head == first
    } else {
      last frames.read_next_part returned some(next) and head == next
    }
  }

  claim if succeeds and result is some(whole) {
    last frames.read_next_part returned none
      and frames.read_next_part.calls.size == whole.size
      and read_cells.calls.size == whole.size
      and every i, part in whole { read_cells.calls[i].result == part }
  }

  claim if succeeds and result is none { Finder.find returned false }

  var sent = List<Part>(), head = first, places = min(first.most_parts(), usual_part_count)
  sent.reserve_exact(places)
  loop {
    invariant frames.read_next_part.calls.size == sent.size
    invariant read_cells.calls.size == sent.size
    invariant every i, part in sent { read_cells.calls[i].result == part }

    if sent.size == places {
      more = min(4 * places, head.most_parts()) - places
      size = more * parts.part_overhead
      if not @finder.find(step, :cells(size)) { break }
      holds.push(Room.hold(size))
      sent.reserve_exact(more)
      places += more
    }

    sent.push(read_cells(edit connection, head))
    head = frames.read_next_part(edit connection, head, @dialect) else return sent
  }

  frames.skip_parts(edit connection, head, @dialect)
  none
}

fn read_cells(edit connection: Connection, head: PartHead) -> Part {
  claim frames.read_patiently.calls.size <= 1
  claim if succeeds {
    result.field == head.selection.field
      and result.patch.layout == head.selection.layout
      and last frames.read_patiently returned bytes
      and result.patch.bytes == bytes
  }

  Selection { field, layout } = head.selection
  bytes = frames.read_patiently(edit connection, head.size)
  Part { field, patch: Patch { layout, cell_size: field.cell_size, bytes } }
}

fn Reporter.keep(self, step: u64, sent: [Part]) -> Piece {
  claim if succeeds { result.step == step and result.block == @block }
  claim if succeeds { result.is_cropped_from(sent) }

  block = @block
  work.queue_crop(parts.memory_of(sent), () => Piece.new(step, block, sent))
}
