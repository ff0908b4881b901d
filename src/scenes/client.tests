// A client for scenes. It writes and reads the protocol by itself, and uses none of the broker's
// code.
import server/scenarios { write_bytes }

pub data Frame { letter: u8, body: List<u8> }

pub fn ok() -> Frame { Frame { letter: 'O', body: [] } }

pub fn numbers(values: [Int]) -> List<u8> {
  var bytes = List<u8>()
  for value in values { bytes.put_le32(u32.wrap(value)) }
  bytes
}

// A run or a step. A negative number stands for one in the upper half of a u64.
fn wide(value: Int) -> List<u8> { numbers([value, value >> 32]) }

pub fn frame(letter: u8, body: [u8]) -> List<u8> { concat([[letter], numbers([body.size]), body]) }

// `block` has the first coordinate and the count for x, y and z.
pub fn join(block: [Int], run: Int = 1) -> List<u8> { frame('J', wide(run) + numbers(block)) }

// `spans` has the first coordinate, the count and the spacing for x, y and z.
pub fn layout(spans: [Int], order: Str = "xyz") -> List<u8> { concat([numbers(spans), order]) }

// A layout with its field's number, as a view or a part has after `F`.
pub fn of_field(field: u8, spans: [Int], order: Str = "xyz") -> List<u8> {
  concat([[field], layout(spans, order)])
}

pub fn publish(step: Int, sent: [u8] = [], cells: [u8] = []) -> List<u8> {
  frame('P', concat([wide(step), sent, cells]))
}

pub fn ask_for_fields() -> List<u8> { frame('F', []) }

pub fn acknowledge() -> List<u8> { frame('A', []) }

pub fn look() -> List<u8> { frame('L', []) }

pub fn needs(spans: [Int]) -> Frame { Frame { letter: 'N', body: numbers(spans) } }

// Each entry's field and spans, from an `N`.
pub fn needs_entries(list: Frame, names_fields: Bool = true) -> List<(u8, List<Int>)> {
  size = if names_fields { 37 } else { 36 }
  expect list.letter == 'N' and list.body.size % size == 0
  list.body.chunks(size).map(entry => {
    spans = entry[size - 36..].chunks(4).map(bytes => Int(bytes.le32(0) else panic("four bytes")))
    (if names_fields { entry[0] } else { u8(0) }, spans)
  })
}

pub fn subscribe(layouts: [u8]) -> List<u8> { frame('S', layouts) }

pub fn ready(step_count: Int) -> List<u8> { frame('R', numbers([step_count])) }

pub fn views(step: Int, cells: [u8], run: Int = 1) -> Frame {
  Frame { letter: 'V', body: concat([wide(run), wide(step), cells]) }
}

pub fn receive(connection: Str) -> List<Frame> { send(connection, []) }

pub fn split_frames(bytes: [u8]) -> List<Frame> {
  var frames = List<Frame>(), at = 0
  while at < bytes.size {
    end = at + 5 + Int(bytes.le32(at + 1) else panic("half a header"))
    frames.push(Frame { letter: bytes[at], body: copy bytes[at + 5..end] })
    at = end
  }

  frames
}

// Sends bytes on the named connection, and returns the frames that arrive, without the greeting.
pub fn send(connection: Str, bytes: [u8]) -> List<Frame> {
  split_frames(write_bytes(connection, bytes, 200ms).bytes()).filter(each => each.letter != 'G')
}

// Sends bytes that should end the connection, and returns the error's code.
pub fn refusal_code(connection: Str, bytes: [u8]) -> Int? {
  reply = write_bytes(connection, bytes, 1s)
  frames = split_frames(reply.bytes())
  last = try frames.last()
  if reply.is_closed() and last.letter == 'E' { Int(last.body[0]) } else { none }
}

// A worker that only reads when it looks.
pub data Solver { name: Text, unread: List<Frame> = [], lists: List<Frame> = [] }

// Looks as PROTOCOL.md says. The test fails if the broker leaves it with nothing to read.
pub fn Solver.look(edit self) {
  @unread.append(send(@name, look()))
  loop {
    expect not @unread.is_empty()
    frame = @unread.remove(0)
    if frame == ok() { return }
    @lists.push(frame)
    @unread.append(send(@name, acknowledge()))
  }
}

// Looks, and returns the entries of the last list that has come. The worker began with `F`.
pub fn Solver.entries(edit self) -> List<(u8, List<Int>)> {
  @look()
  needs_entries(@lists.last() else panic("no list"))
}
