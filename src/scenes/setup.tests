// What the scenes share. A scene runs the real main on a simulated network and clock.
import server/scenarios
import ../main
import ../model
import ./client {
  Frame, Solver, ask_for_fields, join, layout, of_field, ok, publish, ready, send, subscribe, views,
}

// A broker's settings, and the blocks of a lone worker or of two. If it has fields, `join_both`
// begins with `F`.
pub data Setup {
  flags: Text,
  has_fields: Bool,
  whole: List<Int>,
  left: List<Int>,
  right: List<Int>,
}

pub const plain = Setup {
  flags: "--grid 4x3x2 --cell-size 1",
  has_fields: false,
  whole: [0, 4, 0, 3, 0, 2],
  left: [0, 2, 0, 3, 0, 2],
  right: [2, 2, 0, 3, 0, 2],
}

pub const named = Setup {
  flags: "--grid 4x2x1 --fields pressure:2,water:1",
  has_fields: true,
  whole: [0, 4, 0, 2, 0, 1],
  left: [0, 2, 0, 2, 0, 1],
  right: [2, 2, 0, 2, 0, 1],
}

// Its blocks have room for one view to lie within another.
pub const wide = Setup {
  flags: "--grid 8x4x1 --fields pressure:2,water:1",
  has_fields: true,
  whole: [0, 8, 0, 4, 0, 1],
  left: [0, 4, 0, 4, 0, 1],
  right: [4, 4, 0, 4, 0, 1],
}

pub const pressure: u8 = 0
pub const water: u8 = 1

pub fn with_broker(flags: Str = plain.flags, scenario: fn()) {
  settings: List<Text> = "--listen 127.0.0.1:8090 {flags}".words().map(word => copy word)
  scenarios.run(main.main, settings: settings, scenario)
}

// Joins as "left" and "right", which acknowledge no list.
pub fn join_both(setup: Setup = plain, run: Int = 1) {
  for (name, block) in [("left", setup.left), ("right", setup.right)] {
    bytes = join(block, run)
    frames = if setup.has_fields { begin(name, bytes) } else { send(name, bytes) }
    expect frames.first() == ok()
  }
}

// The spans of `width` cells from `x` on, in `height` rows from `y` on.
pub fn box(x: Int, width: Int, y: Int, height: Int = 1) -> List<Int> {
  [x, width, 1, y, height, 1, 0, 1, 1]
}

// Clients without `F`, on the plain grid.

// The cell (x, y, z) holds 24 * step + 12 * z + 4 * y + x, wrapped to a byte, and a border's copies
// all hold 255.
pub fn publish_half(half: [Int], step: Int) -> List<u8> {
  var cells = List<u8>()
  for z in 0..2 {
    for y in 0..3 {
      for x in half[0] - 1..half[0] + 3 {
        cells.push(
          if half[0] <= x < half[0] + 2 { u8.wrap(24 * step + 12 * z + 4 * y + x) } else { 255 }
        )
      }
    }
  }

  publish(step, layout([half[0] - 1, 4, 1, 0, 3, 1, 0, 2, 1]), cells)
}

pub fn publish_both(step: Int) {
  _ = send("left", publish_half(plain.left, step))
  _ = send("right", publish_half(plain.right, step))
}

// The line along x where y and z are 0, which crosses both halves.
pub fn line() -> List<u8> { layout(box(0, 4, 0)) }

pub fn line_at(step: Int, run: Int = 1) -> Frame {
  views(step, List.filled_by(4, x => u8.wrap(24 * step + x)), run)
}

// Clients with `F`.

// Begins a connection with `F`, and returns what follows its answer.
pub fn begin(name: Str, bytes: [u8]) -> List<Frame> {
  frames = send(name, concat([ask_for_fields(), bytes]))
  expect frames.first()?.letter == 'F'
  copy frames[1..]
}

pub fn watch(name: Str, selections: [u8], step_count: Int = 10) {
  expect begin(name, subscribe(selections) + ready(step_count)) == [ok()]
}

// The worker reads its first list when it looks.
pub fn join_as(name: Str, block: [Int]) -> Solver {
  frames = begin(name, join(block))
  expect frames.first() == ok()
  Solver { name, unread: copy frames[1..] }
}

pub fn u16s(values: [Int]) -> List<u8> { values.flat_map(value => u16(value).le_bytes().list()) }

// At the cell (x, y), pressure is the u16 1000 + 10y + x, and water is the byte 10y + x.
pub fn true_part(field: u8, spans: [Int]) -> List<u8> {
  values = model.cells_of(model.layout_of(spans)).map(cell => 10 * cell.y + cell.x)
  of_field(field, spans)
    + if field == pressure {
      u16s(values.map(value => 1000 + value))
    } else {
      values.map(value => u8(value))
    }
}

pub fn both_fields(block: [Int]) -> List<u8> {
  spans = box(block[0], block[1], block[2], block[3])
  true_part(pressure, spans) + true_part(water, spans)
}

// Sends a step, which mustn't be refused.
pub fn report(name: Str, step: Int, parts: [u8]) {
  expect send(name, publish(step, parts)).all(frame => frame.letter == 'N')
}
