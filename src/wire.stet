// The protocol's frames. Each is a letter for its kind, the size of its body as a u32, and then the
// body. All numbers are little-endian.
import cursor { Cursor }
import ./need { Need }
import ./fields { Fields }
import ./grid { Block, CellSize, Extent, Grid, max_side }
import ./parts { Selection }
import ./patch { Layout, Order, PatchSize, max_patch_size }
import ./refusal { Refusal }
import ./region { Coordinate, Count, Region, Spacing, Span }

const protocol_version = 1
pub const header_size = 5
pub const join_size = 32
const layout_size = 39
const max_parts = 1024
const part_head_size = 1 + layout_size
const min_part_size = part_head_size + 1
const max_views_per_viewer = 16
pub const ready_size = 4

// The frames that a client may send.
pub table Kind | letter: u8 {
  fields       | 'F'
  join         | 'J'
  publish      | 'P'
  acknowledge  | 'A'
  look         | 'L'
  subscribe    | 'S'
  ready        | 'R'
}

// How a connection's frames say which field they mean. Unless it began by asking for the fields,
// they don't, and it only deals in the first.
pub data Dialect { fields: Frozen<Fields>, has_field_numbers: Bool }

// The connection deals in the fields whose numbers are below this.
pub fn Dialect.field_count(self) -> Int {
  if @has_field_numbers { @fields.count() } else { 1 }
}

pub fn Dialect.selection_size(self) -> Int {
  layout_size + if @has_field_numbers { 1 } else { 0 }
}

pub fn Dialect.max_subscribe_size(self) -> Int { max_views_per_viewer * @selection_size() }

pub fn Dialect.publish_head_size(self) -> Int { 8 + @selection_size() }

fn Dialect.max_parts(self) -> Int {
  if @has_field_numbers { max_parts } else { 1 }
}

pub data Header { kind: Kind, body_size: Int }
pub data Join { run: u64, block: Block }

// The start of a publish frame. The first part's cells follow it, if there is one.
pub data Publish { step: u64, first: Selection? }

pub type PartCount = Int where 1 <= it <= max_parts

// A part that has been read up to its cells, and is known to fit its frame.
pub data PartHead {
  selection: Selection,
  size: PatchSize,        // how many bytes its cells take
  count: PartCount,       // how many parts the frame has had, with this one
  total_size: PatchSize,  // how many bytes all of their cells take
  bytes_after: Int,       // how much of the frame follows its cells
}

// The most parts that the frame may turn out to have.
pub fn PartHead.most_parts(self) -> Int { min(@count + @bytes_after / min_part_size, max_parts) }

// Whether the frame is longer than any valid one.
pub fn PartHead.is_frame_too_long(self) -> Bool {
  @total_size + @bytes_after > max_patch_size + (max_parts - @count) * part_head_size
}

pub fn parse_header(bytes: [u8]) -> Header fails Refusal {
  parse_all(bytes, (edit input) => {
    letter = input.u8()
    kind = Kind.all.first_where(each => each.letter == letter) else fail Refusal.malformed
    Header { kind, body_size: input.le32() }
  })
}

pub fn parse_join(body: [u8]) -> Join fails Refusal {
  parse_all(body, (edit input) => {
    run = input.le64()
    x = read_extent(edit input)
    y = read_extent(edit input)
    z = read_extent(edit input)
    Join { run, block: Block { x, y, z } }
  })
}

pub fn parse_publish(head: [u8], dialect: Dialect) -> Publish fails Refusal {
  parse_all(head, (edit input) => {
    step = input.le64()
    Publish {
      step,
      first: if input.is_at_end() { none } else { read_selection(edit input, dialect) },
    }
  })
}

// `bytes_left` is how much of the frame follows the selection.
pub fn first_part(selection: Selection, bytes_left: Int, dialect: Dialect) -> PartHead
    fails Refusal {
  check_part(selection, 1, 0, bytes_left, dialect)
}

pub fn parse_next_part(head: [u8], previous: PartHead, dialect: Dialect) -> PartHead fails Refusal {
  selection = parse_all(head, (edit input) => read_selection(edit input, dialect))
  check_part(
    selection,
    previous.count + 1,
    previous.total_size,
    previous.bytes_after - head.size,
    dialect,
  )
}

fn check_part(
  selection: Selection,
  count: PartCount,
  size_before: PatchSize,
  bytes_left: Int,
  dialect: Dialect,
) -> PartHead fails Refusal {
  // A part is taken just when it keeps to the limits, and ends its frame or leaves room for
  // another.
  spec cells_size = selection.layout.region.cell_count() * selection.field.cell_size
  spec may_have_more = dialect.has_field_numbers and count < 1024
  claim succeeds
    == (size_before + cells_size <= 1 << 30
      and (bytes_left == cells_size or (may_have_more and bytes_left >= cells_size + 40)))
  claim if succeeds {
    result.selection == selection
      and result.count == count
      and result.size == cells_size
      and result.total_size == size_before + cells_size
      and result.bytes_after == bytes_left - cells_size
  }

  size = patch.size_of(selection.layout, selection.field.cell_size) else fail Refusal.too_large
  total_size = PatchSize.of(size_before + size) else fail Refusal.too_large
  bytes_after = bytes_left - size
  may_go_on = count < dialect.max_parts() and bytes_after >= dialect.selection_size()
  if bytes_after != 0 and not may_go_on { fail Refusal.malformed }
  PartHead { selection, size, count, total_size, bytes_after }
}

pub fn parse_subscribe(body: [u8], dialect: Dialect) -> List<Selection> fails Refusal {
  parse_all(body, (edit input) => {
    var views = List<Selection>()
    while not input.is_at_end() { views.push(read_selection(edit input, dialect)) }
    views
  })
}

pub fn parse_ready(body: [u8]) -> u32 fails Refusal {
  parse_all(body, (edit input) => input.le32())
}

// Runs a reader that has to use up exactly `bytes`.
fn parse_all<T: Owned>(bytes: [u8], reader: fn(edit Cursor) -> T fails Refusal | cursor.Error) -> T
    fails Refusal {
  var input = cursor.new(bytes)
  value = reader(edit input) catch cursor.Error(_) { fail Refusal.malformed }
  if not input.is_at_end() { fail Refusal.malformed }
  value
}

fn read_extent(edit input: Cursor) -> Extent {
  first = Int(input.le32())
  count = Int(input.le32())
  if count == 0 { fail Refusal.malformed }
  if first + count > max_side { fail Refusal.outside_grid }
  Extent { first, end: first + count }
}

fn read_selection(edit input: Cursor, dialect: Dialect) -> Selection {
  number: u8 = if dialect.has_field_numbers { input.u8() } else { 0 }
  layout = read_layout(edit input)
  Selection { field: dialect.fields.get(number) else fail Refusal.no_such_field, layout }
}

fn read_layout(edit input: Cursor) -> Layout {
  x = read_span(edit input)
  y = read_span(edit input)
  z = read_span(edit input)
  name = input.bytes(3).utf8() else fail Refusal.malformed
  Layout { region: Region { x, y, z }, order: Order.from_name(name) else fail Refusal.malformed }
}

fn read_span(edit input: Cursor) -> Span {
  first = Coordinate.of(i32.wrap(input.le32())) else fail Refusal.malformed
  count = Count.of(input.le32()) else fail Refusal.malformed
  spacing = Spacing.of(input.le32()) else fail Refusal.malformed
  Span { first, count, spacing }
}

pub fn grid_frame(grid: Grid, cell_size: CellSize) -> List<u8> {
  var body = List<u8>()
  for number in [protocol_version, grid.x, grid.y, grid.z, cell_size] { body.put_le32(u32(number)) }

  frame('G', body)
}

pub fn fields_frame(fields: Fields) -> List<u8> { frame('F', fields.text) }

pub fn ok_frame() -> List<u8> { frame('O', []) }

pub fn error_frame(refusal: Refusal) -> List<u8> {
  frame('E', concat([[refusal.code], refusal.message]))
}

pub fn needs_frame(needs: [Need], dialect: Dialect) -> List<u8> {
  var body = List<u8>()
  for need in needs {
    if dialect.has_field_numbers { body.push(need.field) }
    for span in [need.region.x, need.region.y, need.region.z] {
      for number in [span.first, span.count, span.spacing] { body.put_le32(u32(number)) }
    }
  }

  frame('N', body)
}

// The start of a views frame, which `cells_size` bytes of cells have to follow.
pub fn views_head(run: u64, step: u64, cells_size: Int) -> List<u8> {
  concat([header('V', 16 + cells_size), run.le_bytes(), step.le_bytes()])
}

fn frame(letter: u8, body: [u8]) -> List<u8> { concat([header(letter, body.size), body]) }

fn header(letter: u8, body_size: Int) -> List<u8> { concat([[letter], u32(body_size).le_bytes()]) }
