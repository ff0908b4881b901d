// The grid, and the blocks that it's divided into.
must only panic explicitly

pub const max_side = 1_000_000
pub const max_cell_size = 1024

pub type Side = Int where 1 <= it <= max_side
pub type CellSize = Int where 1 <= it <= max_cell_size

pub data Grid { x: Side, y: Side, z: Side }

// The coordinates along one axis from `first` up to, but not including, `end`.
pub data Extent { first: Int, end: Int } where 0 <= first < end <= max_side

// A solid box of cells, such as a worker owns.
pub data Block { x: Extent, y: Extent, z: Extent }

pub spec fn Extent.has(self, coordinate: Int) -> Bool { @first <= coordinate < @end }

pub spec fn Block.has(self, x: Int, y: Int, z: Int) -> Bool {
  @x.has(x) and @y.has(y) and @z.has(z)
}

fn Extent.overlaps(self, other: Extent) -> Bool { @first < other.end and other.first < @end }

pub fn Block.overlaps(self, other: Block) -> Bool {
  claim result == any x: Int, y: Int, z: Int { @has(x, y, z) and other.has(x, y, z) }

  is_shared = @x.overlaps(other.x) and @y.overlaps(other.y) and @z.overlaps(other.z)

  // If they share any cell, they share this corner.
  spec low_x = max(@x.first, other.x.first)
  spec low_y = max(@y.first, other.y.first)
  spec low_z = max(@z.first, other.z.first)
  prove if is_shared { @has(low_x, low_y, low_z) and other.has(low_x, low_y, low_z) }
  is_shared
}

pub fn Block.cell_count(self) -> Int { @x.size() * @y.size() * @z.size() }

fn Extent.size(self) -> Side { @end - @first }

pub spec fn Grid.has(self, x: Int, y: Int, z: Int) -> Bool {
  0 <= x < @x and 0 <= y < @y and 0 <= z < @z
}

pub fn Grid.cell_count(self) -> Int { @x * @y * @z }

pub fn Grid.has_block(self, block: Block) -> Bool {
  claim result == every x: Int, y: Int, z: Int {
    if block.has(x, y, z) { @has(x, y, z) }
  }

  // If any cell is outside, this corner is.
  prove block.has(block.x.end - 1, block.y.end - 1, block.z.end - 1)
  block.x.end <= @x and block.y.end <= @y and block.z.end <= @z
}

// Reads a size such as "100x80x20".
pub fn parse(size: Str) -> Grid? {
  [x, y, z] = size.split('x').list() else return none
  Grid { x: try parse_side(x), y: try parse_side(y), z: try parse_side(z) }
}

fn parse_side(text: Str) -> Side? { Side.of(try text.parse_digits(10)) }

expect parse("100x80x20") == Grid { x: 100, y: 80, z: 20 }
expect parse(each("", "4x4", "4x4x4x4", "4x0x4", "4x-1x4", "4x4x1000001")) is none
