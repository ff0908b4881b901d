// The values of a region's cells, and copying them between any two spacings and axis orders.
part proofs/packing, proofs/walk, proofs/row, proofs/copying

import ./grid { Block, CellSize }
import ./region { Region, Span }

// The most bytes of cells that a patch may hold.
pub const max_patch_size = 1 << 30

pub type PatchSize = Int where 0 <= it <= max_patch_size

pub type Axis = x | y | z

// An order's name begins with the axis that varies fastest, so Fortran's a(x, y, z) is `xyz`, and
// C's a[x][y][z] is `zyx`.
pub table Order | fast: Axis | middle: Axis | slow: Axis {
  xyz           | :x         | :y           | :z
  xzy           | :x         | :z           | :y
  yxz           | :y         | :x           | :z
  yzx           | :y         | :z           | :x
  zxy           | :z         | :x           | :y
  zyx           | :z         | :y           | :x
}

// Which cells a list of values is for, and in what order.
pub data Layout { region: Region, order: Order }

pub data Patch { layout: Layout, cell_size: CellSize, bytes: List<u8> }
  where size_of(layout, cell_size) == bytes.size

// How many cells are packed before this one, as PROTOCOL.md has it. It doesn't use Order's columns,
// so that it checks them too.
pub spec fn Layout.index_of(self, x: Int, y: Int, z: Int) -> Int {
  (i, j, k) = (@region.x.position(x), @region.y.position(y), @region.z.position(z))
  (width, depth, height) = (@region.x.count, @region.y.count, @region.z.count)
  match @order {
    :xyz => i + width * (j + depth * k)
    :xzy => i + width * (k + height * j)
    :yxz => j + depth * (i + width * k)
    :yzx => j + depth * (k + height * i)
    :zxy => k + height * (i + width * j)
    :zyx => k + height * (j + depth * i)
  }
}

// The bytes that the patch has for one of its region's cells.
pub spec fn Patch.value(self, x: Int, y: Int, z: Int) -> [u8] {
  bytes_at(@bytes, @layout.index_of(x, y, z) * @cell_size, @cell_size)
}

pub spec fn bytes_at(bytes: [u8], at: Int, size: Int) -> [u8] {
  if 0 <= at <= at + size <= bytes.size { bytes[at..at + size] } else { [] }
}

// Returns the number of bytes that a layout's cells take, or none if that's too many for a patch.
pub fn size_of(layout: Layout, cell_size: CellSize) -> PatchSize? {
  cell_count = layout.region.cell_count()
  if cell_count > max_patch_size or cell_count * cell_size > max_patch_size { return none }
  cell_count * cell_size
}

pub fn Patch.zeroed(layout: Layout, cell_size: CellSize) -> Patch {
  Patch.filled(layout, cell_size, 0)
}

pub fn Patch.filled(layout: Layout, cell_size: CellSize, byte: u8) -> Patch {
  size = size_of(layout, cell_size) else panic("a layout's size is checked as it's read")
  Patch { layout, cell_size, bytes: List.filled(size, byte) }
}

// Returns the patch without the cells that are outside `block`, or none if that leaves nothing.
pub fn Patch.crop(self, block: Block) -> Patch? {
  claim (result is none) == (@layout.region.clip(block) is none)
  claim if result is some(cropped) { cropped.layout.region == @layout.region.clip(block) }
  claim if result is some(cropped) {
    cropped.cell_size == @cell_size and every x: Int, y: Int, z: Int {
      if cropped.layout.region.has(x, y, z) { cropped.value(x, y, z) == @value(x, y, z) }
    }
  }

  region = try @layout.region.clip(block)
  if region == @layout.region { return self }
  var cropped = Patch.zeroed(Layout { region, order: @layout.order }, @cell_size)
  cropped.copy_cells(self, region)
  cropped
}

// Overwrites the cells of `part` with the values that `source` has for them.
pub fn Patch.copy_cells(edit self, source: Patch, part: Region) {
  require @layout.region.includes(part), source.layout.region.includes(part)
  require @cell_size == source.cell_size
  claim @layout == old @layout and @cell_size == old @cell_size
  claim every x: Int, y: Int, z: Int {
    if @layout.region.has(x, y, z) {
      @value(x, y, z)
        == if part.has(x, y, z) { source.value(x, y, z) } else { (old self).value(x, y, z) }
    }
  }

  order = @layout.order  // Going in the target's order keeps the writes sequential.
  from = source.walk(part, order)
  to = @walk(part, order)
  row_count = along(part, order.fast).count
  proof rows_cover(part, order)
  for slow in 0..along(part, order.slow).count {
    invariant is_copied_before(Row { part, order, middle: 0, slow }, self, old self, source)

    for middle in 0..along(part, order.middle).count {
      invariant is_copied_before(Row { part, order, middle, slow }, self, old self, source)

      spec row = Row { part, order, middle, slow }
      spec before = self
      copy_row(
        edit @bytes[to.row_start(middle, slow)..],
        to.fast,
        source.bytes[from.row_start(middle, slow)..],
        from.fast,
        row_count,
        @cell_size,
      )
      proof one_more_row(Pass { row, now: self, before, to, source, from }, old self)
    }
  }
}

// Where a region's first cell is in a patch, and how far it is to its next cell along each axis of
// some order. All are in bytes.
data Walk { start: Int, fast: Int, middle: Int, slow: Int }

fn Walk.row_start(self, middle: Int, slow: Int) -> Int { @start + middle * @middle + slow * @slow }

fn Patch.walk(self, part: Region, order: Order) -> Walk {
  proved require @layout.region.includes(part)
  claim is_walk(result, self, part, order)

  (fast_start, fast) = @walk_along(part, order.fast)
  (middle_start, middle) = @walk_along(part, order.middle)
  (slow_start, slow) = @walk_along(part, order.slow)
  walk = Walk { start: fast_start + middle_start + slow_start, fast, middle, slow }
  proof walks_combine(walk, self, part, order, fast_start, middle_start, slow_start)
  walk
}

fn Patch.walk_along(self, part: Region, axis: Axis) -> (Int, Int) {
  proved require @layout.region.includes(part)
  claim is_walk_along(result.0, result.1, self, part, axis)

  held = along(@layout.region, axis)
  wanted = along(part, axis)
  stride = @layout.stride(axis) * @cell_size
  proof positions_within(held, wanted, stride)
  ((wanted.first - held.first) / held.spacing * stride, wanted.spacing / held.spacing * stride)
}

// Returns how many places apart two cells are stored, if they're next to each other along `axis`.
fn Layout.stride(self, axis: Axis) -> Int {
  if axis == @order.fast { return 1 }
  row = along(@region, @order.fast).count
  if axis == @order.middle { row } else { row * along(@region, @order.middle).count }
}

fn along(region: Region, axis: Axis) -> Span {
  match axis {
    :x => region.x
    :y => region.y
    :z => region.z
  }
}

fn copy_row(edit to: [u8], to_step: Int, from: [u8], from_step: Int, count: Int, size: CellSize) {
  proved require count == 1 or to_step >= size
  claim is_row_copied(to, old to, to_step, from, from_step, count, size)

  if to_step == size and from_step == size {
    to[..count * size].copy_from(from[..count * size])
    proof whole_row(to, old to, from, count, size)
    return
  }

  // With a literal size, each cell is one load and one store. These are the sizes of floats, and
  // of the marks that show whether parts fill a view.
  match size {
    1 => copy_one_by_one(edit to, to_step, from, from_step, count, 1)
    4 => copy_one_by_one(edit to, to_step, from, from_step, count, 4)
    8 => copy_one_by_one(edit to, to_step, from, from_step, count, 8)
    else => copy_one_by_one(edit to, to_step, from, from_step, count, size)
  }
}

inline fn copy_one_by_one(
  edit to: [u8],
  to_step: Int,
  from: [u8],
  from_step: Int,
  count: Int,
  size: CellSize,
) {
  proved require count == 1 or to_step >= size
  claim is_row_copied(to, old to, to_step, from, from_step, count, size)

  for i in 0..count {
    to[i * to_step..i * to_step + size].copy_from(from[i * from_step..i * from_step + size])
  }
}
