// Evenly spaced cells: what a viewer asks for, what a worker sends, and what it's told is needed.
part proofs/region

import ./grid { Block, Extent, Grid }

// This is more than a grid's longest side, to leave room for a border around it.
const reach = 1 << 20

pub type Coordinate = Int where -reach <= it <= reach
pub type Count = Int where 1 <= it <= reach
pub type Spacing = Int where 1 <= it <= reach

// The `count` coordinates `first`, `first + spacing` and so on, along one axis.
pub data Span { first: Coordinate, count: Count, spacing: Spacing = 1 }

// A box of cells. A plane is a region that has a count of 1 along one axis.
pub data Region { x: Span, y: Span, z: Span }

pub spec fn Span.has(self, coordinate: Int) -> Bool {
  @first <= coordinate <= @first + (@count - 1) * @spacing and (coordinate - @first) % @spacing == 0
}

pub spec fn Region.has(self, x: Int, y: Int, z: Int) -> Bool {
  @x.has(x) and @y.has(y) and @z.has(z)
}

// Its coordinates are from 0 up to the reach, as they are inside any grid.
pub spec fn Span.is_near(self) -> Bool { 0 <= @first and @first + (@count - 1) * @spacing < reach }

pub spec fn Region.is_near(self) -> Bool { @x.is_near() and @y.is_near() and @z.is_near() }

// How many of the span's coordinates come before this one.
pub spec fn Span.position(self, coordinate: Int) -> Int { (coordinate - @first) / @spacing }

pub spec fn Span.coordinates(self) -> [Int] {
  range_list(0, @count).map(i => @first + i * @spacing)
}

pub spec fn Span.count_in(self, extent: Extent) -> Int {
  @coordinates().count(at => extent.has(at))
}

// How many of the region's cells are in `block`.
pub spec fn Region.count_in(self, block: Block) -> Int {
  @x.count_in(block.x) * @y.count_in(block.y) * @z.count_in(block.z)
}

pub fn Region.of(block: Block) -> Region {
  claim every x: Int, y: Int, z: Int { result.has(x, y, z) == block.has(x, y, z) }

  Region { x: Span.of(block.x), y: Span.of(block.y), z: Span.of(block.z) }
}

fn Span.of(extent: Extent) -> Span {
  Span { first: extent.first, count: extent.end - extent.first }
}

pub fn Span.last(self) -> Int { @first + (@count - 1) * @spacing }

// Returns how many of the span's coordinates are below `limit`.
fn Span.count_below(self, limit: Coordinate) -> Int {
  if limit <= @first { return 0 }
  min(if @spacing == 1 { limit - @first } else { (limit - @first - 1) / @spacing + 1 }, @count)
}

fn Span.clip(self, extent: Extent) -> Span? {
  claim every at: Int {
    (result is some(part) and part.has(at)) == (@has(at) and extent.has(at))
  }

  claim @count_in(extent) == if result is some(part) { part.count } else { 0 }

  skipped = @count_below(extent.first)
  count = @count_below(extent.end) - skipped
  proof counts_between(self, extent, @count)
  if count == 0 { return none }
  Span { first: @first + skipped * @spacing, count, spacing: @spacing }
}

// Returns the region's cells that are in `block`, or none if there aren't any.
pub fn Region.clip(self, block: Block) -> Region? {
  claim every x: Int, y: Int, z: Int {
    (result is some(part) and part.has(x, y, z)) == (@has(x, y, z) and block.has(x, y, z))
  }

  claim @count_in(block) == if result is some(part) { part.cell_count() } else { 0 }

  Region { x: try @x.clip(block.x), y: try @y.clip(block.y), z: try @z.clip(block.z) }
}

// Returns how many of the region's cells are in `block`.
pub fn Region.share_size(self, block: Block) -> Int {
  claim result == @count_in(block)

  if @clip(block) is some(part) { part.cell_count() } else { 0 }
}

fn Span.contains(self, at: Int) -> Bool {
  @first <= at <= @last() and (at - @first) % @spacing == 0
}

// Returns the first coordinate from `low` to `high` that both spans have.
fn first_shared(sparse: Span, dense: Span, low: Coordinate, high: Coordinate) -> Coordinate? {
  claim if result is some(at) { low <= at <= high and sparse.has(at) and dense.has(at) }
  claim every at: Int {
    if low <= at <= high and sparse.has(at) and dense.has(at) {
      result is some(first) and first <= at
    }
  }

  for i in sparse.count_below(low)..sparse.count {
    at = sparse.first + i * sparse.spacing
    if at > high { return none }
    if dense.contains(at) { return at }
  }

  none
}

// The coordinates that two spans share are evenly spaced, so the first two give the rest.
fn Span.intersect(self, other: Span) -> Span? {
  require 0 <= @first, @last() < reach
  claim every at: Int {
    (result is some(shared) and shared.has(at)) == (@has(at) and other.has(at))
  }

  (low, high) = (max(@first, other.first), min(@last(), other.last()))
  (sparse, dense) = if @spacing >= other.spacing { (self, other) } else { (other, self) }
  first = try first_shared(sparse, dense, low, high)
  second = first_shared(sparse, dense, first + 1, high) else return Span { first, count: 1 }
  spacing = second - first
  proof shared_repeat(self, other, first, spacing)
  proof ends_by(first, spacing, high)
  Span { first, count: (high - first) / spacing + 1, spacing }
}

// Returns the cells that are in both regions, or none if there aren't any. This one has to be
// inside the grid.
pub fn Region.intersect(self, other: Region) -> Region? {
  claim every x: Int, y: Int, z: Int {
    (result is some(shared) and shared.has(x, y, z)) == (@has(x, y, z) and other.has(x, y, z))
  }

  Region {
    x: try @x.intersect(other.x),
    y: try @y.intersect(other.y),
    z: try @z.intersect(other.z),
  }
}

pub fn Span.includes(self, other: Span) -> Bool {
  claim result == every at: Int {
    if other.has(at) { @has(at) }
  }

  // If it lacks any of them, it lacks one of these.
  prove other.has(other.first) and other.has(other.last())
  prove other.count == 1 or other.has(other.first + other.spacing)
  @first <= other.first
    and other.last() <= @last()
    and (@spacing == 1  // This is usual, and dividing is slow.
      or ((other.first - @first) % @spacing == 0
        and (other.count == 1 or other.spacing % @spacing == 0)))
}

// Returns whether every cell of `other` is one of this region's.
pub fn Region.includes(self, other: Region) -> Bool {
  claim result == every x: Int, y: Int, z: Int {
    if other.has(x, y, z) { @has(x, y, z) }
  }

  // A coordinate that's missing along any one axis makes a cell that's missing.
  prove every at: Int {
    (not other.x.has(at) or other.has(at, other.y.first, other.z.first))
      and (not other.y.has(at) or other.has(other.x.first, at, other.z.first))
      and (not other.z.has(at) or other.has(other.x.first, other.y.first, at))
  }

  @x.includes(other.x) and @y.includes(other.y) and @z.includes(other.z)
}

pub fn Region.cell_count(self) -> Int { @x.count * @y.count * @z.count }

// A region that has all of another's cells and more is the broader of the two.
pub fn Region.breadth(self) -> Int { @x.count + @y.count + @z.count }

pub fn Region.is_inside(self, grid: Grid) -> Bool {
  claim result == every x: Int, y: Int, z: Int {
    if @has(x, y, z) { grid.has(x, y, z) }
  }

  prove @has(@x.first, @y.first, @z.first) and @has(@x.last(), @y.last(), @z.last())
  @x.is_below(grid.x) and @y.is_below(grid.y) and @z.is_below(grid.z)
}

fn Span.is_below(self, side: Int) -> Bool { 0 <= @first and @last() < side }
