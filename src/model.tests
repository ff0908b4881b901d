// A slow, plain account of layouts, which calls none of the broker's functions.
import ./fields { Field }
import ./grid { Block, CellSize, Extent }
import ./parts { Part, Selection }
import ./patch { Layout, Order, Patch }
import ./region { Region, Span }

pub data Cell { x: Int, y: Int, z: Int }

// Lists a layout's cells in the order that its name spells out.
pub fn cells_of(layout: Layout) -> List<Cell> {
  var cells = List<Cell>()
  for x in coordinates(layout.region.x) {
    for y in coordinates(layout.region.y) {
      for z in coordinates(layout.region.z) { cells.push(Cell { x, y, z }) }
    }
  }

  // The sorts are stable, so the last letter ends up varying slowest.
  for letter in layout.order.name.bytes {
    cells.sort_by(cell => match letter {
      'x' => cell.x
      'y' => cell.y
      else => cell.z
    })
  }

  cells
}

fn coordinates(span: Span) -> List<Int> {
  List.filled_by(span.count, i => span.first + i * span.spacing)
}

pub fn is_in(cell: Cell, block: Block) -> Bool {
  block.x.first <= cell.x < block.x.end
    and block.y.first <= cell.y < block.y.end
    and block.z.first <= cell.z < block.z.end
}

// A cell's true value at a step. If it has four bytes or more, no other cell or step has the same.
pub fn value_of(cell: Cell, step: Int, size: CellSize) -> List<u8> {
  parts = [cell.x, cell.y, cell.z, step]
  List.filled_by(size, i => u8.wrap(parts[i % 4] + i * 16))
}

pub fn true_patch(layout: Layout, step: Int, cell_size: CellSize) -> Patch {
  Patch {
    layout,
    cell_size,
    bytes: cells_of(layout).flat_map(cell => value_of(cell, step, cell_size)),
  }
}

pub fn part_of(take patch: Patch, number: u8 = 0) -> Part {
  Part { field: Field { number, cell_size: patch.cell_size }, patch }
}

pub fn view_of(layout: Layout, cell_size: CellSize, number: u8 = 0) -> Selection {
  Selection { field: Field { number, cell_size }, layout }
}

// `spans` has the first coordinate, the count and the spacing for x, y and z.
pub fn layout_of(spans: [Int], order: Order = :xyz) -> Layout {
  [x, y, z] = spans.chunks(3).map(s => Span { first: s[0], count: s[1], spacing: s[2] })
    else panic("three spans")
  Layout { region: Region { x, y, z }, order }
}

// `extents` has the first coordinate and the count for x, y and z.
pub fn block_of(extents: [Int]) -> Block {
  [x, y, z] =
    extents.chunks(2).map(e => Extent { first: e[0], end: e[0] + e[1] }) else panic("three extents")
  Block { x, y, z }
}

// What a worker sends for its block, with a border all around that's full of wrong values.
pub fn bordered_patch(
  block: Block,
  border: Int,
  order: Order,
  step: Int,
  cell_size: CellSize,
) -> Patch {
  spans = [block.x, block.y, block.z].flat_map(extent => {
    [extent.first - border, extent.end - extent.first + 2 * border, 1]
  })

  layout = layout_of(spans, order)
  bytes = cells_of(layout).flat_map(cell => {
    if is_in(cell, block) {
      value_of(cell, step, cell_size)
    } else {
      List.filled(cell_size, u8(255))
    }
  })

  Patch { layout, cell_size, bytes }
}
