import random
import ./grid { Block, Grid }
import ./model {
  block_of, bordered_patch, cells_of, is_in, layout_of, part_of, true_patch, view_of,
}
import ./patch { Layout, Order }
import ./piece { Piece }

// Cuts the grid in two, and then cuts the parts again, so that borders needn't line up.
fn random_blocks(edit rng: random.Rng, grid: Grid) -> List<Block> {
  var blocks: List<List<Int>> = [[0, grid.x, 0, grid.y, 0, grid.z]]
  for _ in 0..rng.below(12) {
    at = rng.below(blocks.size)
    first = 2 * rng.below(3)
    count = first + 1
    kept = rng.below(blocks[at][count])
    if kept == 0 { continue }
    var rest = copy blocks[at]
    rest[first] += kept
    rest[count] -= kept
    blocks[at][count] = kept
    blocks.push(rest)
  }

  rng.shuffle(edit blocks)
  blocks.map(extents => block_of(extents))
}

fn random_view(edit rng: random.Rng, grid: Grid) -> Layout {
  var spans = List<Int>()
  for side in [grid.x, grid.y, grid.z] {
    first = rng.below(side)
    spacing = 1 + rng.below(3)
    spans.extend([first, 1 + rng.below((side - 1 - first) / spacing + 1), spacing])
  }

  layout_of(spans, Order.all[rng.below(6)])
}

test "a view is the same however the grid is divided, and has no border's value" (seed: u64) {
  var rng = random.new(seed)
  grid = Grid { x: 7, y: 6, z: 5 }
  cell_size = 3 + rng.below(6)
  var snapshot = Snapshot.new(4, grid)
  for block in random_blocks(edit rng, grid) {
    expect not snapshot.is_complete()
    sent = bordered_patch(block, rng.below(3), Order.all[rng.below(6)], 4, cell_size)
    snapshot.add(Piece.new(4, block, [part_of(sent)]))
  }

  expect snapshot.is_complete()
  views = [
    random_view(edit rng, grid),
    layout_of([0, 7, 1, 0, 6, 1, 0, 5, 1], Order.all[rng.below(6)]),
  ]
  expect assemble_all(snapshot, views.map(view => view_of(view, cell_size)))
    == views.map(view => true_patch(view, 4, cell_size))
}

test "a view is assembled just when all of its cells were sent" (seed: u64) {
  var rng = random.new(seed)
  grid = Grid { x: 5, y: 4, z: 3 }
  var snapshot = Snapshot.new(0, grid), sent_cells = List<model.Cell>()
  for block in random_blocks(edit rng, grid) {
    sent = if rng.below(2) == 0 {
      random_view(edit rng, grid)
    } else {
      layout_of([0, 5, 1, 0, 4, 1, 0, 3, 1])
    }

    snapshot.add(Piece.new(0, block, [part_of(true_patch(sent, 0, 4))]))
    sent_cells.append(cells_of(sent).filter(cell => is_in(cell, block)))
  }

  for _ in 0..10 {
    view = random_view(edit rng, grid)
    if cells_of(view).all(cell => sent_cells.has(cell)) {
      expect assemble_all(snapshot, [view_of(view, 4)]) == [true_patch(view, 0, 4)]
    } else {
      expect assemble_all(snapshot, [view_of(view, 4)]) is none
    }
  }
}

test "a neighbor's copy never stands in for a cell that its owner left out" {
  left = block_of([0, 2, 0, 1, 0, 1])
  var snapshot = Snapshot.new(0, Grid { x: 4, y: 1, z: 1 })
  snapshot.add(Piece.new(0, left, [part_of(bordered_patch(left, 1, :xyz, 0, 4))]))
  snapshot.add(Piece.without_cells(0, block_of([2, 2, 0, 1, 0, 1])))

  owned = layout_of([0, 2, 1, 0, 1, 1, 0, 1, 1])
  copied = layout_of([2, 1, 1, 0, 1, 1, 0, 1, 1])
  expect assemble_all(snapshot, [view_of(owned, 4)]) == [true_patch(owned, 0, 4)]
  expect assemble_all(snapshot, [view_of(copied, 4)]) is none
  expect assemble_all(snapshot, [view_of(owned, 4), view_of(copied, 4)]) is none
}

test "each value is from the earliest of its owner's parts that has it, and none is made up" (
  seed: u64,
) {
  var rng = random.new(seed)
  grid = Grid { x: 7, y: 4, z: 2 }
  var snapshot = Snapshot.new(0, grid), values = Map<(u8, model.Cell), List<u8>>()
  for block in random_blocks(edit rng, grid) {
    var sent = List<parts.Part>()

    // Each part has other values, and two of the fields are of one size.
    for number in 0..rng.below(200) {
      field = u8(rng.below(3))
      cells = true_patch(random_view(edit rng, grid), number, 4 + Int(field) / 2)
      sent.push(part_of(cells, field))
      for cell in cells_of(cells.layout).filter(cell => is_in(cell, block)) {
        _ = values.get_or_insert((field, cell), model.value_of(cell, number, cells.cell_size))
      }
    }

    snapshot.add(Piece.new(0, block, sent))
  }

  for _ in 0..30 {
    field = u8(rng.below(3))
    view = view_of(random_view(edit rng, grid), 4 + Int(field) / 2, field)
    keys = cells_of(view.layout).map(cell => (field, cell))
    if keys.all(key => values.has(key)) {
      bytes = keys.flat_map(key => copy values[key])
      expect assemble_all(snapshot, [view])
        == [Patch { layout: view.layout, cell_size: view.field.cell_size, bytes }]
    } else {
      expect assemble_all(snapshot, [view]) is none
    }
  }
}
