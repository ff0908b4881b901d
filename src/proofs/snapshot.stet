part of snapshot

// Blocks inside the grid have no more cells than it has, and as many just when they cover it.
proof fn fit_in_grid(pieces: [Piece], grid: Grid) {
  require every i in 0..pieces.size, j in 0..i { not pieces[i].block.overlaps(pieces[j].block) }
  require every piece in pieces { grid.has_block(piece.block) }
  claim pieces.sum(piece => piece.block.cell_count()) <= grid.cell_count()
  claim (pieces.sum(piece => piece.block.cell_count()) == grid.cell_count())
    == every x: Int, y: Int, z: Int {
      if grid.has(x, y, z) {
        any piece in pieces { piece.block.has(x, y, z) }
      }
    }

  whole = Region {
    x: Span { first: 0, count: grid.x },
    y: Span { first: 0, count: grid.y },
    z: Span { first: 0, count: grid.z },
  }

  blocks = pieces.map(piece => piece.block)
  cover.shares_add_up(blocks, whole)
  prove every x: Int, y: Int, z: Int { whole.has(x, y, z) == grid.has(x, y, z) }

  // A block's share of the whole grid is all of it, along each axis.
  prove every piece in pieces { whole.count_in(piece.block) == piece.block.cell_count() } by {
    region.counts_whole_extent(whole.x, piece.block.x)
    region.counts_whole_extent(whole.y, piece.block.y)
    region.counts_whole_extent(whole.z, piece.block.z)
  }
}
