// The grid at one step, as the pieces that its workers have reported.
must only panic explicitly

part proofs/snapshot

import ./cover
import ./grid { Block, Grid }
import ./piece { Piece, piece_overhead }
import ./region { Region, Span }

pub type Snapshot {
  pub readonly step: u64,
  pub readonly grid: Grid,
  pub readonly pieces: List<Piece> = [],
  pub readonly cells_size: Int = 0,   // how much memory it takes to keep the pieces' cells
  pub readonly most_parts: Size = 1,  // no piece has more than this many
  unreported_cells: Int,
}
  // Steps are never mixed.
  claim every piece in @pieces { piece.step == @step }
  // No cell is in two pieces.
  claim every i in 0..@pieces.size, j in 0..i { not @pieces[i].block.overlaps(@pieces[j].block) }
  claim every piece in @pieces { @grid.has_block(piece.block) }
  claim @unreported_cells == @grid.cell_count() - @pieces.sum(piece => piece.block.cell_count())
  claim @cells_size == @pieces.sum(piece => Int(piece.cells_size))
  claim every piece in @pieces { piece.parts.size <= @most_parts }

pub fn Snapshot.new(step: u64, grid: Grid) -> Snapshot {
  Snapshot { step, grid, unreported_cells: grid.cell_count() }
}

// Adds a piece, unless one of its cells has already been reported.
pub fn Snapshot.add(edit self, take piece: Piece) {
  proved require piece.step == @step
  claim @step == old @step and @grid == old @grid

  // The first report of a cell counts.
  claim @pieces
    == if (old @pieces).any(other => (old piece.block).overlaps(other.block)) {
      old @pieces
    } else {
      old @pieces + [old piece]
    }

  if not @grid.has_block(piece.block) { panic("a worker's block is checked as it joins") }
  if @pieces.any(other => piece.block.overlaps(other.block)) { return }
  proof fit_in_grid(@pieces + [piece], @grid)
  @unreported_cells -= piece.block.cell_count()
  @cells_size = @cells_size.checked_add(piece.cells_size) else panic("the cells fit in memory")
  @most_parts = max(@most_parts, piece.parts.size)
  @pieces.push(piece)
}

// How much memory it takes to keep the pieces.
pub fn Snapshot.size(self) -> i128 { @cells_size + i128(@pieces.size) * piece_overhead }

pub spec fn Snapshot.covers_block(self, block: Block) -> Bool {
  every x: Int, y: Int, z: Int {
    if block.has(x, y, z) {
      any piece in @pieces { piece.block.has(x, y, z) }
    }
  }
}

// Returns whether all of the block's cells have been reported, by however many workers.
pub fn Snapshot.has_block(self, block: Block) -> Bool {
  claim result == @covers_block(block)

  // Usually its own worker has just reported it.
  if @pieces.find_last_where(piece => piece.block == block) is not none { return true }

  cells = Region.of(block)
  proof cover.shares_add_up(@pieces.map(piece => piece.block), cells)
  @pieces.sum(piece => i128(cells.share_size(piece.block))) == cells.cell_count()
}

pub spec fn Snapshot.covers(self, grid: Grid) -> Bool {
  every x: Int, y: Int, z: Int {
    if grid.has(x, y, z) {
      any piece in @pieces { piece.block.has(x, y, z) }
    }
  }
}

// The blocks are inside the grid and don't overlap, so they cover it once their sizes add up.
pub fn Snapshot.is_complete(self) -> Bool {
  claim result == @covers(@grid)

  proof fit_in_grid(@pieces, @grid)
  @unreported_cells == 0
}
