// The grid at one step, as the pieces that its workers have reported.
must only panic explicitly

import ./grid { Block, Grid }
import ./piece { Piece }

pub type Snapshot {
  pub readonly step: u64,
  pub readonly pieces: List<Piece> = [],
  unreported_cells: Int,
}
  // Steps are never mixed.
  claim every piece in @pieces { piece.step == @step }
  // No cell is in two pieces.
  claim every i in 0..@pieces.size, j in 0..i { not @pieces[i].block.overlaps(@pieces[j].block) }

pub fn Snapshot.new(step: u64, grid: Grid) -> Snapshot {
  Snapshot { step, unreported_cells: grid.cell_count() }
}

// Adds a piece, unless one of its cells has already been reported.
pub fn Snapshot.add(edit self, take piece: Piece) {
  proved require piece.step == @step
  claim @step == old @step

  if @pieces.any(other => piece.block.overlaps(other.block)) { return }
  cell_count = piece.block.cell_count()
  if cell_count > @unreported_cells { panic("blocks that don't overlap have to fit in the grid") }
  @unreported_cells -= cell_count
  @pieces.push(piece)
}

pub fn Snapshot.has_block(self, block: Block) -> Bool {
  @pieces.find_last_where(piece => piece.block == block) is not none
}

// The blocks are inside the grid and don't overlap, so they cover it once their sizes add up.
pub fn Snapshot.is_complete(self) -> Bool { @unreported_cells == 0 }
