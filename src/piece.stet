// What one worker reported for one step.
import ./grid { Block }
import ./patch { Patch, PatchSize }

// `patch` has the cells that the worker sent. It may leave out some of the block, or all of it.
pub type Piece {
  pub readonly step: u64,
  pub readonly block: Block,
  pub readonly patch: Frozen<Patch>?,
}
  // No copy of a neighbor's cell is kept, so none can be delivered.
  claim if @patch is some(kept) {
    every x: Int, y: Int, z: Int {
      if kept.layout.region.has(x, y, z) { @block.has(x, y, z) }
    }
  }

// Whether the piece has a value for this cell.
pub spec fn Piece.has(self, x: Int, y: Int, z: Int) -> Bool {
  @patch is some(kept) and kept.layout.region.has(x, y, z)
}

pub spec fn Piece.value(self, x: Int, y: Int, z: Int) -> [u8] {
  if @patch is some(kept) { kept.value(x, y, z) } else { [] }
}

// Whether the piece has just the block's cells of what was sent, with the values that were sent.
pub spec fn Piece.is_cropped_from(self, sent: Patch) -> Bool {
  every x: Int, y: Int, z: Int {
    @has(x, y, z) == (@block.has(x, y, z) and sent.layout.region.has(x, y, z))
      and (not @has(x, y, z) or @value(x, y, z) == sent.value(x, y, z))
  }
}

pub fn Piece.cells_size(self) -> PatchSize {
  if @patch is some(kept) { kept.bytes.size } else { 0 }
}

pub fn Piece.new(step: u64, block: Block, sent: Patch) -> Piece {
  claim result.step == step and result.block == block
  claim result.is_cropped_from(sent)

  owned = sent.crop(block) else return Piece.without_cells(step, block)
  Piece { step, block, patch: Frozen.of(owned) }
}

pub fn Piece.without_cells(step: u64, block: Block) -> Piece { Piece { step, block, patch: none } }
