// What one worker reported for one step.
import ./grid { Block }
import ./patch { Patch }

// `patch` has the cells that the worker sent. It may leave out some of the block, or all of it.
pub type Piece {
  pub readonly step: u64,
  pub readonly block: Block,
  pub readonly patch: Frozen<Patch>?,
}
  // No copy of a neighbor's cell is kept, so none can be delivered.
  claim if @patch is some(kept) {
    every x: Int, y: Int, z: Int {
      if kept.layout.region.has(x, y, z) { @block.has(x, y, z) }
    }
  }

// Whether the piece has a value for this cell.
pub spec fn Piece.has(self, x: Int, y: Int, z: Int) -> Bool {
  @patch is some(kept) and kept.layout.region.has(x, y, z)
}

pub fn Piece.new(step: u64, block: Block, sent: Patch) -> Piece {
  claim result.step == step and result.block == block
  claim every x: Int, y: Int, z: Int {
    result.has(x, y, z) == (block.has(x, y, z) and sent.layout.region.has(x, y, z))
  }

  owned = sent.crop(block) else return Piece.without_cells(step, block)
  Piece { step, block, patch: Frozen.of(owned) }
}

pub fn Piece.without_cells(step: u64, block: Block) -> Piece { Piece { step, block, patch: none } }
