// What one worker reported for one step.
import ./fields { Field }
import ./grid { Block }
import ./parts
import ./parts { Part }

// About what it takes to keep a piece, beyond its cells. That's all that an empty report takes.
pub const piece_overhead = 128

// `parts` has the values that the worker sent. It may leave out some of the block, or all of it.
pub type Piece {
  pub readonly step: u64,
  pub readonly block: Block,
  pub readonly parts: Frozen<List<Part>>,
  pub readonly cells_size: Size,  // how much memory it takes to keep the cells
}
  // No copy of a neighbor's cell is kept, so none can be delivered.
  claim every field: Field, x: Int, y: Int, z: Int {
    if parts.has(@parts, field, x, y, z) { @block.has(x, y, z) }
  }

// Whether the piece has a value for this field of this cell.
pub spec fn Piece.has(self, field: Field, x: Int, y: Int, z: Int) -> Bool {
  parts.has(@parts, field, x, y, z)
}

pub spec fn Piece.value(self, field: Field, x: Int, y: Int, z: Int) -> [u8] {
  parts.value(@parts, field, x, y, z)
}

// Whether the piece has just the block's cells of what was sent, with the values that were sent.
pub spec fn Piece.is_cropped_from(self, sent: [Part]) -> Bool {
  every field: Field, x: Int, y: Int, z: Int {
    @has(field, x, y, z) == (@block.has(x, y, z) and parts.has(sent, field, x, y, z))
      and (not @has(field, x, y, z) or @value(field, x, y, z) == parts.value(sent, field, x, y, z))
  }
}

pub fn Piece.new(step: u64, block: Block, sent: [Part]) -> Piece {
  claim result.step == step and result.block == block
  claim result.is_cropped_from(sent)

  owned = parts.crop(sent, block)
  cells_size = parts.memory_of(owned)
  Piece { step, block, parts: Frozen.of(owned), cells_size }
}

pub fn Piece.without_cells(step: u64, block: Block) -> Piece {
  Piece { step, block, parts: Frozen.of([]), cells_size: 0 }
}
