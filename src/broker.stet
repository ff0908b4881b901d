// The state that all connections share. It's edited in place, where a panic would end the process.
must only panic explicitly

import ./grid { Block, Grid }
import ./refusal { Refusal }

pub const max_workers = 16_384

pub shared port Hub = Broker { join, leave }

// `blocks` has the block of each connected worker, and they all belong to `run`.
pub type Broker { grid: Grid, run: u64 = 0, blocks: List<Block> = [] }
  claim @blocks.size <= max_workers
  claim every block in @blocks { @grid.has_block(block) }
  // No cell has two owners.
  claim every i in 0..@blocks.size, j in 0..i { not @blocks[i].overlaps(@blocks[j]) }

pub fn Broker.new(grid: Grid) -> Broker { Broker { grid } }

// A worker's hold on its block, which is released however its connection ends.
pub unique type Ownership { pub readonly block: Block } cleanup Hub.leave(block)

pub fn Broker.join(edit self, run: u64, block: Block) -> Ownership fails Refusal {
  if not @grid.has_block(block) { fail Refusal.outside_grid }
  if run != @run and not @blocks.is_empty() { fail Refusal.other_run }
  if @blocks.any(owned => owned.overlaps(block)) { fail Refusal.already_owned }
  if @blocks.size >= max_workers { fail Refusal.full }

  @run = run
  @blocks.push(block)
  Ownership { block }
}

pub fn Broker.leave(edit self, block: Block) {
  if @blocks.find(block) is some(at) { _ = @blocks.swap_remove(at) }
}
