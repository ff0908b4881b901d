// The state that all connections share. It's edited in place, where a panic would end the process.
must only panic explicitly

import tasks
import ./demand { Demand, ViewerId, Wanted }
import ./grid { Block, Grid }
import ./piece { Piece }
import ./refusal { Refusal }
import ./region { Region }
import ./snapshot { Snapshot }
import ./timeline { OpenStepLimit, Timeline }

pub const max_workers = 16_384
pub const step_completed = tasks.Notify.new()
pub const demand_changed = tasks.Notify.new()

pub shared port Hub = Broker {
  join,
  leave,
  report,
  serial,
  latest,
  add_viewer,
  subscribe,
  unsubscribe,
  demand_version,
  needs,
}

// `blocks` has the block of each connected worker. They all belong to `run`, as `timeline` does.
pub type Broker {
  grid: Grid,
  timeline: Timeline,
  run: u64 = 0,
  blocks: List<Block> = [],
  completed_steps: Int = 0,
  demand: Demand = Demand.new(),
  viewers_added: Int = 0,
}
  claim @blocks.size <= max_workers
  claim every block in @blocks { @grid.has_block(block) }
  // No cell has two owners.
  claim every i in 0..@blocks.size, j in 0..i { not @blocks[i].overlaps(@blocks[j]) }

pub fn Broker.new(grid: Grid, max_open_steps: OpenStepLimit) -> Broker {
  Broker { grid, timeline: Timeline.new(grid, max_open_steps) }
}

// A worker's hold on its block, which is released however its connection ends.
pub unique type Ownership { pub readonly block: Block } cleanup Hub.leave(block)

pub fn Broker.join(edit self, run: u64, block: Block) -> Ownership fails Refusal {
  claim @blocks == if succeeds { old @blocks + [block] } else { old @blocks }

  // Nothing of one run is carried into the next.
  claim if @run != old @run { (old @blocks).is_empty() and @timeline.is_empty() }
  claim if @run == old @run { identical(@timeline, old @timeline) }
  claim if succeeds { @run == run }

  if not @grid.has_block(block) { fail Refusal.outside_grid }
  if run != @run and not @blocks.is_empty() { fail Refusal.other_run }
  if @blocks.any(owned => owned.overlaps(block)) { fail Refusal.already_owned }
  if @blocks.size >= max_workers { fail Refusal.full }

  if run != @run { @timeline.clear() }
  @run = run
  @blocks.push(block)
  Ownership { block }
}

// The worker's pieces stay, since slower workers may yet complete their steps.
pub fn Broker.leave(edit self, block: Block) {
  // Nobody else's cells come free.
  claim every other in old @blocks { other == block or @blocks.has(other) }

  if @blocks.find(block) is some(at) { _ = @blocks.swap_remove(at) }
}

pub fn Broker.report(edit self, take piece: Piece, previous_step: u64?) {
  if @timeline.report(piece, previous_step) {
    @completed_steps += 1
    step_completed.wake_all()
  }
}

// Changes whenever a step completes. A step's own number wouldn't do, since the next run repeats
// it.
pub fn Broker.serial(self) -> Int { @completed_steps }

// Returns the current run and its latest complete step.
pub fn Broker.latest(self) -> (u64, Frozen<Snapshot>)? { (@run, try @timeline.latest) }

// A viewer's place in the demand, which is given up however its connection ends.
pub unique type Subscriber { pub readonly id: ViewerId } cleanup Hub.unsubscribe(id)

pub fn Broker.add_viewer(edit self) -> Subscriber {
  @viewers_added += 1
  Subscriber { id: ViewerId(@viewers_added) }
}

pub fn Broker.subscribe(edit self, viewer: ViewerId, views: [Wanted], max_total_size: Int)
    fails Refusal {
  @demand.subscribe(viewer, views, max_total_size)
  demand_changed.wake_all()
}

pub fn Broker.unsubscribe(edit self, viewer: ViewerId) {
  @demand.unsubscribe(viewer)
  demand_changed.wake_all()
}

pub fn Broker.demand_version(self) -> Int { @demand.version }

pub fn Broker.needs(self, block: Block) -> List<Region> { @demand.needs(block) }
