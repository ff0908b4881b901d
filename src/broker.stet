// The state that all connections share. It's edited in place, where a panic would end the process.
must only panic explicitly

import tasks
import ./demand { Demand, ViewerId, Wanted }
import ./grid { Block, Grid }
import ./need { Need }
import ./piece { Piece }
import ./refusal { Refusal }
import ./snapshot { Snapshot }
import ./timeline { OpenStepLimit, Timeline }

pub const max_workers = 16_384
pub const step_completed = tasks.Notify.new()
pub const demand_changed = tasks.Notify.new()

pub shared port Hub = Broker {
  join,
  leave,
  report,
  make_way_for_step,
  make_way_for_connection,
  give_up_unless_oldest,
  serial,
  latest,
  most_parts,
  add_viewer,
  subscribe,
  unsubscribe,
  demand_version,
  needs,
  rest_after_needs,
}

// `blocks` has the block of each connected worker. They all belong to `run`, as `timeline` does.
pub type Broker {
  grid: Grid,
  timeline: Timeline,
  run: u64 = 0,
  blocks: List<Block> = [],
  completed_steps: Int = 0,
  demand: Demand = Demand.new(),
  viewers_added: Int = 0,
}
  claim @timeline.grid == @grid
  claim @blocks.size <= max_workers
  claim every block in @blocks { @grid.has_block(block) }
  // No cell has two owners.
  claim every i in 0..@blocks.size, j in 0..i { not @blocks[i].overlaps(@blocks[j]) }
  // Connections watch these two numbers, so no change may go by without raising its own.
  claim every method {
    identical(@demand, old @demand) or @demand.version > old @demand.version
  }
  claim every method {
    @timeline.latest is none
      or identical(@timeline.latest, old @timeline.latest)
      or @completed_steps > old @completed_steps
  }
  claim every method {
    @demand.version >= old @demand.version
      and @completed_steps >= old @completed_steps
      and @viewers_added >= old @viewers_added
  }
  // Within a run, the latest step is never lost, and is only replaced by a later one.
  claim every method {
    if @run == old @run and old @timeline.latest is some(before) {
      @timeline.latest is some(now) and (identical(now, before) or now.step > before.step)
    }
  }
  // Nothing of one run is carried into the next.
  claim every method {
    if @run != old @run { (old @blocks).is_empty() and @timeline.is_empty() }
  }

pub fn Broker.new(grid: Grid, max_open_steps: OpenStepLimit) -> Broker {
  Broker { grid, timeline: Timeline.new(grid, max_open_steps) }
}

// A worker's hold on its block, which is released however its connection ends.
pub unique type Ownership { pub readonly block: Block } cleanup Hub.leave(block)

pub fn Broker.join(edit self, run: u64, block: Block) -> Ownership fails Refusal {
  claim @blocks == if succeeds { old @blocks + [block] } else { old @blocks }

  claim if @run == old @run { identical(@timeline, old @timeline) }
  claim if succeeds { @run == run and result.block == block }
  claim if fails { identical(self, old self) }
  claim identical(@demand, old @demand)

  // A worker is only refused for cause.
  claim succeeds
    == (@grid.has_block(block)
      and (run == old @run or (old @blocks).is_empty())
      and (every owned in old @blocks { not owned.overlaps(block) })
      and (old @blocks).size < 16_384)

  if not @grid.has_block(block) { fail Refusal.outside_grid }
  if run != @run and not @blocks.is_empty() { fail Refusal.other_run }
  if @blocks.any(owned => owned.overlaps(block)) { fail Refusal.already_owned }
  if @blocks.size >= max_workers { fail Refusal.full }

  if run != @run { @timeline.clear() }
  @run = run
  @blocks.push(block)
  Ownership { block }
}

// The worker's pieces stay, since slower workers may yet complete their steps.
pub fn Broker.leave(edit self, block: Block) {
  // Its cells come free, and nobody else's do.
  claim every other: Block {
    @blocks.has(other) == (other != block and (old @blocks).has(other))
  }

  claim identical(self, Broker { ..old self, blocks: @blocks })

  if @blocks.find(block) is some(at) { _ = @blocks.swap_remove(at) }
}

pub fn Broker.report(edit self, take piece: Piece, previous_step: u64?) {
  claim identical(self, Broker {
    ..old self,
    timeline: @timeline,
    completed_steps: @completed_steps,
  })

  claim if (old @timeline).awaits(old piece) { @timeline.holds(old piece) }

  // The serial changes just when the piece completes its own step.
  claim if @completed_steps == old @completed_steps {
    identical(@timeline.latest, old @timeline.latest)
  } else {
    @timeline.latest is some(done) and done.step == old piece.step
  }

  had_overflowed = @timeline.has_overflowed
  if @timeline.report(piece, previous_step) {
    @completed_steps += 1
    step_completed.wake_all()
  }

  if @timeline.has_overflowed and not had_overflowed {
    Log.line("run {@run} has more steps waiting than --open-steps allows, so some are given up")
  }
}

pub fn Broker.make_way_for_step(edit self, step: u64, shortfall: Int) -> u64? {
  claim identical(self, Broker { ..old self, timeline: @timeline })

  @timeline.make_way_for_step(step, shortfall)
}

pub fn Broker.make_way_for_connection(edit self, shortfall: Int) -> u64? {
  claim identical(self, Broker { ..old self, timeline: @timeline })

  @timeline.make_way_for_connection(shortfall)
}

pub fn Broker.give_up_unless_oldest(edit self, step: u64) -> Bool {
  claim identical(self, Broker { ..old self, timeline: @timeline })

  @timeline.give_up_unless_oldest(step)
}

// Changes whenever a step completes. A step's own number wouldn't do, since the next run repeats
// it.
pub fn Broker.serial(self) -> Int { @completed_steps }

// Returns the current run and its latest complete step.
pub fn Broker.latest(self) -> (u64, Frozen<Snapshot>)? {
  claim (result is none) == (@timeline.latest is none)
  claim if result is some((run, snapshot)) {
    run == @run and snapshot == @timeline.latest and snapshot.covers(@grid)
  }

  (@run, try @timeline.latest)
}

// No report of the latest step has more parts than this.
pub fn Broker.most_parts(self) -> Size { @timeline.latest?.most_parts else 1 }

// A viewer's place in the demand, which is given up however its connection ends.
pub unique type Subscriber { pub readonly id: ViewerId } cleanup Hub.unsubscribe(id)

pub fn Broker.add_viewer(edit self) -> Subscriber {
  // Nobody has had this id.
  claim old @viewers_added < Int(result.id) <= @viewers_added
  claim identical(self, Broker { ..old self, viewers_added: @viewers_added })

  @viewers_added += 1
  Subscriber { id: ViewerId(@viewers_added) }
}

pub fn Broker.subscribe(edit self, viewer: ViewerId, views: [Wanted], max_total_size: Int)
    fails Refusal {
  claim succeeds == (old @demand).has_room(viewer, views, max_total_size)
  claim if fails { identical(self, old self) }
  claim identical(self, Broker { ..old self, demand: @demand })
  claim if succeeds {
    every other: ViewerId, wanted: Wanted {
      @demand.has(other, wanted)
        == if other == viewer { views.has(wanted) } else { (old @demand).has(other, wanted) }
    }
  }

  @demand.subscribe(viewer, views, max_total_size)
  demand_changed.wake_all()
}

pub fn Broker.unsubscribe(edit self, viewer: ViewerId) {
  claim identical(self, Broker { ..old self, demand: @demand })
  claim every other: ViewerId, wanted: Wanted {
    @demand.has(other, wanted) == (other != viewer and (old @demand).has(other, wanted))
  }

  @demand.unsubscribe(viewer)
  demand_changed.wake_all()
}

pub fn Broker.demand_version(self) -> Int { @demand.version }

pub fn Broker.needs(self, block: Block, field_count: Int) -> List<Need> {
  claim every field: u8, x: Int, y: Int, z: Int {
    (any need in result { need.has(field, x, y, z) })
      == (field < field_count and block.has(x, y, z) and @demand.wants(field, x, y, z))
  }

  claim @demand.is_listed_by(result, block, field_count)

  @demand.needs(block, field_count)
}

// How long a worker's connection waits before it works out its needs again. That's about ten times
// as long as it takes all of them to do so, or three times if the views are all spaced and hard to
// tell apart. That leaves the core to the steps however restless the viewers are.
pub fn Broker.rest_after_needs(self) -> Duration {
  // PROTOCOL.md promises this, so needs are neither later nor worked out more often.
  claim result.micros() == @blocks.size * (50 + @demand.view_count())

  (50us + 1us * @demand.view_count()) * @blocks.size
}
