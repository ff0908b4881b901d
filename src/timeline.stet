// Gathers the pieces of a run's steps, from workers that each go at their own pace.
must only panic explicitly

import ./grid { Grid }
import ./piece { Piece }
import ./snapshot { Snapshot }

// One place is for the newest step, and at least one is for the slowest worker to catch up with.
pub type OpenStepLimit = Int where 2 <= it <= 1024

// `open` has the steps that are waiting for a worker, oldest first. `newest_step` is the highest
// that was ever opened, and `latest` is the last that was completed.
pub type Timeline {
  pub readonly grid: Grid,
  max_open: OpenStepLimit,
  open: List<Snapshot> = [],
  newest_step: u64? = none,
  pub readonly latest: Frozen<Snapshot>? = none,
  pub readonly has_overflowed: Bool = false,  // whether the limit has cost this run a step
}
  // However far one worker gets ahead, only so many steps are held.
  claim @open.size <= @max_open
  claim every method { @max_open == old @max_open }
  claim every i in 0..@open.size, j in 0..i { @open[j].step < @open[i].step }
  claim every waiting in @open { @newest_step is some(newest) and waiting.step <= newest }
  // A step waits just until its last piece has come.
  claim every waiting in @open { waiting.grid == @grid and not waiting.is_complete() }
  claim if @latest is some(done) { done.grid == @grid and done.is_complete() }
  claim if @latest is some(done) { @newest_step is some(newest) and done.step <= newest }
  claim if @latest is some(done) {
    every waiting in @open { done.step < waiting.step }
  }

pub fn Timeline.new(grid: Grid, max_open: OpenStepLimit) -> Timeline { Timeline { grid, max_open } }

pub fn Timeline.clear(edit self) { self = Timeline.new(@grid, @max_open) }

pub spec fn Timeline.is_empty(self) -> Bool { @open.size == 0 and @latest is none }

// Whether the piece's step is a new one, or is open and has none of its cells yet.
pub spec fn Timeline.awaits(self, piece: Piece) -> Bool {
  @newest_step is not some(newest) or newest < piece.step or any waiting in @open {
    waiting.step == piece.step
      and every other in waiting.pieces { not piece.block.overlaps(other.block) }
  }
}

pub spec fn Timeline.holds(self, piece: Piece) -> Bool {
  (@latest is some(done) and done.pieces.has(piece))
    or any waiting in @open { waiting.pieces.has(piece) }
}

// Whether the step is a new one, which finds the open steps at their limit.
spec fn Timeline.overflows_at(self, step: u64) -> Bool {
  @open.size == @max_open and (@newest_step is not some(newest) or newest < step)
}

// Takes a worker's piece, and returns whether that completed its step. `previous_step` is what the
// same worker reported last. A piece for a step that's over, or was given up, is dropped.
pub fn Timeline.report(edit self, take piece: Piece, previous_step: u64?) -> Bool {
  claim if result {
    @latest is some(done) and done.step == old piece.step
  } else {
    identical(@latest, old @latest)
  }

  // Time never goes backward.
  claim if result and old @latest is some(before) { before.step < old piece.step }

  // A piece that's due isn't lost, and no report harms a later step.
  claim if (old self).awaits(old piece) { @holds(old piece) }
  claim every waiting in old @open { waiting.step <= old piece.step or @open.has(waiting) }

  // No step is left waiting for a worker that has gone past it.
  claim every waiting in @open {
    if waiting.step <= old piece.step
        and (previous_step is not some(before) or before < waiting.step) {
      waiting.covers_block(old piece.block)
    }
  }

  // An open step is only lost for cause: a step as late as it completes, it makes way for a new
  // one, or the worker has passed it with a cell that nobody reported.
  claim every at, waiting in old @open {
    (any kept in @open { kept.step == waiting.step })
      or (result and waiting.step <= old piece.step)
      or (at == old @max_open / 2 and (old self).overflows_at(old piece.step))
      or (waiting.step <= old piece.step and not waiting.covers_block(old piece.block))
  }

  // The limit costs no step until half that many later ones are open, counting the piece's own.
  claim every at, waiting in old @open {
    if 2 * ((old @open).size - at) < old @max_open {
      (any kept in @open { kept.step == waiting.step })
        or (result and waiting.step <= old piece.step)
        or (waiting.step <= old piece.step and not waiting.covers_block(old piece.block))
    }
  }

  claim @has_overflowed == (old @has_overflowed or (old self).overflows_at(old piece.step))

  step = piece.step
  block = piece.block
  @open_if_new(step)
  prove every at, waiting in old @open {
    @open.has(waiting) or (at == old @max_open / 2 and (old self).overflows_at(step))
  }

  if @open.find_where(waiting => waiting.step == step) is some(at) {
    @open[at].add(piece)
    if @open[at].is_complete() {
      @latest = Frozen.of(@open.remove(at))
      @open.retain(waiting => waiting.step > step)
      return true
    }
  }

  prove every at, waiting in old @open {
    (at == old @max_open / 2 and (old self).overflows_at(step)) or any kept in @open {
      kept.step == waiting.step and (kept.covers_block(block) or not waiting.covers_block(block))
    }
  }

  // The worker won't come back to a step that it has passed without a piece. Such a step would
  // wait forever, in a place that a later one needs.
  @open.retain(
    waiting => not is_passed(waiting.step, previous_step, step) or waiting.has_block(block)
  )
  false
}

// Whether the only change since `before` is that step `lost` has gone, if there is one, and no
// newer step that holds any cells has stayed.
spec fn Timeline.has_made_way(self, before: Timeline, lost: u64?) -> Bool {
  identical(self, Timeline { ..before, open: @open })
    and (every waiting in @open { before.open.has(waiting) })
    and (every waiting in before.open { @open.has(waiting) or waiting.step == lost })
    and (lost is not some(step)
      or every waiting in @open { waiting.step < step or waiting.cells_size == 0 })
}

// Gives up a step to free some of the `shortfall` bytes that a piece of `step` needs, and returns
// which. Only later steps make way, if `step` is open and they would be enough.
pub fn Timeline.make_way_for_step(edit self, step: u64, shortfall: Int) -> u64? {
  claim @has_made_way(old self, result)
  claim if result is some(lost) { lost > step }

  // An open step only goes without help if there's no later one, or they wouldn't be enough.
  claim every at, waiting in @open {
    if result is none and waiting.step == step {
      at == @open.size - 1 or size_of(@open[at + 1..]) < shortfall
    }
  }

  first = 1 + try @open.find_where(waiting => waiting.step == step)
  if size_of(@open[first..]) < shortfall { return none }
  at = try next_to_go(@open[first..], shortfall)
  @open.remove(first + at).step
}

// Gives up a step to free some of the `shortfall` bytes that a connection needs, and returns which.
// A connection mustn't be refused on an estimate, so every step makes way in the end.
pub fn Timeline.make_way_for_connection(edit self, shortfall: Int) -> u64? {
  claim @has_made_way(old self, result)
  claim if result is none { @open.is_empty() }

  at = try next_to_go(@open, shortfall)
  @open.remove(at).step
}

// Returns the place of the newest step. But steps of empty reports free little, so the newest ones
// are passed over if a step with cells would have to go anyway.
fn next_to_go(steps: [Snapshot], shortfall: Int) -> Int? {
  claim (result is none) == steps.is_empty()
  claim if result is some(at) {
    0 <= at < steps.size and every i in at + 1..steps.size { steps[i].cells_size == 0 }
  }

  if steps.is_empty() { return none }
  with_cells = steps.find_last_where(waiting => waiting.cells_size != 0) else return steps.size - 1
  if size_of(steps[with_cells + 1..]) < shortfall { with_cells } else { steps.size - 1 }
}

fn size_of(steps: [Snapshot]) -> i128 { steps.sum(waiting => waiting.size()) }

// Gives up a step whose report found no room, so that the rest of it takes none, and returns
// whether it did. The oldest stays, since it may still serve some viewers, and completing it frees
// the latest.
pub fn Timeline.give_up_unless_oldest(edit self, step: u64) -> Bool {
  claim identical(self, Timeline { ..old self, open: @open })
  claim every waiting in @open { (old @open).has(waiting) }
  claim every at, waiting in old @open { @open.has(waiting) == (at == 0 or waiting.step != step) }

  at = @open.find_where(waiting => waiting.step == step) else return false
  if at > 0 { _ = @open.remove(at) }
  at > 0
}

// When there's no room, the step after the oldest half makes way. The oldest are for a worker that
// lags far behind, and the newest for one that skips steps and is only a little late.
fn Timeline.open_if_new(edit self, step: u64) {
  if @newest_step is some(newest) and step <= newest { return }
  if @open.size == @max_open {
    _ = @open.remove(@max_open / 2)
    @has_overflowed = true
  }

  @open.push(Snapshot.new(step, @grid))
  @newest_step = step
}

// Returns whether a worker that goes from `previous` to `current` reaches or jumps over `step`.
fn is_passed(step: u64, previous: u64?, current: u64) -> Bool {
  step <= current and (previous is not some(before) or before < step)
}
