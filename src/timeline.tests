import ./model { block_of }
import ./parts
import ./piece { piece_overhead }

// Three workers that each own one cell, and the steps that they have completed between them.
data Run {
  timeline: Timeline,
  last_steps: List<u64?> = [none, none, none],
  completed: List<Int> = [],
}

fn new_run(max_open: OpenStepLimit) -> Run {
  Run { timeline: Timeline.new(Grid { x: 3, y: 1, z: 1 }, max_open) }
}

// `width` is for a worker that has taken over its neighbors' cells.
fn Run.report(edit self, worker: Int, step: Int, width: Int = 1) {
  piece = Piece.without_cells(u64(step), block_of([worker, width, 0, 1, 0, 1]))
  if @timeline.report(piece, @last_steps[worker]) { @completed.push(step) }
  @last_steps[worker] = u64(step)
}

type WorkerNumber = Int where 0 <= it < 3
data Turn { worker: WorkerNumber, skips_a_step: Bool }

test "steps complete in order, once every worker has reported them" (
  turns: List<Turn>,
  is_cramped: Bool,
) {
  var run = new_run(if is_cramped { 2 } else { 1024 })
  var reported: List<List<Int>> = [[], [], []]
  for turn in turns {
    step = (reported[turn.worker].last() else -1) + if turn.skips_a_step { 2 } else { 1 }
    reported[turn.worker].push(step)
    run.report(turn.worker, step)
  }

  by_all = reported[0].filter(step => reported[1].has(step) and reported[2].has(step))
  if is_cramped {
    expect run.completed == by_all.filter(step => run.completed.has(step))
  } else {
    expect run.completed == by_all
  }

  // Whatever came before, the run's last step isn't lost.
  for worker in 0..3 { run.report(worker, 1 << 40) }
  expect run.completed.last() == 1 << 40
}

test "steps keep completing while workers lag by more than the broker holds" {
  var run = new_run(2)
  for now in 0..100 {
    for worker, lag in [0, 7, 20] {
      if now >= lag { run.report(worker, now - lag) }
    }
  }

  expect run.completed == [0, 20, 40, 60]
}

type Gap = Int where 1 <= it <= 60
type SmallLimit = Int where 2 <= it <= 40

test "a worker that's less than half the limit late loses none of its steps, whatever its gaps" (
  limit: SmallLimit,
  gaps: List<Gap>,
  lateness: u8,
) {
  var run = new_run(limit), own_steps = List<Int>(), next = 0
  for gap in gaps {
    step = (own_steps.last() else 0) + gap
    own_steps.push(step)
    while next <= step + Int(lateness) % limit.ceil_div(2) {
      run.report(0, next, width: 2)
      next += 1
    }

    run.report(2, step)
  }

  expect run.completed == own_steps
}

test "steps that a late worker never reports don't use up the room" {
  var run = new_run(4)
  for step in 0..50 {
    run.report(0, step)
    run.report(1, step)
  }

  for step in 50..60 {
    run.report(0, step)
    run.report(1, step)
    run.report(2, step - 2)
  }

  expect run.completed == [49, 50, 51, 52, 53, 54, 55, 56, 57]
}

test "a step that's reported twice for one block counts once" {
  var run = new_run(4)
  run.report(0, 5)
  run.report(1, 5)
  run.last_steps[1] = none  // It reconnects, and goes back to a checkpoint.
  run.report(1, 4)
  run.report(1, 5)
  expect run.completed == []
  run.report(2, 5)
  expect run.completed == [5]
}

test "a step that was begun under another division of the grid is given up" {
  var run = new_run(4)
  run.report(1, 5)
  for step in [5, 6] {
    run.report(0, step, width: 2)
    run.report(2, step)
  }

  expect run.completed == [6]
}

// The first worker reports steps 1 to 6. Steps 3 and 6 are empty, and the others have one byte.
fn run_with_six_steps() -> Run {
  var run = new_run(8)
  cell = model.part_of(model.true_patch(model.layout_of([0, 1, 1, 0, 1, 1, 0, 1, 1]), 0, 1))
  for step in 1..=6 {
    sent: List<parts.Part> = if step % 3 == 0 { [] } else { [cell] }
    _ = run.timeline.report(Piece.new(u64(step), block_of([0, 1, 0, 1, 0, 1]), sent), none)
  }

  run
}

test "later steps make way for an open one, newest first" {
  var run = run_with_six_steps()
  expect List.filled_by(5, _ => run.timeline.make_way_for_step(2, 1)) == [6, 5, 4, 3, none]
}

test "every open step makes way for a connection, even if they seem too few" {
  var run = run_with_six_steps()
  expect List.filled_by(7, _ => run.timeline.make_way_for_connection(1)) == [6, 5, 4, 3, 2, 1, none]

  run = run_with_six_steps()
  expect List.filled_by(7, _ => run.timeline.make_way_for_connection(1 << 30))
    == [5, 4, 2, 1, 6, 3, none]
}

test "a step of empty reports stays if one with cells has to go anyway" {
  var run = run_with_six_steps()
  expect List.filled_by(2, _ => run.timeline.make_way_for_step(2, piece_overhead * 2 + 1)) == [5, 4]

  for step in 1..=6 {
    run.report(1, step)
    run.report(2, step)
  }

  expect run.completed == [1, 2, 3, 6]
}

test "no step makes way in vain, or for one that isn't open" {
  (step, later_count, cells_size) = each<(u64, Int, Int)>(
    (1, 5, 3),
    (2, 4, 2),
    (3, 3, 2),
    (5, 1, 0),
    (6, 0, 0),
    (0, 0, 0),
    (7, 0, 0),
  )
  var run = run_with_six_steps()
  size = later_count * piece_overhead + cells_size
  expect run.timeline.make_way_for_step(step, size + 1) is none
  expect (run.timeline.make_way_for_step(step, size) is none) == (later_count == 0)
}

test "a later step's parts count toward the memory that it could free, however few their cells" {
  var run = new_run(8)
  cell = model.part_of(model.true_patch(model.layout_of([0, 1, 1, 0, 1, 1, 0, 1, 1]), 0, 1))
  run.report(0, 1)
  _ = run.timeline.report(Piece.new(2, block_of([0, 1, 0, 1, 0, 1]), List.filled(1024, cell)), 1)
  expect run.timeline.make_way_for_step(1, 200_000) is none
  expect run.timeline.make_way_for_step(1, 150_001) == 2
}

test "a step that lost cells is given up, unless it's the oldest" {
  var run = new_run(8)
  for step in 0..3 { run.report(0, step) }
  expect not run.timeline.give_up_unless_oldest(0)
  expect run.timeline.give_up_unless_oldest(1)
  for step in 0..3 {
    run.report(1, step)
    run.report(2, step)
  }

  expect run.completed == [0, 2]
}
