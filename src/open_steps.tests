// What the limit on open steps costs a viewer, when one of two workers is behind the other.
import server/scenarios { close, server_log }
import ./scenes/client { Frame, layout, ok, publish, ready, receive, send, subscribe, views }
import ./scenes/setup { Setup, box, join_both, wide, with_broker }

with scenarios

const halves = Setup { ..wide, flags: "--grid 8x4x1 --cell-size 1", has_fields: false }

// "viewer" watches the whole grid, and both workers have joined.
fn with_watched_run(open_steps: Int?, scenario: fn()) {
  setting: Text = if open_steps is some(limit) { "--open-steps {limit}" } else { "" }
  with_broker("{halves.flags} {setting}", () => {
    expect send("viewer", subscribe(layout(box(0, 8, 0, 4))) + ready(1000)) == [ok()]
    join_both(halves)
    scenario()
  })
}

// The worker reports the steps from `first` to `last`.
fn report_steps(worker: Str, first: Int, last: Int) {
  half = layout([if worker == "left" { 0 } else { 4 }, 4, 1, 0, 4, 1, 0, 1, 1])
  frames = List.filled_by(last - first + 1, i => {
    publish(first + i, half, List.filled(16, u8.wrap(first + i)))
  })

  expect send(worker, frames.flatten()) == []
}

fn shown(steps: [Int]) -> List<Frame> {
  steps.map(step => views(step, List.filled(32, u8.wrap(step))))
}

fn warning_count() -> Int { server_log(0).count(line => line.contains("--open-steps")) }

test "a worker that reports every 20th step loses none, unless it's half the limit late" {
  (open_steps, lateness, count, warnings) =
    each<(Int?, Int, Int, Int)>((none, 1, 50, 1), (none, 7, 50, 1), (none, 8, 0, 1), (32, 8, 50, 0))
  with_watched_run(open_steps, () => {
    steps = List.filled_by(50, i => 20 * (i + 1))
    for step in steps {
      report_steps("left", if step == 20 { 1 } else { step - 19 + lateness }, step + lateness)
      report_steps("right", step, step)
    }

    report_steps("left", 1001 + lateness, 1008)
    expect receive("viewer") == shown(steps[..count])
    expect warning_count() == warnings
  })
}

test "a worker that's far behind completes the oldest half of the open steps, and the newest" {
  (open_steps, last, steps) = each<(Int?, Int, List<Int>)>(
    (none, 30, [1, 2, 3, 4, 5, 6, 7, 8, 23, 24, 25, 26, 27, 28, 29, 30]),
    (5, 10, [1, 2, 8, 9, 10]),
    (2, 10, [1, 10]),
  )
  with_watched_run(open_steps, () => {
    report_steps("left", 1, last)
    report_steps("right", 1, last)
    expect receive("viewer") == shown(steps)
  })
}

test "the log names --open-steps the first time in each run that it costs a step" {
  with_watched_run(4, () => {
    for earlier_count, run in [1, 2, 1] {
      close("left")
      close("right")
      join_both(halves, run)
      report_steps("left", 1, 4)
      expect warning_count() == earlier_count
      report_steps("left", 5, 5)
      expect warning_count() == earlier_count + 1

      report_steps("right", 5, 5)
      close("left")
      close("right")
      join_both(halves, run)
      report_steps("left", 6, 20)
      expect warning_count() == earlier_count + 1
    }
  })
}
