// What the limit on open steps costs a viewer, when one of two workers is behind the other.
import server/scenarios { close, server_log }
import ./client { Frame, join, layout, ok, publish, ready, receive, send, subscribe, views }
import ./main

with scenarios

fn with_broker(open_steps: Int?, scenario: fn()) {
  var settings: List<Text> = ["--listen", "127.0.0.1:8090", "--grid", "8x4x1", "--cell-size", "1"]
  if open_steps is some(limit) { settings.append(["--open-steps", "{limit}"]) }
  scenarios.run(main.main, settings: settings, () => {
    expect send("viewer", subscribe(layout([0, 8, 1, 0, 4, 1, 0, 1, 1])) + ready(1000)) == [ok()]
    join_both(1)
    scenario()
  })
}

fn join_both(run: Int) {
  expect send("left", join([0, 4, 0, 4, 0, 1], run)).first() == ok()
  expect send("right", join([4, 4, 0, 4, 0, 1], run)).first() == ok()
}

// The worker reports the steps from `first` to `last`.
fn report(worker: Str, first: Int, last: Int) {
  half = layout([if worker == "left" { 0 } else { 4 }, 4, 1, 0, 4, 1, 0, 1, 1])
  frames = List.filled_by(last - first + 1, i => {
    publish(first + i, half, List.filled(16, u8.wrap(first + i)))
  })

  expect send(worker, frames.flatten()) == []
}

fn shown(steps: [Int]) -> List<Frame> {
  steps.map(step => views(step, List.filled(32, u8.wrap(step))))
}

fn warning_count() -> Int { server_log(0).count(line => line.contains("--open-steps")) }

test "a worker that reports every 20th step loses none, unless it's half the limit late" {
  (open_steps, lateness, count, warnings) =
    each<(Int?, Int, Int, Int)>((none, 1, 50, 1), (none, 7, 50, 1), (none, 8, 0, 1), (32, 8, 50, 0))
  with_broker(open_steps, () => {
    steps = List.filled_by(50, i => 20 * (i + 1))
    for step in steps {
      report("left", if step == 20 { 1 } else { step - 19 + lateness }, step + lateness)
      report("right", step, step)
    }

    report("left", 1001 + lateness, 1008)
    expect receive("viewer") == shown(steps[..count])
    expect warning_count() == warnings
  })
}

test "a worker that's far behind completes the oldest half of the open steps, and the newest" {
  (open_steps, last, steps) = each<(Int?, Int, List<Int>)>(
    (none, 30, [1, 2, 3, 4, 5, 6, 7, 8, 23, 24, 25, 26, 27, 28, 29, 30]),
    (5, 10, [1, 2, 8, 9, 10]),
    (2, 10, [1, 10]),
  )
  with_broker(open_steps, () => {
    report("left", 1, last)
    report("right", 1, last)
    expect receive("viewer") == shown(steps)
  })
}

test "the log names --open-steps the first time in each run that it costs a step" {
  with_broker(4, () => {
    for earlier_count, run in [1, 2, 1] {
      close("left")
      close("right")
      join_both(run)
      report("left", 1, 4)
      expect warning_count() == earlier_count
      report("left", 5, 5)
      expect warning_count() == earlier_count + 1

      report("right", 5, 5)
      close("left")
      close("right")
      join_both(run)
      report("left", 6, 20)
      expect warning_count() == earlier_count + 1
    }
  })
}
