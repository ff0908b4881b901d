// When a step completes or is given up, and what the limit on open steps costs a viewer.
import tasks
import server/scenarios { close, server_log, wait }
import ./client {
  Frame, join, layout, of_field, ok, publish, ready, receive, send, subscribe, views,
}
import ./setup {
  Setup, begin, box, join_both, line, line_at, named, plain, pressure, publish_both, publish_half,
  water, wide, with_broker,
}

with scenarios

test "a step goes out once its slowest worker has reported it, even if another has left" {
  with_broker(() => {
    _ = send("viewer", subscribe(line()) + ready(10))
    join_both()
    _ = send(
      "left",
      publish_half(plain.left, 0) + publish_half(plain.left, 1) + publish_half(plain.left, 2),
    )
    close("left")
    expect receive("viewer") == []
    _ = send(
      "right",
      publish_half(plain.right, 0) + publish_half(plain.right, 1) + publish_half(plain.right, 2),
    )
    expect receive("viewer") == [line_at(0), line_at(1), line_at(2)]
  })
}

test "a step that a worker went past is given up, even if its heir reports it" {
  with_broker(() => {
    _ = send("viewer", subscribe(line()) + ready(10))
    join_both()
    publish_both(0)
    _ = send("left", publish_half(plain.left, 1))
    _ = send("right", publish_half(plain.right, 2))
    close("right")
    wait(1s)
    expect send("heir", join(plain.right) + publish_half(plain.right, 1)).first() == ok()
    expect receive("viewer") == [line_at(0)]

    _ = send("left", publish_half(plain.left, 2))
    expect receive("viewer") == [line_at(2)]
  })
}

test "a step that every owner reported goes out, however its heirs divide a block" {
  heirs = each<List<List<Int>>>([plain.left], [[0, 1, 0, 3, 0, 2], [1, 1, 0, 3, 0, 2]])
  first_step = each(0, 1)
  with_broker(() => {
    _ = send("viewer", subscribe(line()) + ready(10))
    join_both()
    _ = send("left", publish_half(plain.left, 0))
    close("left")
    wait(1s)
    for i, block in heirs {
      expect send("heir-{i}", join(block) + publish(first_step)).first() == ok()
    }

    _ = send("right", publish_half(plain.right, 0))
    expect receive("viewer") == [line_at(0)]
  })
}

test "workers and viewers that act at once never see steps mixed or out of order" {
  with_broker(() => {
    seen = simulate(only: [], () => tasks.map_index(4, i => {
      name = "client-{i}"
      if i >= 2 {
        return send(name, subscribe(line()) + ready(10)) + receive(name)
      }

      half = if i == 0 { plain.left } else { plain.right }
      send(name, join(half) + [0, 1, 2, 3].flat_map(step => publish_half(half, step)))
    }))

    for frames in seen[2..] {
      in_order = [0, 1, 2].map(step => line_at(step)).filter(each => frames.has(each))
      expect frames == [ok()] + in_order + [line_at(3)]
    }
  })
}

test "clients that act at once never see a step with another's parts, or out of order" {
  with_broker(named.flags, () => {
    seen = simulate(only: [], () => tasks.map_index(4, i => {
      name = "client-{i}"
      if i >= 2 {
        field = u8(i - 2)
        return begin(name, subscribe(of_field(field, box(0, 4, 0))) + ready(10)) + receive(name)
      }

      // Each cell is a part, and all of its bytes are 10 * step + field.
      begin(
        name,
        join([named.left, named.right][i]) + [0, 1, 2].flat_map(step => {
          publish(step, [2 * i, 2 * i + 1].flat_map(x => concat([
            of_field(water, box(x, 1, 0)),
            [u8(10 * step + 1)],
            of_field(pressure, box(x, 1, 0)),
            [u8(10 * step), u8(10 * step)],
          ])))
        }),
      )
    }))

    for field, frames in seen[2..] {
      steps = [0, 1, 2].map(step => views(step, List.filled(8 - 4 * field, u8(10 * step + field))))
      expect frames == [ok()] + steps[..2].filter(each => frames.has(each)) + [steps[2]]
    }
  })
}

// The limit on open steps.

test "a step that a worker went past leaves its place to a later one" {
  with_broker("{plain.flags} --open-steps 2", () => {
    _ = send("viewer", subscribe(line()) + ready(10))
    join_both()
    _ = send("left", publish_half(plain.left, 0))
    _ = send("right", publish_half(plain.right, 1) + publish_half(plain.right, 2))
    _ = send("left", publish_half(plain.left, 1) + publish_half(plain.left, 2))
    expect receive("viewer") == [line_at(1), line_at(2)]
  })
}

test "a lagging worker completes the oldest open steps and the newest, as many as were set" {
  (setting, limit) =
    each(("--open-steps 2", 2), ("--open-steps 3", 3), ("--open-steps 17", 17), ("", 16))
  with_broker("{plain.flags} {setting}", () => {
    _ = send("viewer", subscribe(line()) + ready(100))
    join_both()
    steps = List.filled_by(20, step => step)
    _ = send("left", steps.flat_map(step => publish_half(plain.left, step)))
    _ = send("right", steps.flat_map(step => publish_half(plain.right, step)))

    kept = steps.first_items(limit / 2) + steps.last_items(limit - limit / 2)
    expect receive("viewer") == kept.map(step => line_at(step))
  })
}

const halves = Setup { ..wide, flags: "--grid 8x4x1 --cell-size 1", has_fields: false }

// "viewer" watches the whole grid, and both workers have joined.
fn with_watched_run(open_steps: Int?, scenario: fn()) {
  setting: Text = if open_steps is some(limit) { "--open-steps {limit}" } else { "" }
  with_broker("{halves.flags} {setting}", () => {
    expect send("viewer", subscribe(layout(box(0, 8, 0, 4))) + ready(1000)) == [ok()]
    join_both(halves)
    scenario()
  })
}

// The worker reports the steps from `first` to `last`.
fn report_steps(worker: Str, first: Int, last: Int) {
  half = layout([if worker == "left" { 0 } else { 4 }, 4, 1, 0, 4, 1, 0, 1, 1])
  frames = List.filled_by(last - first + 1, i => {
    publish(first + i, half, List.filled(16, u8.wrap(first + i)))
  })

  expect send(worker, frames.flatten()) == []
}

fn shown(steps: [Int]) -> List<Frame> {
  steps.map(step => views(step, List.filled(32, u8.wrap(step))))
}

fn warning_count() -> Int { server_log(0).count(line => line.contains("--open-steps")) }

test "a worker that reports every 20th step loses none, unless it's half the limit late" {
  (open_steps, lateness, count, warnings) =
    each<(Int?, Int, Int, Int)>((none, 1, 50, 1), (none, 7, 50, 1), (none, 8, 0, 1), (32, 8, 50, 0))
  with_watched_run(open_steps, () => {
    steps = List.filled_by(50, i => 20 * (i + 1))
    for step in steps {
      report_steps("left", if step == 20 { 1 } else { step - 19 + lateness }, step + lateness)
      report_steps("right", step, step)
    }

    report_steps("left", 1001 + lateness, 1008)
    expect receive("viewer") == shown(steps[..count])
    expect warning_count() == warnings
  })
}

test "a worker that's far behind completes the oldest half of the open steps, and the newest" {
  (open_steps, last, steps) = each<(Int?, Int, List<Int>)>(
    (none, 30, [1, 2, 3, 4, 5, 6, 7, 8, 23, 24, 25, 26, 27, 28, 29, 30]),
    (5, 10, [1, 2, 8, 9, 10]),
    (2, 10, [1, 10]),
  )
  with_watched_run(open_steps, () => {
    report_steps("left", 1, last)
    report_steps("right", 1, last)
    expect receive("viewer") == shown(steps)
  })
}

test "the log names --open-steps the first time in each run that it costs a step" {
  with_watched_run(4, () => {
    for earlier_count, run in [1, 2, 1] {
      close("left")
      close("right")
      join_both(halves, run)
      report_steps("left", 1, 4)
      expect warning_count() == earlier_count
      report_steps("left", 5, 5)
      expect warning_count() == earlier_count + 1

      report_steps("right", 5, 5)
      close("left")
      close("right")
      join_both(halves, run)
      report_steps("left", 6, 20)
      expect warning_count() == earlier_count + 1
    }
  })
}
