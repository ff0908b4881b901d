// Who owns a block, and what a new run or a restart keeps.
import tasks
import server/scenarios { close, wait }
import ./client {
  Frame, acknowledge, join, layout, look, needs, ok, publish, ready, receive, refusal_code, send,
  subscribe, views,
}
import ./setup {
  Setup, box, join_both, line, line_at, plain, publish_both, publish_half, wide, with_broker,
}

with scenarios

test "a block belongs to one worker until it disconnects" {
  with_broker(() => {
    expect send("left", join(plain.left)) == [ok(), needs([])]
    expect send("right", join(plain.right)) == [ok(), needs([])]
    wait(2h)
    expect refusal_code("corner", join([1, 1, 2, 1, 1, 1])) == 3
    close("left")
    wait(1s)
    expect send("heir", join([1, 1, 2, 1, 1, 1])) == [ok(), needs([])]
  })
}

test "of workers that claim a cell at once, exactly one gets it" {
  with_broker(() => {
    replies = simulate(only: [], () => tasks.map_index(3, i => {
      send("worker-{i}", join([0, i + 1, 0, 1, 0, 1]))
    }))

    expect replies.count(reply => reply == [ok(), needs([])]) == 1
  })
}

test "a new run waits until the old one's workers have left" {
  with_broker(() => {
    expect send("old", join(plain.left, run: 1)) == [ok(), needs([])]
    expect refusal_code("early", join(plain.right, run: 2)) == 4
    close("old")
    wait(1s)
    expect send("new", join(plain.right, run: 2)) == [ok(), needs([])]
  })
}

test "a new run starts afresh, with nothing of the old one" {
  with_broker(() => {
    _ = send("viewer", subscribe(line()) + ready(10))
    join_both()
    publish_both(1)
    _ = send("left", publish_half(plain.left, 2))
    close("left")
    close("right")
    expect receive("viewer") == [line_at(1)]

    join_both(run: 2)
    publish_both(1)
    _ = send("right", publish_half(plain.right, 2))
    expect receive("viewer") == [line_at(1, run: 2)]
  })
}

test "a run's number that comes back after another run starts afresh" {
  with_broker(() => {
    _ = send("viewer", subscribe(line()) + ready(10))
    for (run, step) in [(1, 5), (2, 3), (1, 0)] {
      join_both(run: run)
      publish_both(step)
      close("left")
      close("right")
      expect receive("viewer") == [line_at(step, run)]
    }
  })
}

test "a restart under the same number is the same run, so a step can have blocks from both starts" {
  with_broker(() => {
    _ = send("viewer", subscribe(line()) + ready(10))
    join_both()
    publish_both(0)
    _ = send("left", publish(1, line(), [7, 7, 7, 7]))
    close("left")
    close("right")
    expect receive("viewer") == [line_at(0)]

    join_both()
    for step in 0..2 { publish_both(step) }
    expect receive("viewer") == [views(1, [7, 7, 26, 27])]
  })
}

fn report_and_look(name: Str, spans: [Int], step: Int) {
  expect send(name, publish(step, layout(spans), List.filled(128, u8(step))) + look()) == [ok()]
}

test "a restart under the same number can miss steps up to the highest that was reported" {
  halves = Setup { ..wide, flags: "--grid 8x4x1", has_fields: false }
  with_broker(halves.flags, () => {
    expect send("viewer", subscribe(layout(box(0, 8, 0, 4))) + ready(1000)) == [ok()]
    var seen = List<Frame>()
    for (first, last_of_right, last_of_left) in [(0, 5, 100), (6, 102, 102)] {
      join_both(halves)
      for name in ["left", "right"] { expect send(name, acknowledge()) == [] }
      for step in first..=last_of_left {
        report_and_look("left", box(0, 4, 0, 4), step)
        if step <= last_of_right { report_and_look("right", box(4, 4, 0, 4), step) }
        seen.append(receive("viewer"))
      }

      close("left")
      close("right")
    }

    steps = List.filled_by(103, step => step).filter(step => step <= 13 or step >= 93)
    expect seen == steps.map(step => views(step, List.filled(256, u8(step))))
  })
}

test "the latest step can be viewed after its workers have left, until a new run begins" {
  with_broker(() => {
    join_both()
    publish_both(1)
    close("left")
    close("right")
    wait(2h)
    expect send("late", subscribe(line()) + ready(1)) == [ok(), line_at(1)]

    expect send("left", join(plain.left, run: 2)).first() == ok()
    expect send("too-late", subscribe(line()) + ready(1)) == [ok()]
  })
}
