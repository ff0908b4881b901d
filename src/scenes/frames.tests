// Frames that reach their limits, and those that are refused.
import server/scenarios { close, wait }
import ./client {
  acknowledge, ask_for_fields, frame, join, layout, look, needs, numbers, of_field, ok, publish,
  ready, receive, refusal_code, send, subscribe, views,
}
import ./setup {
  begin, both_fields, box, join_as, join_both, line, line_at, named, plain, pressure, publish_both,
  publish_half, report, true_part, watch, water, with_broker,
}

with scenarios

test "a bad join is refused" {
  with_broker(() => {
    expect refusal_code("outside", join([0, 4, 0, 3, 1, 2])) == 2
    expect refusal_code("negative", join([-1, 4, 0, 3, 0, 2])) == 2
    expect refusal_code("empty", join([0, 4, 0, 0, 0, 2])) == 1
    expect refusal_code("short", join([0, 4, 0, 3, 0])) == 1
    expect refusal_code("huge", concat(["J", numbers([-1])])) == 1
    expect refusal_code("unknown", frame('?', [])) == 1
    expect refusal_code("twice", join(plain.left) + join(plain.right)) == 1
  })
}

test "a worker's steps have to increase" {
  with_broker(() => {
    cell = layout([0, 1, 1, 0, 1, 1, 0, 1, 1])
    expect send("worker", join(plain.whole) + publish(0, cell, [7]) + publish(10))
      == [ok(), needs([])]
    expect refusal_code("worker", publish(each(9, 10))) == 6
  })
}

test "a bad publish is refused" {
  with_broker(() => {
    pair = [0, 2, 1, 0, 1, 1, 0, 1, 1]
    expect refusal_code("stranger", publish(0)) == 1
    cases = [
      (publish(0, layout(pair), [1]), 1),
      (publish(0, layout(pair), [1, 2, 3]), 1),
      (publish(0, layout(pair, "xxz"), [1, 2]), 1),
      (publish(0, numbers(pair)), 1),
      (publish(0, layout([0, 2, 0, 0, 1, 1, 0, 1, 1]), [1, 2]), 1),
      (publish(0, layout([0, 0, 1, 0, 1, 1, 0, 1, 1])), 1),
      (frame('P', [1, 2, 3]), 1),
      (publish(0, layout([0, 1 << 20, 1, 0, 1 << 20, 1, 0, 1 << 20, 1])), 7),
    ]
    for i, (bytes, code) in cases {
      expect refusal_code("worker-{i}", join(plain.whole) + bytes) == code
    }
  })
}

test "a bad look is refused" {
  with_broker(() => {
    expect refusal_code("stranger", look()) == 1
    expect refusal_code("viewer", subscribe(line()) + look()) == 1
    expect refusal_code("worker", join(plain.whole) + frame('L', acknowledge())) == 1
  })
}

test "a bad subscription is refused" {
  with_broker("--grid 1000x1000x2000 --cell-size 1", () => {
    half = layout([0, 1000, 1, 0, 1000, 1, 0, 1000, 1])
    cases = [
      (subscribe(layout([0, 501, 2, 0, 1, 1, 0, 1, 1])), 2),
      (subscribe(layout([0, 1, 1, -1, 1, 1, 0, 1, 1])), 2),
      (subscribe(layout([0, 1000, 1, 0, 1000, 1, 0, 2000, 1])), 7),
      (subscribe(half + half), 7),
      (subscribe(line()[1..]), 1),
      (subscribe(List.filled(17, line()).flatten()), 1),
      (frame('R', [1]), 1),
      (subscribe(line()) + publish(0), 1),
      (join(plain.whole) + subscribe(line()), 1),
    ]
    for i, (bytes, code) in cases { expect refusal_code("client-{i}", bytes) == code }
  })
}

test "the fields can only be asked for in an empty first frame" {
  bytes = each(
    ask_for_fields() + ask_for_fields(),
    join(named.left) + ask_for_fields(),
    ask_for_fields() + join(named.left) + ask_for_fields(),
    ready(1) + ask_for_fields(),
    ask_for_fields() + subscribe([]) + ask_for_fields(),
    ask_for_fields() + publish(0),
    frame('F', ready(1)),
  )
  with_broker(named.flags, () => { expect refusal_code("client", bytes) == 1 })
}

test "nothing of a refused frame counts, even its good parts" {
  cell = true_part(water, box(0, 1, 0))
  (rest, code) = each(
    (of_field(2, box(0, 1, 0)) + [99], 8),
    (cell.repeat(1024), 1),
    (copy cell[..1], 1),
    (copy cell[..39], 1),
    (copy cell[..40], 1),
    (cell + [0], 1),
    (of_field(water, box(0, 1, 0), "xxz") + [99], 1),
    (of_field(water, box(0, 1 << 15, 0, 1 << 15)), 7),
  )
  with_broker(named.flags, () => {
    watch("viewer", of_field(water, box(0, 4, 0)))
    join_both(named)
    report("right", 0, both_fields(named.right))
    good = of_field(water, box(0, 2, 0, 2)) + [99, 99, 99, 99]
    expect refusal_code("left", publish(0, good + rest)) == code
    close("left")
    expect receive("viewer") == []

    _ = join_as("heir", named.left)
    report("heir", 0, both_fields(named.left))
    expect receive("viewer") == [views(0, [0, 1, 2, 3])]
  })
}

test "a frame may have 1,024 parts or none, and without F only one" {
  with_broker("--grid 1024x2x1 --fields first:1,water:1", () => {
    watch("viewer", of_field(water, box(0, 1024, 0)))
    _ = join_as("worker", [0, 1024, 0, 2, 0, 1])
    report("worker", 0, [])
    expect receive("viewer") == []
    report(
      "worker",
      1,
      List.filled_by(1024, x => of_field(water, box(x, 1, 0)) + [u8(x / 4)]).flatten(),
    )
    expect receive("viewer") == [views(1, List.filled_by(1024, x => u8(x / 4)))]

    close("worker")
    wait(1s)
    cell = layout(box(0, 1, 0)) + [7]
    expect refusal_code("old", join(named.whole) + publish(2, cell + cell)) == 1
  })
}

test "runs, steps and counts of steps use all of their bits" {
  with_broker(() => {
    run = -1
    _ = send("viewer", subscribe(line()) + ready(each(1 << 16, 1 << 31)))
    _ = send("worker", join(plain.whole, run))
    for step in [1 << 32, Int.max_value(), Int.min_value(), -1] {
      expect send("worker", publish(step, line(), [1, 2, 3, 4])) == []
      expect receive("viewer") == [views(step, [1, 2, 3, 4], run)]
    }

    expect refusal_code("worker", publish(0)) == 6
  })
}

test "blocks, views and borders may reach their limits, and no further" {
  with_broker("--grid 1000000x1x1 --cell-size 1", () => {
    ends = [0, 2, 999_999, 0, 1, 1, 0, 1, 1]
    _ = send("viewer", subscribe(layout(ends)) + ready(1))
    expect send("worker", join([0, 1_000_000, 0, 1, 0, 1])) == [ok(), needs(ends)]

    reach = 1 << 20
    sent = layout([0, 2, 999_999, -reach, 3, reach, 0, 1, reach])
    _ = send("worker", publish(0, sent, [9, 9, 1, 2, 9, 9]))
    expect receive("viewer") == [views(0, [1, 2])]

    span = each<List<Int>>([reach + 1, 1, 1], [-reach - 1, 1, 1], [0, 1, reach + 1])
    expect refusal_code("worker", publish(1, layout(span + [0, 1, 1, 0, 1, 1]), [9])) == 1
    expect refusal_code("beyond", join([1, 1_000_000, 0, 1, 0, 1])) == 2
  })
}

test "a damaged frame harms only its own connection" (at: u8, byte: u8, is_worker: Bool) {
  with_broker(() => {
    var bytes = if is_worker {
      join(plain.right) + acknowledge() + look() + publish_half(plain.right, 0)
    } else {
      subscribe(line() + line()) + ready(1)
    }

    bytes[Int(at) % bytes.size] = byte
    _ = send("vandal", bytes)
    close("vandal")

    _ = send("viewer", subscribe(line()))
    join_both(run: 1000)
    publish_both(1)
    expect send("viewer", ready(1)) == [line_at(1, run: 1000)]
  })
}

test "a damaged frame with fields harms only its own connection" (
  at: u8,
  byte: u8,
  is_worker: Bool,
) {
  with_broker(named.flags, () => {
    var bytes = ask_for_fields()
      + if is_worker {
        join(named.whole) + publish(0, both_fields(named.whole) + true_part(water, box(0, 2, 0)))
      } else {
        subscribe(of_field(water, box(0, 4, 0)) + of_field(pressure, box(0, 4, 1))) + ready(1)
      }

    bytes[Int(at) % bytes.size] = byte
    _ = send("vandal", bytes)
    close("vandal")

    watch("viewer", of_field(water, box(0, 4, 1)), 0)
    expect begin("worker", join(named.whole, run: 1000) + publish(1, both_fields(named.whole)))
        .first()
      == ok()
    expect send("viewer", ready(1)) == [views(1, [10, 11, 12, 13], run: 1000)]
  })
}
