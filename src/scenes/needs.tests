// What a worker is told that viewers need, and when.
import tasks
import server/scenarios { close, wait, write_bytes_until }
import ./client {
  Frame, Solver, acknowledge, ask_for_fields, frame, join, layout, look, needs, of_field, ok,
  publish, ready, receive, refusal_code, send, subscribe, views,
}
import ./setup {
  begin, both_fields, box, join_as, join_both, line, line_at, named, plain, pressure, publish_both,
  report, true_part, u16s, watch, water, wide, with_broker,
}

with scenarios

fn cell_at(x: Int, y: Int) -> List<u8> { layout(box(x, 1, y)) }

// When lists are sent, and how looks are answered.

test "a worker is told its needs as viewers come, change and go" {
  with_broker(() => {
    _ = send("early", subscribe(line()))
    expect send("left", join(plain.left)) == [ok(), needs([0, 2, 1, 0, 1, 1, 0, 1, 1])]
    expect send("right", join(plain.right)) == [ok(), needs([2, 2, 1, 0, 1, 1, 0, 1, 1])]
    expect send("left", acknowledge()) + send("right", acknowledge()) == []

    _ = send("late", subscribe(layout([3, 1, 1, 0, 2, 2, 0, 2, 1])))
    expect receive("left") == []
    expect receive("right") == [needs([3, 1, 1, 0, 2, 2, 0, 2, 1, 2, 2, 1, 0, 1, 1, 0, 1, 1])]

    close("early")
    expect receive("left") == [needs([])]
    expect send("right", acknowledge()) == [needs([3, 1, 1, 0, 2, 2, 0, 2, 1])]
    _ = send("late", subscribe([]))
    expect send("right", acknowledge()) == [needs([])]
  })
}

test "needs don't pile up for a worker that hasn't acknowledged the last ones" {
  with_broker(() => {
    expect send("worker", join(plain.whole)) == [ok(), needs([])]
    for x in 0..4 {
      _ = send("viewer", subscribe(layout([x, 1, 1, 0, 3, 1, 0, 2, 1])))
    }

    expect receive("worker") == []
    expect send("worker", acknowledge()) == [needs([3, 1, 1, 0, 3, 1, 0, 2, 1])]
    expect refusal_code("worker", each(acknowledge() + acknowledge(), frame('A', [0]))) == 1
  })
}

test "a worker that never acknowledges is sent nothing more, and its steps are still taken in" {
  with_broker("--grid 1000x1x1 --cell-size 1", () => {
    expect send("worker", join([0, 1000, 0, 1, 0, 1])) == [ok(), needs([])]
    for x in 0..1000 {
      expect send("viewer", subscribe(cell_at(x, 0)) + ready(1)) == [ok()]
      expect send("worker", publish(x, cell_at(x, 0), [7])) == []
      expect receive("viewer") == [views(x, [7])]
    }

    expect send("worker", acknowledge()) == [needs([999, 1, 1, 0, 1, 1, 0, 1, 1])]
    expect send("worker", acknowledge()) == []
  })
}

test "a look is answered after the current needs, and doesn't wait for a change" {
  with_broker(() => {
    expect send("worker", join(plain.whole) + acknowledge()) == [ok(), needs([])]
    expect send("worker", look()) == [ok()]

    for x in 0..3 { _ = send("viewer", subscribe(cell_at(x, 0))) }
    expect send("worker", look()) == [needs([0, 1, 1, 0, 1, 1, 0, 1, 1])]
    expect send("worker", acknowledge()) == [needs([2, 1, 1, 0, 1, 1, 0, 1, 1]), ok()]
    expect send("worker", acknowledge() + look()) == [ok()]
  })
}

test "needs don't pile up for a worker that looks and never reads" {
  with_broker(() => {
    expect send("worker", join(plain.whole)) == [ok(), needs([])]
    for x in 0..4 {
      _ = send("viewer", subscribe(cell_at(x, 0)) + ready(1))
      expect send("worker", look() + publish(x, cell_at(x, 0), [7])) == []
      expect receive("viewer") == [views(x, [7])]
    }

    expect send("worker", acknowledge())
      == [needs([3, 1, 1, 0, 1, 1, 0, 1, 1]), ok(), ok(), ok(), ok()]
  })
}

test "a worker ends up with the right needs when it joins as viewers come, change and go" {
  with_broker(() => {
    cells: List<List<Int>> = List.filled_by(4, x => [x, 1, 1, 0, 1, 1, 0, 1, 1])
    _ = send("leaving", subscribe(layout(cells[0])))
    _ = send("changing", subscribe(layout(cells[1])))
    (first, _, _, _) = simulate(
      only: [],
      () => tasks.all(
        () => send("worker", join(plain.whole) + acknowledge()),
        () => close("leaving"),
        () => send("changing", subscribe(layout(cells[2]))),
        () => send("coming", subscribe(layout(cells[3]))),
      ),
    )

    // A second list of needs is still to be acknowledged, if there was one.
    var frames = first + receive("worker")
    if frames.size == 3 { frames.append(send("worker", acknowledge())) }
    expect frames.last() == needs(cells[2] + cells[3])
      or frames.last() == needs(cells[3] + cells[2])
  })
}

test "workers that look while viewers move are answered, and their next look has the last moves" {
  with_broker(() => {
    var solvers = [("left", plain.left), ("right", plain.right)].map(((name, half)) => {
      client.Solver { name, unread: copy send(name, join(half))[1..] }
    })

    _ = simulate(
      only: [],
      () => tasks.all(
        () => tasks.each(edit solvers, (_, solver) => solver.look()),
        () => tasks.map([1, 2], x => {
          send("viewer-{x}", [0, 1, 2].flat_map(y => subscribe(cell_at(x, y))))
        }),
      ),
    )

    for edit solver in solvers { solver.look() }
    expect solvers.map(solver => solver.lists.last())
      == [needs([1, 1, 1, 2, 1, 1, 0, 1, 1]), needs([2, 1, 1, 2, 1, 1, 0, 1, 1])]
  })
}

// The rest between lists. An exchange in a scene takes some 150 ms, so these scenes have crowds
// that make the rest far longer.

test "needs that change while a worker's connection rests are sent once it has" {
  with_broker("--grid 300x20x1 --cell-size 1", () => {
    for y in 0..20 {
      _ = send("worker-{y}", join([0, 300, y, 1, 0, 1]) + acknowledge())
    }

    for i in 0..63 {
      _ = send("viewer-{i}", subscribe(List.filled(16, cell_at(0, 19)).flatten()))
    }

    // Each rest is now 21 ms.
    (first, _, _) = tasks.all(
      () => send("worker-0", []),
      () => send("early", subscribe(cell_at(1, 1))),
      () => {
        _ = tasks.sleep(5ms)
        send("late", subscribe(cell_at(2, 0)))
      },
    )
    expect first == [needs([2, 1, 1, 0, 1, 1, 0, 1, 1])]
  })
}

// Each worker owns a row, and "worker" has the first. All views but one are of the last row, and
// that one is left for "viewer". The scenario is given the rest that PROTOCOL.md promises.
fn with_crowd(worker_count: Int, view_count: Int, scenario: fn(Duration)) {
  with_broker("--grid 100x{worker_count}x1", () => {
    expect send("worker", join([0, 100, 0, 1, 0, 1]) + acknowledge()) == [ok(), needs([])]
    for y in 1..worker_count {
      expect send("worker-{y}", join([0, 100, y, 1, 0, 1])) == [ok(), needs([])]
    }

    others = List.filled(view_count - 1, cell_at(0, worker_count - 1))
    for i, views in others.chunks(16).list() {
      expect send("viewer-{i}", subscribe(views.flatten())) == [ok()]
    }

    wait(1m)
    scenario(1us * worker_count * (50 + view_count))
  })
}

fn move_to(x: Int) { expect send("viewer", subscribe(cell_at(x, 0))) == [ok()] }

data Move { at: MonotonicTime, list: Frame }

test "a look is behind by no more than the rest, and neither waits for it nor cuts it short" {
  pause = each(0s, 700ms, 3s)
  with_crowd(2000, 950, rest => {
    start = Clock.monotonic()
    var solver = Solver { name: "worker" }, moves = List<Move>()
    for x in 0..40 {
      move_to(x)
      moves.push(Move { at: Clock.monotonic(), list: needs(box(x, 1, 0)) })
      wait(pause)

      // It knows of the last move that's a whole rest old, or of a later one.
      oldest = moves.find_last_where(move => Clock.monotonic() - move.at >= rest) else 0
      solver.look()
      expect moves[oldest..].any(move => solver.lists.last() == move.list)
    }

    expect solver.lists.size <= 1 + (Clock.monotonic() - start) / rest
  })
}

test "a change during a rest is sent as the rest ends, whatever the numbers of workers and views" {
  (worker_count, view_count) = each((1000, 1024), (3000, 450), (4000, 200))
  with_crowd(worker_count, view_count, rest => {
    move_to(1)
    start = Clock.monotonic()  // Like the end, this is read as an exchange returns.
    expect send("worker", acknowledge()) == [needs(box(1, 1, 0))]
    move_to(2)
    reply = write_bytes_until("worker", [], 1m, so_far => not so_far.bytes().is_empty())
    expect client.split_frames(reply.bytes()) == [needs(box(2, 1, 0))]
    expect (Clock.monotonic() - start - rest).abs() < 100ms
  })
}

// Workers that send just what's listed.

test "workers may send only what's needed, and a new viewer waits for a step that has its cells" {
  with_broker(() => {
    column = layout([1, 1, 1, 0, 2, 2, 0, 1, 1])
    _ = send("early", subscribe(column) + ready(10))
    join_both()
    _ = send("left", publish(0, column, [1, 9]))
    _ = send("right", publish(0))
    expect receive("early") == [views(0, [1, 9])]

    expect send("late", subscribe(line()) + ready(1)) == [ok()]
    publish_both(1)
    expect receive("early") == [views(1, [25, 33])]
    expect receive("late") == [line_at(1)]
  })
}

test "workers send just their needs, and a viewer misses only a step that lacks one of its values" {
  with_broker(named.flags, () => {
    var west = join_as("left", named.left), east = join_as("right", named.right)
    watch("first", of_field(water, box(0, 4, 1)) + of_field(pressure, box(1, 2, 0, 2), "yxz"), 1)
    lists = [west.entries(), east.entries()]
    expect lists[0] == [(water, box(0, 2, 1)), (pressure, box(1, 1, 0, 2))]
    for i, name in ["left", "right"] {
      report(name, 0, lists[i].flat_map(((field, spans)) => true_part(field, spans)))
    }

    cells = concat([[10, 11, 12, 13], u16s([1001, 1011, 1002, 1012])])
    expect receive("first") == [views(0, cells)]

    watch("second", of_field(pressure, box(1, 2, 0)), 0)
    report("left", 1, true_part(pressure, box(0, 2, 0, 2)))
    report("right", 1, both_fields(named.right))
    expect send("second", ready(1)) == [views(1, u16s([1001, 1002]))]
    expect send("first", ready(1)) == []

    report("left", 2, both_fields(named.left))
    report("right", 2, both_fields(named.right))
    expect receive("first") == [views(2, cells)]
  })
}

test "a list of 1,024 needs over 64 fields can be answered entry by entry" {
  setting = List.filled_by(64, field => "f{field}:{field + 1}").join(",")
  with_broker("--grid 16x1x1 --fields {setting}", () => {
    for field in 0..64 {
      watch("viewer-{field}", List.filled_by(16, x => of_field(u8(field), box(x, 1, 0))).flatten())
    }

    [_, list] = begin("worker", join([0, 16, 0, 1, 0, 1])) else panic("an answer and a list")
    report("worker", 0, client.needs_entries(list).flat_map(((field, spans)) => {
      of_field(field, spans) + List.filled(Int(field) + 1, u8(spans[0]) + field)
    }))

    for field in 0..64 {
      cells = List.filled_by(16, x => List.filled(field + 1, u8(x + field))).flatten()
      expect receive("viewer-{field}") == [views(0, cells)]
    }
  })
}

// Needs that lie within others, or only seem to.

const whole_grid = box(0, 8, 0, 4)
const left_half = box(0, 4, 0, 4)
const right_half = box(4, 4, 0, 4)

fn watch_pressure(name: Str, regions: [List<Int>]) {
  watch(name, regions.flat_map(spans => of_field(pressure, spans)), step_count: 1)
}

fn Solver.expect_needs(edit self, regions: [List<Int>]) {
  expect @entries().sorted() == regions.sorted().map(spans => (pressure, spans))
}

// Sends each entry as one part of step 0.
fn Solver.send_needs(edit self) {
  parts = @entries().flat_map(((field, spans)) => true_part(field, spans))
  expect send(@name, publish(0, parts)) == []
}

test "a need within another is left out, whoever asked and in whichever order" {
  middle = box(1, 2, 1, 2)
  (first, second): (List<List<Int>>, List<List<Int>>) = each(
    ([whole_grid], [middle]),
    ([middle], [whole_grid]),
    ([], [whole_grid, middle]),
    ([], [middle, whole_grid]),
  )
  with_broker(wide.flags, () => {
    watch_pressure("first", first)
    watch_pressure("second", second)
    var west = join_as("left", wide.left), east = join_as("right", wide.right)
    west.expect_needs([left_half])
    west.send_needs()
    east.send_needs()

    everything = [1000, 1010, 1020, 1030].flat_map(row => List.filled_by(8, x => row + x))
    for (name, regions) in [("first", first), ("second", second)] {
      values = regions.flat_map(spans => if spans == middle {
        [1011, 1012, 1021, 1022]
      } else {
        everything
      })

      expect receive(name) == if regions.is_empty() { [] } else { [views(0, u16s(values))] }
    }
  })
}

test "a need that's left out moves untold, and comes back once the one around it has gone" {
  with_broker(wide.flags, () => {
    watch_pressure("first", [whole_grid])
    watch_pressure("second", [box(1, 2, 1, 2)])
    var west = join_as("left", wide.left), east = join_as("right", wide.right)
    west.send_needs()
    east.send_needs()

    expect send("second", subscribe(of_field(pressure, box(2, 2, 0)))).last() == ok()
    expect send("left", client.look()) == [ok()]

    close("first")
    west.expect_needs([box(2, 2, 0)])
    east.expect_needs([])
  })
}

test "needs are compared once they're cut to the block" {
  with_broker(wide.flags, () => {
    watch_pressure("first", [box(0, 6, 0)])
    watch_pressure("second", [box(2, 6, 0)])
    var west = join_as("left", wide.left), east = join_as("right", wide.right)
    west.expect_needs([box(0, 4, 0)])
    east.expect_needs([box(4, 4, 0)])
  })
}

test "needs that partly overlap stay, and so does one that it takes two to cover" {
  with_broker(wide.flags, () => {
    regions = [box(0, 3, 0, 2), box(1, 3, 0, 2), box(0, 4, 0)]
    watch_pressure("viewer", regions)
    var west = join_as("left", wide.left)
    west.expect_needs(regions)
  })
}

test "a need only lies within one of its own field, for a worker with F or without" {
  with_broker(wide.flags, () => {
    cell = box(1, 1, 1)
    selections = of_field(pressure, whole_grid) + of_field(pressure, cell) + of_field(water, cell)
    expect send("viewer", ask_for_fields() + subscribe(selections)).last() == ok()
    var west = join_as("left", wide.left)
    expect west.entries().sorted() == [(pressure, left_half), (water, cell)]

    close("left")
    expect send("old", join(wide.left) + acknowledge()) == [ok(), needs(left_half)]
  })
}

test "a spaced need within a solid one is left out" {
  with_broker(wide.flags, () => {
    watch_pressure("first", [whole_grid])
    watch_pressure("second", [[0, 4, 2, 3, 1, 1, 0, 1, 1]])
    var west = join_as("left", wide.left), east = join_as("right", wide.right)
    west.expect_needs([left_half])
    east.expect_needs([right_half])
    west.send_needs()
    east.send_needs()
    expect receive("second") == [views(0, u16s([1030, 1032, 1034, 1036]))]
  })
}

test "of needs with the same cells, one stays as it was given" {
  (first, second) = each((1, 5), (5, 1), (5, 3))
  with_broker(wide.flags, () => {
    cells = [first, second].map(spacing => [1, 1, spacing, 1, 1, spacing, 0, 1, spacing].list())
    watch_pressure("first", [cells[0]])
    watch_pressure("second", [cells[1]])
    var west = join_as("left", wide.left)
    [(_, spans)] = west.entries() else panic("one entry")
    expect cells.has(spans)
  })
}

test "a need between the ends of a spaced one stays, unless that has all of its cells" {
  with_broker(wide.flags, () => {
    sparse: List<Int> = [0, 2, 3, 0, 2, 3, 0, 1, 1]  // the corners of the left block
    watch_pressure("first", [sparse, box(3, 1, 3), [0, 2, 3, 0, 1, 1, 0, 1, 1]])
    watch_pressure("second", [box(1, 2, 0), box(0, 1, 0, 4)])
    var west = join_as("left", wide.left), east = join_as("right", wide.right)
    west.expect_needs([sparse, box(1, 2, 0), box(0, 1, 0, 4)])
    west.send_needs()
    east.send_needs()
    expect receive("first") == [views(0, u16s([1000, 1003, 1030, 1033, 1033, 1000, 1003]))]
    expect receive("second") == [views(0, u16s([1001, 1002, 1000, 1010, 1020, 1030]))]
  })
}

test "views whose needs are left out still count toward the limit" {
  with_broker(wide.flags, () => {
    for i in 0..64 {
      watch_pressure("viewer-{i}", List.filled_by(16, x => box(0, 1 + x / 2, 0, 1 + i % 4)))
    }

    var west = join_as("left", wide.left)
    west.expect_needs([left_half])
    expect refusal_code("late", ask_for_fields() + subscribe(of_field(pressure, whole_grid))) == 5
  })
}
