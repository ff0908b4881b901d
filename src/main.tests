// These tests run the real main on a simulated network and clock.
import tasks
import server/scenarios { close }
import ./scenes/client {
  acknowledge, frame, join, layout, look, needs, ok, publish, ready, receive, refusal_code, send,
  subscribe, views,
}
import ./scenes/setup { box, join_both, line, line_at, plain, publish_both, with_broker }

with scenarios

fn cell_at(x: Int, y: Int) -> List<u8> { layout(box(x, 1, y)) }

test "a worker is told its needs as viewers come, change and go" {
  with_broker(() => {
    _ = send("early", subscribe(line()))
    expect send("left", join(plain.left)) == [ok(), needs([0, 2, 1, 0, 1, 1, 0, 1, 1])]
    expect send("right", join(plain.right)) == [ok(), needs([2, 2, 1, 0, 1, 1, 0, 1, 1])]
    expect send("left", acknowledge()) + send("right", acknowledge()) == []

    _ = send("late", subscribe(layout([3, 1, 1, 0, 2, 2, 0, 2, 1])))
    expect receive("left") == []
    expect receive("right") == [needs([3, 1, 1, 0, 2, 2, 0, 2, 1, 2, 2, 1, 0, 1, 1, 0, 1, 1])]

    close("early")
    expect receive("left") == [needs([])]
    expect send("right", acknowledge()) == [needs([3, 1, 1, 0, 2, 2, 0, 2, 1])]
    _ = send("late", subscribe([]))
    expect send("right", acknowledge()) == [needs([])]
  })
}

test "needs don't pile up for a worker that hasn't acknowledged the last ones" {
  with_broker(() => {
    expect send("worker", join(plain.whole)) == [ok(), needs([])]
    for x in 0..4 {
      _ = send("viewer", subscribe(layout([x, 1, 1, 0, 3, 1, 0, 2, 1])))
    }

    expect receive("worker") == []
    expect send("worker", acknowledge()) == [needs([3, 1, 1, 0, 3, 1, 0, 2, 1])]
    expect refusal_code("worker", each(acknowledge() + acknowledge(), frame('A', [0]))) == 1
  })
}

test "a worker that never acknowledges is sent nothing more, and its steps are still taken in" {
  with_broker("--grid 1000x1x1 --cell-size 1", () => {
    expect send("worker", join([0, 1000, 0, 1, 0, 1])) == [ok(), needs([])]
    for x in 0..1000 {
      expect send("viewer", subscribe(cell_at(x, 0)) + ready(1)) == [ok()]
      expect send("worker", publish(x, cell_at(x, 0), [7])) == []
      expect receive("viewer") == [views(x, [7])]
    }

    expect send("worker", acknowledge()) == [needs([999, 1, 1, 0, 1, 1, 0, 1, 1])]
    expect send("worker", acknowledge()) == []
  })
}

test "a look is answered after the current needs, and doesn't wait for a change" {
  with_broker(() => {
    expect send("worker", join(plain.whole) + acknowledge()) == [ok(), needs([])]
    expect send("worker", look()) == [ok()]

    for x in 0..3 { _ = send("viewer", subscribe(cell_at(x, 0))) }
    expect send("worker", look()) == [needs([0, 1, 1, 0, 1, 1, 0, 1, 1])]
    expect send("worker", acknowledge()) == [needs([2, 1, 1, 0, 1, 1, 0, 1, 1]), ok()]
    expect send("worker", acknowledge() + look()) == [ok()]
  })
}

test "needs don't pile up for a worker that looks and never reads" {
  with_broker(() => {
    expect send("worker", join(plain.whole)) == [ok(), needs([])]
    for x in 0..4 {
      _ = send("viewer", subscribe(cell_at(x, 0)) + ready(1))
      expect send("worker", look() + publish(x, cell_at(x, 0), [7])) == []
      expect receive("viewer") == [views(x, [7])]
    }

    expect send("worker", acknowledge())
      == [needs([3, 1, 1, 0, 1, 1, 0, 1, 1]), ok(), ok(), ok(), ok()]
  })
}

test "needs that change while a worker's connection rests are sent once it has" {
  with_broker("--grid 300x20x1 --cell-size 1", () => {
    for y in 0..20 {
      _ = send("worker-{y}", join([0, 300, y, 1, 0, 1]) + acknowledge())
    }

    for i in 0..63 {
      _ = send("viewer-{i}", subscribe(List.filled(16, cell_at(0, 19)).flatten()))
    }

    // Each rest is now 21 ms.
    (first, _, _) = tasks.all(
      () => send("worker-0", []),
      () => send("early", subscribe(cell_at(1, 1))),
      () => {
        _ = tasks.sleep(5ms)
        send("late", subscribe(cell_at(2, 0)))
      },
    )
    expect first == [needs([2, 1, 1, 0, 1, 1, 0, 1, 1])]
  })
}

test "a worker ends up with the right needs when it joins as viewers come, change and go" {
  with_broker(() => {
    cells: List<List<Int>> = List.filled_by(4, x => [x, 1, 1, 0, 1, 1, 0, 1, 1])
    _ = send("leaving", subscribe(layout(cells[0])))
    _ = send("changing", subscribe(layout(cells[1])))
    (first, _, _, _) = simulate(
      only: [],
      () => tasks.all(
        () => send("worker", join(plain.whole) + acknowledge()),
        () => close("leaving"),
        () => send("changing", subscribe(layout(cells[2]))),
        () => send("coming", subscribe(layout(cells[3]))),
      ),
    )

    // A second list of needs is still to be acknowledged, if there was one.
    var frames = first + receive("worker")
    if frames.size == 3 { frames.append(send("worker", acknowledge())) }
    expect frames.last() == needs(cells[2] + cells[3])
      or frames.last() == needs(cells[3] + cells[2])
  })
}

test "workers that look while viewers move are answered, and their next look has the last moves" {
  with_broker(() => {
    var solvers = [("left", plain.left), ("right", plain.right)].map(((name, half)) => {
      client.Solver { name, unread: copy send(name, join(half))[1..] }
    })

    _ = simulate(
      only: [],
      () => tasks.all(
        () => tasks.each(edit solvers, (_, solver) => solver.look()),
        () => tasks.map([1, 2], x => {
          send("viewer-{x}", [0, 1, 2].flat_map(y => subscribe(cell_at(x, y))))
        }),
      ),
    )

    for edit solver in solvers { solver.look() }
    expect solvers.map(solver => solver.lists.last())
      == [needs([1, 1, 1, 2, 1, 1, 0, 1, 1]), needs([2, 1, 1, 2, 1, 1, 0, 1, 1])]
  })
}

test "workers may send only what's needed, and a new viewer waits for a step that has its cells" {
  with_broker(() => {
    column = layout([1, 1, 1, 0, 2, 2, 0, 1, 1])
    _ = send("early", subscribe(column) + ready(10))
    join_both()
    _ = send("left", publish(0, column, [1, 9]))
    _ = send("right", publish(0))
    expect receive("early") == [views(0, [1, 9])]

    expect send("late", subscribe(line()) + ready(1)) == [ok()]
    publish_both(1)
    expect receive("early") == [views(1, [25, 33])]
    expect receive("late") == [line_at(1)]
  })
}
