// An exchange in a scene takes some 150 ms, so these have crowds that make the rest far longer.
import server/scenarios { wait, write_bytes_until }
import ./scenes/client { Frame, Solver, acknowledge, join, layout, needs, ok, send, subscribe }
import ./scenes/setup { box, with_broker }

with scenarios

fn cell(x: Int, y: Int = 0) -> List<Int> { box(x, 1, y) }

// Each worker owns a row, and "worker" has the first. All views but one are of the last row, and
// that one is left for "viewer". The scenario is given the rest that PROTOCOL.md promises.
fn with_crowd(worker_count: Int, view_count: Int, scenario: fn(Duration)) {
  with_broker("--grid 100x{worker_count}x1", () => {
    expect send("worker", join([0, 100, 0, 1, 0, 1]) + acknowledge()) == [ok(), needs([])]
    for y in 1..worker_count {
      expect send("worker-{y}", join([0, 100, y, 1, 0, 1])) == [ok(), needs([])]
    }

    others = List.filled(view_count - 1, layout(cell(0, worker_count - 1)))
    for i, views in others.chunks(16).list() {
      expect send("viewer-{i}", subscribe(views.flatten())) == [ok()]
    }

    wait(1m)
    scenario(1us * worker_count * (50 + view_count))
  })
}

fn move_to(x: Int) { expect send("viewer", subscribe(layout(cell(x)))) == [ok()] }

data Move { at: MonotonicTime, list: Frame }

test "a look is behind by no more than the rest, and neither waits for it nor cuts it short" {
  pause = each(0s, 700ms, 3s)
  with_crowd(2000, 950, rest => {
    start = Clock.monotonic()
    var solver = Solver { name: "worker" }, moves = List<Move>()
    for x in 0..40 {
      move_to(x)
      moves.push(Move { at: Clock.monotonic(), list: needs(cell(x)) })
      wait(pause)

      // It knows of the last move that's a whole rest old, or of a later one.
      oldest = moves.find_last_where(move => Clock.monotonic() - move.at >= rest) else 0
      solver.look()
      expect moves[oldest..].any(move => solver.lists.last() == move.list)
    }

    expect solver.lists.size <= 1 + (Clock.monotonic() - start) / rest
  })
}

test "a change during a rest is sent as the rest ends, whatever the numbers of workers and views" {
  (worker_count, view_count) = each((1000, 1024), (3000, 450), (4000, 200))
  with_crowd(worker_count, view_count, rest => {
    move_to(1)
    start = Clock.monotonic()  // Like the end, this is read as an exchange returns.
    expect send("worker", acknowledge()) == [needs(cell(1))]
    move_to(2)
    reply = write_bytes_until("worker", [], 1m, so_far => not so_far.bytes().is_empty())
    expect client.split_frames(reply.bytes()) == [needs(cell(2))]
    expect (Clock.monotonic() - start - rest).abs() < 100ms
  })
}
