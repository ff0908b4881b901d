// These tests run the real main on a simulated network and clock.
import tasks
import server/scenarios { checkpoint, close, send_sigterm, wait, write_bytes }
import ./client { frame, join, layout, numbers, ok, publish, refusal_code, send }

with scenarios

// Most tests use a grid of 4 by 3 by 2 cells of one byte, in two halves.
const whole: List<Int> = [0, 4, 0, 3, 0, 2]
const left: List<Int> = [0, 2, 0, 3, 0, 2]
const right: List<Int> = [2, 2, 0, 3, 0, 2]

fn with_broker(scenario: fn()) {
  scenarios.run(
    main,
    settings: ["--listen", "127.0.0.1:8090", "--grid", "4x3x2", "--cell-size", "1"],
    scenario,
  )
}

test "every client is greeted with the grid's size" {
  with_broker(() => {
    expect write_bytes("client", [], 1s).bytes() == frame('G', numbers([1, 4, 3, 2, 1]))
  })
}

test "a block belongs to one worker until it disconnects" {
  with_broker(() => {
    expect send("left", join(left)) == [ok()]
    expect send("right", join(right)) == [ok()]
    wait(2h)
    expect refusal_code("corner", join([1, 1, 2, 1, 1, 1])) == 3
    close("left")
    wait(1s)
    expect send("heir", join([1, 1, 2, 1, 1, 1])) == [ok()]
  })
}

test "of workers that claim a cell at once, exactly one gets it" {
  with_broker(() => {
    replies = simulate(only: [], () => tasks.map_index(3, i => {
      send("worker-{i}", join([0, i + 1, 0, 1, 0, 1]))
    }))

    expect replies.count(reply => reply == [ok()]) == 1
  })
}

test "a new run waits until the old one's workers have left" {
  with_broker(() => {
    expect send("old", join(left, run: 1)) == [ok()]
    expect refusal_code("early", join(right, run: 2)) == 4
    close("old")
    wait(1s)
    expect send("new", join(right, run: 2)) == [ok()]
  })
}

test "a bad join is refused" {
  with_broker(() => {
    expect refusal_code("outside", join([0, 4, 0, 3, 1, 2])) == 2
    expect refusal_code("negative", join([-1, 4, 0, 3, 0, 2])) == 2
    expect refusal_code("empty", join([0, 4, 0, 0, 0, 2])) == 1
    expect refusal_code("short", join([0, 4, 0, 3, 0])) == 1
    expect refusal_code("huge", concat(["J", numbers([-1])])) == 1
    expect refusal_code("unknown", frame('?', [])) == 1
    expect refusal_code("twice", join(left) + join(right)) == 1
  })
}

test "a worker's steps have to increase" {
  with_broker(() => {
    cell = layout([0, 1, 1, 0, 1, 1, 0, 1, 1])
    expect send("worker", join(whole) + publish(0, cell, [7]) + publish(10)) == [ok()]
    expect refusal_code("worker", publish(each(9, 10))) == 6
  })
}

test "a bad publish is refused" {
  with_broker(() => {
    pair = [0, 2, 1, 0, 1, 1, 0, 1, 1]
    expect refusal_code("stranger", publish(0)) == 1
    cases = [
      (publish(0, layout(pair), [1]), 1),
      (publish(0, layout(pair), [1, 2, 3]), 1),
      (publish(0, layout(pair, "xxz"), [1, 2]), 1),
      (publish(0, numbers(pair)), 1),
      (publish(0, layout([0, 2, 0, 0, 1, 1, 0, 1, 1]), [1, 2]), 1),
      (publish(0, layout([0, 0, 1, 0, 1, 1, 0, 1, 1])), 1),
      (frame('P', [1, 2, 3]), 1),
      (publish(0, layout([0, 1 << 20, 1, 0, 1 << 20, 1, 0, 1 << 20, 1])), 7),
    ]
    for i, (bytes, code) in cases {
      expect refusal_code("worker-{i}", join(whole) + bytes) == code
    }
  })
}

test "a shutdown doesn't wait for an idle client" {
  with_broker(() => {
    expect send("worker", join(whole)) == [ok()]
    since = checkpoint()
    send_sigterm()
    expect since.exit_codes() == [0]
    expect checkpoint().at - since.at < 1000
  })
}
