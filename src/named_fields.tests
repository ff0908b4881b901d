// Scenes with several fields, on the real main.
import server/scenarios { checkpoint, send_sigterm, wait, write_bytes }
import ./client {
  Frame, ask_for_fields, frame, join, layout, needs, numbers, of_field, ok, publish, ready, receive,
  refusal_code, send, subscribe, views,
}
import ./main

with scenarios

const pressure: u8 = 0
const water: u8 = 1
const left: List<Int> = [0, 2, 0, 2, 0, 1]
const whole: List<Int> = [0, 4, 0, 2, 0, 1]

fn with_broker(flags: Str = "--grid 4x2x1 --fields pressure:2,water:1", scenario: fn()) {
  settings: List<Text> = "--listen 127.0.0.1:8090 {flags}".words().map(word => copy word)
  scenarios.run(main.main, settings: settings, scenario)
}

// `width` cells from `x` on, in `height` rows from `y` on.
fn box(x: Int, width: Int, y: Int, height: Int = 1) -> List<Int> {
  [x, width, 1, y, height, 1, 0, 1, 1]
}

fn u16s(values: [Int]) -> List<u8> { values.flat_map(value => u16(value).le_bytes().list()) }

// Begins a connection with `F`, and returns what follows its answer.
fn begin(name: Str, bytes: [u8]) -> List<Frame> {
  frames = send(name, concat([ask_for_fields(), bytes]))
  expect frames.first()?.letter == 'F'
  copy frames[1..]
}

fn watch(name: Str, selections: [u8], step_count: Int = 10) {
  expect begin(name, subscribe(selections) + ready(step_count)) == [ok()]
}

test "the greeting gives the first field's size" {
  with_broker(() => {
    expect write_bytes("client", [], 1s).bytes() == frame('G', numbers([1, 4, 2, 1, 2]))
  })
}

test "a client that asks is told the fields, in the setting's form" {
  (setting, answer) = each(
    ("--fields pressure:2,water:1", "pressure:2,water:1"),
    ("--cell-size 4", "value:4"),
    ("", "value:8"),
  )
  with_broker("--grid 4x2x1 {setting}", () => {
    expect send("client", ask_for_fields()) == [Frame { letter: 'F', body: copy answer.bytes }]
  })
}

test "the fields can only be asked for in an empty first frame" {
  bytes = each(
    ask_for_fields() + ask_for_fields(),
    join(left) + ask_for_fields(),
    ask_for_fields() + join(left) + ask_for_fields(),
    ready(1) + ask_for_fields(),
    ask_for_fields() + subscribe([]) + ask_for_fields(),
    ask_for_fields() + publish(0),
    frame('F', ready(1)),
  )
  with_broker(() => { expect refusal_code("client", bytes) == 1 })
}

test "a client that has asked for the fields may be silent for days, and delays no shutdown" {
  with_broker(() => {
    expect begin("viewer", []) + begin("silent", []) == []
    wait(72h, jumps: 10)
    expect send("viewer", subscribe(of_field(water, box(0, 4, 0)))) == [ok()]

    since = checkpoint()
    send_sigterm()
    expect since.exit_codes() == [0]
    expect checkpoint().at - since.at < 1000
  })
}

test "a viewer may have 16 views, each of a field that exists" {
  with_broker(() => {
    row = of_field(water, box(0, 4, 0))
    watch("viewer", row.repeat(16))
    cases = [
      (row.repeat(17), 1),
      (layout(box(0, 4, 0)), 1),
      (row + [water], 1),
      (of_field(water, box(0, 5, 0)), 2),
      (of_field(2, box(0, 4, 0)), 8),
      (row + of_field(255, box(0, 4, 0)), 8),
    ]
    for i, (body, code) in cases {
      expect refusal_code("client-{i}", ask_for_fields() + subscribe(body)) == code
    }
  })
}

test "a view's size is counted at its own field's" {
  with_broker("--grid 1024x1024x2 --fields small:1,large:1024", () => {
    (everything, layer) = ([0, 1024, 1, 0, 1024, 1, 0, 2, 1], box(0, 1024, 0, 1024))
    watch("small", of_field(0, everything))
    watch("large", of_field(1, layer))
    too_large = each(of_field(1, everything), of_field(1, layer) + of_field(0, box(0, 1, 0)))
    expect refusal_code("greedy", ask_for_fields() + subscribe(too_large)) == 7
  })
}

test "a worker that never asks for the fields deals in the first alone" {
  with_broker(() => {
    watch("pressure", of_field(pressure, box(1, 2, 0)))
    watch("water", of_field(water, box(0, 4, 1)))
    expect send("worker", join(whole)) == [ok(), needs(box(1, 2, 0))]
    _ = send("worker", publish(0, layout(box(0, 4, 0, 2)), u16s([1, 2, 3, 4, 5, 6, 7, 8])))
    expect receive("pressure") == [views(0, u16s([2, 3]))]
    expect receive("water") == []
  })
}
