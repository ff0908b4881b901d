// Scenes in which one need lies within another, or only seems to, on the real main.
import server/scenarios { close }
import ./client {
  Solver, acknowledge, ask_for_fields, join, needs, of_field, ok, publish, ready, receive,
  refusal_code, send, subscribe, views,
}
import ./main
import ./model

with scenarios

const pressure: u8 = 0
const water: u8 = 1
const left: List<Int> = [0, 4, 0, 4, 0, 1]
const right: List<Int> = [4, 4, 0, 4, 0, 1]
const whole = box(0, 7, 0, 3)
const left_half = box(0, 3, 0, 3)
const right_half = box(4, 7, 0, 3)

fn with_broker(scenario: fn()) {
  flags = "--listen 127.0.0.1:8090 --grid 8x4x1 --fields pressure:2,water:1"
  settings: List<Text> = flags.words().map(word => copy word)
  scenarios.run(main.main, settings: settings, scenario)
}

fn box(first_x: Int, last_x: Int, first_y: Int, last_y: Int) -> List<Int> {
  [first_x, last_x - first_x + 1, 1, first_y, last_y - first_y + 1, 1, 0, 1, 1]
}

fn u16s(values: [Int]) -> List<u8> { values.flat_map(value => u16(value).le_bytes().list()) }

fn watch(name: Str, regions: [List<Int>]) {
  selections = regions.flat_map(spans => of_field(pressure, spans))
  expect send(name, ask_for_fields() + subscribe(selections) + ready(1))[1..] == [ok()]
}

fn join_as(name: Str, block: [Int]) -> Solver {
  Solver { name, unread: copy send(name, ask_for_fields() + join(block))[2..] }
}

// Looks, and returns the entries in sorted order.
fn Solver.entries(edit self) -> List<(u8, List<Int>)> {
  @look()
  client.needs_entries(@lists.last() else panic("no list")).sorted()
}

fn Solver.expect_needs(edit self, regions: [List<Int>]) {
  expect @entries() == regions.sorted().map(spans => (pressure, spans))
}

// Sends each entry as one part. At the cell (x, y), pressure is 1000 + 10y + x.
fn Solver.send_needs(edit self) {
  parts = @entries().flat_map(((field, spans)) => {
    cells = model.cells_of(model.layout_of(spans))
    of_field(field, spans) + u16s(cells.map(cell => 1000 + 10 * cell.y + cell.x))
  })

  expect send(@name, publish(0, parts)) == []
}

test "a need within another is left out, whoever asked and in whichever order" {
  middle = box(1, 2, 1, 2)
  (first, second): (List<List<Int>>, List<List<Int>>) =
    each(([whole], [middle]), ([middle], [whole]), ([], [whole, middle]), ([], [middle, whole]))
  with_broker(() => {
    watch("first", first)
    watch("second", second)
    var west = join_as("left", left), east = join_as("right", right)
    west.expect_needs([left_half])
    west.send_needs()
    east.send_needs()

    everything = [1000, 1010, 1020, 1030].flat_map(row => List.filled_by(8, x => row + x))
    for (name, regions) in [("first", first), ("second", second)] {
      values = regions.flat_map(spans => if spans == middle {
        [1011, 1012, 1021, 1022]
      } else {
        everything
      })

      expect receive(name) == if regions.is_empty() { [] } else { [views(0, u16s(values))] }
    }
  })
}

test "a need that's left out moves untold, and comes back once the one around it has gone" {
  with_broker(() => {
    watch("first", [whole])
    watch("second", [box(1, 2, 1, 2)])
    var west = join_as("left", left), east = join_as("right", right)
    west.send_needs()
    east.send_needs()

    expect send("second", subscribe(of_field(pressure, box(2, 3, 0, 0)))).last() == ok()
    expect send("left", client.look()) == [ok()]

    close("first")
    west.expect_needs([box(2, 3, 0, 0)])
    east.expect_needs([])
  })
}

test "needs are compared once they're cut to the block" {
  with_broker(() => {
    watch("first", [box(0, 5, 0, 0)])
    watch("second", [box(2, 7, 0, 0)])
    var west = join_as("left", left), east = join_as("right", right)
    west.expect_needs([box(0, 3, 0, 0)])
    east.expect_needs([box(4, 7, 0, 0)])
  })
}

test "needs that partly overlap stay, and so does one that it takes two to cover" {
  with_broker(() => {
    regions = [box(0, 2, 0, 1), box(1, 3, 0, 1), box(0, 3, 0, 0)]
    watch("viewer", regions)
    var west = join_as("left", left)
    west.expect_needs(regions)
  })
}

test "a need only lies within one of its own field, for a worker with F or without" {
  with_broker(() => {
    cell = box(1, 1, 1, 1)
    selections = of_field(pressure, whole) + of_field(pressure, cell) + of_field(water, cell)
    expect send("viewer", ask_for_fields() + subscribe(selections)).last() == ok()
    var west = join_as("left", left)
    expect west.entries() == [(pressure, left_half), (water, cell)]

    close("left")
    expect send("old", join(left) + acknowledge()) == [ok(), needs(left_half)]
  })
}

test "a spaced need within a solid one is left out" {
  with_broker(() => {
    watch("first", [whole])
    watch("second", [[0, 4, 2, 3, 1, 1, 0, 1, 1]])
    var west = join_as("left", left), east = join_as("right", right)
    west.expect_needs([left_half])
    east.expect_needs([right_half])
    west.send_needs()
    east.send_needs()
    expect receive("second") == [views(0, u16s([1030, 1032, 1034, 1036]))]
  })
}

test "of needs with the same cells, one stays as it was given" {
  (first, second) = each((1, 5), (5, 1), (5, 3))
  with_broker(() => {
    cells = [first, second].map(spacing => [1, 1, spacing, 1, 1, spacing, 0, 1, spacing].list())
    watch("first", [cells[0]])
    watch("second", [cells[1]])
    var west = join_as("left", left)
    [(_, spans)] = west.entries() else panic("one entry")
    expect cells.has(spans)
  })
}

test "a need between the ends of a spaced one stays, unless that has all of its cells" {
  with_broker(() => {
    sparse: List<Int> = [0, 2, 3, 0, 2, 3, 0, 1, 1]  // the corners of the left block
    watch("first", [sparse, box(3, 3, 3, 3), [0, 2, 3, 0, 1, 1, 0, 1, 1]])
    watch("second", [box(1, 2, 0, 0), box(0, 0, 0, 3)])
    var west = join_as("left", left), east = join_as("right", right)
    west.expect_needs([sparse, box(1, 2, 0, 0), box(0, 0, 0, 3)])
    west.send_needs()
    east.send_needs()
    expect receive("first") == [views(0, u16s([1000, 1003, 1030, 1033, 1033, 1000, 1003]))]
    expect receive("second") == [views(0, u16s([1001, 1002, 1000, 1010, 1020, 1030]))]
  })
}

test "views whose needs are left out still count toward the limit" {
  with_broker(() => {
    for i in 0..64 {
      watch("viewer-{i}", List.filled_by(16, x => box(0, x / 2, 0, i % 4)))
    }

    var west = join_as("left", left)
    west.expect_needs([left_half])
    expect refusal_code("late", ask_for_fields() + subscribe(of_field(pressure, whole))) == 5
  })
}
