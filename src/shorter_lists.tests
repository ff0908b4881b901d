// Scenes in which one need lies within another, or only seems to, on the real main.
import server/scenarios { close }
import ./scenes/client {
  Solver, acknowledge, ask_for_fields, join, needs, of_field, ok, publish, ready, receive,
  refusal_code, send, subscribe, views,
}
import ./scenes/setup { box, join_as, pressure, true_part, u16s, watch, water, wide, with_broker }

with scenarios

const whole_grid = box(0, 8, 0, 4)
const left_half = box(0, 4, 0, 4)
const right_half = box(4, 4, 0, 4)

fn watch_pressure(name: Str, regions: [List<Int>]) {
  watch(name, regions.flat_map(spans => of_field(pressure, spans)), step_count: 1)
}

fn Solver.expect_needs(edit self, regions: [List<Int>]) {
  expect @entries().sorted() == regions.sorted().map(spans => (pressure, spans))
}

// Sends each entry as one part of step 0.
fn Solver.send_needs(edit self) {
  parts = @entries().flat_map(((field, spans)) => true_part(field, spans))
  expect send(@name, publish(0, parts)) == []
}

test "a need within another is left out, whoever asked and in whichever order" {
  middle = box(1, 2, 1, 2)
  (first, second): (List<List<Int>>, List<List<Int>>) = each(
    ([whole_grid], [middle]),
    ([middle], [whole_grid]),
    ([], [whole_grid, middle]),
    ([], [middle, whole_grid]),
  )
  with_broker(wide.flags, () => {
    watch_pressure("first", first)
    watch_pressure("second", second)
    var west = join_as("left", wide.left), east = join_as("right", wide.right)
    west.expect_needs([left_half])
    west.send_needs()
    east.send_needs()

    everything = [1000, 1010, 1020, 1030].flat_map(row => List.filled_by(8, x => row + x))
    for (name, regions) in [("first", first), ("second", second)] {
      values = regions.flat_map(spans => if spans == middle {
        [1011, 1012, 1021, 1022]
      } else {
        everything
      })

      expect receive(name) == if regions.is_empty() { [] } else { [views(0, u16s(values))] }
    }
  })
}

test "a need that's left out moves untold, and comes back once the one around it has gone" {
  with_broker(wide.flags, () => {
    watch_pressure("first", [whole_grid])
    watch_pressure("second", [box(1, 2, 1, 2)])
    var west = join_as("left", wide.left), east = join_as("right", wide.right)
    west.send_needs()
    east.send_needs()

    expect send("second", subscribe(of_field(pressure, box(2, 2, 0)))).last() == ok()
    expect send("left", client.look()) == [ok()]

    close("first")
    west.expect_needs([box(2, 2, 0)])
    east.expect_needs([])
  })
}

test "needs are compared once they're cut to the block" {
  with_broker(wide.flags, () => {
    watch_pressure("first", [box(0, 6, 0)])
    watch_pressure("second", [box(2, 6, 0)])
    var west = join_as("left", wide.left), east = join_as("right", wide.right)
    west.expect_needs([box(0, 4, 0)])
    east.expect_needs([box(4, 4, 0)])
  })
}

test "needs that partly overlap stay, and so does one that it takes two to cover" {
  with_broker(wide.flags, () => {
    regions = [box(0, 3, 0, 2), box(1, 3, 0, 2), box(0, 4, 0)]
    watch_pressure("viewer", regions)
    var west = join_as("left", wide.left)
    west.expect_needs(regions)
  })
}

test "a need only lies within one of its own field, for a worker with F or without" {
  with_broker(wide.flags, () => {
    cell = box(1, 1, 1)
    selections = of_field(pressure, whole_grid) + of_field(pressure, cell) + of_field(water, cell)
    expect send("viewer", ask_for_fields() + subscribe(selections)).last() == ok()
    var west = join_as("left", wide.left)
    expect west.entries().sorted() == [(pressure, left_half), (water, cell)]

    close("left")
    expect send("old", join(wide.left) + acknowledge()) == [ok(), needs(left_half)]
  })
}

test "a spaced need within a solid one is left out" {
  with_broker(wide.flags, () => {
    watch_pressure("first", [whole_grid])
    watch_pressure("second", [[0, 4, 2, 3, 1, 1, 0, 1, 1]])
    var west = join_as("left", wide.left), east = join_as("right", wide.right)
    west.expect_needs([left_half])
    east.expect_needs([right_half])
    west.send_needs()
    east.send_needs()
    expect receive("second") == [views(0, u16s([1030, 1032, 1034, 1036]))]
  })
}

test "of needs with the same cells, one stays as it was given" {
  (first, second) = each((1, 5), (5, 1), (5, 3))
  with_broker(wide.flags, () => {
    cells = [first, second].map(spacing => [1, 1, spacing, 1, 1, spacing, 0, 1, spacing].list())
    watch_pressure("first", [cells[0]])
    watch_pressure("second", [cells[1]])
    var west = join_as("left", wide.left)
    [(_, spans)] = west.entries() else panic("one entry")
    expect cells.has(spans)
  })
}

test "a need between the ends of a spaced one stays, unless that has all of its cells" {
  with_broker(wide.flags, () => {
    sparse: List<Int> = [0, 2, 3, 0, 2, 3, 0, 1, 1]  // the corners of the left block
    watch_pressure("first", [sparse, box(3, 1, 3), [0, 2, 3, 0, 1, 1, 0, 1, 1]])
    watch_pressure("second", [box(1, 2, 0), box(0, 1, 0, 4)])
    var west = join_as("left", wide.left), east = join_as("right", wide.right)
    west.expect_needs([sparse, box(1, 2, 0), box(0, 1, 0, 4)])
    west.send_needs()
    east.send_needs()
    expect receive("first") == [views(0, u16s([1000, 1003, 1030, 1033, 1033, 1000, 1003]))]
    expect receive("second") == [views(0, u16s([1001, 1002, 1000, 1010, 1020, 1030]))]
  })
}

test "views whose needs are left out still count toward the limit" {
  with_broker(wide.flags, () => {
    for i in 0..64 {
      watch_pressure("viewer-{i}", List.filled_by(16, x => box(0, 1 + x / 2, 0, 1 + i % 4)))
    }

    var west = join_as("left", wide.left)
    west.expect_needs([left_half])
    expect refusal_code("late", ask_for_fields() + subscribe(of_field(pressure, whole_grid))) == 5
  })
}
