import ./model { block_of, layout_of }

fn view_of(spans: [Int]) -> Wanted {
  Wanted { field: 0, region: layout_of(spans).region, size: spans[1] * spans[4] * spans[7] }
}

fn plane_at(x: Int) -> Wanted { view_of([x, 1, 1, 0, 8, 1, 0, 8, 1]) }

fn Demand.regions(self, block: Block) -> List<Region> { @needs(block, 1).map(need => need.region) }

const plenty = 1 << 40

test "a block's needs are its share of each view, with no repeats" {
  var demand = Demand.new()
  demand.subscribe(ViewerId(1), [plane_at(1), plane_at(6)], plenty)
  demand.subscribe(ViewerId(2), [plane_at(1), view_of([1, 3, 3, 0, 4, 2, 5, 1, 1])], plenty)

  expect demand.regions(block_of([0, 5, 3, 5, 4, 4])) == [
    layout_of([1, 1, 1, 3, 5, 1, 4, 4, 1]).region,
    layout_of([1, 2, 3, 4, 2, 2, 5, 1, 1]).region,
  ]
  expect demand.regions(block_of([2, 2, 0, 8, 0, 8])) == []  // It falls between a view's cells.
}

test "a viewer may replace its views when there's no room for more" {
  var demand = Demand.new()
  for viewer in 0..64 {
    demand.subscribe(ViewerId(viewer), List.filled(16, plane_at(0)), plenty)
  }

  expect demand.subscribe(ViewerId(64), [plane_at(1)], plenty) fails :full
  demand.subscribe(ViewerId(63), List.filled(16, plane_at(2)), plenty)
  expect demand.regions(block_of([0, 8, 0, 8, 0, 8])) == [plane_at(0).region, plane_at(2).region]
}

test "all viewers share one allowance of memory" {
  var demand = Demand.new()
  for viewer in [1, 2, 2] { demand.subscribe(ViewerId(viewer), [plane_at(0)], 128) }
  expect demand.subscribe(ViewerId(3), [plane_at(0)], 128) fails :full
  demand.unsubscribe(ViewerId(1))
  demand.subscribe(ViewerId(3), [plane_at(0)], 128)
}

test "each field of a cell is needed by itself, and only of a worker that deals in it" {
  var demand = Demand.new()
  region = plane_at(1).region
  demand.subscribe(
    ViewerId(1),
    [2, 0, 2, 1].map(field => Wanted { ..plane_at(1), field: u8(field) }),
    plenty,
  )

  block = block_of([0, 8, 0, 8, 0, 8])
  expect demand.needs(block, 3) == [2, 0, 1].map(field => Need { field: u8(field), region })
  expect demand.needs(block, 1) == [Need { field: 0, region }]
}
