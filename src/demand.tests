import ./model { block_of, layout_of }

fn plane_at(x: Int) -> Region { layout_of([x, 1, 1, 0, 8, 1, 0, 8, 1]).region }

test "a block's needs are its share of each view, with no repeats" {
  var demand = Demand.new()
  demand.subscribe(ViewerId(1), [plane_at(1), plane_at(6)])
  demand.subscribe(ViewerId(2), [plane_at(1), layout_of([1, 3, 3, 0, 4, 2, 5, 1, 1]).region])

  expect demand.needs(block_of([0, 5, 3, 5, 4, 4])) == [
    layout_of([1, 1, 1, 3, 5, 1, 4, 4, 1]).region,
    layout_of([1, 2, 3, 4, 2, 2, 5, 1, 1]).region,
  ]
  expect demand.needs(block_of([2, 2, 0, 8, 0, 8])) == []  // It falls between a view's cells.
}

test "a viewer may replace its views when there's no room for more" {
  var demand = Demand.new()
  for viewer in 0..64 {
    demand.subscribe(ViewerId(viewer), List.filled(16, plane_at(0)))
  }

  expect demand.subscribe(ViewerId(64), [plane_at(1)]) fails :full
  demand.subscribe(ViewerId(63), List.filled(16, plane_at(2)))
  expect demand.needs(block_of([0, 8, 0, 8, 0, 8])) == [plane_at(0), plane_at(2)]
}
