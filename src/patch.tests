import ./model { block_of, cells_of, layout_of, true_patch, value_of }

test "an order's first letter varies fastest" {
  source = Patch {
    layout: layout_of([0, 3, 1, 0, 2, 1, 0, 1, 1]),
    cell_size: 1,
    bytes: [1, 2, 3, 4, 5, 6],
  }

  var target = Patch.zeroed(layout_of([0, 3, 1, 0, 2, 1, 0, 1, 1], :yxz), 1)
  target.copy_cells(source, source.layout.region)
  expect target.bytes == [1, 4, 2, 5, 3, 6]
}

test "copying changes just the part's cells, between any orders and spacings" {
  size = each(1, 3, 4, 8)
  source = true_patch(layout_of([-1, 7, 1, 0, 5, 2, 1, 4, 1], each(Order.all)), 9, size)
  var target = Patch.zeroed(layout_of([1, 4, 2, 0, 9, 1, 0, 6, 1], each(Order.all)), size)
  part = layout_of([3, 2, 2, 2, 2, 4, 2, 3, 1])
  target.copy_cells(source, part.region)

  copied = cells_of(part)
  expect target.bytes == cells_of(target.layout).flat_map(cell => {
    if copied.has(cell) { value_of(cell, 9, size) } else { List.filled(size, u8(0)) }
  })
}

test "cropping drops the border" {
  order = each(Order.all)
  bordered = true_patch(layout_of([-1, 5, 1, 1, 4, 1, 2, 6, 1], order), 0, 4)
  expect bordered.crop(block_of([0, 3, 2, 2, 3, 4]))
    == true_patch(layout_of([0, 3, 1, 2, 2, 1, 3, 4, 1], order), 0, 4)
  expect bordered.crop(block_of([4, 1, 2, 2, 3, 4])) is none
}

test "a patch holds at most a gibibyte" {
  expect size_of(layout_of([0, 512, 1, 0, 512, 1, 0, 512, 1]), 8) == 1 << 30
  expect size_of(layout_of([0, 512, 1, 0, 512, 1, 0, 513, 1]), 8) is none
  expect size_of(layout_of([0, 1 << 20, 1, 0, 1 << 20, 1, 0, 1 << 20, 1]), 1024) is none
}
