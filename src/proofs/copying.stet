// Copying a row gives its cells the source's values, and touches no other cell.
part of patch

// A line of the part's cells along the order's fastest axis.
spec data Row { part: Region, order: Order, middle: Int, slow: Int }

spec fn Row.size(self) -> Int { along(@part, @order.fast).count }

spec fn Row.exists(self) -> Bool {
  0 <= @middle < along(@part, @order.middle).count and 0 <= @slow < along(@part, @order.slow).count
}

spec fn Row.has(self, x: Int, y: Int, z: Int) -> Bool {
  @part.has(x, y, z)
    and place(@part, @order.slow, x, y, z) == @slow
    and place(@part, @order.middle, x, y, z) == @middle
}

// Whether the cell is in one of the part's earlier rows.
spec fn Row.follows(self, x: Int, y: Int, z: Int) -> Bool {
  slow = place(@part, @order.slow, x, y, z)
  @part.has(x, y, z)
    and (slow < @slow or (slow == @slow and place(@part, @order.middle, x, y, z) < @middle))
}

spec fn Row.start(self, walk: Walk) -> Int {
  walk.start + @middle * walk.middle + @slow * walk.slow
}

// One coordinate of the row's cell number `i`.
spec fn Row.coordinate(self, axis: Axis, i: Int) -> Int {
  span = along(@part, axis)
  position = if axis == @order.fast { i } else if axis == @order.middle { @middle } else { @slow }
  span.first + position * span.spacing
}

spec fn is_copied_before(row: Row, now: Patch, was: Patch, source: Patch) -> Bool {
  now.layout == was.layout and now.cell_size == was.cell_size and every x: Int, y: Int, z: Int {
    if was.layout.region.has(x, y, z) {
      now.value(x, y, z)
        == if row.follows(x, y, z) { source.value(x, y, z) } else { was.value(x, y, z) }
    }
  }
}

// One call of copy_row, with the target as it was `before` and as it is `now`.
spec data Pass { row: Row, now: Patch, before: Patch, to: Walk, source: Patch, from: Walk }

spec fn Pass.was_made(self) -> Bool {
  (to_start, from_start) = (@row.start(@to), @row.start(@from))
  @now.layout == @before.layout
    and @now.cell_size == @before.cell_size
    and @source.cell_size == @before.cell_size
    and @row.exists()
    and @before.layout.region.includes(@row.part)
    and is_walk(@to, @before, @row.part, @row.order)
    and is_walk(@from, @source, @row.part, @row.order)
    and 0 <= to_start <= @now.bytes.size == @before.bytes.size
    and 0 <= from_start <= @source.bytes.size
    and @now.bytes[..to_start] == @before.bytes[..to_start]
    and is_row_copied(
      @now.bytes[to_start..],
      @before.bytes[to_start..],
      @to.fast,
      @source.bytes[from_start..],
      @from.fast,
      @row.size(),
      @now.cell_size,
    )
}

proof fn place_is_inside(part: Region, axis: Axis, x: Int, y: Int, z: Int) {
  require part.has(x, y, z)
  claim 0 <= place(part, axis, x, y, z) < along(part, axis).count
}

proof fn row_cell_is_copied(pass: Pass, x: Int, y: Int, z: Int) {
  require pass.was_made(), pass.row.has(x, y, z)
  claim pass.now.value(x, y, z) == pass.source.value(x, y, z)

  Pass { row, now, before, to, source, from } = pass
  i = place(row.part, row.order.fast, x, y, z)
  place_is_inside(row.part, row.order.fast, x, y, z)
  prove before.offset_of(x, y, z) == row.start(to) + i * to.fast
  prove source.offset_of(x, y, z) == row.start(from) + i * from.fast
  written = nth_cell(now.bytes[row.start(to)..], i, to.fast, now.cell_size)
  prove written == nth_cell(source.bytes[row.start(from)..], i, from.fast, now.cell_size)
}

proof fn is_apart_from_row(patch: Patch, row: Row, to: Walk, i: Int, x: Int, y: Int, z: Int) {
  require patch.layout.region.includes(row.part), is_walk(to, patch, row.part, row.order)
  require row.exists(), 0 <= i < row.size(), patch.layout.region.has(x, y, z), not row.has(x, y, z)
  claim are_apart(patch.offset_of(x, y, z), row.start(to) + i * to.fast, patch.cell_size)

  (x2, y2, z2) = (row.coordinate(:x, i), row.coordinate(:y, i), row.coordinate(:z, i))
  at_position(along(row.part, row.order.fast), i)
  at_position(along(row.part, row.order.middle), row.middle)
  at_position(along(row.part, row.order.slow), row.slow)
  prove row.has(x2, y2, z2) and place(row.part, row.order.fast, x2, y2, z2) == i

  cells_are_apart(patch, x, y, z, x2, y2, z2)
}

proof fn other_cell_is_kept(pass: Pass, x: Int, y: Int, z: Int) {
  require pass.was_made(), pass.before.layout.region.has(x, y, z), not pass.row.has(x, y, z)
  claim pass.now.value(x, y, z) == pass.before.value(x, y, z)

  Pass { row, now, before, to, .. } = pass
  (start, offset, size) = (row.start(to), before.offset_of(x, y, z), now.cell_size)
  prove every i in 0..row.size() { are_apart(offset, start + i * to.fast, size) } by {
    is_apart_from_row(before, row, to, i, x, y, z)
  }

  prove every at in 0..now.bytes.size {
    if offset <= at < offset + size { now.bytes[at] == before.bytes[at] }
  }
}

proof fn one_more_row(pass: Pass, was: Patch) {
  require pass.was_made(), is_copied_before(pass.row, pass.before, was, pass.source)
  claim is_copied_before(
    Row { ..pass.row, middle: pass.row.middle + 1 },
    pass.now,
    was,
    pass.source,
  )

  prove every x: Int, y: Int, z: Int {
    if pass.row.has(x, y, z) { pass.now.value(x, y, z) == pass.source.value(x, y, z) }
  } by {
    row_cell_is_copied(pass, x, y, z)
  }

  prove every x: Int, y: Int, z: Int {
    if was.layout.region.has(x, y, z) and not pass.row.has(x, y, z) {
      pass.now.value(x, y, z) == pass.before.value(x, y, z)
    }
  } by {
    other_cell_is_kept(pass, x, y, z)
  }
}

// Every cell of the part is in one of its rows.
proof fn rows_cover(part: Region, order: Order) {
  claim every x: Int, y: Int, z: Int {
    if part.has(x, y, z) {
      0 <= place(part, order.middle, x, y, z) < along(part, order.middle).count
        and 0 <= place(part, order.slow, x, y, z) < along(part, order.slow).count
    }
  }
}
