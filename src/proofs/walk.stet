// Where a patch stores each cell, and that a Walk finds it there.
part of patch

spec fn on_axis(axis: Axis, x: Int, y: Int, z: Int) -> Int {
  match axis {
    :x => x
    :y => y
    :z => z
  }
}

// How many of the region's cells come before this one along `axis`.
spec fn place(region: Region, axis: Axis, x: Int, y: Int, z: Int) -> Int {
  along(region, axis).position(on_axis(axis, x, y, z))
}

spec fn Patch.offset_of(self, x: Int, y: Int, z: Int) -> Int {
  @layout.index_of(x, y, z) * @cell_size
}

spec fn Patch.offset_along(self, axis: Axis, at: Int) -> Int {
  along(@layout.region, axis).position(at) * (@layout.stride(axis) * @cell_size)
}

proof fn offset_by_axes(patch: Patch, order: Order, x: Int, y: Int, z: Int) {
  claim patch.offset_of(x, y, z)
    == patch.offset_along(order.fast, on_axis(order.fast, x, y, z))
      + patch.offset_along(order.middle, on_axis(order.middle, x, y, z))
      + patch.offset_along(order.slow, on_axis(order.slow, x, y, z))

  prove patch.offset_of(x, y, z)
    == patch.offset_along(:x, x) + patch.offset_along(:y, y) + patch.offset_along(:z, z)
}

proof fn position_of(span: Span, at: Int) {
  require span.has(at)
  claim 0 <= span.position(at) < span.count and at == span.first + span.position(at) * span.spacing
}

proof fn at_position(span: Span, i: Int) {
  require 0 <= i < span.count
  claim span.has(span.first + i * span.spacing)
    and span.position(span.first + i * span.spacing) == i
}

proof fn positions_within(held: Span, wanted: Span, stride: Int) {
  require held.includes(wanted)
  claim every at: Int {
    if wanted.has(at) {
      held.position(wanted.first) * stride
          + wanted.position(at) * (wanted.spacing / held.spacing * stride)
        == held.position(at) * stride
    }
  }
}

// Two numbers with three digits each are only equal if their digits are.
proof fn digits_differ(a: (Int, Int, Int), b: (Int, Int, Int), low: Int, middle: Int) {
  require 0 <= a.0 < low, 0 <= b.0 < low, 0 <= a.1 < middle, 0 <= b.1 < middle
  claim if a.0 + low * (a.1 + middle * a.2) == b.0 + low * (b.1 + middle * b.2) { a == b }
}

spec fn are_apart(a: Int, b: Int, size: Int) -> Bool { a + size <= b or b + size <= a }

proof fn cells_are_apart(patch: Patch, x: Int, y: Int, z: Int, x2: Int, y2: Int, z2: Int) {
  require patch.layout.region.has(x, y, z),
    patch.layout.region.has(x2, y2, z2),
    (x, y, z) != (x2, y2, z2)
  claim are_apart(patch.offset_of(x, y, z), patch.offset_of(x2, y2, z2), patch.cell_size)

  region = patch.layout.region
  order = patch.layout.order
  position_of(region.x, x)
  position_of(region.y, y)
  position_of(region.z, z)
  position_of(region.x, x2)
  position_of(region.y, y2)
  position_of(region.z, z2)
  digits_differ(
    (
      place(region, order.fast, x, y, z),
      place(region, order.middle, x, y, z),
      place(region, order.slow, x, y, z),
    ),
    (
      place(region, order.fast, x2, y2, z2),
      place(region, order.middle, x2, y2, z2),
      place(region, order.slow, x2, y2, z2),
    ),
    along(region, order.fast).count,
    along(region, order.middle).count,
  )
  prove patch.layout.index_of(x, y, z) != patch.layout.index_of(x2, y2, z2)
}

// The walk reaches each of the part's cells where the patch stores it.
spec fn is_walk(walk: Walk, patch: Patch, part: Region, order: Order) -> Bool {
  (along(part, order.fast).count == 1 or walk.fast >= patch.cell_size)
    and every x: Int, y: Int, z: Int {
      if part.has(x, y, z) {
        walk.start
            + place(part, order.fast, x, y, z) * walk.fast
            + place(part, order.middle, x, y, z) * walk.middle
            + place(part, order.slow, x, y, z) * walk.slow
          == patch.offset_of(x, y, z)
      }
    }
}

spec fn is_walk_along(start: Int, step: Int, patch: Patch, part: Region, axis: Axis) -> Bool {
  (along(part, axis).count == 1 or step >= patch.cell_size) and every at: Int {
    if along(part, axis).has(at) {
      start + along(part, axis).position(at) * step == patch.offset_along(axis, at)
    }
  }
}

proof fn walks_combine(
  walk: Walk,
  patch: Patch,
  part: Region,
  order: Order,
  fast_start: Int,
  middle_start: Int,
  slow_start: Int,
) {
  require is_walk_along(fast_start, walk.fast, patch, part, order.fast)
  require is_walk_along(middle_start, walk.middle, patch, part, order.middle)
  require is_walk_along(slow_start, walk.slow, patch, part, order.slow)
  require walk.start == fast_start + middle_start + slow_start
  claim is_walk(walk, patch, part, order)

  prove every x: Int, y: Int, z: Int {
    if part.has(x, y, z) {
      walk.start
          + place(part, order.fast, x, y, z) * walk.fast
          + place(part, order.middle, x, y, z) * walk.middle
          + place(part, order.slow, x, y, z) * walk.slow
        == patch.offset_of(x, y, z)
    }
  } by {
    offset_by_axes(patch, order, x, y, z)
  }
}
