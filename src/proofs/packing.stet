// A patch's bytes are its cells' values and nothing else, so a claim about values leaves none out.
part of patch

pub proof fn every_cell_has_a_value(patch: Patch, x: Int, y: Int, z: Int) {
  require patch.layout.region.has(x, y, z)
  claim patch.value(x, y, z).size == patch.cell_size

  Layout { region, order } = patch.layout
  place_is_inside(region, order.fast, x, y, z)
  place_is_inside(region, order.middle, x, y, z)
  (width, depth, height) = (
    along(region, order.fast).count,
    along(region, order.middle).count,
    along(region, order.slow).count,
  )
  rest = place(region, order.middle, x, y, z) + depth * place(region, order.slow, x, y, z)
  digits_fit(place(region, order.fast, x, y, z), width, rest, depth * height)
  prove 0 <= patch.layout.index_of(x, y, z) < region.cell_count()
}

pub proof fn is_filled_with(patch: Patch, byte: u8) {
  require every each in patch.bytes { each == byte }
  claim every x: Int, y: Int, z: Int {
    if patch.layout.region.has(x, y, z) {
      patch.value(x, y, z).size > 0 and patch.value(x, y, z)[0] == byte
    }
  } by {
    every_cell_has_a_value(patch, x, y, z)
  }
}

proof fn digits_fit(low: Int, base: Int, high: Int, limit: Int) {
  require 0 <= low < base, 0 <= high < limit
  claim 0 <= low + base * high < base * limit
}

proof fn digits_of(number: Int, base: Int, limit: Int) {
  require base > 0, 0 <= number < base * limit
  claim 0 <= number % base < base and 0 <= number / base < limit
  claim number == number % base + base * (number / base)
}

pub proof fn values_decide_bytes(a: Patch, b: Patch) {
  require a.layout == b.layout, a.cell_size == b.cell_size
  require every x: Int, y: Int, z: Int {
    if a.layout.region.has(x, y, z) { a.value(x, y, z) == b.value(x, y, z) }
  }

  claim a.bytes == b.bytes

  prove every at in 0..a.bytes.size { a.bytes[at] == b.bytes[at] } by {
    size = a.cell_size
    (x, y, z) = cell_at(a.layout, at / size)
    is_packed_at(a.layout, at / size)
    every_cell_has_a_value(a, x, y, z)
    prove b.value(x, y, z)[at % size] == b.bytes[at]
  }
}

spec fn row_at(layout: Layout, index: Int) -> Row {
  Layout { region, order } = layout
  rest = index / along(region, order.fast).count
  depth = along(region, order.middle).count
  Row { part: region, order, middle: rest % depth, slow: rest / depth }
}

spec fn cell_at(layout: Layout, index: Int) -> (Int, Int, Int) {
  row = row_at(layout, index)
  i = index % row.size()
  (row.coordinate(:x, i), row.coordinate(:y, i), row.coordinate(:z, i))
}

proof fn is_packed_at(layout: Layout, index: Int) {
  require 0 <= index < layout.region.cell_count()

  spec cell = cell_at(layout, index)
  claim layout.region.has(cell.0, cell.1, cell.2)
    and layout.index_of(cell.0, cell.1, cell.2) == index

  Layout { region, order } = layout
  (width, depth, height) = (
    along(region, order.fast).count,
    along(region, order.middle).count,
    along(region, order.slow).count,
  )
  prove region.cell_count() == width * (depth * height) by { cases order }
  digits_of(index, width, depth * height)
  digits_of(index / width, depth, height)
  at_position(along(region, order.fast), index % width)
  at_position(along(region, order.middle), index / width % depth)
  at_position(along(region, order.slow), index / width / depth)
}
