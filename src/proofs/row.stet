// What copying one row does to the bytes.
part of patch

spec fn nth_cell(bytes: [u8], i: Int, step: Int, size: Int) -> [u8] {
  bytes_at(bytes, i * step, size)
}

spec fn is_in_cell(at: Int, i: Int, step: Int, size: Int) -> Bool {
  i * step <= at < i * step + size
}

// The first `count` cells have been copied, and every other byte is as it was.
spec fn is_row_copied(
  to: [u8],
  was: [u8],
  to_step: Int,
  from: [u8],
  from_step: Int,
  count: Int,
  size: Int,
) -> Bool {
  to.size == was.size
    and (every i in 0..count {
      nth_cell(to, i, to_step, size).size == size
        and nth_cell(to, i, to_step, size) == nth_cell(from, i, from_step, size)
    })
    and every at in 0..to.size {
      to[at] == was[at] or any i in 0..count { is_in_cell(at, i, to_step, size) }
    }
}

proof fn whole_row(to: [u8], was: [u8], from: [u8], count: Int, size: CellSize) {
  require 0 <= count, count * size <= to.size, count * size <= from.size, to.size == was.size
  require to[..count * size] == from[..count * size], to[count * size..] == was[count * size..]
  claim is_row_copied(to, was, size, from, size, count, size)

  prove every at in 0..count * size {
    any i in 0..count { is_in_cell(at, i, size, size) }
  } by {
    prove 0 <= at / size < count and is_in_cell(at, at / size, size, size)
  }
}
