// Why counting cells is enough to show that blocks cover a region. There's only proof text here.
import ./grid { Block }
import ./region { Region, lists_its_coordinates }

pub spec fn are_disjoint(blocks: [Block]) -> Bool {
  every i in 0..blocks.size, j in 0..i { not blocks[i].overlaps(blocks[j]) }
}

pub spec fn has_cell(blocks: [Block], x: Int, y: Int, z: Int) -> Bool {
  any block in blocks { block.has(x, y, z) }
}

// The blocks' shares of a region never add up to more than all of it, and add up to all of it just
// when they leave out no cell.
pub proof fn shares_add_up(blocks: [Block], region: Region) {
  require are_disjoint(blocks)
  claim blocks.sum(block => region.count_in(block)) <= region.cell_count()
  claim (blocks.sum(block => region.count_in(block)) == region.cell_count())
    == every x: Int, y: Int, z: Int {
      if region.has(x, y, z) { has_cell(blocks, x, y, z) }
    }

  xs = region.x.coordinates()
  ys = region.y.coordinates()
  zs = region.z.coordinates()
  lists_its_coordinates(region.x)
  lists_its_coordinates(region.y)
  lists_its_coordinates(region.z)
  by_halves(blocks, xs, ys, zs)
  sum_same(blocks, block => region.count_in(block), block => share(block, xs, ys, zs))
}

spec fn share(block: Block, xs: [Int], ys: [Int], zs: [Int]) -> Int {
  xs.count(x => block.x.has(x)) * ys.count(y => block.y.has(y)) * zs.count(z => block.z.has(z))
}

spec fn total(blocks: [Block], xs: [Int], ys: [Int], zs: [Int]) -> Int {
  blocks.sum(block => share(block, xs, ys, zs))
}

spec fn covers(blocks: [Block], xs: [Int], ys: [Int], zs: [Int]) -> Bool {
  every x in xs, y in ys, z in zs { has_cell(blocks, x, y, z) }
}

// Cuts the cells in two along any axis, until there's just one.
proof fn by_halves(blocks: [Block], xs: [Int], ys: [Int], zs: [Int]) {
  require are_disjoint(blocks), xs.size > 0, ys.size > 0, zs.size > 0
  claim total(blocks, xs, ys, zs) <= xs.size * ys.size * zs.size
  claim (total(blocks, xs, ys, zs) == xs.size * ys.size * zs.size) == covers(blocks, xs, ys, zs)
  decreases xs.size + ys.size + zs.size

  if xs.size > 1 {
    by_halves(blocks, xs[..1], ys, zs)
    by_halves(blocks, xs[1..], ys, zs)
    prove every block in blocks {
      share(block, xs, ys, zs) == share(block, xs[..1], ys, zs) + share(block, xs[1..], ys, zs)
    }

    prove total(blocks, xs, ys, zs)
      == total(blocks, xs[..1], ys, zs) + total(blocks, xs[1..], ys, zs)
  } else if ys.size > 1 {
    by_halves(blocks, xs, ys[..1], zs)
    by_halves(blocks, xs, ys[1..], zs)
    prove every block in blocks {
      share(block, xs, ys, zs) == share(block, xs, ys[..1], zs) + share(block, xs, ys[1..], zs)
    }

    // Each block's share splits in two, so their total does.
    prove total(blocks, xs, ys, zs)
      == total(blocks, xs, ys[..1], zs) + total(blocks, xs, ys[1..], zs)
  } else if zs.size > 1 {
    by_halves(blocks, xs, ys, zs[..1])
    by_halves(blocks, xs, ys, zs[1..])
    prove every block in blocks {
      share(block, xs, ys, zs) == share(block, xs, ys, zs[..1]) + share(block, xs, ys, zs[1..])
    }

    prove total(blocks, xs, ys, zs)
      == total(blocks, xs, ys, zs[..1]) + total(blocks, xs, ys, zs[1..])
  } else {
    one_cell(blocks, xs[0], ys[0], zs[0])
  }
}

proof fn one_cell(blocks: [Block], x: Int, y: Int, z: Int) {
  require are_disjoint(blocks)
  claim total(blocks, [x], [y], [z]) == if has_cell(blocks, x, y, z) { 1 } else { 0 }

  last = blocks.last() else return
  one_cell(blocks[..blocks.size - 1], x, y, z)
  prove share(last, [x], [y], [z]) == if last.has(x, y, z) { 1 } else { 0 }
}
