// The parts of a worker's report. They may overlap, and then the earliest counts.
part proofs/parts

import ./fields { Field }
import ./grid { Block }
import ./patch { Layout, Patch }
import ./region { Region }

// One field of some cells, in some order: a view, or what a part has values for.
pub data Selection { field: Field, layout: Layout }

pub data Part { field: Field, patch: Patch } where patch.cell_size == field.cell_size

// About what it takes to keep a part, beyond its cells. That's most of what a small one takes.
pub const part_overhead = 160

// How much memory a report's parts take. The first one's overhead counts as the report's own.
pub fn memory_for(cells_size: Int, part_count: Int) -> Int {
  cells_size + max(part_count - 1, 0) * part_overhead
}

pub fn memory_of(parts: [Part]) -> Int {
  memory_for(parts.sum(part => part.patch.bytes.size), parts.size)
}

pub spec fn Part.has(self, field: Field, x: Int, y: Int, z: Int) -> Bool {
  @field == field and @patch.layout.region.has(x, y, z)
}

pub spec fn has(parts: [Part], field: Field, x: Int, y: Int, z: Int) -> Bool {
  any part in parts { part.has(field, x, y, z) }
}

// What the earliest part that has this field of this cell gives for it.
pub spec fn value(parts: [Part], field: Field, x: Int, y: Int, z: Int) -> [u8] {
  at = parts.find_where(part => part.has(field, x, y, z)) else return []
  parts[at].patch.value(x, y, z)
}

// Returns the parts without their cells that are outside `block`.
pub fn crop(parts: [Part], block: Block) -> List<Part> {
  claim every field: Field, x: Int, y: Int, z: Int {
    has(result, field, x, y, z) == (block.has(x, y, z) and has(parts, field, x, y, z))
      and (not block.has(x, y, z) or value(result, field, x, y, z) == value(parts, field, x, y, z))
  }

  var cropped = List<Part>()
  cropped.reserve_exact(parts.size)
  for part in parts {
    patch = part.patch.crop(block) else continue
    cropped.push(Part { field: part.field, patch })
  }

  cropped.shrink_to_fit()
  cropped
}

fn Part.includes(self, field: Field, region: Region) -> Bool {
  @field == field and @patch.layout.region.includes(region)
}

// Returns the region's cells for which the part has this field.
fn Part.share_of(self, field: Field, region: Region) -> Region? {
  claim every x: Int, y: Int, z: Int {
    (result is some(share) and share.has(x, y, z)) == (region.has(x, y, z) and @has(field, x, y, z))
  }

  if @field == field { region.intersect(@patch.layout.region) } else { none }
}

// Returns whether the parts between them have this field for each of the region's cells.
pub fn include(parts: [Part], field: Field, region: Region) -> Bool {
  claim result == every x: Int, y: Int, z: Int {
    if region.has(x, y, z) { has(parts, field, x, y, z) }
  }

  if parts.any(part => part.includes(field, region)) { return true }
  shares = parts.filter_map(part => part.share_of(field, region))
  prove every part in parts {
    if part.share_of(field, region) is some(share) { shares.has(share) }
  }

  if shares.size > 1 { return fill(shares, region) }

  // A lone share can't fill the region, or its part would have included it.
  prove every x: Int, y: Int, z: Int {
    if region.has(x, y, z) and has(parts, field, x, y, z) {
      any share in shares { share.has(x, y, z) }
    }
  }

  prove every share in shares { not share.includes(region) }
  proof lacks_a_cell(shares, region)
  false
}

// Shares may overlap and interleave, so counting won't do. This marks their cells, in a byte each.
fn fill(shares: [Region], region: Region) -> Bool {
  claim result == every x: Int, y: Int, z: Int {
    if region.has(x, y, z) {
      any share in shares { share.has(x, y, z) }
    }
  }

  layout = Layout { region, order: :xyz }
  all_marked = Patch.filled(layout, 1, 1)
  var marked = Patch.filled(layout, 1, 0)

  // The two differ in every cell at first, and come to agree in just those of the shares.
  proof patch.is_filled_with(all_marked, 1)
  proof patch.is_filled_with(marked, 0)
  for at, share in shares {
    invariant marked.layout == layout and marked.cell_size == 1
    invariant every x: Int, y: Int, z: Int {
      if region.has(x, y, z) {
        (marked.value(x, y, z) == all_marked.value(x, y, z))
          == any i in 0..at { shares[i].has(x, y, z) }
      }
    }

    marked.copy_cells(all_marked, share)
  }

  prove if (every x: Int, y: Int, z: Int {
    if region.has(x, y, z) { marked.value(x, y, z) == all_marked.value(x, y, z) }
  }) {
    marked.bytes == all_marked.bytes
  } by {
    patch.values_decide_bytes(marked, all_marked)
  }

  marked.bytes == all_marked.bytes
}

// Overwrites the region's cells with the values that the parts have for this field of them.
pub fn copy_to(edit target: Patch, parts: [Part], field: Field, region: Region) {
  claim target.layout == old target.layout and target.cell_size == old target.cell_size
  claim every x: Int, y: Int, z: Int {
    if target.layout.region.has(x, y, z) {
      target.value(x, y, z)
        == if region.has(x, y, z) and has(parts, field, x, y, z) {
          value(parts, field, x, y, z)
        } else {
          (old target).value(x, y, z)
        }
    }
  }

  // Usually one part has all of the cells, and then none after it counts.
  whole = parts.find_where(part => part.includes(field, region))
  if whole is some(at) { target.copy_cells(parts[at].patch, region) }

  // Going backward leaves the earliest part's values on top.
  for at in reverse 0..(whole else parts.size) {
    share = parts[at].share_of(field, region) else continue
    target.copy_cells(parts[at].patch, share)
  }
}
