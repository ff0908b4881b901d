// The entries in a worker's list of needs, and which of them are worth listing.
import ./region { Region }

pub data Need { field: u8, region: Region }

pub spec fn Need.has(self, field: u8, x: Int, y: Int, z: Int) -> Bool {
  @field == field and @region.has(x, y, z)
}

// Comparing just the ends wouldn't do, since a spaced region lacks some cells between its own.
fn Need.includes(self, other: Need) -> Bool {
  @field == other.field and @region.includes(other.region)
}

// Leaves out each need that lies within another. Of those with the same cells, the first stays.
pub fn outermost(take needs: List<Need>) -> List<Need> {
  // With the broadest first, a need that's kept can't turn out to lie within a later one.
  needs.sort_by_int(need => -need.region.breadth())

  var kept = List<Need>()
  kept.reserve_exact(needs.size)
  for need in needs {
    if not kept.any(outer => outer.includes(need)) { kept.push(need) }
  }

  kept
}
