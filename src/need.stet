// The entries in a worker's list of needs, and which of them are worth listing.
import ./region { Region }
import ./sieve { Sieve }

pub data Need { field: u8, region: Region }

pub spec fn Need.has(self, field: u8, x: Int, y: Int, z: Int) -> Bool {
  @field == field and @region.has(x, y, z)
}

// Comparing just the ends wouldn't do, since a spaced region lacks some cells between its own.
pub fn Need.includes(self, other: Need) -> Bool {
  @field == other.field and @region.includes(other.region)
}

// The broadest come first, so a need that's kept can't turn out to lie within a later one. Those
// that are as broad go by position, which lets the sieve pass over whole groups.
fn Need.rank(self) -> Int {
  @region.x.first + @region.y.first + @region.z.first - @region.breadth() * (1 << 23)
}

// Leaves out each need that lies within another. Of those with the same cells, the first stays.
pub fn outermost(take needs: List<Need>) -> List<Need> {
  needs.sort_by_int(need => need.rank())

  var kept = Sieve(needs.size)
  for need in needs {
    if not kept.includes(need) { kept.push(need) }
  }

  kept.needs
}
