// The entries in a worker's list of needs, and which of them are worth listing.
import ./region
import ./region { Region }
import ./sieve { Sieve }

pub data Need { field: u8, region: Region }

pub spec fn Need.has(self, field: u8, x: Int, y: Int, z: Int) -> Bool {
  @field == field and @region.has(x, y, z)
}

// Every cell of this need is one of `outer`'s, and it's of the same field.
pub spec fn Need.lies_within(self, outer: Need) -> Bool {
  @field == outer.field and every x: Int, y: Int, z: Int {
    if @region.has(x, y, z) { outer.region.has(x, y, z) }
  }
}

// Comparing just the ends wouldn't do, since a spaced region lacks some cells between its own.
pub fn Need.includes(self, other: Need) -> Bool {
  claim result == other.lies_within(self)

  @field == other.field and @region.includes(other.region)
}

// The broadest come first, so a need that's kept can't turn out to lie within a later one. Those
// that are as broad go by position, which lets the sieve pass over whole groups.
fn Need.rank(self) -> Int {
  @region.x.first + @region.y.first + @region.z.first - @region.breadth() * (1 << 23)
}

// Leaves out each need that lies within another. Of those with the same cells, the first stays.
pub fn outermost(take needs: List<Need>) -> List<Need> {
  proved require every need in needs { need.region.is_near() }
  claim every need in result { (old needs).has(need) }
  claim every need in old needs {
    any outer in result { need.lies_within(outer) }
  }

  claim every i in 0..result.size, j in 0..result.size {
    i == j or not result[i].lies_within(result[j])
  }

  needs.sort_by_int(need => need.rank())

  var kept = Sieve(needs.size)
  for at, need in needs {
    invariant every listed in kept.needs { needs[..at].has(listed) }
    invariant every done in needs[..at] {
      any outer in kept.needs { done.lies_within(outer) }
    }

    invariant every i in 0..kept.needs.size, j in 0..kept.needs.size {
      i == j or not kept.needs[i].lies_within(kept.needs[j])
    }

    // Those that were kept rank no later, so none lies within this one unless it's the same.
    prove every listed in kept.needs {
      if listed.lies_within(need) { need.lies_within(listed) }
    } by {
      ranks_after(listed, need)
    }

    if not kept.includes(need) { kept.push(need) }
  }

  kept.needs
}

// A need that lies within another ranks after it, unless they have the same cells.
proof fn ranks_after(inner: Need, outer: Need) {
  claim if inner.lies_within(outer) and inner.rank() <= outer.rank() { outer.lies_within(inner) }

  region.broader_or_same(outer.region, inner.region)
}
