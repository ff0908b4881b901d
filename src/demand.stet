// Which cells the viewers are subscribed to, and so which ones nobody needs.
must only panic explicitly

import ./grid { Block }
import ./refusal { Refusal }
import ./region { Region }

// This keeps a worker's list of needs under 37 KB, so that it fits in a socket's buffers.
const max_views = 1024

pub type ViewerId = distinct Int

data Interest { viewer: ViewerId, region: Region }

// `version` goes up at every change.
pub type Demand { interests: List<Interest> = [], pub readonly version: Int = 0 }
  claim @interests.size <= max_views

pub fn Demand.new() -> Demand { Demand {} }

pub fn Demand.subscribe(edit self, viewer: ViewerId, regions: [Region]) fails Refusal {
  // The viewer's old regions are replaced, and everyone else's stay.
  claim if succeeds {
    every other: ViewerId, region: Region {
      @has(other, region)
        == if other == viewer { regions.has(region) } else { (old self).has(other, region) }
    }
  }

  var interests = @interests.filter(interest => interest.viewer != viewer)
  if interests.size + regions.size > max_views { fail Refusal.full }
  interests.append(regions.map(region => Interest { viewer, region }))
  @interests = interests
  @version += 1
}

pub fn Demand.unsubscribe(edit self, viewer: ViewerId) {
  claim every other: ViewerId, region: Region {
    @has(other, region) == (other != viewer and (old self).has(other, region))
  }

  @interests.retain(interest => interest.viewer != viewer)
  @version += 1
}

spec fn Demand.has(self, viewer: ViewerId, region: Region) -> Bool {
  any interest in @interests { interest.viewer == viewer and interest.region == region }
}

// Returns the parts of `block` that somebody is subscribed to. Nobody needs its other cells.
pub fn Demand.needs(self, block: Block) -> List<Region> {
  claim every x: Int, y: Int, z: Int {
    (any part in result { part.has(x, y, z) })
      == (block.has(x, y, z) and any interest in @interests { interest.region.has(x, y, z) })
  }

  parts = @interests.filter_map(interest => interest.region.clip(block))
  distinct_parts = Set.of(parts).keys()
  prove every part in parts { distinct_parts.has(part) }
  prove every interest in @interests {
    if interest.region.clip(block) is some(part) { distinct_parts.has(part) }
  }

  distinct_parts
}
