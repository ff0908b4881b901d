// Which fields of which cells the viewers are subscribed to, and so which ones nobody needs.
must only panic explicitly

import ./grid { Block }
import ./need { Need, outermost }
import ./patch { PatchSize }
import ./refusal { Refusal }
import ./region { Region }

// This keeps a worker's list of needs under 38 KB, so that it fits in a socket's buffers.
const max_views = 1024

pub type ViewerId = distinct Int

// A view's field and cells, and how many bytes they take.
pub data Wanted { field: u8, region: Region, size: PatchSize }

data Interest { viewer: ViewerId, wanted: Wanted }

// `version` goes up at every change.
pub type Demand { interests: List<Interest> = [], pub readonly version: Int = 0 }
  claim @interests.size <= max_views

pub fn Demand.new() -> Demand { Demand {} }

// Fails if everyone's views together would be too many, or take more than `max_total_size` bytes.
pub fn Demand.subscribe(edit self, viewer: ViewerId, views: [Wanted], max_total_size: Int)
    fails Refusal {
  // The viewer's old views are replaced, and everyone else's stay.
  claim if succeeds {
    every other: ViewerId, wanted: Wanted {
      @has(other, wanted)
        == if other == viewer { views.has(wanted) } else { (old self).has(other, wanted) }
    }
  }

  claim if succeeds { @total_size() <= max_total_size and @version > old @version }
  claim succeeds == (old self).has_room(viewer, views, max_total_size)
  claim if fails { identical(self, old self) }

  var interests = @interests.filter(interest => interest.viewer != viewer)
  if interests.size + views.size > max_views { fail Refusal.full }
  interests.append(views.map(wanted => Interest { viewer, wanted }))
  if interests.sum(interest => Int(interest.wanted.size)) > max_total_size { fail Refusal.full }

  @interests = interests
  @version += 1
}

pub fn Demand.unsubscribe(edit self, viewer: ViewerId) {
  claim every other: ViewerId, wanted: Wanted {
    @has(other, wanted) == (other != viewer and (old self).has(other, wanted))
  }

  claim @version > old @version

  @interests.retain(interest => interest.viewer != viewer)
  @version += 1
}

pub fn Demand.view_count(self) -> Int { @interests.size }

pub spec fn Demand.has(self, viewer: ViewerId, wanted: Wanted) -> Bool {
  any interest in @interests { interest.viewer == viewer and interest.wanted == wanted }
}

pub spec fn Demand.wants(self, field: u8, x: Int, y: Int, z: Int) -> Bool {
  any interest in @interests {
    interest.wanted.field == field and interest.wanted.region.has(x, y, z)
  }
}

pub spec fn Demand.total_size(self) -> Int { @interests.sum(interest => Int(interest.wanted.size)) }

// The viewer's old views don't count against its new ones.
pub spec fn Demand.has_room(self, viewer: ViewerId, views: [Wanted], max_total_size: Int) -> Bool {
  others = @interests.filter(interest => interest.viewer != viewer)
  others_size = others.sum(interest => Int(interest.wanted.size))
  others.size + views.size <= 1024
    and others_size + views.sum(wanted => Int(wanted.size)) <= max_total_size
}

// Each entry is a view that's been cut to the block. Each view's share is within a single entry,
// and no entry is within another.
pub spec fn Demand.is_listed_by(self, needs: [Need], block: Block, field_count: Int) -> Bool {
  shares = @interests.filter_map(interest => interest.wanted.need_in(block, field_count))
  (every need in needs { shares.has(need) })
    and (every share in shares {
      any need in needs { share.lies_within(need) }
    })
    and every i in 0..needs.size, j in 0..needs.size {
      i == j or not needs[i].lies_within(needs[j])
    }
}

// Returns what somebody is subscribed to in `block`, of the first `field_count` fields.
pub fn Demand.needs(self, block: Block, field_count: Int) -> List<Need> {
  claim every field: u8, x: Int, y: Int, z: Int {
    (any need in result { need.has(field, x, y, z) })
      == (field < field_count and block.has(x, y, z) and @wants(field, x, y, z))
  }

  claim @is_listed_by(result, block, field_count)

  // A list that grew bit by bit would leave 8 KB behind in each worker's connection.
  var needs = List<Need>()
  needs.reserve_exact(@interests.size)
  for at, interest in @interests {
    invariant needs == @interests[..at].filter_map(each => each.wanted.need_in(block, field_count))

    if interest.wanted.need_in(block, field_count) is some(need) { needs.push(need) }
  }

  outermost(needs)
}

fn Wanted.need_in(self, block: Block, field_count: Int) -> Need? {
  claim every field: u8, x: Int, y: Int, z: Int {
    (result is some(need) and need.has(field, x, y, z))
      == (field == @field and field < field_count and block.has(x, y, z) and @region.has(x, y, z))
  }

  claim if result is some(need) { need.region.is_near() }

  if @field < field_count { Need { field: @field, region: try @region.clip(block) } } else { none }
}
