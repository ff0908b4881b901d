// A list of needs that can quickly say whether one of them includes another. Trying every pair of
// 1,024 would leave the steps no time, so it rules them out 32 at a time, in vectors.
part proofs/sieve

must only panic explicitly

import masks { Lane32, bitmask_x32 }
import ./need { Need }
import ./region { Spacing, Span }

const lanes = 32

// Every coordinate in a grid is below this, and so is the distance between two.
const far: u32 = 1 << 20

// The span that's being looked for. `gap` is its spacing, or 0 if it has just one coordinate.
data Sought { first: u32, last: u32, gap: u32 }

fn Sought.of(span: Span) -> Sought {
  proved require span.is_near()

  gap = if span.count == 1 { 0 } else { span.spacing }
  Sought { first: u32(span.first), last: u32(span.last()), gap: u32(gap) }
}

// A group's spans along one axis. None goes beyond `lowest` or `highest`.
data Axis {
  lowest: u32 = far,
  highest: u32 = 0,
  firsts: [u32; lanes] = [0; lanes],
  lasts: [u32; lanes] = [0; lanes],
  reciprocals: [u32; lanes] = [0; lanes],
}

// Vectors can't divide. But multiplying by this, which is 2^32 / spacing rounded up, wraps each
// multiple of the spacing around to less than `far`, and hardly any other distance.
fn reciprocal_of(spacing: Spacing) -> u32 { (u32.max_value() / u32(spacing)) +% 1 }

spec fn Axis.holds(self, lane: Lane32, span: Span) -> Bool {
  span.is_near()
    and @lowest <= span.first
    and span.last() <= @highest
    and @firsts[lane] == span.first
    and @lasts[lane] == span.last()
    and @reciprocals[lane] == reciprocal_of(span.spacing)
}

fn Axis.set(edit self, lane: Lane32, span: Span) {
  proved require span.is_near()

  @firsts[lane] = u32(span.first)
  @lasts[lane] = u32(span.last())
  @reciprocals[lane] = reciprocal_of(span.spacing)
  @lowest = min(@lowest, @firsts[lane])
  @highest = max(@highest, @lasts[lane])
}

inline fn Axis.reaches(self, sought: Sought) -> Bool {
  @lowest <= sought.first and sought.last <= @highest
}

// A margin that's negative wraps around to more than `far`, so one comparison tests all four.
inline fn Axis.may_include(self, lane: Lane32, sought: Sought) -> Bool {
  (before, after) = (sought.first -% @firsts[lane], @lasts[lane] -% sought.last)
  (before | after | (before *% @reciprocals[lane]) | (sought.gap *% @reciprocals[lane])) < far
}

data Group {
  fields: [u8; lanes] = [0; lanes],
  x: Axis = Axis {},
  y: Axis = Axis {},
  z: Axis = Axis {},
}

spec fn Group.holds(self, lane: Lane32, need: Need) -> Bool {
  @fields[lane] == need.field
    and @x.holds(lane, need.region.x)
    and @y.holds(lane, need.region.y)
    and @z.holds(lane, need.region.z)
}

fn Group.set(edit self, lane: Lane32, need: Need) {
  proved require need.region.is_near()
  claim @holds(lane, need)
  claim every other: Lane32, held: Need {
    if other != lane and (old self).holds(other, held) { @holds(other, held) }
  }

  @fields[lane] = need.field
  @x.set(lane, need.region.x)
  @y.set(lane, need.region.y)
  @z.set(lane, need.region.z)
}

// Returns a bit for each lane that can't be ruled out.
inline fn Group.candidates(self, field: u8, x: Sought, y: Sought, z: Sought) -> u32 {
  if not (@x.reaches(x) and @y.reaches(y) and @z.reaches(z)) { return 0 }

  var found = bitmask_x32(lane => @x.may_include(lane, x))
  if found != 0 { found &= bitmask_x32(lane => @y.may_include(lane, y)) }
  if found != 0 { found &= bitmask_x32(lane => @z.may_include(lane, z)) }
  if found != 0 { found &= bitmask_x32(lane => @fields[lane] == field) }
  found
}

// Each group has the next 32 of the needs. It's fastest if those are near each other.
pub type Sieve { pub readonly needs: List<Need> = [], groups: List<Group> = [] }
  claim @groups.size == (@needs.size + lanes - 1) / lanes
  claim every at, need in @needs { @groups[at / lanes].holds(at % lanes, need) }

pub fn Sieve.new(capacity: Size) -> Sieve {
  claim result.needs.is_empty()

  var sieve = Sieve {}
  sieve.needs.reserve_exact(capacity)
  sieve.groups.reserve_exact(capacity.ceil_div(lanes))
  sieve
}

pub fn Sieve.push(edit self, need: Need) {
  proved require need.region.is_near()
  claim @needs == old @needs + [need]

  (at, lane) = (@needs.size / lanes, @needs.size % lanes)
  if lane == 0 { @groups.push(Group {}) }
  @groups[at].set(lane, need)
  @needs.push(need)
}

pub simd fn Sieve.includes(self, need: Need) -> Bool {
  proved require need.region.is_near()
  claim result == any outer in @needs { need.lies_within(outer) }

  (x, y, z) = (Sought.of(need.region.x), Sought.of(need.region.y), Sought.of(need.region.z))
  for at, group in @groups {
    invariant every i in 0..min(at * lanes, @needs.size) { not need.lies_within(@needs[i]) }

    found = group.candidates(need.field, x, y, z)
    prove every i in at * lanes..min(at * lanes + lanes, @needs.size) {
      if need.lies_within(@needs[i]) { found != 0 and ((found >> (i - at * lanes)) & 1) == 1 }
    } by {
      finds(group, i - at * lanes, @needs[i], need)
    }

    if found == 0 { continue }

    for lane in 0..min(lanes, @needs.size - at * lanes) {
      invariant every i in 0..at * lanes + lane { not need.lies_within(@needs[i]) }

      if ((found >> lane) & 1) == 1 and @needs[at * lanes + lane].includes(need) { return true }
    }
  }

  false
}
