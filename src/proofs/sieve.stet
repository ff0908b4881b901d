// The sieve never rules out a need that includes the one that's sought.
part of sieve

proof fn finds(group: Group, lane: Lane32, outer: Need, inner: Need) {
  require group.holds(lane, outer), inner.region.is_near()

  spec found = group.candidates(
    inner.field,
    Sought.of(inner.region.x),
    Sought.of(inner.region.y),
    Sought.of(inner.region.z),
  )
  claim if inner.lies_within(outer) { found != 0 and ((found >> lane) & 1) == 1 }

  prove inner.lies_within(outer) == outer.includes(inner)
  passes(group.x, lane, outer.region.x, inner.region.x)
  passes(group.y, lane, outer.region.y, inner.region.y)
  passes(group.z, lane, outer.region.z, inner.region.z)
}

proof fn passes(axis: Axis, lane: Lane32, outer: Span, inner: Span) {
  require axis.holds(lane, outer), inner.is_near()
  claim if outer.includes(inner) {
    axis.reaches(Sought.of(inner)) and axis.may_include(lane, Sought.of(inner))
  }

  if outer.includes(inner) {
    sought = Sought.of(inner)
    (before, after) = (sought.first -% axis.firsts[lane], axis.lasts[lane] -% sought.last)
    prove before == inner.first - outer.first and after == outer.last() - inner.last()
    wraps_near(before, outer.spacing)
    wraps_near(sought.gap, outer.spacing)
    all_near(before, after, before *% axis.reciprocals[lane], sought.gap *% axis.reciprocals[lane])
  }
}

proof fn wraps_near(distance: u32, spacing: Spacing) {
  require distance < far, Int(distance) % spacing == 0
  claim distance *% reciprocal_of(spacing) < far

  // Each whole spacing adds 2^32, which wraps away, and an excess that's less than the spacing.
  times = Int(distance) / spacing
  exact = ((1 << 32) - 1) / spacing + 1
  excess = exact * spacing - (1 << 32)
  prove 0 <= excess < spacing
  prove Int(distance) * exact == times * (1 << 32) + times * excess
  prove 0 <= times * excess <= distance
}

proof fn all_near(a: u32, b: u32, c: u32, d: u32) {
  require a < far, b < far, c < far, d < far
  claim (a | b | c | d) < far
}
