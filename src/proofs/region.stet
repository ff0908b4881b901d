// Counting a span's coordinates, and finding those that two spans share.
part of region

pub proof fn lists_its_coordinates(span: Span) {
  claim span.coordinates().size == span.count
  claim every at: Int { span.coordinates().has(at) == span.has(at) }

  prove every at: Int {
    if span.has(at) { span.coordinates().has(at) }
  } by {
    i = (at - span.first) / span.spacing
    prove span.coordinates()[i] == at
  }
}

// A span without gaps has all of an extent that's within it.
pub proof fn counts_whole_extent(span: Span, extent: Extent) {
  require span.spacing == 1, span.first <= extent.first, extent.end <= span.first + span.count
  claim span.count_in(extent) == extent.end - extent.first

  counts_between(span, extent, span.count)
}

proof fn counts_between(span: Span, extent: Extent, n: Int) {
  require 0 <= n <= span.count
  claim span.coordinates()[..n].count(at => extent.has(at))
    == min(n, span.count_below(extent.end)) - min(n, span.count_below(extent.first))

  if n > 0 { counts_between(span, extent, n - 1) }
}

// Two spans go on sharing coordinates as far apart as their first two, and no others.
proof fn shared_repeat(a: Span, b: Span, first: Int, gap: Int) {
  require gap > 0, a.has(first), b.has(first), a.has(first + gap), b.has(first + gap)
  require every at: Int {
    if first < at < first + gap { not (a.has(at) and b.has(at)) }
  }

  claim every at: Int {
    if first <= at <= min(a.last(), b.last()) {
      (a.has(at) and b.has(at)) == ((at - first) % gap == 0)
    }
  } by {
    repeats(a, first, gap, at)
    repeats(b, first, gap, at)
  }
}

// Going back by whole gaps between two of a span's coordinates stays on it, or off it.
proof fn repeats(span: Span, first: Int, gap: Int, at: Int) {
  require gap > 0, span.has(first), span.has(first + gap), first <= at <= span.last()
  claim span.has(at) == span.has(first + (at - first) % gap)
}

proof fn ends_by(first: Int, gap: Int, high: Int) {
  require gap > 0, first <= high
  claim every at: Int {
    if first <= at and (at - first) % gap == 0 {
      (at <= high) == (at <= first + (high - first) / gap * gap)
    }
  }
}

pub proof fn broader_or_same(outer: Region, inner: Region) {
  claim if outer.includes(inner) {
    outer.breadth() > inner.breadth()
      or (outer.breadth() == inner.breadth() and inner.includes(outer))
  }

  longer_or_same(outer.x, inner.x)
  longer_or_same(outer.y, inner.y)
  longer_or_same(outer.z, inner.z)
}

proof fn longer_or_same(outer: Span, inner: Span) {
  claim if outer.includes(inner) {
    outer.count > inner.count or (outer.count == inner.count and inner.includes(outer))
  }
}
