// Counting a span's coordinates.
part of region

pub proof fn lists_its_coordinates(span: Span) {
  claim span.coordinates().size == span.count
  claim every at: Int { span.coordinates().has(at) == span.has(at) }

  prove every at: Int {
    if span.has(at) { span.coordinates().has(at) }
  } by {
    i = (at - span.first) / span.spacing
    prove span.coordinates()[i] == at
  }
}

// A span without gaps has all of an extent that's within it.
pub proof fn counts_whole_extent(span: Span, extent: Extent) {
  require span.spacing == 1, span.first <= extent.first, extent.end <= span.first + span.count
  claim span.count_in(extent) == extent.end - extent.first

  counts_between(span, extent, span.count)
}

proof fn counts_between(span: Span, extent: Extent, n: Int) {
  require 0 <= n <= span.count
  claim span.coordinates()[..n].count(at => extent.has(at))
    == min(n, span.count_below(extent.end)) - min(n, span.count_below(extent.first))

  if n > 0 { counts_between(span, extent, n - 1) }
}
