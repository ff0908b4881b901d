fn coordinates(span: Span) -> List<Int> {
  List.filled_by(span.count, i => span.first + i * span.spacing)
}

fn small_spans() -> List<Span> {
  var spans = List<Span>()
  for first in -3..7 {
    for count in 1..6 {
      for spacing in 1..7 { spans.push(Span { first, count, spacing }) }
    }
  }

  spans
}

test "clipping keeps just the coordinates in the extent" {
  for span in small_spans() {
    for first in 0..9 {
      for end in first + 1..10 {
        kept = span.clip(Extent { first, end }).map(part => coordinates(part)) else []
        expect kept == coordinates(span).filter(at => first <= at < end)
      }
    }
  }
}

test "a span includes another just when it has all of its coordinates" {
  spans = small_spans()
  for outer in spans {
    held = coordinates(outer)
    for inner in spans {
      expect outer.includes(inner) == coordinates(inner).all(at => held.has(at))
    }
  }
}

test "two spans share just the coordinates that both have, whatever their spacings" {
  spans = small_spans()
  for inside in spans.filter(span => span.first >= 0) {
    for other in spans {
      shared = inside.intersect(other).map(span => coordinates(span)) else []
      expect shared == coordinates(inside).filter(at => coordinates(other).has(at))
    }
  }
}

test "spans at their limits may share coordinates that are far apart" {
  inside = Span { first: 0, count: 1000, spacing: 1001 }
  expect inside.intersect(Span { first: -999_000, count: reach, spacing: 999 })
    == Span { first: 0, count: 2, spacing: 999_999 }
  expect inside.intersect(Span { first: -reach, count: reach, spacing: reach })
    == Span { first: 0, count: 1 }
  expect inside.intersect(Span { first: -reach, count: reach }) is none
}

test "a region is inside the grid only if its last cell is" {
  one = Span { first: 0, count: 1 }
  grid = Grid { x: 1, y: 7, z: 1 }
  expect Region { x: one, y: Span { first: 0, count: 3, spacing: 3 }, z: one }.is_inside(grid)
  expect not Region { x: one, y: Span { first: 1, count: 3, spacing: 3 }, z: one }.is_inside(grid)
  expect not Region { x: one, y: one, z: Span { first: -1, count: 2 } }.is_inside(grid)
}
