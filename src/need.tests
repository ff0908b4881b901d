import random
import ./region { Span }

fn coordinates(span: Span) -> List<Int> {
  List.filled_by(span.count, i => span.first + i * span.spacing)
}

fn is_within(inner: Span, outer: Span) -> Bool {
  held = coordinates(outer)
  coordinates(inner).all(at => held.has(at))
}

fn lies_within(inner: Need, outer: Need) -> Bool {
  inner.field == outer.field
    and is_within(inner.region.x, outer.region.x)
    and is_within(inner.region.y, outer.region.y)
    and is_within(inner.region.z, outer.region.z)
}

fn plain_outermost(needs: [Need]) -> Set<Need> {
  var kept = Set<Need>()
  for at, need in needs {
    is_left_out = needs[..at].any(other => lies_within(need, other))
      or needs.any(other => lies_within(need, other) and not lies_within(other, need))
    if not is_left_out { kept.add(need) }
  }

  kept
}

// A large scale takes the spans to the far end of the largest grid, and makes near misses.
fn random_span(edit rng: random.Rng, scale: Int) -> Span {
  Span {
    first: scale * rng.below(4) + if rng.below(8) == 0 { 1 } else { 0 },
    count: 1 + rng.below(4),
    spacing: scale * (1 + rng.below(3)),
  }
}

test "the needs that are kept are those that comparing every pair would keep" (seed: u64) {
  var rng = random.new(seed)
  scale = [1, 1, 7, 4096, 83_333][rng.below(5)]
  needs = List.filled_by(rng.below(150), _ => Need {
    field: u8(63 * rng.below(2)),
    region: Region {
      x: random_span(edit rng, scale),
      y: random_span(edit rng, scale),
      z: random_span(edit rng, scale),
    },
  })

  kept = outermost(needs)
  expected = plain_outermost(needs)
  expect kept.size == expected.size and Set.of(kept) == expected
}

test "each of 512 needs hides its own cell, and no cell beside it" {
  (spacing, shift) = each((1024, 0), (1024, 512), (998_976, 0), (998_976, 512))
  one = Span { first: 0, count: 1 }
  along_x = [2, 1].flat_map(count => List.filled_by(512, i => {
    Span { first: if count == 2 { i } else { i + spacing - shift }, count, spacing }
  }))

  needs = along_x.map(x => Need { field: 0, region: Region { x, y: one, z: one } })
  expect outermost(needs) == needs[..if shift == 0 { 512 } else { 1024 }]
}
