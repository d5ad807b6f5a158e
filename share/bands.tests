import ./finder { TinyRule, numbered, tiny_rules }
import ./region { TinyRegion, box, max_cents }

test "a missing cent gets a band of its own, and a rule outside the ranges cuts nothing" {
  rules = numbered([
    (box((0, 299)), :exempt),
    (box((301, max_cents)), :exempt),
    (box((50, 60), age: (0, 17)), :exempt),
  ])
  expect all(box((0, max_cents), age: (18, 99)), rules, :income).map(it => (it.low, it.high))
    == [(0, 299), (300, 300), (301, max_cents)]
}

test "all three ways cut an axis at the same places" (within: TinyRegion, drawn: List<TinyRule>) {
  (scope, axis) = (within.region(), each(Axis.all))
  trimmed = tiny_rules(drawn).filter_map(it => Rule { ..it, region: try it.region.overlap(scope) })
  for band in all(scope, tiny_rules(drawn), axis) {
    rest = Span { low: band.low, high: scope.along(axis).high }
    expect first(rest, trimmed.map(it => it.region), axis) == band
    for value in band.low..=band.high {
      expect one_starts_at(scope, trimmed, axis, value) == (value == band.low)
    }
  }
}
