// A band is a run of values on one axis, within which no rule starts or stops. There are three ways
// to ask about them, since each caller needs something different:
// - The map draws them, so `all` sorts the boundaries into a list. That's only tested.
// - The finder takes them one at a time with `first`, whose claims carry its proof from each band
//   to the next. It passes regions that it has already trimmed to the declared ranges.
// - The search for cliffs is proved by going through every age and number of dependents, and uses
//   `one_starts_at` to skip most of them. An extra start only costs it time, so that trims nothing.
import ./region { Axis, Region, Span, contains }
import ./rule { Rule }

// Every band of `scope`, in order. A rule that's wholly outside it cuts nothing.
pub fn all(scope: Region, rules: [Rule], axis: Axis) -> List<Span> {
  whole = scope.along(axis)
  var starts: List<Int> = [whole.low, whole.high + 1]
  for rule in rules {
    covered = rule.region.overlap(scope) else continue
    starts.extend([covered.along(axis).low, covered.along(axis).high + 1])
  }

  starts.sort()
  var found = List<Span>()
  for i in 1..starts.size {
    if starts[i - 1] < starts[i] { found.push(Span { low: starts[i - 1], high: starts[i] - 1 }) }
  }

  found
}

// The first band of `rest`, which runs as far as the first place where a region starts or stops.
pub fn first(rest: Span, covered: [Region], axis: Axis) -> Span {
  claim result.low == rest.low and result.high <= rest.high
  claim every it in covered { is_all_or_none(it.along(axis), result) }

  var band = rest
  for done, it in covered {
    invariant band.low == rest.low and band.high <= rest.high
    invariant every earlier in covered[..done] { is_all_or_none(earlier.along(axis), band) }

    Span { low, high } = it.along(axis)
    if high < band.low { continue }
    band = Span { ..band, high: min(band.high, if band.low < low { low - 1 } else { high }) }
  }

  band
}

pub spec fn is_all_or_none(span: Span, band: Span) -> Bool {
  contains(span, band) or span.high < band.low or band.high < span.low
}

// If no band starts here, a household with this value is treated just like one with one less.
pub fn one_starts_at(scope: Region, rules: [Rule], axis: Axis, value: Int) -> Bool {
  value == scope.along(axis).low or rules.any(rule => {
    span = rule.region.along(axis)
    value == span.low or value == span.high + 1
  })
}
