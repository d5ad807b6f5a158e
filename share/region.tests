// Each pair is the low and the high end of a range.
pub fn box(
  income: (Int, Int),
  age: (Int, Int) = (0, max_age),
  dependents: (Int, Int) = (0, max_dependents),
) -> Region {
  Region {
    income: Span { low: income.0, high: income.1 },
    age: Span { low: age.0, high: age.1 },
    dependents: Span { low: dependents.0, high: dependents.1 },
  }
}

// Generated regions are drawn from a tiny world, so that they often touch and overlap, and so that
// a test can try every household in it.
pub type Tiny = Int where 0 <= it <= 3
pub data TinyRegion { income: (Tiny, Tiny), age: (Tiny, Tiny), dependents: (Tiny, Tiny) }

pub fn TinyRegion.region(self) -> Region {
  box(in_order(@income), age: in_order(@age), dependents: in_order(@dependents))
}

fn in_order(ends: (Tiny, Tiny)) -> (Int, Int) { (min(ends.0, ends.1), max(ends.0, ends.1)) }

pub fn tiny_households() -> List<Household> {
  List.filled_by(64, i => Household { income: i / 16, age: i / 4 % 4, dependents: i % 4 })
}

test "ranges that share one cent overlap, and ones that only touch don't" {
  expect box((0, 100)).overlap(box((100, 200))) == box((100, 100))
  expect box((0, 100)).overlap(box((101, 200))) is none
}

test "cutting a region out leaves each other household in one piece" (
  a: TinyRegion,
  b: TinyRegion,
) {
  pieces = a.region().without(b.region())
  for household in tiny_households() {
    is_left = a.region().has(household) and not b.region().has(household)
    expect pieces.count(piece => piece.has(household)) == Int(is_left)
  }
}

test "cutting works at the very top and bottom of each range" {
  everyone = box((0, max_cents))
  expect everyone.without(everyone).is_empty()
  expect everyone.without(box((1, max_cents - 1))) == [box((0, 0)), box((max_cents, max_cents))]
}
