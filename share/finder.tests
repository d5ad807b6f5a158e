import random
import ./money { Money }
import ./percent { Percent }
import ./region { TinyRegion, box, max_cents, tiny_households }
import ./rule { Outcome, bracket }

pub fn numbered(rows: [(Region, Outcome)]) -> List<Rule> {
  List.filled_by(rows.size, i => Rule { number: i + 1, region: rows[i].0, outcome: rows[i].1 })
}

pub data TinyRule { covers: TinyRegion, is_taxed: Bool }

pub fn tiny_rules(drawn: [TinyRule]) -> List<Rule> {
  numbered(
    drawn.map(
      it => (it.covers.region(), if it.is_taxed { Outcome.rate(Percent(10)) } else { :exempt })
    )
  )
}

test "a gap of one cent is found" {
  rules =
    numbered([(box((0, 2_999_999)), :exempt), (box((3_000_001, max_cents)), :rate(Percent(10)))])
  expect gaps(box((0, 9_000_000)), rules) == [box((3_000_000, 3_000_000))]
}

test "an overlap of one cent is a conflict, unless the outcomes agree" {
  (scope, low, high) = (box((0, 900)), box((0, 300)), box((300, 900)))
  found = conflicts(scope, numbered([(low, :exempt), (high, :rate(Percent(10)))]))
  expect found.map(it => (it.first.number, it.second.number, it.region))
    == [(1, 2, box((300, 300)))]
  expect is_complete(scope, numbered([(low, :rate(Percent(10))), (high, :rate(Percent(10.000)))]))
}

test "outcomes of different kinds conflict, even where they come to the same sum" {
  (earners, fixed) = (box((1_000_000, 1_000_000)), Outcome.tax(Money { cents: 100_000 }))
  expect conflicts(earners, numbered([(earners, :rate(Percent(10))), (earners, fixed)])).size == 1
}

test "two brackets are the same outcome only if all three figures are" {
  (everyone, first) = (box((0, 900)), bracket(100, 10, 1_000))
  expect is_complete(everyone, numbered([(everyone, first), (everyone, bracket(100, 10, 1_000))]))

  // Nobody here is over a threshold, so most of these come to the same amount.
  other = each(
    bracket(101, 10, 1_000),
    bracket(100, 11, 1_000),
    bracket(100, 10, 1_001),
    Outcome.tax(Money { cents: 100 }),
  )
  expect conflicts(everyone, numbered([(everyone, first), (everyone, other)])).size == 1
}

test "what rules say outside the declared ranges is ignored" {
  rules = numbered([(box((0, 500)), :exempt), (box((401, 500)), :rate(Percent(10)))])
  expect is_complete(box((0, 400)), rules)
  expect not is_complete(box((0, 401)), rules)
}

test "a table with no rules is one gap" {
  expect gaps(box((5, 9), age: (18, 99)), []) == [box((5, 9), age: (18, 99))]
}

test "a gap that runs beside several rules is reported once" {
  rules = numbered([
    (box((0, 10), age: (0, 64)), :exempt),
    (box((11, max_cents), age: (0, 64)), :rate(Percent(10))),
  ])
  expect gaps(box((0, 99)), rules) == [box((0, 99), age: (65, 150))]
}

test "neighbors are joined in any order, but not across a missing cent" {
  pieces = [box((6, 9), age: (0, 64)), box((0, 5)), box((11, 20)), box((6, 9), age: (65, 150))]
  expect join_along(join_along(pieces, :age), :income) == [box((0, 9)), box((11, 20))]
}

test "the finder agrees with asking each household" (within: TinyRegion, drawn: List<TinyRule>) {
  (scope, rules) = (within.region(), tiny_rules(drawn))
  (found_gaps, found_conflicts) = (gaps(scope, rules), conflicts(scope, rules))
  for household in tiny_households() {
    applying = rules.filter(rule => rule.region.has(household))
    taxing = applying.count(rule => rule.outcome != :exempt)
    counts = Int(scope.has(household))
    expect found_gaps.count(gap => gap.has(household)) == counts * Int(applying.is_empty())
    expect found_conflicts.count(conflict => conflict.region.has(household))
      == counts * taxing * (applying.size - taxing)
  }
}

fn reordered(rules: [Rule], seed: Int) -> List<Rule> {
  var shuffled: List<Rule> = rules, rng = random.new(seed)
  rng.shuffle(edit shuffled)
  shuffled
}

test "the order of the rules never changes the gaps" (
  within: TinyRegion,
  drawn: List<TinyRule>,
  seed: u32,
) {
  (scope, rules) = (within.region(), tiny_rules(drawn))
  expect gaps(scope, reordered(rules, seed)) == gaps(scope, rules)
}

// Drawn rules seldom leave one box, so this starts from the box, and covers all that's next to it.
test "a box with no other gap next to it is one gap" (
  left_out: TinyRegion,
  drawn: List<TinyRule>,
  seed: u32,
) {
  hole = left_out.region()
  var covered = tiny_rules(drawn).flat_map(it => it.region.without(hole))
  for household in tiny_households() {
    if steps_between(hole, household) == 1 { covered.push(Region.only(household)) }
  }

  rules = reordered(numbered(covered.map(it => (it, Outcome.exempt))), seed)
  expect gaps(box((0, 3), age: (0, 3), dependents: (0, 3)), rules).has(hole)
}

// How many cents, years and dependents a household is from a region.
fn steps_between(hole: Region, household: Household) -> Int {
  Axis.all.sum(axis => {
    (span, value) = (hole.along(axis), Region.only(household).along(axis).low)
    max(0, max(span.low - value, value - span.high))
  })
}
