import ./finder { TinyRule, numbered, tiny_rules }
import ./region { TinyRegion, box, tiny_households }
import ./rule { Outcome }

test "a grid that's too large to read isn't laid out" {
  rules =
    numbered(List.filled_by(30, i => (box((2 * i, 2 * i), age: (2 * i, 2 * i)), Outcome.exempt)))
  expect lay_out(box((0, 99)), rules, 0) is none
  expect lay_out(box((0, 99)), rules[..25], 0)?.rows.size == 50
}

test "each household is on one tile, which has its verdict" (
  within: TinyRegion,
  drawn: List<TinyRule>,
) {
  (scope, rules) = (within.region(), tiny_rules(drawn))
  for household in tiny_households().filter(it => scope.has(it)) {
    grid = lay_out(scope, rules, household.dependents) else panic("it's tiny")
    under = grid.rows.flat_map(row => row.tiles.filter(tile => tile.region.has(household)))
    expect under.map(tile => tile.verdict) == [rule.verdict(scope, rules, household)]
    expect grid.rows.all(row => row.tiles.sum(tile => tile.width) == grid.ages.size)
  }
}
