// Finds where one more cent of income changes what a household owes by more than a cent.
import ./amounts { Due, due }
import ./region { Axis, Cents, Household, Region, max_cents }
import ./rule { Outcome, Rule, has_only }

// `household` has the lower of the two incomes. `below` is its outcome, and `above` is what it
// would have with one more cent.
pub data Cliff { household: Household, below: Outcome, above: Outcome }
  where household.income < max_cents

pub fn Cliff.richer(self) -> Household { Household { ..@household, income: @household.income + 1 } }

pub fn Cliff.due_below(self) -> Due { due(@below, @household.income) }
pub fn Cliff.due_above(self) -> Due { due(@above, @household.income + 1) }

// It's below zero if the amount goes down.
pub fn Cliff.jump(self) -> Int { @due_above() - @due_below() }

// Two households that have these in common are at the same cliff.
pub fn Cliff.identity(self) -> (Cents, Outcome, Outcome) { (@household.income, @below, @above) }

// A key for listing cliffs, from the largest jump down.
fn Cliff.order(self) -> (Int, Int, Int, Int) {
  (-@jump().abs(), @household.income, @household.age, @household.dependents)
}

pub spec fn Cliff.is_real_in(self, scope: Region, rules: [Rule]) -> Bool {
  Household { income, age, dependents } = @household
  jump = due(@above, income + 1) - due(@below, income)
  has_only(scope, rules, @household, @below)
    and has_only(scope, rules, Household { income: income + 1, age, dependents }, @above)
    and (jump > 1 or jump < -1)
}

// Returns the cliff that one more cent would take this household over, if there is one.
pub fn at(scope: Region, rules: [Rule], household: Household) -> Cliff? {
  if household.income == max_cents { return none }
  :settled(below) = rule.verdict(scope, rules, household) else return none
  richer = Household { ..household, income: household.income + 1 }
  :settled(above) = rule.verdict(scope, rules, richer) else return none
  cliff = Cliff { household, below, above }
  if cliff.jump().abs() > 1 { cliff } else { none }
}

pub fn find(scope: Region, rules: [Rule]) -> List<Cliff> {
  // No one outcome jumps, so a cliff is always at an income where some rule ends.
  var found = List<Cliff>()
  for income in Set.of(rules.map(rule => rule.region.income.high)) {
    found.append(find_at_income(scope, rules, income))
  }

  found.sorted_by(cliff => cliff.order())
}

// Goes from the youngest household up, and keeps the first that it meets at each cliff.
fn find_at_income(scope: Region, rules: [Rule], income: Cents) -> List<Cliff> {
  near = rules.filter(it => it.region.income.has(income) or it.region.income.has(income + 1))
  var found = List<Cliff>()
  for age in 0..=region.max_age {
    if not starts_band(scope, near, :age, age) { continue }
    row = near.filter(it => it.region.age.has(age))
    for dependents in 0..=region.max_dependents {
      if not starts_band(scope, row, :dependents, dependents) { continue }
      cliff = at(scope, row, Household { income, age, dependents }) else continue
      if not found.any(it => it.identity() == cliff.identity()) { found.push(cliff) }
    }
  }

  found
}

// If it doesn't, a household with this value is treated just like one with a value one lower.
fn starts_band(scope: Region, rules: [Rule], axis: Axis, value: Int) -> Bool {
  value == scope.along(axis).low or rules.any(rule => {
    span = rule.region.along(axis)
    value == span.low or value == span.high + 1
  })
}
