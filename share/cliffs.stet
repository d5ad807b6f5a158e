// Finds where one more cent of income changes what a household owes by more than a cent.
import ./amounts { due }
import ./bands
import ./region { Cents, Household, Region, max_cents }
import ./rule { Outcome, Rule, has_only }

// `household` has the lower of the two incomes. `below` is its outcome, and `above` is what it
// would have with one more cent.
pub data Cliff { household: Household, below: Outcome, above: Outcome }
  where household.income < max_cents

pub fn Cliff.richer(self) -> Household { Household { ..@household, income: @household.income + 1 } }

// It's below zero if the amount goes down.
pub fn Cliff.jump(self) -> Int {
  claim result == due(@above, @household.income + 1) - due(@below, @household.income)

  due(@above, @richer().income) - due(@below, @household.income)
}

// Two households that have these in common are at the same cliff.
pub fn Cliff.identity(self) -> (Cents, Outcome, Outcome) { (@household.income, @below, @above) }

// A key for listing cliffs, from the largest jump down.
fn Cliff.order(self) -> (Int, Int, Int, Int) {
  (-@jump().abs(), @household.income, @household.age, @household.dependents)
}

pub spec fn Cliff.is_real_in(self, scope: Region, rules: [Rule]) -> Bool {
  Household { income, age, dependents } = @household
  jump = due(@above, income + 1) - due(@below, income)
  has_only(scope, rules, @household, @below)
    and has_only(scope, rules, Household { income: income + 1, age, dependents }, @above)
    and (jump > 1 or jump < -1)
}

spec fn Cliff.is_same_as(self, other: Cliff) -> Bool {
  @household.income == other.household.income and @below == other.below and @above == other.above
}

// It comes no later than this age, and at this age has no more than this many dependents.
spec fn Cliff.is_by(self, age: Int, dependents: Int) -> Bool {
  @household.age < age or (@household.age == age and @household.dependents <= dependents)
}

// This cliff is listed, by this household or by one that's younger or has fewer dependents.
spec fn is_listed(found: [Cliff], cliff: Cliff) -> Bool {
  any shown in found {
    shown.is_same_as(cliff) and shown.is_by(cliff.household.age, cliff.household.dependents)
  }
}

spec fn has_no_repeats(found: [Cliff]) -> Bool {
  every j in 0..found.size {
    every i in 0..j { not found[i].is_same_as(found[j]) }
  }
}

spec fn Cliff.may_precede(self, later: Cliff) -> Bool {
  (size, later_size) = (@jump().abs(), later.jump().abs())
  if size != later_size { return size > later_size }
  if @household.income != later.household.income {
    return @household.income < later.household.income
  }

  @is_by(later.household.age, later.household.dependents)
}

// Returns the cliff that one more cent would take this household over, if there is one.
pub fn at(scope: Region, rules: [Rule], household: Household) -> Cliff? {
  claim if result is some(cliff) {
    cliff.household == household and cliff.is_real_in(scope, rules)
  }

  claim every cliff: Cliff {
    if cliff.household == household and cliff.is_real_in(scope, rules) { result == cliff }
  }

  if household.income == max_cents { return none }
  :settled(below) = rule.verdict(scope, rules, household) else return none
  richer = Household { ..household, income: household.income + 1 }
  :settled(above) = rule.verdict(scope, rules, richer) else return none
  cliff = Cliff { household, below, above }
  if cliff.jump().abs() > 1 { cliff } else { none }
}

pub fn find(scope: Region, rules: [Rule]) -> List<Cliff> {
  // Every cliff that's shown is real, and none is left out.
  claim every cliff in result { cliff.is_real_in(scope, rules) }
  claim every cliff: Cliff {
    if cliff.is_real_in(scope, rules) { is_listed(result, cliff) }
  }

  // Each is counted once, and the largest jump comes first.
  claim has_no_repeats(result)
  claim every j in 0..result.size {
    every i in 0..j { result[i].may_precede(result[j]) }
  }

  // No one outcome jumps, so a cliff is always at an income where some rule ends.
  prove every cliff: Cliff {
    if cliff.is_real_in(scope, rules) { any_ends_at(rules, cliff.household.income) }
  } by {
    amounts.one_outcome_never_jumps(cliff.below, cliff.household.income)
  }

  var found = List<Cliff>()
  for done, rule in rules {
    invariant every cliff in found {
      cliff.is_real_in(scope, rules) and any_ends_at(rules[..done], cliff.household.income)
    }

    invariant every cliff: Cliff {
      if cliff.is_real_in(scope, rules) and any_ends_at(rules[..done], cliff.household.income) {
        is_listed(found, cliff)
      }
    }

    income = rule.region.income.high
    if not any_ends_at(rules[..done], income) { found.append(find_at_income(scope, rules, income)) }
  }

  found.sorted_by(cliff => cliff.order())
}

fn any_ends_at(rules: [Rule], income: Cents) -> Bool {
  rules.any(rule => rule.region.income.high == income)
}

// Goes from the youngest household up, and keeps the first that it meets at each cliff.
fn find_at_income(scope: Region, rules: [Rule], income: Cents) -> List<Cliff> {
  claim every cliff in result {
    cliff.is_real_in(scope, rules) and cliff.household.income == income
  }

  claim every cliff: Cliff {
    if cliff.is_real_in(scope, rules) and cliff.household.income == income {
      is_listed(result, cliff)
    }
  }

  claim has_no_repeats(result)

  near = rules.filter(it => it.region.income.has(income) or it.region.income.has(income + 1))
  var found = List<Cliff>()
  for age in 0..=region.max_age {
    invariant is_done_to(found, scope, rules, income, age, 0)

    // Within a band, whoever is at a cliff has a neighbor there who has already been met.
    prove bands.one_starts_at(scope, near, :age, age) or every cliff: Cliff {
      if cliff.is_real_in(scope, rules)
          and (cliff.household.income, cliff.household.age) == (income, age) {
        cliff.is_also_at(age - 1, cliff.household.dependents, scope, rules)
      }
    }

    if not bands.one_starts_at(scope, near, :age, age) { continue }
    row = near.filter(it => it.region.age.has(age))
    for dependents in 0..=region.max_dependents {
      invariant is_done_to(found, scope, rules, income, age, dependents)

      household = Household { income, age, dependents }
      prove bands.one_starts_at(scope, row, :dependents, dependents) or every cliff: Cliff {
        if cliff.is_real_in(scope, rules) and cliff.household == household {
          cliff.is_also_at(age, dependents - 1, scope, rules)
        }
      }

      if not bands.one_starts_at(scope, row, :dependents, dependents) { continue }

      // The rules that were filtered out have no say about this household.
      prove every cliff: Cliff {
        if cliff.household == household {
          cliff.is_real_in(scope, row) == cliff.is_real_in(scope, rules)
        }
      }

      cliff = at(scope, row, household) else continue
      if not found.any(it => it.identity() == cliff.identity()) { found.push(cliff) }
    }
  }

  found
}

spec fn Cliff.is_also_at(self, age: Int, dependents: Int, scope: Region, rules: [Rule]) -> Bool {
  if not scope.age.has(age) or not scope.dependents.has(dependents) { return false }
  Cliff { ..self, household: Household { ..@household, age, dependents } }.is_real_in(scope, rules)
}

// `found` has this income's cliffs, as far as the household before this age and these dependents.
spec fn is_done_to(
  found: [Cliff],
  scope: Region,
  rules: [Rule],
  income: Int,
  age: Int,
  dependents: Int,
) -> Bool {
  has_no_repeats(found)
    and (every cliff in found {
      cliff.is_real_in(scope, rules)
        and cliff.household.income == income
        and cliff.is_by(age, dependents - 1)
    })
    and every cliff: Cliff {
      if cliff.is_real_in(scope, rules)
          and cliff.household.income == income
          and cliff.is_by(age, dependents - 1) {
        is_listed(found, cliff)
      }
    }
}
