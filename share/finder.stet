// Finds the households that no rule covers, and those that two rules treat differently. It works on
// whole regions and never samples, so it can't step over a gap of one cent.
import ./bands
import ./region { Axis, Household, Region, Span, any_has, contains, count_having }
import ./rule { Rule, is_covered, is_disputed }

// The lowest incomes come first. Each gap is as long as it can be in dependents, and is joined with
// any that line up with it in age, and then in income. So the cut depends only on who has no rule.
pub fn gaps(scope: Region, rules: [Rule]) -> List<Region> {
  claim every household: Household {
    any_has(result, household) == (scope.has(household) and not is_covered(rules, household))
  }

  // Nobody is counted in two gaps.
  claim every household: Household { count_having(result, household) <= 1 }

  covered = rules.filter_map(rule => rule.region.overlap(scope))
  uncovered(scope, covered.sorted_by(it => it.dependents.low), :income)
    .sorted_by(gap => gap.order())
}

spec fn is_left(part: Region, covered: [Region], household: Household) -> Bool {
  part.has(household) and not any_has(covered, household)
}

// They're in order of their fewest dependents, and have no number of them that `part` doesn't.
spec fn are_lined_up(covered: [Region], part: Region) -> Bool {
  (every it in covered { contains(part.dependents, it.dependents) })
    and every j in 0..covered.size {
      every i in 0..j { covered[i].dependents.low <= covered[j].dependents.low }
    }
}

// Cuts `part` into bands of income, and each of those into bands of age, wherever something in
// `covered` starts or stops. What's left of each band is then joined with what's left of the next.
fn uncovered(part: Region, covered: [Region], axis: Axis) -> List<Region> {
  proved require axis is not :dependents and are_lined_up(covered, part)
  proved require if axis is :age {
    every it in covered { contains(it.income, part.income) }
  }

  claim every household: Household {
    count_having(result, household) == Int(is_left(part, covered, household))
  }

  decreases Int(axis is :income)

  whole = part.along(axis)
  var found = List<Region>(), low: Int = whole.low
  while low <= whole.high {
    invariant whole.low <= low
    invariant every household: Household {
      count_having(found, household)
        == Int(is_left(part, covered, household) and Region.only(household).along(axis).low < low)
    }

    span = bands.first(Span { low, high: whole.high }, covered, axis)
    (band, here) = (part.replacing(axis, span), covered.filter(it => it.along(axis).has(low)))
    found.append(if axis is :income { uncovered(band, here, :age) } else { runs(band, here) })
    low = span.high + 1
  }

  join_along(found, axis)
}

// What's left of `column`, all of whose incomes and ages are in each of `covered`.
fn runs(column: Region, covered: [Region]) -> List<Region> {
  proved require are_lined_up(covered, column)
  proved require every it in covered {
    contains(it.income, column.income) and contains(it.age, column.age)
  }

  claim every household: Household {
    count_having(result, household) == Int(is_left(column, covered, household))
  }

  var found = List<Region>(), low: Int = column.dependents.low
  for done, it in covered {
    invariant column.dependents.low <= low
    invariant every earlier in covered[..done] { earlier.dependents.high < low }
    invariant every household: Household {
      count_having(found, household)
        == Int(is_left(column, covered, household) and household.dependents < low)
    }

    if low < it.dependents.low {
      found.push(Region { ..column, dependents: Span { low, high: it.dependents.low - 1 } })
    }

    low = max(low, it.dependents.high + 1)
  }

  if low <= column.dependents.high {
    found.push(Region { ..column, dependents: Span { low, high: column.dependents.high } })
  }

  found
}

// Joins the regions that line up along `axis`, so that one gap isn't reported as several. There's
// nothing to join in dependents, where `runs` has already made each as long as it can be.
fn join_along(regions: [Region], axis: Axis) -> List<Region> {
  proved require axis is not :dependents

  claim every household: Household {
    count_having(result, household) == count_having(regions, household)
  }

  lined_up = regions.sorted_by(region => line_up_key(region, axis))
  var found = List<Region>()
  for done, region in lined_up {
    invariant every household: Household {
      count_having(found, household) == count_having(lined_up[..done], household)
    }

    if found.last() is some(last) and joined(last, region, axis) is some(both) {
      found[found.size - 1] = both
    } else {
      found.push(region)
    }
  }

  found
}

// Sorting by this puts a region just before the one that continues it in income, or else in age.
fn line_up_key(region: Region, axis: Axis) -> (Int, Int, Int) {
  (income, age, dependents) = region.order()
  if axis is :income { (age, dependents, income) } else { (income, dependents, age) }
}

// Returns one region in place of two, if `next` starts just where `region` ends.
fn joined(region: Region, next: Region, axis: Axis) -> Region? {
  claim if result is some(both) {
    every household: Household {
      Int(both.has(household)) == Int(region.has(household)) + Int(next.has(household))
    }
  }

  (first, second) = (region.along(axis), next.along(axis))
  if first.high + 1 != second.low or region.replacing(axis, second) != next { return none }
  region.replacing(axis, Span { low: first.low, high: second.high })
}

// Two rules, and the households that they give different outcomes to.
pub data Conflict { first: Rule, second: Rule, region: Region }

// Both rules apply to this household, which is in the declared ranges, and their outcomes differ.
pub spec fn disagree_on(scope: Region, a: Rule, b: Rule, household: Household) -> Bool {
  scope.has(household)
    and a.region.has(household)
    and b.region.has(household)
    and a.outcome != b.outcome
}

pub spec fn disagree(scope: Region, a: Rule, b: Rule) -> Bool {
  any household: Household { disagree_on(scope, a, b, household) }
}

// It names two of the table's rules, and has just the households that those two disagree on.
pub spec fn Conflict.is_real_in(self, scope: Region, rules: [Rule]) -> Bool {
  rules.has(@first) and rules.has(@second) and every household: Household {
    @region.has(household) == disagree_on(scope, @first, @second, household)
  }
}

pub spec fn pairs_that_disagree(scope: Region, rules: [Rule]) -> Int {
  range_list(0, rules.size)
    .sum(i => rules[..i].count(earlier => disagree(scope, earlier, rules[i])))
}

spec fn any_conflict_has(found: [Conflict], household: Household) -> Bool {
  any conflict in found { conflict.region.has(household) }
}

pub fn conflicts(scope: Region, rules: [Rule]) -> List<Conflict> {
  claim every household: Household {
    any_conflict_has(result, household) == (scope.has(household) and is_disputed(rules, household))
  }

  // There's one for each pair of rules that disagree, and no others.
  claim every conflict in result { conflict.is_real_in(scope, rules) }
  claim result.size == pairs_that_disagree(scope, rules)
  claim every j in 0..rules.size {
    every i in 0..j {
      if disagree(scope, rules[i], rules[j]) {
        any conflict in result { conflict.first == rules[i] and conflict.second == rules[j] }
      }
    }
  }

  var found = List<Conflict>()
  for done, rule in rules {
    // So far, it has found every dispute among the earlier rules.
    invariant every household: Household {
      any_conflict_has(found, household)
        == (scope.has(household) and is_disputed(rules[..done], household))
    }

    invariant every conflict in found { conflict.is_real_in(scope, rules) }
    invariant found.size == range_list(0, done)
      .sum(i => rules[..i].count(earlier => disagree(scope, earlier, rules[i])))

    found.append(conflicts_with(scope, rules[..done], rule))
  }

  found.sorted_by(conflict => conflict.region.order())
}

fn conflicts_with(scope: Region, others: [Rule], rule: Rule) -> List<Conflict> {
  claim every household: Household {
    any_conflict_has(result, household)
      == (scope.has(household) and rule.region.has(household) and any other in others {
        other.region.has(household) and other.outcome != rule.outcome
      })
  }

  claim result.size == others.count(other => disagree(scope, other, rule))
  claim every conflict in result {
    others.has(conflict.first) and conflict.second == rule and every household: Household {
      conflict.region.has(household) == disagree_on(scope, conflict.first, rule, household)
    }
  }

  claim every other in others {
    if disagree(scope, other, rule) {
      any conflict in result { conflict.first == other }
    }
  }

  others.filter_map(other => conflict_between(scope, other, rule))
}

fn conflict_between(scope: Region, first: Rule, second: Rule) -> Conflict? {
  claim (result is not none) == disagree(scope, first, second)
  claim if result is some(found) {
    found.first == first and found.second == second and every household: Household {
      found.region.has(household) == disagree_on(scope, first, second, household)
    }
  }

  if first.outcome == second.outcome { return none }
  shared = try first.region.overlap(second.region)
  region = try shared.overlap(scope)
  prove disagree_on(scope, first, second, region.first())
  Conflict { first, second, region }
}

pub spec fn gives_everyone_one_outcome(scope: Region, rules: [Rule]) -> Bool {
  every household: Household {
    if scope.has(household) {
      is_covered(rules, household) and not is_disputed(rules, household)
    }
  }
}

pub fn is_complete(scope: Region, rules: [Rule]) -> Bool {
  claim result == gives_everyone_one_outcome(scope, rules)

  unsettled_household(scope, rules) is none
}

// Returns a household that's in a gap or a conflict, if there is one.
fn unsettled_household(scope: Region, rules: [Rule]) -> Household? {
  claim match result {
    some(household) =>
      scope.has(household) and (not is_covered(rules, household) or is_disputed(rules, household))
    none => gives_everyone_one_outcome(scope, rules)
  }

  if gaps(scope, rules).first() is some(gap) { return gap.first() }
  conflicts(scope, rules).first()?.region.first()
}
