// Finds the households that no rule covers, and those that two rules treat differently. It works on
// whole regions and never samples, so it can't step over a gap of one cent.
import ./region { Household, Region, any_has, count_having }
import ./rule { Rule, is_covered, is_disputed }

// Starts with everyone in `scope`, and cuts out each rule. The lowest incomes come first.
pub fn gaps(scope: Region, rules: [Rule]) -> List<Region> {
  claim every household: Household {
    any_has(result, household) == (scope.has(household) and not is_covered(rules, household))
  }

  // Nobody is counted in two gaps.
  claim every household: Household { count_having(result, household) <= 1 }

  var left: List<Region> = [scope]
  for done, rule in rules {
    invariant every household: Household {
      count_having(left, household)
        == Int(scope.has(household) and not is_covered(rules[..done], household))
    }

    left = cut_out(left, rule.region)
  }

  region.join_neighbors(left).sorted_by(gap => gap.order())
}

fn cut_out(pieces: [Region], hole: Region) -> List<Region> {
  claim every household: Household {
    count_having(result, household)
      == if hole.has(household) { 0 } else { count_having(pieces, household) }
  }

  var left = List<Region>()
  for done, piece in pieces {
    invariant every household: Household {
      count_having(left, household)
        == if hole.has(household) { 0 } else { count_having(pieces[..done], household) }
    }

    left.append(piece.without(hole))
  }

  left
}

// Two rules, and the households that they give different outcomes to.
pub data Conflict { first: Rule, second: Rule, region: Region }

// Both rules apply to this household, which is in the declared ranges, and their outcomes differ.
pub spec fn disagree_on(scope: Region, a: Rule, b: Rule, household: Household) -> Bool {
  scope.has(household)
    and a.region.has(household)
    and b.region.has(household)
    and a.outcome != b.outcome
}

pub spec fn disagree(scope: Region, a: Rule, b: Rule) -> Bool {
  any household: Household { disagree_on(scope, a, b, household) }
}

// It names two of the table's rules, and has just the households that those two disagree on.
pub spec fn Conflict.is_real_in(self, scope: Region, rules: [Rule]) -> Bool {
  rules.has(@first) and rules.has(@second) and every household: Household {
    @region.has(household) == disagree_on(scope, @first, @second, household)
  }
}

pub spec fn pairs_that_disagree(scope: Region, rules: [Rule]) -> Int {
  range_list(0, rules.size)
    .sum(i => rules[..i].count(earlier => disagree(scope, earlier, rules[i])))
}

spec fn any_conflict_has(found: [Conflict], household: Household) -> Bool {
  any conflict in found { conflict.region.has(household) }
}

pub fn conflicts(scope: Region, rules: [Rule]) -> List<Conflict> {
  claim every household: Household {
    any_conflict_has(result, household) == (scope.has(household) and is_disputed(rules, household))
  }

  // There's one for each pair of rules that disagree, and no others.
  claim every conflict in result { conflict.is_real_in(scope, rules) }
  claim result.size == pairs_that_disagree(scope, rules)
  claim every j in 0..rules.size {
    every i in 0..j {
      if disagree(scope, rules[i], rules[j]) {
        any conflict in result { conflict.first == rules[i] and conflict.second == rules[j] }
      }
    }
  }

  var found = List<Conflict>()
  for done, rule in rules {
    // So far, it has found every dispute among the earlier rules.
    invariant every household: Household {
      any_conflict_has(found, household)
        == (scope.has(household) and is_disputed(rules[..done], household))
    }

    invariant every conflict in found { conflict.is_real_in(scope, rules) }
    invariant found.size == range_list(0, done)
      .sum(i => rules[..i].count(earlier => disagree(scope, earlier, rules[i])))

    found.append(conflicts_with(scope, rules[..done], rule))
  }

  found.sorted_by(conflict => conflict.region.order())
}

fn conflicts_with(scope: Region, others: [Rule], rule: Rule) -> List<Conflict> {
  claim every household: Household {
    any_conflict_has(result, household)
      == (scope.has(household) and rule.region.has(household) and any other in others {
        other.region.has(household) and other.outcome != rule.outcome
      })
  }

  claim result.size == others.count(other => disagree(scope, other, rule))
  claim every conflict in result {
    others.has(conflict.first) and conflict.second == rule and every household: Household {
      conflict.region.has(household) == disagree_on(scope, conflict.first, rule, household)
    }
  }

  claim every other in others {
    if disagree(scope, other, rule) {
      any conflict in result { conflict.first == other }
    }
  }

  others.filter_map(other => conflict_between(scope, other, rule))
}

fn conflict_between(scope: Region, first: Rule, second: Rule) -> Conflict? {
  claim (result is not none) == disagree(scope, first, second)
  claim if result is some(found) {
    found.first == first and found.second == second and every household: Household {
      found.region.has(household) == disagree_on(scope, first, second, household)
    }
  }

  if first.outcome == second.outcome { return none }
  shared = try first.region.overlap(second.region)
  region = try shared.overlap(scope)
  prove disagree_on(scope, first, second, region.first())
  Conflict { first, second, region }
}

pub spec fn gives_everyone_one_outcome(scope: Region, rules: [Rule]) -> Bool {
  every household: Household {
    if scope.has(household) {
      is_covered(rules, household) and not is_disputed(rules, household)
    }
  }
}

pub fn is_complete(scope: Region, rules: [Rule]) -> Bool {
  claim result == gives_everyone_one_outcome(scope, rules)

  unsettled_household(scope, rules) is none
}

// Returns a household that's in a gap or a conflict, if there is one.
fn unsettled_household(scope: Region, rules: [Rule]) -> Household? {
  claim match result {
    some(household) =>
      scope.has(household) and (not is_covered(rules, household) or is_disputed(rules, household))
    none => gives_everyone_one_outcome(scope, rules)
  }

  if gaps(scope, rules).first() is some(gap) { return gap.first() }
  conflicts(scope, rules).first()?.region.first()
}
