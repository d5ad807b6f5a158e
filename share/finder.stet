// Finds the households that no rule covers, and those that two rules treat differently. It works on
// whole regions and never samples, so it can't step over a gap of one cent.
import ./region { Household, Region, any_has }
import ./rule { Rule, is_covered, is_disputed }

// Starts with everyone in `scope`, and cuts out each rule. The lowest incomes come first.
pub fn gaps(scope: Region, rules: [Rule]) -> List<Region> {
  claim every household: Household {
    any_has(result, household) == (scope.has(household) and not is_covered(rules, household))
  }

  var left: List<Region> = [scope]
  for rule in rules { left = left.flat_map(piece => piece.without(rule.region)) }
  region.join_neighbors(left).sorted_by(gap => gap.order())
}

// Two rules, and the households that they give different outcomes to.
pub data Conflict { first: Rule, second: Rule, region: Region }

spec fn any_conflict_has(found: [Conflict], household: Household) -> Bool {
  any conflict in found { conflict.region.has(household) }
}

pub fn conflicts(scope: Region, rules: [Rule]) -> List<Conflict> {
  claim every household: Household {
    any_conflict_has(result, household) == (scope.has(household) and is_disputed(rules, household))
  }

  var found = List<Conflict>()
  for done, rule in rules {
    // So far, it has found every dispute among the earlier rules.
    invariant every household: Household {
      any_conflict_has(found, household)
        == (scope.has(household) and is_disputed(rules[..done], household))
    }

    found.append(conflicts_with(scope, rules[..done], rule))
  }

  found.sorted_by(conflict => conflict.region.order())
}

fn conflicts_with(scope: Region, others: [Rule], rule: Rule) -> List<Conflict> {
  claim every household: Household {
    any_conflict_has(result, household)
      == (scope.has(household) and rule.region.has(household) and any other in others {
        other.region.has(household) and other.outcome != rule.outcome
      })
  }

  others.filter_map(other => conflict_between(scope, other, rule))
}

fn conflict_between(scope: Region, first: Rule, second: Rule) -> Conflict? {
  if first.outcome == second.outcome { return none }
  shared = try first.region.overlap(second.region)
  Conflict { first, second, region: try shared.overlap(scope) }
}

pub spec fn gives_everyone_one_outcome(scope: Region, rules: [Rule]) -> Bool {
  every household: Household {
    if scope.has(household) {
      is_covered(rules, household) and not is_disputed(rules, household)
    }
  }
}

pub fn is_complete(scope: Region, rules: [Rule]) -> Bool {
  claim result == gives_everyone_one_outcome(scope, rules)

  unsettled_household(scope, rules) is none
}

// Returns a household that's in a gap or a conflict, if there is one.
fn unsettled_household(scope: Region, rules: [Rule]) -> Household? {
  claim match result {
    some(household) =>
      scope.has(household) and (not is_covered(rules, household) or is_disputed(rules, household))
    none => gives_everyone_one_outcome(scope, rules)
  }

  if gaps(scope, rules).first() is some(gap) { return gap.first() }
  conflicts(scope, rules).first()?.region.first()
}
