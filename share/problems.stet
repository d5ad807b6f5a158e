// What stands between a table and its approval.
import ./content { Content }
import ./finder { Conflict }
import ./region { Household, Region }
import ./rule { is_covered }
import ./test_case { TestCase }

pub type Problem = gap(Region) | conflict(Conflict) | failing_test(TestCase)

// The households that have this problem.
pub fn Problem.region(self) -> Region {
  claim every household: Household {
    result.has(household) == match self {
      :gap(uncovered) => uncovered.has(household)
      :conflict(conflict) => conflict.region.has(household)
      :failing_test(failing) => household == failing.household
    }
  }

  match self {
    :gap(uncovered) => uncovered
    :conflict(conflict) => conflict.region
    :failing_test(failing) => Region.only(failing.household)
  }
}

// The one that the author is confronted with.
pub fn Problem.household(self) -> Household {
  claim @region().has(result)

  @region().first()
}

// What its card says is true of every household in its region.
pub spec fn Problem.is_real_in(self, content: Content) -> Bool {
  match self {
    :gap(uncovered) => every household: Household {
      if uncovered.has(household) {
        content.scope.has(household) and not is_covered(content.rules, household)
      }
    }
    :conflict(conflict) => conflict.is_real_in(content.scope, content.rules)
    :failing_test(failing) =>
      content.tests.has(failing) and not failing.is_met_by(content.scope, content.rules)
  }
}

pub spec fn gaps_having(problems: [Problem], household: Household) -> Int {
  problems.count(it => it is :gap(uncovered) and uncovered.has(household))
}

pub fn find(content: Content) -> List<Problem> {
  spec scope = content.scope
  spec rules = content.rules

  // The author is never sent after a household that's fine, or told too soon that she has finished.
  claim every problem in result { problem.is_real_in(content) }
  claim result.is_empty() == content.is_sound()

  // Each household that has no rule is in exactly one gap.
  claim every household: Household {
    gaps_having(result, household) == Int(scope.has(household) and not is_covered(rules, household))
  }

  // Each pair of rules that disagree has exactly one conflict.
  claim result.count(it => it is :conflict(_)) == finder.pairs_that_disagree(scope, rules)
  claim every j in 0..rules.size {
    every i in 0..j {
      if finder.disagree(scope, rules[i], rules[j]) {
        any problem in result {
          problem is :conflict(it) and it.first == rules[i] and it.second == rules[j]
        }
      }
    }
  }

  // Each test that fails is listed exactly once.
  claim result.count(it => it is :failing_test(_))
    == content.tests.count(it => not it.is_met_by(scope, rules))
  claim every test_case in content.tests {
    test_case.is_met_by(scope, rules) or result.has(:failing_test(test_case))
  }

  found_gaps = finder.gaps(content.scope, content.rules)
  gaps = found_gaps.map(gap => Problem.gap(gap))
  conflicts = finder.conflicts(content.scope, content.rules).map(it => Problem.conflict(it))
  failed = content.tests.filter(it => not it.passes(content.scope, content.rules))
  failing = failed.map(it => Problem.failing_test(it))

  // Each kind is counted in its own list, and in neither of the others.
  prove every household: Household {
    gaps_having(gaps, household) == region.count_having(found_gaps, household)
  }

  prove every household: Household { gaps_having(conflicts, household) == 0 }
  prove every household: Household {
    gaps_having(gaps + conflicts + failing, household) == region.count_having(found_gaps, household)
  }

  prove every household: Household {
    region.count_having(found_gaps, household)
      == Int(scope.has(household) and not is_covered(rules, household))
  }

  prove gaps.count(it => it is :conflict(_)) == 0
  prove conflicts.count(it => it is :conflict(_)) == conflicts.size
  prove gaps.count(it => it is :failing_test(_)) == 0
  prove conflicts.count(it => it is :failing_test(_)) == 0

  // A region is never empty, so any gap or conflict has a household that the table fails.
  prove if gaps.size > 0 { not content.is_sound() } by {
    prove found_gaps[0].has(found_gaps[0].first())
  }

  prove if conflicts.size > 0 { not content.is_sound() } by {
    prove conflicts[0].region().has(conflicts[0].household())
  }

  gaps + conflicts + failing
}

pub data Tally { gaps: Int = 0, conflicts: Int = 0, failing_tests: Int = 0 }

pub fn Tally.new(problems: [Problem]) -> Tally {
  claim result.gaps == problems.count(it => it is :gap(_))
  claim result.conflicts == problems.count(it => it is :conflict(_))
  claim result.failing_tests == problems.count(it => it is :failing_test(_))
  claim result.is_clear() == problems.is_empty()

  Tally {
    gaps: problems.count(problem => problem is :gap(_)),
    conflicts: problems.count(problem => problem is :conflict(_)),
    failing_tests: problems.count(problem => problem is :failing_test(_)),
  }
}

pub spec fn Tally.is_right_for(self, content: Content) -> Bool {
  opaque
  @is_clear() == content.is_sound()
    and @conflicts == finder.pairs_that_disagree(content.scope, content.rules)
    and @failing_tests == content.tests.count(it => not it.is_met_by(content.scope, content.rules))
}

pub fn Tally.is_clear(self) -> Bool { self == Tally {} }

// Returns words such as "2 gaps, 1 conflict".
pub fn Tally.summary(self) -> Text {
  var parts = List<Text>()
  if @gaps > 0 { parts.push(@gaps.with_noun("gap", "gaps")) }
  if @conflicts > 0 { parts.push(@conflicts.with_noun("conflict", "conflicts")) }
  if @failing_tests > 0 {
    parts.push(@failing_tests.with_noun("failing test", "failing tests"))
  }

  if parts.is_empty() { "no problems" } else { parts.join(", ") }
}
