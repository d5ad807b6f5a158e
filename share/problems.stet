// What stands between a table and its approval.
import ./content { Content }
import ./finder { Conflict }
import ./region { Household, Region }
import ./rule { is_covered, is_disputed }
import ./test_case { TestCase }

pub type Problem = gap(Region) | conflict(Conflict) | failing_test(TestCase)

// The households that have this problem.
pub fn Problem.region(self) -> Region {
  match self {
    :gap(uncovered) => uncovered
    :conflict(conflict) => conflict.region
    :failing_test(failing) => Region.only(failing.household)
  }
}

// The one that the author is confronted with.
pub fn Problem.household(self) -> Household { @region().first() }

pub spec fn Problem.is_real_in(self, content: Content) -> Bool {
  match self {
    :gap(_) => content.scope.has(@household()) and not is_covered(content.rules, @household())
    :conflict(_) => content.scope.has(@household()) and is_disputed(content.rules, @household())
    :failing_test(failing) => not failing.is_met_by(content.scope, content.rules)
  }
}

pub fn find(content: Content) -> List<Problem> {
  // The author is never sent after a household that's fine, or told too soon that she has finished.
  claim every problem in result { problem.is_real_in(content) }
  claim if result.is_empty() { content.is_sound() }

  gaps = finder.gaps(content.scope, content.rules).map(gap => Problem.gap(gap))
  conflicts = finder.conflicts(content.scope, content.rules).map(it => Problem.conflict(it))
  failing = content.tests.filter(it => not it.passes(content.scope, content.rules))
  gaps + conflicts + failing.map(it => Problem.failing_test(it))
}

pub data Tally { gaps: Int = 0, conflicts: Int = 0, failing_tests: Int = 0 }

pub fn Tally.new(problems: [Problem]) -> Tally {
  Tally {
    gaps: problems.count(problem => problem is :gap(_)),
    conflicts: problems.count(problem => problem is :conflict(_)),
    failing_tests: problems.count(problem => problem is :failing_test(_)),
  }
}

pub fn Tally.is_clear(self) -> Bool { self == Tally {} }

// Returns words such as "2 gaps, 1 conflict".
pub fn Tally.summary(self) -> Text {
  var parts = List<Text>()
  if @gaps > 0 { parts.push(@gaps.with_noun("gap", "gaps")) }
  if @conflicts > 0 { parts.push(@conflicts.with_noun("conflict", "conflicts")) }
  if @failing_tests > 0 {
    parts.push(@failing_tests.with_noun("failing test", "failing tests"))
  }

  if parts.is_empty() { "no problems" } else { parts.join(", ") }
}
