// What stands between a table and its approval.
import ./content { Content }
import ./finder { Conflict }
import ./region { Household, Region }

pub type Problem = gap(Region) | conflict(Conflict)

// The households that have this problem.
pub fn Problem.region(self) -> Region {
  match self {
    :gap(uncovered) => uncovered
    :conflict(conflict) => conflict.region
  }
}

// The one that the author is confronted with.
pub fn Problem.household(self) -> Household { @region().first() }

pub fn find(content: Content) -> List<Problem> {
  gaps = finder.gaps(content.scope, content.rules).map(gap => Problem.gap(gap))
  conflicts = finder.conflicts(content.scope, content.rules).map(it => Problem.conflict(it))
  gaps + conflicts
}

pub data Tally { gaps: Int = 0, conflicts: Int = 0 }

pub fn Tally.new(problems: [Problem]) -> Tally {
  Tally {
    gaps: problems.count(problem => problem is :gap(_)),
    conflicts: problems.count(problem => problem is :conflict(_)),
  }
}

pub fn Tally.is_clear(self) -> Bool { self == Tally {} }

// Returns words such as "2 gaps, 1 conflict".
pub fn Tally.summary(self) -> Text {
  var parts = List<Text>()
  if @gaps > 0 { parts.push(@gaps.with_noun("gap", "gaps")) }
  if @conflicts > 0 { parts.push(@conflicts.with_noun("conflict", "conflicts")) }
  if parts.is_empty() { "no problems" } else { parts.join(", ") }
}
