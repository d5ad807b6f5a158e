// Works out which household is on the card, and why.
import ../../share/cliffs { Cliff }
import ../../share/problems { Problem }
import ../../share/region { Household }

// How far the reader has stepped through the findings, counting from 0.
pub data Step { position: Int, count: Int }

pub type Focus =
  | on_pick(Household, Problem?)
  | on_problem(Problem, Step)
  | on_cliff(Cliff, Step)
  | on_nobody

// A household that she has picked comes first, with the first problem that it has. Otherwise she
// steps through the problems and then the cliffs, so once one is settled, the next takes its place.
pub fn Focus.new(problems: [Problem], cliffs: [Cliff], picked: Household?, position: Int) -> Focus {
  if picked is some(household) {
    return :on_pick(household, problems.first_where(it => it.region().has(household)))
  }

  count = problems.size + cliffs.size
  if count == 0 { return :on_nobody }
  step = Step { position: min(position, count - 1), count }
  if problems.get(step.position) is some(problem) { return :on_problem(problem, step) }
  :on_cliff(cliffs[step.position - problems.size], step)
}

pub table Focus.household(self) -> Household? {
  :on_pick(picked, _)     => picked
  :on_problem(problem, _) => problem.household()
  :on_cliff(cliff, _)     => cliff.household
  :on_nobody              => none
}

pub table Focus.problem(self) -> Problem? {
  :on_pick(_, problem)    => problem
  :on_problem(problem, _) => problem
  else                    => none
}

pub fn Focus.cliff(self) -> Cliff? {
  if self is :on_cliff(cliff, _) { cliff } else { none }
}

pub fn Focus.step(self) -> Step? {
  if self is :on_problem(_, step) | :on_cliff(_, step) { step } else { none }
}
