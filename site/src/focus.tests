import ../../share/money { Money }
import ../../share/region { box }

const low_gap = Problem.gap(box((0, 9)))
const wide_gap = Problem.gap(box((5, 20)))
const drop = Cliff { household: earning(50), below: :tax(Money { cents: 7 }), above: :exempt }

fn earning(income: Int) -> Household { Household { income, age: 30, dependents: 0 } }

test "the cliffs follow the problems, and a position past the end is the last" {
  expect [0, 1, 2, 3].map(position => Focus([low_gap, wide_gap], [drop], none, position)) == [
    :on_problem(low_gap, Step { position: 0, count: 3 }),
    :on_problem(wide_gap, Step { position: 1, count: 3 }),
    :on_cliff(drop, Step { position: 2, count: 3 }),
    :on_cliff(drop, Step { position: 2, count: 3 }),
  ]
  expect Focus([], [], none, each(0, 3)) is :on_nobody
}

test "a picked household has its first problem, and is never shown as a cliff" {
  (income, problem) = each((5, some(low_gap)), (10, some(wide_gap)), (50, none))
  expect Focus([low_gap, wide_gap], [drop], earning(income), each(0, 2))
    == :on_pick(earning(income), problem)
}
