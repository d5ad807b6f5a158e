import ./finder { numbered }
import ./money { Money }
import ./percent { Percent }
import ./region { TinyRegion, box, tiny_households }
import ./rule { bracket }

const everyone = box((0, max_cents))

fn tax(cents: Cents) -> Outcome { :tax(Money { cents }) }

// Each cliff's lower income, age, dependents and jump.
fn outline(scope: Region, rows: [(Region, Outcome)]) -> List<(Int, Int, Int, Int)> {
  find(scope, numbered(rows)).map(it => {
    (Int(it.household.income), Int(it.household.age), Int(it.household.dependents), it.jump())
  })
}

test "a step of one cent isn't a cliff, and a step of two is, up or down" {
  (above, jump) = each((98, some(-2)), (99, none), (100, none), (101, none), (102, some(2)))
  rules = numbered([(box((0, 50)), tax(100)), (box((51, max_cents)), tax(above))])
  expect find(everyone, rules).first()?.jump() == jump
}

test "a credit counts as a negative amount, and the very last cent can be a cliff" {
  credit = Outcome.credit(Money { cents: max_cents })
  rows = [
    (box((0, max_cents - 1)), credit),
    (box((max_cents, max_cents)), bracket(max_cents, 100, 0)),
  ]
  expect outline(everyone, rows) == [(max_cents - 1, 0, 0, 3 * max_cents)]
}

test "there's no cliff across a gap, beside a conflict or at the edge of the declared ranges" {
  low = (box((0, 50)), Outcome.exempt)
  high = (box((51, 99)), tax(500))
  expect outline(everyone, [low, high]) == [(50, 0, 0, 500)]
  expect outline(everyone, [(box((0, 49)), :exempt), high]).is_empty()
  expect outline(everyone, [low, high, (each(box((50, 50)), box((51, 51))), tax(7))]).is_empty()
  expect outline(each(box((0, 50)), box((51, 99))), [low, high]).is_empty()
}

test "a cliff is shown by its youngest household that isn't in a conflict" {
  rows = [
    (box((0, 50), age: (70, 150)), Outcome.exempt),
    (box((0, 50), dependents: (3, 99)), Outcome.exempt),
    (box((51, 99)), tax(500)),
    (box((51, 51), age: (0, 20)), tax(7)),
    (box((0, 99), age: (21, 21), dependents: (0, 98)), tax(7)),
  ]
  expect outline(box((0, 99), age: (18, 150)), rows) == [(50, 21, 99, 500)]
}

test "equal jumps go by income, then age, then dependents, whichever way they jump" {
  rows = [
    (box((61, 99)), Outcome.exempt),
    (box((51, 60)), tax(500)),
    (box((0, 50), age: (65, 150)), Outcome.exempt),
    (box((0, 50), age: (0, 64), dependents: (2, 99)), tax(1_000)),
    (box((0, 50), age: (0, 64), dependents: (0, 1)), bracket(1_000, 1, 99)),
  ]
  expect outline(everyone, rows)
    == [(50, 0, 0, -500), (50, 0, 2, -500), (50, 65, 0, 500), (60, 0, 0, -500)]
}

// ## Against asking each household

type Pick = Int where 0 <= it <= 5
data Drawn { covers: TinyRegion, pick: Pick }

// At these tiny incomes, some pairs come to the same amount, and some are a cent or two apart.
fn picked(pick: Pick) -> Outcome {
  [
    Outcome.exempt,
    :rate(Percent(100)),
    tax(2),
    tax(3),
    :credit(Money { cents: 1 }),
    bracket(2, 50, 1),
  ][pick]
}

fn only_outcome(scope: Region, rules: [Rule], household: Household) -> Outcome? {
  outcomes = rules.filter(it => it.region.has(household)).map(it => it.outcome)
  first = try outcomes.first()
  if scope.has(household) and outcomes.all(it => it == first) { first } else { none }
}

// The households come in order of income, then age, then dependents, and the sort is stable.
fn ask_everyone(scope: Region, rules: [Rule]) -> List<Cliff> {
  var found = List<(Int, Cliff)>()
  for household in tiny_households() {
    below = only_outcome(scope, rules, household) else continue
    above = only_outcome(scope, rules, Household { ..household, income: household.income + 1 })
      else continue
    size = (due(above, household.income + 1) - due(below, household.income)).abs()
    is_counted = found.any(((_, it)) => {
      it.household.income == household.income and it.below == below and it.above == above
    })

    if size > 1 and not is_counted { found.push((size, Cliff { household, below, above })) }
  }

  found.sorted_by(it => -it.0).map(it => it.1)
}

test "the cliffs agree with asking each household" (within: TinyRegion, drawn: List<Drawn>) {
  // Rules that are drawn at random mostly conflict, so this also cuts each out of the later ones.
  are_apart = each(false, true)
  var rows = List<(Region, Outcome)>()
  for it in drawn {
    pieces = if are_apart {
      finder.gaps(it.covers.region(), numbered(rows))
    } else {
      [it.covers.region()]
    }

    rows.append(pieces.map(piece => (piece, picked(it.pick))))
  }

  (scope, rules) = (each(within.region(), everyone), numbered(rows))
  expect find(scope, rules) == ask_everyone(scope, rules)
}
