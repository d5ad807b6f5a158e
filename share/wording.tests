import ./money { Money }
import ./percent { Percent }
import ./region { box, max_cents }
import ./rule { bracket }

test "a range says both of its ends, unless it's open" {
  expect ranges(box((0, 1_200_000), age: (65, 150), dependents: (2, 2)))
    == "income $0.00 to $12,000.00, age 65 and up, 2 dependents"
  expect ranges(box((1, max_cents), age: (18, 149)))
    == "income $0.01 and up, age 18 to 149, any number of dependents"
  expect ranges(box((0, max_cents), dependents: (0, 0))) == "any income, any age, no dependents"
  expect phrase(:dependents, Span { low: 3, high: 99 }) == "3 or more dependents"
}

test "a column is headed Any age only if it holds every age" {
  expect age_heading(Span { low: 0, high: 150 }) == "Any age"
  expect age_heading(Span { low: 1, high: 150 }) == "Age 1 and up"
  expect age_heading(Span { low: 0, high: 149 }) == "Age 0 to 149"
}

test "an outcome keeps every digit that matters" {
  expect outcome(:rate(Percent(10))) == "Tax at 10%"
    and outcome(:rate(Percent(100))) == "Tax at 100%"
  expect outcome(:rate(Percent(3.876))) == "Tax at 3.876%"
  expect outcome(:tax(Money { cents: 50 })) == "Tax of $0.50"
  expect outcome(:credit(Money { cents: 120_000 })) == "Credit of $1,200.00"
  expect outcome(bracket(180_000, 22, 1_500_000))
    == "Tax of $1,800.00 plus 22% of income over $15,000.00"
  expect outcome(bracket(0, 0.125, 1)) == "Tax of $0.00 plus 0.125% of income over $0.01"
}

// The redline compares words, so it would hide a change between two ranges that read the same.
test "no two ranges read the same" {
  axis = each(Axis.all)
  ends = [0, 1, 2, 10, axis.top() - 1, axis.top()]
  phrases = ends.flat_map(low => ends
    .filter(high => low <= high)
    .map(high => phrase(axis, Span { low, high })))
  expect Set.of(phrases).size == 21
}

test "a table's lines have each of its parts" {
  household = Household { income: 5, age: 40, dependents: 0 }
  content = Content {
    title: "Levy",
    purpose: "Relief",
    scope: box((0, 99)),
    rules: [
      Rule { number: 2, label: "Low", region: box((1, 9), age: (65, 150)), outcome: :exempt },
    ],
    tests: [
      TestCase {
        number: 3,
        household,
        expected: :outcome(:exempt),
        reason: "Section 4",
        set_by: "Rita",
      },
      TestCase { number: 4, household, expected: :amount(700), set_by: "Rita" },
      TestCase { number: 5, household, expected: :amount(-700), set_by: "Rita" },
    ],
  }

  expect lines(content) == [
    "Title: Levy",
    "Purpose: Relief",
    "Must cover: income $0.00 to $0.99, any age, any number of dependents",
    "R2 “Low”: Exempt for income $0.01 to $0.09, age 65 and up, any number of dependents",
    "T3: Exempt expected for $0.05, age 40, no dependents (Section 4)",
    "T4: Owes $7.00 expected for $0.05, age 40, no dependents",
    "T5: Receives $7.00 expected for $0.05, age 40, no dependents",
  ]
}
