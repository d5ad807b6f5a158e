import ./money { Money }
import ./percent { Exact }
import ./rule { bracket }

test "half a cent goes up, and anything less goes down" {
  expect [4, 5, 14, 15, 25].map(income => due(:rate(Percent(10)), income)) == [0, 1, 1, 2, 3]
  expect [49_999, 50_000].map(income => due(:rate(Percent(0.001)), income)) == [0, 1]
}

test "at or under its threshold, a bracket comes to just its base" {
  expect [0, 999, 1_000, 1_001].map(income => due(bracket(70, 100, 1_000), income))
    == [70, 70, 70, 71]
}

test "the other outcomes don't depend on the income, and a credit is below zero" {
  (income, sum) = (each(0, max_cents), Money { cents: 90_000 })
  expect (due(:exempt, income), due(:tax(sum), income), due(:credit(sum), income))
    == (0, 90_000, -90_000)
}

type Thousandths = Int where 1 <= it <= 100_000

test "a bracket agrees with working it out in one wide product" (
  base: Cents,
  rate: Thousandths,
  threshold: Cents,
  income: Cents,
) {
  if base == 0 and threshold == 0 { return }
  over = if income > threshold { i128(income - threshold) } else { i128(0) }
  expect due(bracket(base, Exact.units(rate), threshold), income)
    == Int((i128(base) * 100_000 + over * rate + 50_000) / 100_000)
}
