import ./region { box }

test "a blank end has no limit" {
  expect Limits {}.region() == box((0, max_cents))
  expect Limits { age: Ages { from: 65 } }.region() == box((0, max_cents), age: (65, max_age))
}

test "an end at zero is a limit, and isn't taken for a blank" {
  childless = box((0, 0), dependents: (0, 0))
  expect Limits(childless)
    == Limits { income: Incomes { to: Money { cents: 0 } }, dependents: Counts { to: 0 } }
}
