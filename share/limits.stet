// A region as a form has it. An end that's left blank has no limit.
import ./money { Money }
import ./region { Age, Dependents, Household, Region, Span, max_age, max_cents, max_dependents }

pub data Incomes { from: Money? = none, to: Money? = none }
  where (from?.cents else 0) <= (to?.cents else max_cents), "The incomes end before they start."

pub data Ages { from: Age? = none, to: Age? = none }
  where (from else 0) <= (to else max_age), "The ages end before they start."

pub data Counts { from: Dependents? = none, to: Dependents? = none }
  where (from else 0) <= (to else max_dependents), "The dependents end before they start."

pub data Limits {
  income: Incomes = Incomes {},
  age: Ages = Ages {},
  dependents: Counts = Counts {},
}

spec fn is_between(from: Int?, value: Int, to: Int?) -> Bool {
  (if from is some(low) { low <= value }) and (if to is some(high) { value <= high })
}

pub fn Limits.region(self) -> Region {
  // Both ends are included, and one that's blank keeps nobody out.
  claim every household: Household {
    result.has(household)
      == (is_between(@income.from?.cents, household.income, @income.to?.cents)
        and is_between(@age.from, household.age, @age.to)
        and is_between(@dependents.from, household.dependents, @dependents.to))
  }

  Region {
    income: Span { low: @income.from?.cents else 0, high: @income.to?.cents else max_cents },
    age: Span { low: @age.from else 0, high: @age.to else max_age },
    dependents: Span { low: @dependents.from else 0, high: @dependents.to else max_dependents },
  }
}

pub fn Limits.new(region: Region) -> Limits {
  // Opening a form and saving it doesn't move a boundary.
  claim result.region() == region

  Region { income, age, dependents } = region
  Limits {
    income: Incomes {
      from: if income.low > 0 { some(Money { cents: income.low }) } else { none },
      to: if income.high < max_cents { some(Money { cents: income.high }) } else { none },
    },
    age: Ages {
      from: if age.low > 0 { some(age.low) } else { none },
      to: if age.high < max_age { some(age.high) } else { none },
    },
    dependents: Counts {
      from: if dependents.low > 0 { some(dependents.low) } else { none },
      to: if dependents.high < max_dependents { some(dependents.high) } else { none },
    },
  }
}
