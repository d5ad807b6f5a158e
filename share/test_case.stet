// A household that a reviewer has set as a test, and the outcome that she expects for it.
import ./money { Money }
import ./region { Age, Dependents, Household, Region }
import ./rule { Outcome, Rule, is_covered }
import ./typed_outcome { TypedOutcome }

pub type Reason = Text where it.char_count() <= 300, "Keep the reason to 300 characters."

// `set_by` is the name of the reviewer who last changed it.
pub data TestCase {
  key number: Int,
  household: Household,
  expected: Outcome,
  reason: Reason = "",
  set_by: Text,
}

// A test as its form has it.
pub data Expectation {
  income: Money,
  age: Age,
  dependents: Dependents,
  outcome: TypedOutcome,
  reason: Reason = "",
}

pub fn Expectation.numbered(self, number: Int, set_by: Str) -> TestCase {
  household = Household { income: @income.cents, age: @age, dependents: @dependents }
  TestCase { number, household, expected: @outcome.outcome(), reason: @reason, set_by }
}

pub fn TestCase.expectation(self) -> Expectation {
  Household { income, age, dependents } = @household
  Expectation {
    income: Money { cents: income },
    age,
    dependents,
    outcome: TypedOutcome(@expected),
    reason: @reason,
  }
}

pub spec fn TestCase.is_met_by(self, scope: Region, rules: [Rule]) -> Bool {
  scope.has(@household) and is_covered(rules, @household) and every rule in rules {
    if rule.region.has(@household) { rule.outcome == @expected }
  }
}

pub fn TestCase.passes(self, scope: Region, rules: [Rule]) -> Bool {
  claim result == @is_met_by(scope, rules)

  rule.verdict(scope, rules, @household) == :settled(@expected)
}
