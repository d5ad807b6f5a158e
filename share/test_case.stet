// A household that a reviewer has set as a test, and the outcome or the amount that she expects.
import bytes { Bytes }
import ./amounts { Due, due }
import ./money { Money, Owed }
import ./region { Age, Dependents, Household, Region }
import ./rule { Outcome, Rule, has_only }
import ./typed_outcome { TypedOutcome }

pub type Reason = Text where it.char_count() <= 300, "Keep the reason to 300 characters."

pub type Expected = outcome(Outcome) | amount(Due)

// `set_by` is the name of the reviewer who last changed it.
pub data TestCase {
  key number: Int,
  household: Household,
  expected: Expected,
  reason: Reason = "",
  set_by: Text,
}

pub TestCase is Bytes {
  version = 2

  fn upgrade(take old: TestCaseV1) -> TestCase {
    TestCase {
      number: old.number,
      household: old.household,
      expected: :outcome(old.expected),
      reason: old.reason,
      set_by: old.set_by,
    }
  }
}

// A test as it was saved before one could expect an amount.
data TestCaseV1 {
  key number: Int,
  household: Household,
  expected: Outcome,
  reason: Reason = "",
  set_by: Text,
}

pub TestCaseV1 is Bytes

pub type Received = Money
  where it.cents > 0, "Enter an amount above zero, or expect it to owe $0.00."

// What's expected, as a form has it.
pub type TypedExpected = outcome(TypedOutcome) | owes(Owed) | receives(Received)

fn TypedExpected.expected(self) -> Expected {
  match self {
    :outcome(typed) => :outcome(typed.outcome())
    :owes(owed) => :amount(owed.cents)
    :receives(received) => :amount(-received.cents)
  }
}

pub fn TypedExpected.new(expected: Expected) -> TypedExpected {
  // Opening a form and saving it doesn't change what's expected.
  claim result.expected() == expected

  match expected {
    :outcome(outcome) => :outcome(TypedOutcome(outcome))
    :amount(cents) if cents < 0 => :receives(Money { cents: -cents })
    :amount(cents) => :owes(Owed { cents })
  }
}

// A test as its form has it.
pub data Expectation {
  income: Money,
  age: Age,
  dependents: Dependents,
  expected: TypedExpected,
  reason: Reason = "",
}

pub fn Expectation.numbered(self, number: Int, set_by: Str) -> TestCase {
  household = Household { income: @income.cents, age: @age, dependents: @dependents }
  TestCase { number, household, expected: @expected.expected(), reason: @reason, set_by }
}

pub fn TestCase.expectation(self) -> Expectation {
  Household { income, age, dependents } = @household
  Expectation {
    income: Money { cents: income },
    age,
    dependents,
    expected: TypedExpected(@expected),
    reason: @reason,
  }
}

pub spec fn TestCase.is_met_by(self, scope: Region, rules: [Rule]) -> Bool {
  any rule in rules {
    has_only(scope, rules, @household, rule.outcome) and match @expected {
      :outcome(outcome) => rule.outcome == outcome
      :amount(cents) => due(rule.outcome, @household.income) == cents
    }
  }
}

// What the household gets from this outcome, in the terms that the test is set in.
pub fn TestCase.answer(self, given: Outcome) -> Expected {
  match @expected {
    :outcome(_) => :outcome(given)
    :amount(_) => :amount(due(given, @household.income))
  }
}

pub fn TestCase.passes(self, scope: Region, rules: [Rule]) -> Bool {
  claim result == @is_met_by(scope, rules)

  rule.verdict(scope, rules, @household) is :settled(given) and @answer(given) == @expected
}
