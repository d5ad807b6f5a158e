// A rule gives one outcome to every household in its region.
import ./limits { Limits }
import ./money { Money }
import ./percent { Percent }
import ./region { Household, Region }
import ./typed_outcome { TypedOutcome }

// No amount or rate is zero, so "nothing to pay" has one spelling, and can't conflict with itself.
pub type Amount = Money where it.cents > 0, "Enter an amount above zero, or choose Exempt."

// A base, plus a rate on the income over a threshold. With neither, it's spelled as the plain rate.
pub data Bracket { base: Money, rate: Percent, threshold: Money }
  where base.cents > 0 or threshold.cents > 0

pub type Outcome = exempt | rate(Percent) | tax(Amount) | credit(Amount) | bracket(Bracket)

pub type Label = Text where it.char_count() <= 80, "Keep the name to 80 characters."

pub data Rule { key number: Int, label: Label = "", region: Region, outcome: Outcome }

// A rule as its form has it.
pub data Terms { label: Label = "", ranges: Limits, outcome: TypedOutcome }

pub fn Terms.numbered(self, number: Int) -> Rule {
  Rule { number, label: @label, region: @ranges.region(), outcome: @outcome.outcome() }
}

pub fn Rule.terms(self) -> Terms {
  Terms { label: @label, ranges: Limits(@region), outcome: TypedOutcome(@outcome) }
}

pub spec fn is_covered(rules: [Rule], household: Household) -> Bool {
  any rule in rules { rule.region.has(household) }
}

// Some rule gives this household this outcome.
pub spec fn gives(rules: [Rule], household: Household, outcome: Outcome) -> Bool {
  any rule in rules { rule.region.has(household) and rule.outcome == outcome }
}

pub spec fn is_disputed(rules: [Rule], household: Household) -> Bool {
  any a in rules {
    any b in rules {
      a.region.has(household) and b.region.has(household) and a.outcome != b.outcome
    }
  }
}

// The household is within the declared ranges, and this is its one outcome.
pub spec fn has_only(scope: Region, rules: [Rule], household: Household, outcome: Outcome) -> Bool {
  scope.has(household) and is_covered(rules, household) and every rule in rules {
    if rule.region.has(household) { rule.outcome == outcome }
  }
}

// What a table's rules make of one household.
pub type Verdict = out_of_range | gap | conflict | settled(Outcome)

pub fn verdict(scope: Region, rules: [Rule], household: Household) -> Verdict {
  claim (result is :out_of_range) == not scope.has(household)
  claim if scope.has(household) {
    (result is :gap) == not is_covered(rules, household)
      and (result is :conflict) == is_disputed(rules, household)
  }

  claim if result is :settled(outcome) {
    every rule in rules {
      if rule.region.has(household) { rule.outcome == outcome }
    }
  }

  if not scope.has(household) { return :out_of_range }
  first = rules.first_where(rule => rule.region.has(household)) else return :gap
  if rules.any(rule => rule.region.has(household) and rule.outcome != first.outcome) {
    return :conflict
  }

  :settled(first.outcome)
}
