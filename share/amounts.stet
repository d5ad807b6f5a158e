// What an outcome comes to, at one income.
import ./money { max_owed }
import ./percent { Percent }
import ./region { Cents, max_cents }
import ./rule { Outcome }

// The cents that a household owes. It's below zero if the household receives a credit.
pub type Due = Int where -max_cents <= it <= max_owed

// A rate is in thousandths of a percent, so an exact amount is a whole number of these parts.
const parts_per_cent = 100_000

// The amount before it's rounded, in parts of a cent.
spec fn exact(outcome: Outcome, income: Int) -> Int {
  match outcome {
    :exempt => 0
    :rate(rate) => income * rate.value.units
    :tax(amount) => amount.cents * 100_000
    :credit(amount) => -amount.cents * 100_000
    :bracket(it) if income <= it.threshold.cents => it.base.cents * 100_000
    :bracket(it) => it.base.cents * 100_000 + (income - it.threshold.cents) * it.rate.value.units
  }
}

pub fn due(outcome: Outcome, income: Cents) -> Due {
  // Nothing overflows, at any income.
  claim never panics

  // It's the nearest cent, and half a cent goes up.
  claim -50_000 < result * 100_000 - exact(outcome, income) <= 50_000

  // Only a credit pays anyone, and no rate takes more than the income.
  claim (result < 0) == (outcome is :credit(_))
  claim if outcome is :rate(_) { result <= income }
  claim if outcome is :bracket(it) { it.base.cents <= result <= it.base.cents + income }

  match outcome {
    :exempt => 0
    :rate(rate) => share(income, rate)
    :tax(amount) => amount.cents
    :credit(amount) => -amount.cents
    :bracket(it) => it.base.cents + share(max(income - it.threshold.cents, 0), it.rate)
  }
}

// The largest income times the largest rate would overflow, so it's taken in two pieces. The first
// comes to whole cents, and only the second is rounded.
fn share(income: Cents, rate: Percent) -> Cents {
  claim -50_000 < result * 100_000 - income * rate.value.units <= 50_000
  claim result <= income

  (high, low) = (income / parts_per_cent, income % parts_per_cent)
  high * rate.value.units + (low * rate.value.units + parts_per_cent / 2) / parts_per_cent
}

// Under one outcome, a cent more of income never costs more than that cent, and never saves any.
pub proof fn one_outcome_never_jumps(outcome: Outcome, income: Cents) {
  require income < max_cents
  claim 0 <= due(outcome, income + 1) - due(outcome, income) <= 1
}
