// A table to practice on. It has three of the commonest slips, for its author to find.
import ../share/content { Content }
import ../share/limits { Ages, Counts, Incomes, Limits }
import ../share/money { Money }
import ../share/percent { Percent }
import ../share/region { Cents }
import ../share/rule { Terms }

pub fn content() -> Content {
  claim result.is_well_numbered() and result.tests.is_empty() and result.tests_made == 0

  var made = Content {
    title: "Household income levy (example)",
    purpose: "An invented levy on adults' yearly income, with relief for families and seniors.",
    scope: Limits { age: Ages { from: 18 } }.region(),
  }

  for terms in rules() { made = made.adding_rule(terms) }
  made
}

fn rules() -> List<Terms> {
  (working_age, seniors) = (Ages { to: 64 }, Ages { from: 65 })
  [
    Terms {
      label: "Low income",
      ranges: Limits {
        income: between(0, 1_499_999),
        age: working_age,
        dependents: Counts { to: 1 },
      },
      outcome: :exempt,
    },
    // The first slip is that this runs on into the standard rate.
    Terms {
      label: "Family credit",
      ranges: Limits {
        income: between(0, 1_800_000),
        age: working_age,
        dependents: Counts { from: 2 },
      },
      outcome: :credit(Money { cents: 120_000 }),
    },
    // "Under $60,000" here and "over $60,000" below leave out $60,000.00 itself.
    Terms {
      label: "Standard rate",
      ranges: Limits { income: between(1_500_000, 5_999_999), age: working_age },
      outcome: :rate(Percent(12)),
    },
    Terms {
      label: "Higher rate",
      ranges: Limits { income: between(6_000_001, region.max_cents) },
      outcome: :rate(Percent(27.5)),
    },
    Terms {
      label: "Senior relief",
      ranges: Limits { income: between(0, 2_500_000), age: seniors },
      outcome: :exempt,
    },
    // This starts at "over 65", where the other rules stop at "under 65".
    Terms {
      label: "Senior flat charge",
      ranges: Limits { income: between(2_500_001, 6_000_000), age: Ages { from: 66 } },
      outcome: :tax(Money { cents: 90_000 }),
    },
  ]
}

fn between(low: Cents, high: Cents) -> Incomes {
  Incomes { from: Money { cents: low }, to: Money { cents: high } }
}
