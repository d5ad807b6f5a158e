import ./percent { Exact }
import ./region { Cents }

pub fn bracket(base: Cents, rate: Exact, threshold: Cents) -> Outcome {
  :bracket(Bracket {
    base: Money { cents: base },
    rate: Percent(rate),
    threshold: Money { cents: threshold },
  })
}
