// An outcome as a form has it. A bracket's base or threshold that's left blank is zero.
import ./money { Money }
import ./percent { Percent }
import ./rule { Amount, Bracket, Outcome }

pub data Figures { base: Money? = none, rate: Percent, threshold: Money? = none }

pub type TypedOutcome = exempt | rate(Percent) | tax(Amount) | credit(Amount) | bracket(Figures)

pub fn TypedOutcome.outcome(self) -> Outcome {
  match self {
    :exempt => :exempt
    :rate(rate) => :rate(rate)
    :tax(amount) => :tax(amount)
    :credit(amount) => :credit(amount)
    :bracket(figures) => figures.outcome()
  }
}

fn Figures.outcome(self) -> Outcome {
  (base, threshold) = (@base else Money { cents: 0 }, @threshold else Money { cents: 0 })
  if base.cents == 0 and threshold.cents == 0 { return :rate(@rate) }
  :bracket(Bracket { base, rate: @rate, threshold })
}

pub fn TypedOutcome.new(outcome: Outcome) -> TypedOutcome {
  // Opening a form and saving it changes no figure.
  claim result.outcome() == outcome

  match outcome {
    :exempt => :exempt
    :rate(rate) => :rate(rate)
    :tax(amount) => :tax(amount)
    :credit(amount) => :credit(amount)
    :bracket(it) => :bracket(Figures { base: it.base, rate: it.rate, threshold: it.threshold })
  }
}
