import ../../share/rule { Outcome }
import ../../share/test_case { Expected }
import ../../share/wording

// Each kind of outcome has its own color, wherever it's shown.
pub table kind_class(outcome: Outcome) -> Literal {
  :exempt     => "outcome-exempt"
  :rate(_)    => "outcome-rate"
  :tax(_)     => "outcome-tax"
  :credit(_)  => "outcome-credit"
  :bracket(_) => "outcome-bracket"
}

pub view OutcomeBadge(outcome: Outcome) {
  <span class="badge outcome {kind_class(outcome)}">{wording.outcome(outcome)}</span>
}

pub view ExpectedBadge(expected: Expected) {
  match expected {
    :outcome(outcome) => <OutcomeBadge outcome={outcome}/>
    :amount(cents) => <span class="badge outcome outcome-amount">{wording.due(cents)}</span>
  }
}
