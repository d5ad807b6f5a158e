// One household, and what the table makes of it.
import avatar { Avatar }
import ../../share/amounts
import ../../share/content { Content }
import ../../share/money { dollars }
import ../../share/region { Household }
import ../../share/rule
import ../../share/wording
import ./invented
import ./outcome_badge { OutcomeBadge }

pub view HouseholdCard(content: Content, household: Household) {
  live name = invented.name(household)
  live applying = content.rules.filter(it => it.region.has(household))
  live verdict = rule.verdict(content.scope, content.rules, household)

  <div class="row person">
    <Avatar name={@name}/>
    <h2>{@name}</h2>
  </div>
  <dl class="facts">
    <div><dt>"Income"</dt><dd>{dollars(household.income)}</dd></div>
    <div><dt>"Age"</dt><dd>"{household.age}"</dd></div>
    <div><dt>"Dependents"</dt><dd>"{household.dependents}"</dd></div>
  </dl>
  <p class="verdict">
    match @verdict {
      :out_of_range => "This household is outside the table's declared ranges."
      :gap => "No rule covers this household."
      :conflict => "The rules disagree about this household."
      :settled(_) => "This household has exactly one outcome."
    }
  </p>
  if @verdict is :conflict | :settled(_) {
    <ul class="applying">
      for it in @applying {
        <li>
          <span>{wording.rule_name(it)}</span>
          <OutcomeBadge outcome={it.outcome}/>
          if @verdict is :conflict {
            <span class="due">{wording.due(amounts.due(it.outcome, household.income))}</span>
          }
        </li>
      }
    </ul>
  }
  if @verdict is :settled(outcome) {
    <p class="due">{wording.due(amounts.due(outcome, household.income))}</p>
  }
}
