// One household, and what the table makes of it.
import avatar { Avatar }
import ../../share/amounts
import ../../share/cliffs { Cliff }
import ../../share/content { Content }
import ../../share/money { dollars }
import ../../share/region { Household }
import ../../share/rule
import ../../share/wording
import ./invented
import ./outcome_badge { OutcomeBadge }
import ./typed

pub view HouseholdCard(content: Content, household: Household) {
  <Person household={household}/>
  <p class="verdict">
    match rule.verdict(content.scope, content.rules, household) {
      :out_of_range => "This household is outside the table's declared ranges."
      :gap => "No rule covers this household."
      :conflict => "The rules disagree about this household."
      :settled(_) => "This household has exactly one outcome."
    }
  </p>
  <Treatment content={content} household={household}/>
}

pub view CliffCard(content: Content, cliff: Cliff) {
  <Person household={cliff.household}/>
  <p class="verdict">"With one more cent of income, the amount jumps {wording.jump(cliff)}."</p>
  for household in [cliff.household, cliff.richer()] key household.income {
    <div class="cliff-side">
      <h3>"At {dollars(household.income)}"</h3>
      <Treatment content={content} household={household}/>
    </div>
  }
  <p class="muted extent">"A cliff may be intended, so it doesn't stop an approval."</p>
}

view Person(household: Household) {
  live name = invented.name(household)

  <div class="row person">
    <Avatar name={@name}/>
    <h2>{@name}</h2>
  </div>
  <dl class="facts">
    <div><dt>"Income"</dt><dd>{dollars(household.income)}</dd></div>
    <div><dt>"Age"</dt><dd>"{household.age}"</dd></div>
    <div><dt>"Dependents"</dt><dd>"{household.dependents}"</dd></div>
  </dl>
}

// The rules that apply to a household, and what they come to.
view Treatment(content: Content, household: Household) {
  live applying = content.rules.filter(it => it.region.has(household))
  live verdict = rule.verdict(content.scope, content.rules, household)

  if @verdict is :conflict | :settled(_) {
    <ul class="applying">
      for it in @applying {
        <li>
          <span>{typed.shown_in(wording.rule_name(it))}</span>
          <OutcomeBadge outcome={it.outcome}/>
          if @verdict is :conflict {
            <span class="due">{wording.due(amounts.due(it.outcome, household.income))}</span>
          }
        </li>
      }
    </ul>
  }
  if @verdict is :settled(outcome) {
    <p class="due">{wording.due(amounts.due(outcome, household.income))}</p>
  }
}
