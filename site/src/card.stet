// The card that confronts the reader with a household, and says what she can do about it.
import icons { Icon }
import ../../share/region { Region }
import ../../share/test_case { TestCase }
import ../../share/wording
import ../../src/tables { Sheet }
import ./card_forms { OpenForms }
import ./focus { Focus, Step }
import ./household_card { CliffCard, HouseholdCard }
import ./outcome_badge { ExpectedBadge }
import ./remedies { Remedies }
import ./typed

// `on.move` asks for the finding at that position, and `on.unpick` to go back to the findings.
pub view Card(
  sheet: Sheet,
  focus: Focus,
  has_problems: Bool,
  edit forms: OpenForms,
  on.move: Int,
  on.unpick,
) {
  <div class="card stack case" role="group" aria-label="Household">
    <div class="row">
      <Badges focus={focus} has_problems={has_problems}/>
      if focus is :on_pick(_, _) {
        <button class="ghost small end" on.click={on.unpick()}>"Back to the findings"</button>
      } else if focus.step() is some(step) {
        <Stepper step={step} on.move={on.move(value)}/>
      }
    </div>
    if focus.household() is some(household) {
      if focus.cliff() is some(cliff) {
        <CliffCard content={sheet.content} cliff={cliff}/>
      } else {
        <HouseholdCard content={sheet.content} household={household}/>
      }
      if focus.problem() is some(problem) {
        if problem is :failing_test(failing) {
          <Objection failing={failing}/>
        } else {
          <Extent region={problem.region()}/>
        }
        if sheet.may_draft {
          <Remedies
            sheet={sheet}
            problem={problem}
            household={household}
            on.write={@forms.new_rule = value}
            on.rewrite={@forms.rule_number = value}
          />
        }
      }
      if sheet.may_test and not sheet.content.tests.any(it => it.household == household) {
        <button on.click={@forms.new_test = household}>
          <Icon name={icons.flask_conical}/>"Make this household a test"
        </button>
      }
    } else {
      <AllClear/>
    }
  </div>
}

view Badges(focus: Focus, has_problems: Bool) {
  match focus.problem() {
    some(:gap(_)) => <span class="badge warning">"Gap"</span>
    some(:conflict(_)) => <span class="badge danger">"Conflict"</span>
    some(:failing_test(_)) => <span class="badge danger">"Failing test"</span>
    none if focus is :on_pick(_, _) => <span class="badge">"Your pick"</span>
    none => {
      // A cliff doesn't make a table incomplete, so its card can have both of these.
      if not has_problems { <span class="badge success">"Complete"</span> }
      if focus is :on_cliff(_, _) { <span class="badge cliff">"Cliff"</span> }
    }
  }
}

view Stepper(step: Step, on.move: Int) {
  Step { position, count } = step

  <div class="row end stepper">
    <span class="muted">"{position + 1} of {count.with_commas()}"</span>
    <button
      class="ghost icon small"
      aria-label="Previous household"
      disabled={position == 0}
      on.click={on.move(position - 1)}
    >
      <Icon name={icons.chevron_left}/>
    </button>
    <button
      class="ghost icon small"
      aria-label="Next household"
      disabled={position + 1 == count}
      on.click={on.move(position + 1)}
    >
      <Icon name={icons.chevron_right}/>
    </button>
  </div>
}

view AllClear() {
  <div class="all-clear">
    <Icon name={icons.circle_check_big}/>
    <h2>"Nobody is left out"</h2>
    <p class="muted">
      "Every household within the declared ranges has exactly one outcome, to the cent."
    </p>
  </div>
}

view Objection(failing: TestCase) {
  <div class="alert danger objection">
    <p>
      "But in test T{failing.number}, {typed.shown(failing.set_by)} expects "
      <ExpectedBadge expected={failing.expected}/>
    </p>
    if not failing.reason.is_blank() { <q>{typed.shown(failing.reason)}</q> }
  </div>
}

// Who else is in the same gap or conflict.
view Extent(region: Region) {
  <p class="muted extent">"The same goes for everyone with {wording.ranges(region)}."</p>
}
