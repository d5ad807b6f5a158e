// Confronts the reader with one household at a time. That's the one that she has picked, or else
// the next that the table has a problem with. Cliffs come after the problems.
import icons { Icon }
import ../../share/cliffs { Cliff }
import ../../share/limits { Limits }
import ../../share/money { Money }
import ../../share/problems { Problem }
import ../../share/region { Age, Dependents, Household }
import ../../share/wording
import ../../src/tables { Sheet }
import ./coverage_map { CoverageMap }
import ./household_card { CliffCard, HouseholdCard }
import ./layout { Field }
import ./outcome_badge { ExpectedBadge }
import ./remedies { Remedies }
import ./rule_dialogs { NewRuleDialog, RuleDialog }
import ./test_dialogs { NewTestDialog }
import ./typed

pub view Workbench(sheet: Sheet, problems: List<Problem>, cliffs: List<Cliff>) {
  var picked: Household? = none
  var wanted_position = 0

  // The open form is kept here, since a change from elsewhere may take away the problem that led
  // to it.
  var editing: Int? = none
  var new_ranges: Limits? = none
  var to_test: Household? = none

  live count = problems.size + cliffs.size

  // Once a problem is settled, the next one takes its place.
  live position = min(@wanted_position, @count - 1)
  live problem = match @picked {
    some(household) => problems.first_where(it => it.region().has(household))
    none => problems.get(@position)
  }

  live cliff = if @picked is none { cliffs.get(@position - problems.size) } else { none }
  live household = if @picked is some(chosen) {
    some(chosen)
  } else if @cliff is some(shown) {
    some(shown.household)
  } else {
    @problem?.household()
  }

  <div class="workbench">
    <div class="card stack case" role="group" aria-label="Household">
      <div class="row">
        if @cliff is none or problems.is_empty() {
          <Kind problem={@problem} is_picked={@picked is not none}/>
        }
        if @cliff is not none { <span class="badge cliff">"Cliff"</span> }
        if @picked is not none {
          <button class="ghost small end" on.click={@picked = none}>"Back to the findings"</button>
        } else if @count > 0 {
          <Stepper position={@position} count={@count} on.move={@wanted_position = value}/>
        }
      </div>
      if @cliff is some(cliff) {
        <CliffCard content={sheet.content} cliff={cliff}/>
      } else if @household is some(household) {
        <HouseholdCard content={sheet.content} household={household}/>
      } else {
        <AllClear/>
      }
      if @problem is some(problem) {
        <Extent problem={problem}/>
        if sheet.may_draft and @household is some(household) {
          <Remedies
            sheet={sheet}
            problem={problem}
            household={household}
            on.write={@new_ranges = value}
            on.rewrite={@editing = value}
          />
        }
      }
      if sheet.may_test
          and @household is some(household)
          and not sheet.content.tests.any(it => it.household == household) {
        <button on.click={@to_test = household}>
          <Icon name={icons.flask_conical}/>"Make this household a test"
        </button>
      }
    </div>
    <div class="stack">
      <CoverageMap
        content={sheet.content}
        problems={problems}
        household={@household}
        cliff={@cliff}
        on.pick={@picked = value}
      />
      <TryForm on.pick={@picked = value}/>
    </div>
  </div>
  if @editing is some(number) and sheet.content.rule(number) is some(rule) {
    <RuleDialog sheet={sheet} rule={rule} on.close={@editing = none}/>
  }
  if @new_ranges is some(ranges) {
    <NewRuleDialog sheet={sheet} ranges={ranges} on.close={@new_ranges = none}/>
  }
  if @to_test is some(household) {
    <NewTestDialog sheet={sheet} household={household} on.close={@to_test = none}/>
  }
}

view Kind(problem: Problem?, is_picked: Bool) {
  match problem {
    some(:gap(_)) => <span class="badge warning">"Gap"</span>
    some(:conflict(_)) => <span class="badge danger">"Conflict"</span>
    some(:failing_test(_)) => <span class="badge danger">"Failing test"</span>
    none if is_picked => <span class="badge">"Your pick"</span>
    none => <span class="badge success">"Complete"</span>
  }
}

view Stepper(position: Int, count: Int, on.move: Int) {
  <div class="row end stepper">
    <span class="muted">"{position + 1} of {count.with_commas()}"</span>
    <button
      class="ghost icon small"
      aria-label="Previous household"
      disabled={position == 0}
      on.click={on.move(position - 1)}
    >
      <Icon name={icons.chevron_left}/>
    </button>
    <button
      class="ghost icon small"
      aria-label="Next household"
      disabled={position + 1 == count}
      on.click={on.move(position + 1)}
    >
      <Icon name={icons.chevron_right}/>
    </button>
  </div>
}

view AllClear() {
  <div class="all-clear">
    <Icon name={icons.circle_check_big}/>
    <h2>"Nobody is left out"</h2>
    <p class="muted">
      "Every household within the declared ranges has exactly one outcome, to the cent."
    </p>
  </div>
}

view Extent(problem: Problem) {
  if problem is :failing_test(failing) {
    <div class="alert danger objection">
      <p>
        "But in test T{failing.number}, {typed.shown(failing.set_by)} expects "
        <ExpectedBadge expected={failing.expected}/>
      </p>
      if not failing.reason.is_blank() { <q>{typed.shown(failing.reason)}</q> }
    </div>
  } else {
    <p class="muted extent">
      "The same goes for everyone with {wording.ranges(problem.region())}."
    </p>
  }
}

view TryForm(on.pick: Household) {
  fn pick(income: Money, age: Age, dependents: Dependents) {
    on.pick(Household { income: income.cents, age, dependents })
  }

  <form class="try" aria-label="Try a household" on.submit={pick(form)}>
    <Field label="Try an income ($)" name="income" inputmode="decimal" required/>
    <Field label="At age" name="age" inputmode="numeric" required/>
    <Field label="With dependents" name="dependents" inputmode="numeric" value="0" required/>
    <button>"Try it"</button>
  </form>
}
