// The card and the map side by side, with the reader's choice of which household they show.
import ../../share/cliffs { Cliff }
import ../../share/money { Money }
import ../../share/problems { Problem }
import ../../share/region { Age, Dependents, Household }
import ../../src/tables { Sheet }
import ./card { Card }
import ./card_forms { CardForms, OpenForms }
import ./coverage_map { CoverageMap }
import ./focus { Focus }
import ./layout { Field }

pub view Workbench(sheet: Sheet, problems: List<Problem>, cliffs: List<Cliff>) {
  var picked: Household? = none
  var position = 0
  var forms = OpenForms {}
  live focus = Focus(problems, cliffs, @picked, @position)

  <div class="workbench">
    <Card
      sheet={sheet}
      focus={@focus}
      has_problems={not problems.is_empty()}
      forms={edit @forms}
      on.move={@position = value}
      on.unpick={@picked = none}
    />
    <div class="stack">
      <CoverageMap
        content={sheet.content}
        problems={problems}
        household={@focus.household()}
        cliff={@focus.cliff()}
        on.pick={@picked = value}
      />
      <TryForm on.pick={@picked = value}/>
    </div>
  </div>
  <CardForms sheet={sheet} forms={edit @forms}/>
}

view TryForm(on.pick: Household) {
  fn pick(income: Money, age: Age, dependents: Dependents) {
    on.pick(Household { income: income.cents, age, dependents })
  }

  <form class="try" aria-label="Try a household" on.submit={pick(form)}>
    <Field label="Try an income ($)" name="income" inputmode="decimal" required/>
    <Field label="At age" name="age" inputmode="numeric" required/>
    <Field label="With dependents" name="dependents" inputmode="numeric" value="0" required/>
    <button>"Try it"</button>
  </form>
}
