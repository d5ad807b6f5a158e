// A table's rules, with the author's buttons for changing them.
import calls
import fields
import icons { Icon }
import extra/data_table
import widgets/dialog
import ../../share/limits { Limits }
import ../../share/rule { Rule }
import ../../share/wording
import ../../src/drafting
import ../../src/tables { Sheet }
import ./form_parts { RowButtons, approval_warning }
import ./outcome_badge { OutcomeBadge }
import ./rule_dialogs { NewRuleDialog, RuleDialog }
import ./typed

// What the columns sort by. A range sorts by its low end. `place` is the number as text, since a
// column of numbers would be aligned to the right.
data RuleRow { number: Int, place: Text, income: Int, age: Int, dependents: Int, outcome: Text }

RuleRow is fields.Fields

fn RuleRow.new(rule: Rule) -> RuleRow {
  (income, age, dependents) = rule.region.order()
  RuleRow {
    number: rule.number,
    place: rule.number.zero_pad(9),
    income,
    age,
    dependents,
    outcome: wording.outcome(rule.outcome),
  }
}

pub view RuleList(sheet: Sheet) {
  live columns = [
    data_table.column("place", "Rule", cell_class: "wrap"),
    data_table.column("income", "Income"),
    data_table.column("age", "Age"),
    data_table.column("dependents", "Dependents"),
    data_table.column("outcome", "Outcome"),
    data_table.actions_column("Actions", width: 96),
  ]
  live rows = data_table.table(
    sheet.content.rules.map(rule => RuleRow(rule)),
    row => "{row.number}",
    @columns,
    default_sort: "place",
  )
  var is_adding = false
  var editing: Int? = none

  <div class="row">
    <p class="muted">"No rule outranks another. Two may overlap if they give the same outcome."</p>
    if sheet.may_draft {
      <button class="end" on.click={@is_adding = true}>
        <Icon name={icons.plus}/>"Add a rule"
      </button>
    }
  </div>
  <data_table.Table table={@rows} label="Rules" class="rules" empty="This table has no rules yet.">
    view cell(row, field) {
      rule = sheet.content.rule(row.number) else return
      if field != "actions" {
        <RuleCell rule={rule} field={field}/>
      } else if sheet.may_draft {
        <RuleButtons sheet={sheet} rule={rule} on.edit={@editing = rule.number}/>
      }
    }
  </data_table.Table>
  if @rows.page_count > 1 { <data_table.Footer table={@rows}/> }

  if @is_adding {
    <NewRuleDialog sheet={sheet} ranges={Limits {}} on.close={@is_adding = false}/>
  }
  if @editing is some(number) and sheet.content.rule(number) is some(rule) {
    <RuleDialog sheet={sheet} rule={rule} on.close={@editing = none}/>
  }
}

view RuleCell(rule: Rule, field: Str) {
  match field {
    "income" => "{wording.span(:income, rule.region.income)}"
    "age" => "{wording.span(:age, rule.region.age)}"
    "dependents" => "{wording.span(:dependents, rule.region.dependents)}"
    "outcome" => <OutcomeBadge outcome={rule.outcome}/>
    else => <span><span class="number-tag">"R{rule.number}"</span>{typed.shown(rule.label)}</span>
  }
}

view RuleButtons(sheet: Sheet, rule: Rule, on.edit) {
  live decision = calls.deciding_on(rule)

  <RowButtons
    name="R{rule.number}"
    on.edit={on.edit()}
    on.remove={
      question = "Remove {typed.shown_in(wording.rule_name(rule))}?"
      if await dialog.confirm(
        question,
        detail: approval_warning(sheet),
        accept: "Remove",
        is_destructive: true,
      ) {
        await Server.drafting.remove_rule(sheet.id, @decision.seen)
      }
    }
  />
}
