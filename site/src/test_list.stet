// A table's test households and their results, with a reviewer's buttons for changing them.
import calls
import fields
import icons { Icon }
import extra/data_table
import widgets/dialog
import ../../share/content { Content }
import ../../share/rule
import ../../share/test_case { TestCase }
import ../../share/wording
import ../../src/tables { Sheet }
import ../../src/testing
import ./form_parts { RowButtons, approval_warning }
import ./outcome_badge { ExpectedBadge }
import ./test_dialogs { NewTestDialog, TestDialog }
import ./typed

// What the columns sort by. `place` is the number as text, as in the list of rules.
data TestRow { number: Int, place: Text, set_by: Text, income: Int, passes: Bool }

TestRow is fields.Fields

fn rows_of(content: Content) -> List<TestRow> {
  content.tests.map(it => TestRow {
    number: it.number,
    place: it.number.zero_pad(9),
    set_by: it.set_by,
    income: it.household.income,
    passes: it.passes(content.scope, content.rules),
  })
}

pub view TestList(sheet: Sheet) {
  live columns = [
    data_table.column("place", "Test", cell_class: "wrap"),
    data_table.column("income", "Household"),
    data_table.column("expected", "Expected", has_data: false),
    data_table.column("given", "The table gives", has_data: false),
    data_table.column("passes", "Result"),
    data_table.column("set_by", "Set by", cell_class: "wrap"),
    data_table.actions_column("Actions", width: 96),
  ]
  live rows =
    data_table.table(rows_of(sheet.content), row => "{row.number}", @columns, default_sort: "place")
  var is_adding = false
  var editing: Int? = none

  <div class="row">
    <p class="muted">"Reviewers set these, and the table's author can't change them."</p>
    if sheet.may_test {
      <button class="end" on.click={@is_adding = true}>
        <Icon name={icons.plus}/>"Add a test"
      </button>
    }
  </div>
  <data_table.Table
    table={@rows}
    label="Tests"
    class="tests"
    empty="No reviewer has set a test yet."
  >
    view cell(row, field) {
      test_case = sheet.content.test_case(row.number) else return
      if field != "actions" {
        <TestCell content={sheet.content} test_case={test_case} field={field}/>
      } else if sheet.may_test {
        <TestButtons sheet={sheet} test_case={test_case} on.edit={@editing = row.number}/>
      }
    }
  </data_table.Table>
  if @rows.page_count > 1 { <data_table.Footer table={@rows}/> }

  if @is_adding {
    <NewTestDialog sheet={sheet} on.close={@is_adding = false}/>
  }
  if @editing is some(number) and sheet.content.test_case(number) is some(test_case) {
    <TestDialog sheet={sheet} test_case={test_case} on.close={@editing = none}/>
  }
}

view TestCell(content: Content, test_case: TestCase, field: Str) {
  match field {
    "income" => "{wording.household(test_case.household)}"
    "expected" => <ExpectedBadge expected={test_case.expected}/>
    "given" => match rule.verdict(content.scope, content.rules, test_case.household) {
      :settled(outcome) => <ExpectedBadge expected={test_case.answer(outcome)}/>
      :gap => "No outcome"
      :conflict => "Conflicting outcomes"
      :out_of_range => "Outside its ranges"
    }
    "passes" if test_case.passes(content.scope, content.rules) => <span class="status success">
      "Passes"
    </span>
    "passes" => <span class="status danger">"Fails"</span>
    "set_by" => "{typed.shown(test_case.set_by)}"
    else => <span>
      <span class="number-tag">"T{test_case.number}"</span>{typed.shown(test_case.reason)}
    </span>
  }
}

view TestButtons(sheet: Sheet, test_case: TestCase, on.edit) {
  live decision = calls.deciding_on(test_case)

  <RowButtons
    name="T{test_case.number}"
    on.edit={on.edit()}
    on.remove={
      question = "Remove {typed.shown(test_case.set_by)}'s test T{test_case.number}?"
      if await dialog.confirm(
        question,
        detail: approval_warning(sheet),
        accept: "Remove",
        is_destructive: true,
      ) {
        await Server.testing.remove(sheet.id, @decision.seen)
      }
    }
  />
}
