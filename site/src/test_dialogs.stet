// The dialogs that add a test household and change one.
import editing { Draft }
import widgets/dialog
import ../../share/money { Money }
import ../../share/region { Household }
import ../../share/test_case { Expectation, TestCase, TypedExpected }
import ../../share/typed_outcome { TypedOutcome }
import ../../src/tables { Sheet }
import ../../src/testing
import ./form_parts { ApprovalWarning, FormButtons, OutcomeFields }
import ./layout { Field }

// The outcome or the amount always starts blank, so that it comes from the law and not from the
// table.
pub view NewTestDialog(sheet: Sheet, household: Household? = none, on.close) {
  var draft = Draft<Expectation>.blank().preset((edit new) => {
    // A case can only be chosen with a value, so that's then cleared.
    new.expected.set(:outcome(:exempt))
    new.expected.outcome = Draft<TypedOutcome>.blank()
    if household is some(chosen) {
      new.income.set(Money { cents: chosen.income })
      new.age.set(chosen.age)
      new.dependents.set(chosen.dependents)
    }
  })

  <dialog.AlertDialog aria-label="New test household" on.close={on.close()}>
    <h2>"New test household"</h2>
    <form
      edits={edit @draft}
      key={sheet.id}
      on.submit={
        await Server.testing.add(sheet.id, form)
        on.close()
      }
    >
      <ExpectationFields expectation={edit @draft}/>
      <ApprovalWarning sheet={sheet}/>
      <FormButtons label="Save test" on.cancel={on.close()}/>
    </form>
  </dialog.AlertDialog>
}

pub view TestDialog(sheet: Sheet, test_case: TestCase, on.close) {
  var draft = Draft.of(test_case.expectation())

  <dialog.AlertDialog aria-label="Test T{test_case.number}" on.close={on.close()}>
    <h2>"Test T{test_case.number}"</h2>
    <form
      edits={edit @draft}
      key={test_case.number}
      on.submit={
        await Server.testing.change(sheet.id, test_case.number, form)
        on.close()
      }
    >
      <ExpectationFields expectation={edit @draft}/>
      <ApprovalWarning sheet={sheet}/>
      <FormButtons label="Save test" on.cancel={on.close()}/>
    </form>
  </dialog.AlertDialog>
}

view ExpectationFields(edit expectation: Draft<Expectation>) {
  <Field
    label="Income ($)"
    inputmode="decimal"
    value={edit @expectation.income}
    required
    autofocus
  />
  <div class="pair">
    <Field label="Age in years" inputmode="numeric" value={edit @expectation.age} required/>
    <Field
      label="Number of dependents"
      inputmode="numeric"
      value={edit @expectation.dependents}
      required
    />
  </div>
  <ExpectedFields expected={edit @expectation.expected}/>
  <Field
    label="Reason"
    dir="auto"
    value={edit @expectation.reason}
    placeholder="Optional, such as the section that requires it"
  />
}

view ExpectedFields(edit expected: Draft<TypedExpected>) {
  <div class="pair">
    <div>
      <label>
        "Expect"
        <select value={edit @expected} required>
          <option value="outcome">"An outcome"</option>
          <option value="owes">"That it owes"</option>
          <option value="receives">"That it receives"</option>
        </select>
      </label>
    </div>
    if @expected.owes.is_on() {
      <Field label="Owes ($)" inputmode="decimal" value={edit @expected.owes} required/>
    } else if @expected.receives.is_on() {
      <Field label="Receives ($)" inputmode="decimal" value={edit @expected.receives} required/>
    }
  </div>
  if @expected.outcome.is_on() {
    <OutcomeFields label="Expected outcome" outcome={edit @expected.outcome}/>
  }
}
