// The dialogs that add a rule and change one.
import editing { Draft }
import widgets/dialog
import ../../share/content { Content }
import ../../share/limits { Limits }
import ../../share/problems { Tally }
import ../../share/rule { Rule, Terms }
import ../../src/drafting
import ../../src/tables { Sheet }
import ./form_parts { ApprovalWarning, FormButtons, LimitsFields, OutcomeFields }
import ./layout { Field }

// The form starts with `ranges` filled in.
pub view NewRuleDialog(sheet: Sheet, ranges: Limits, on.close) {
  var draft = Draft<Terms>.blank().preset((edit new) => new.ranges.set(ranges))

  <dialog.AlertDialog aria-label="New rule" on.close={on.close()}>
    <h2>"New rule"</h2>
    <form
      edits={edit @draft}
      key={sheet.id}
      on.submit={
        await Server.drafting.add_rule(sheet.id, form)
        on.close()
      }
    >
      <TermsFields terms={edit @draft}/>
      if @draft.value() is some(terms) {
        <Preview amended={(copy sheet.content).adding_rule(terms)}/>
      }
      <ApprovalWarning sheet={sheet}/>
      <FormButtons label="Save rule" on.cancel={on.close()}/>
    </form>
  </dialog.AlertDialog>
}

pub view RuleDialog(sheet: Sheet, rule: Rule, on.close) {
  var draft = Draft.of(rule.terms())

  <dialog.AlertDialog aria-label="Rule R{rule.number}" on.close={on.close()}>
    <h2>"Rule R{rule.number}"</h2>
    <form
      edits={edit @draft}
      key={rule.number}
      on.submit={
        await Server.drafting.change_rule(sheet.id, rule.number, form)
        on.close()
      }
    >
      <TermsFields terms={edit @draft}/>
      if @draft.value() is some(terms) {
        <Preview amended={sheet.content.changing_rule(terms.numbered(rule.number))}/>
      }
      <ApprovalWarning sheet={sheet}/>
      <FormButtons label="Save rule" on.cancel={on.close()}/>
    </form>
  </dialog.AlertDialog>
}

view TermsFields(edit terms: Draft<Terms>) {
  <Field
    label="Name"
    dir="auto"
    value={edit @terms.label}
    placeholder="Optional, such as a section of the act"
    autofocus
  />
  <LimitsFields limits={edit @terms.ranges}/>
  <OutcomeFields label="Outcome" outcome={edit @terms.outcome}/>
}

// Says how the table would stand if the form were saved as it is.
view Preview(amended: Content) {
  live tally = Tally(problems.find(amended))

  <p role="status" class="alert" class.success={@tally.is_clear()}>
    "With this, the table would have {@tally.summary()}."
  </p>
}
