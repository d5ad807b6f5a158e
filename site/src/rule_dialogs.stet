// The dialogs that add a rule and change one.
import editing { Draft }
import widgets/dialog
import ../../share/limits { Limits }
import ../../share/rule { Rule, Terms }
import ../../src/drafting
import ../../src/tables { Sheet }
import ./form_parts { FormButtons, LimitsFields, OutcomeFields }
import ./layout { Field }

// The form starts with `ranges` filled in.
pub view NewRuleDialog(sheet: Sheet, ranges: Limits, on.close) {
  var draft = Draft<Terms>.blank().preset((edit new) => new.ranges.set(ranges))

  <dialog.AlertDialog aria-label="New rule" on.close={on.close()}>
    <h2>"New rule"</h2>
    <form
      edits={edit @draft}
      key={sheet.id}
      on.submit={
        await Server.drafting.add_rule(sheet.id, form)
        on.close()
      }
    >
      <TermsFields terms={edit @draft}/>
      <FormButtons label="Save rule" on.cancel={on.close()}/>
    </form>
  </dialog.AlertDialog>
}

pub view RuleDialog(sheet: Sheet, rule: Rule, on.close) {
  var draft = Draft.of(rule.terms())

  <dialog.AlertDialog aria-label="Rule R{rule.number}" on.close={on.close()}>
    <h2>"Rule R{rule.number}"</h2>
    <form
      edits={edit @draft}
      key={rule.number}
      on.submit={
        await Server.drafting.change_rule(sheet.id, rule.number, form)
        on.close()
      }
    >
      <TermsFields terms={edit @draft}/>
      <FormButtons label="Save rule" on.cancel={on.close()}/>
    </form>
  </dialog.AlertDialog>
}

view TermsFields(edit terms: Draft<Terms>) {
  <Field
    label="Name"
    value={edit @terms.label}
    placeholder="Optional, such as a section of the act"
    autofocus
  />
  <LimitsFields limits={edit @terms.ranges}/>
  <OutcomeFields label="Outcome" outcome={edit @terms.outcome}/>
}
