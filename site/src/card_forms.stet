// The forms that a household's card opens. They're drawn apart from the card, since a change from
// elsewhere may take away the problem that led to one.
import ../../share/limits { Limits }
import ../../share/region { Household }
import ../../src/tables { Sheet }
import ./rule_dialogs { NewRuleDialog, RuleDialog }
import ./test_dialogs { NewTestDialog }

// Each is what its form starts from, or none while that's closed.
pub data OpenForms {
  rule_number: Int? = none,
  new_rule: Limits? = none,
  new_test: Household? = none,
}

pub view CardForms(sheet: Sheet, edit forms: OpenForms) {
  if @forms.rule_number is some(number) and sheet.content.rule(number) is some(rule) {
    <RuleDialog sheet={sheet} rule={rule} on.close={@forms.rule_number = none}/>
  }
  if @forms.new_rule is some(ranges) {
    <NewRuleDialog sheet={sheet} ranges={ranges} on.close={@forms.new_rule = none}/>
  }
  if @forms.new_test is some(household) {
    <NewTestDialog sheet={sheet} household={household} on.close={@forms.new_test = none}/>
  }
}
