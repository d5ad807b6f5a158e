// Groups of fields and buttons that several forms and lists share.
import editing { Draft }
import icons { Icon }
import ../../share/limits { Limits }
import ../../share/typed_outcome { TypedOutcome }
import ../../src/tables { Sheet }
import ./layout { Field }
import ./typed

pub view LimitsFields(edit limits: Draft<Limits>) {
  <div class="pair">
    <Field
      label="Income from ($)"
      inputmode="decimal"
      placeholder="0.00"
      value={edit @limits.income.from}
    />
    <Field
      label="Income to ($)"
      inputmode="decimal"
      placeholder="No limit"
      value={edit @limits.income.to}
    />
    <Field label="Age from" inputmode="numeric" placeholder="0" value={edit @limits.age.from}/>
    <Field label="Age to" inputmode="numeric" placeholder="No limit" value={edit @limits.age.to}/>
    <Field
      label="Dependents from"
      inputmode="numeric"
      placeholder="0"
      value={edit @limits.dependents.from}
    />
    <Field
      label="Dependents to"
      inputmode="numeric"
      placeholder="No limit"
      value={edit @limits.dependents.to}
    />
  </div>
  <small class="muted">"Both ends are included. Leave an end blank for no limit."</small>
}

pub view OutcomeFields(label: Str, edit outcome: Draft<TypedOutcome>) {
  <div class="pair">
    <div>
      <label>
        {label}
        <select value={edit @outcome} required>
          <option value="">"Choose…"</option>
          <option value="exempt">"Exempt"</option>
          <option value="rate">"Tax at a rate"</option>
          <option value="bracket">"Bracket"</option>
          <option value="tax">"Fixed tax"</option>
          <option value="credit">"Credit"</option>
        </select>
      </label>
    </div>
    if @outcome.rate.is_on() {
      <Field label="Rate (%)" inputmode="decimal" value={edit @outcome.rate} required/>
    } else if @outcome.tax.is_on() {
      <Field label="Tax ($)" inputmode="decimal" value={edit @outcome.tax} required/>
    } else if @outcome.credit.is_on() {
      <Field label="Credit ($)" inputmode="decimal" value={edit @outcome.credit} required/>
    } else if @outcome.bracket.is_on() {
      <Field
        label="Base ($)"
        inputmode="decimal"
        placeholder="0.00"
        value={edit @outcome.bracket.base}
      />
      <Field label="Rate (%)" inputmode="decimal" value={edit @outcome.bracket.rate} required/>
      <Field
        label="Threshold ($)"
        inputmode="decimal"
        placeholder="0.00"
        value={edit @outcome.bracket.threshold}
      />
    }
  </div>
  if @outcome.bracket.is_on() {
    <small class="muted">"It's the base, plus the rate on any income over the threshold."</small>
  }
}

pub view ApprovalWarning(sheet: Sheet) {
  if sheet.approval is not none { <p class="alert warning">{approval_warning(sheet)}</p> }
}

pub view FormButtons(label: Str, on.cancel) {
  <footer>
    <button class="primary">{label}</button>
    <button type="button" on.click={on.cancel()}>"Cancel"</button>
  </footer>
}

pub view RowButtons(name: Str, on.edit, on.remove) {
  <div class="row-buttons">
    <button class="ghost icon small" aria-label="Edit {name}" on.click={on.edit()}>
      <Icon name={icons.pencil}/>
    </button>
    <button class="ghost icon small" aria-label="Remove {name}" on.click={await on.remove()}>
      <Icon name={icons.trash_2}/>
    </button>
  </div>
}

// This is empty if there's no approval to lose.
pub fn approval_warning(sheet: Sheet) -> Text {
  signature = sheet.approval else return ""
  "This change will cancel {typed.shown(signature.reviewer)}'s approval."
}
