// Groups of fields that several forms share.
import editing { Draft }
import ../../share/limits { Limits }
import ./layout { Field }

pub view LimitsFields(edit limits: Draft<Limits>) {
  <div class="limits">
    <Field
      label="Income from ($)"
      inputmode="decimal"
      placeholder="0.00"
      value={edit @limits.income.from}
    />
    <Field
      label="Income to ($)"
      inputmode="decimal"
      placeholder="No limit"
      value={edit @limits.income.to}
    />
    <Field label="Age from" inputmode="numeric" placeholder="0" value={edit @limits.age.from}/>
    <Field label="Age to" inputmode="numeric" placeholder="No limit" value={edit @limits.age.to}/>
    <Field
      label="Dependents from"
      inputmode="numeric"
      placeholder="0"
      value={edit @limits.dependents.from}
    />
    <Field
      label="Dependents to"
      inputmode="numeric"
      placeholder="No limit"
      value={edit @limits.dependents.to}
    />
  </div>
  <small class="muted">"Both ends are included. Leave an end blank for no limit."</small>
}

pub view FormButtons(label: Str, on.cancel) {
  <footer>
    <button class="primary">{label}</button>
    <button type="button" on.click={on.cancel()}>"Cancel"</button>
  </footer>
}
