// The tabs under the workbench.
import extra/diff_view
import widgets/tabs
import ../../share/content { Content }
import ../../src/tables { Sheet }
import ./history_list { HistoryList }
import ./marking
import ./rule_list { RuleList }
import ./test_list { TestList }
import ./typed

pub type Part = rules | tests | changes | history

pub view Parts(sheet: Sheet, edit part: Part) {
  live has_changes = sheet.baseline is not :never_approved and sheet.approval is none

  // Only the reader moves from one tab to another, since that closes any form that's open in it.
  live offered = Part.all.filter(it => @has_changes or it is not :changes or it == @part)

  <tabs.Tabs
    id="parts"
    aria-label="Parts of the table"
    items={@offered}
    selected={@part}
    on.select={@part = value}
  >
    view label(tab) {
      match tab {
        :rules => "Rules ({sheet.content.rules.size})"
        :tests => "Tests ({sheet.content.tests.size})"
        :changes => "Since last approval"
        :history => "History"
      }
    }
  </tabs.Tabs>
  <tabs.Panel id="parts" class="stack">
    match @part {
      :rules => <RuleList sheet={sheet}/>
      :tests => <TestList sheet={sheet}/>
      :changes => <Changes sheet={sheet}/>
      :history => <HistoryList sheet={sheet}/>
    }
  </tabs.Panel>
}

view Changes(sheet: Sheet) {
  match sheet.baseline {
    :never_approved => <p class="empty">"This table has never been approved."</p>
    :all_withdrawn => <p class="empty">
      "Every approval of this table was withdrawn, so there's no redline. Read the whole table."
    </p>
    :approval(reviewer, revision, none) => <p class="empty baseline">
      "The wording of revision {revision}, approved by {typed.shown(reviewer)}, wasn't kept, so there's no redline. Read the whole table."
    </p>
    :approval(reviewer, revision, some(approved)) => {
      <p class="muted baseline">
        "The redline starts from revision {revision}, approved by {typed.shown(reviewer)}."
      </p>
      <Redline approved={approved} now={sheet.content}/>
    }
  }
}

view Redline(approved: Content, now: Content) {
  live rows = marking.rows(approved, now)

  if @rows.all(row => row.change is :unchanged) {
    <p class="empty">"The table says just what it did when it was last approved."</p>
  } else {
    <diff_view.ProseRows class="redline" rows={@rows}/>
  }
}
