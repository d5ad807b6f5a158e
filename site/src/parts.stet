// The tabs under the workbench.
import extra/diff_view
import widgets/tabs
import ../../share/content { Content }
import ../../share/wording
import ../../src/tables { Sheet, Stamp }
import ./history_list { HistoryList }
import ./rule_list { RuleList }
import ./test_list { TestList }

pub type Part = rules | tests | changes | history

pub view Parts(sheet: Sheet, edit part: Part) {
  live has_changes = sheet.last_approved is not none and sheet.approval is none
  live offered = Part.all.filter(it => @has_changes or it is not :changes)
  live shown = if @offered.has(@part) { @part } else { Part.rules }

  <tabs.Tabs
    id="parts"
    aria-label="Parts of the table"
    items={@offered}
    selected={@shown}
    on.select={@part = value}
  >
    view label(tab) {
      match tab {
        :rules => "Rules ({sheet.content.rules.size})"
        :tests => "Tests ({sheet.content.tests.size})"
        :changes => "Since last approval"
        :history => "History"
      }
    }
  </tabs.Tabs>
  <tabs.Panel id="parts" class="stack">
    match @shown {
      :rules => <RuleList sheet={sheet}/>
      :tests => <TestList sheet={sheet}/>
      :changes => if sheet.last_approved is some(approved) {
        <Changes approved={approved} now={sheet.content}/>
      }
      :history => <HistoryList stamp={Stamp { id: sheet.id, revision: sheet.revision }}/>
    }
  </tabs.Panel>
}

view Changes(approved: Content, now: Content) {
  live (before, after) = (as_text(approved), as_text(now))

  if @before == @after {
    <p class="empty">"The table says just what it did when it was last approved."</p>
  } else {
    <diff_view.Diff path="Since last approval" before={@before} after={@after} layout={:inline}/>
  }
}

fn as_text(content: Content) -> Text { wording.lines(content).map(line => "{line}\n").join("") }
