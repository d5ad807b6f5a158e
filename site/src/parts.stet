// The tabs under the workbench.
import extra/diff_view
import extra/prose_diff { Paragraph }
import widgets/tabs
import ../../share/content { Content }
import ../../share/wording
import ../../src/tables { Sheet }
import ./history_list { HistoryList }
import ./rule_list { RuleList }
import ./test_list { TestList }

pub type Part = rules | tests | changes | history

pub view Parts(sheet: Sheet, edit part: Part) {
  live has_changes = sheet.last_approved is not none and sheet.approval is none

  // Only the reader moves from one tab to another, since that closes any form that's open in it.
  live offered = Part.all.filter(it => @has_changes or it is not :changes or it == @part)

  <tabs.Tabs
    id="parts"
    aria-label="Parts of the table"
    items={@offered}
    selected={@part}
    on.select={@part = value}
  >
    view label(tab) {
      match tab {
        :rules => "Rules ({sheet.content.rules.size})"
        :tests => "Tests ({sheet.content.tests.size})"
        :changes => "Since last approval"
        :history => "History"
      }
    }
  </tabs.Tabs>
  <tabs.Panel id="parts" class="stack">
    match @part {
      :rules => <RuleList sheet={sheet}/>
      :tests => <TestList sheet={sheet}/>
      :changes => if sheet.last_approved is some(approved) {
        <Changes approved={approved} now={sheet.content}/>
      } else {
        <p class="empty">"This table has never been approved."</p>
      }
      :history => <HistoryList sheet={sheet}/>
    }
  </tabs.Panel>
}

view Changes(approved: Content, now: Content) {
  live (before, after) = (paragraphs(approved), paragraphs(now))

  if @before == @after {
    <p class="empty">"The table says just what it did when it was last approved."</p>
  } else {
    <diff_view.Prose class="redline" before={@before} after={@after}/>
  }
}

// Each part is one paragraph whatever it holds, so a line break in a name can't forge another.
fn paragraphs(content: Content) -> List<Paragraph> {
  wording.lines(content).map(text => Paragraph { spans: [prose_diff.Span { text }] })
}
