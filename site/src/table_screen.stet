// One table, where its author and its reviewers do all of their work.
import widgets/tabs
import ../../share/problems { Tally }
import ../../share/region { Household }
import ../../src/tables { Stamp }
import ./approval_banner { ApprovalBanner }
import ./history_list { HistoryList }
import ./layout { Shell }
import ./rule_list { RuleList }
import ./table_heading { Heading }
import ./test_list { TestList }
import ./workbench { Workbench }

type Part = rules | tests | history

view TableScreen(id: Text, edit part: Part = :rules) at "/tables/{id}" in Shell {
  live sheet = await Server.tables.one(id)
  live found = problems.find(@sheet.content)
  live tally = Tally(@found)
  var picked: Household? = none

  <title>{@sheet.content.title}</title>
  <Heading sheet={@sheet}/>
  <div class="progress">
    <Checks tally={@tally}/>
    <ApprovalBanner sheet={@sheet} tally={@tally}/>
  </div>
  <Workbench sheet={@sheet} problems={@found} picked={edit @picked}/>
  <tabs.Tabs
    id="parts"
    aria-label="Parts of the table"
    items={Part.all}
    selected={@part}
    on.select={@part = value}
  >
    view label(tab) {
      match tab {
        :rules => "Rules ({@sheet.content.rules.size})"
        :tests => "Tests ({@sheet.content.tests.size})"
        :history => "History"
      }
    }
  </tabs.Tabs>
  <tabs.Panel id="parts" class="stack">
    match @part {
      :rules => <RuleList sheet={@sheet}/>
      :tests => <TestList sheet={@sheet}/>
      :history => <HistoryList stamp={Stamp { id, revision: @sheet.revision }}/>
    }
  </tabs.Panel>
}

view Checks(tally: Tally) {
  <dl class="checks">
    <Check label="Gaps" count={tally.gaps} tone="warning"/>
    <Check label="Conflicts" count={tally.conflicts} tone="danger"/>
    <Check label="Failing tests" count={tally.failing_tests} tone="danger"/>
  </dl>
}

view Check(label: Str, count: Int, tone: Literal) {
  <div>
    <dt>{label}</dt>
    <dd class={if count == 0 { "success" } else { tone }}>
      {count.with_commas()}
    </dd>
  </div>
}
