// One table, where its author and its reviewers do all of their work.
import ../../share/cliffs
import ../../share/problems { Tally }
import ../../src/tables
import ./approval_banner { ApprovalBanner }
import ./layout { Shell }
import ./parts { Part, Parts }
import ./table_heading { Heading }
import ./typed
import ./workbench { Workbench }

view TableScreen(id: Text, edit part: Part = :rules) at "/tables/{id}" in Shell {
  live sheet = await Server.tables.one(id)
  live found = problems.find(@sheet.content)
  live tally = Tally(@found)
  live found_cliffs = cliffs.find(@sheet.content.scope, @sheet.content.rules)

  <title>{typed.shown(@sheet.content.title)}</title>
  <Heading sheet={@sheet}/>
  <div class="progress">
    <Checks tally={@tally} cliff_count={@found_cliffs.size}/>
    <ApprovalBanner sheet={@sheet} tally={@tally} cliffs={@found_cliffs}/>
  </div>
  <Workbench sheet={@sheet} problems={@found} cliffs={@found_cliffs}/>
  <Parts sheet={@sheet} part={edit @part}/>
}

view Checks(tally: Tally, cliff_count: Int) {
  <dl class="checks">
    <Check label="Gaps" count={tally.gaps} tone="warning"/>
    <Check label="Conflicts" count={tally.conflicts} tone="danger"/>
    <Check label="Failing tests" count={tally.failing_tests} tone="danger"/>
    <Check label="Cliffs" count={cliff_count} tone="cliff"/>
  </dl>
}

view Check(label: Str, count: Int, tone: Literal) {
  <div>
    <dt>{label}</dt>
    <dd class={if count == 0 { "success" } else { tone }}>
      {count.with_commas()}
    </dd>
  </div>
}
