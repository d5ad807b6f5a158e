// One table, where its author and its reviewers do all of their work.
import icons { Icon }
import ../../share/region { Axis }
import ../../share/wording
import ../../src/tables { Sheet }
import ./details_dialogs { DetailsDialog }
import ./layout { Shell }
import ./rule_list { RuleList }

view TableScreen(id: Text) at "/tables/{id}" in Shell {
  live sheet = await Server.tables.one(id)

  <title>{@sheet.content.title}</title>
  <Heading sheet={@sheet}/>
  <RuleList sheet={@sheet}/>
}

view Heading(sheet: Sheet) {
  var is_editing = false

  <header>
    <hgroup>
      <h1>{sheet.content.title}</h1>
      <p class="byline">"By {sheet.author} · revision {sheet.revision}"</p>
    </hgroup>
    if sheet.may_draft {
      <button class="ghost" on.click={@is_editing = true}>
        <Icon name={icons.pencil}/>"Title and ranges"
      </button>
    }
  </header>
  <div class="preamble">
    if not sheet.content.purpose.is_blank() { <p>{sheet.content.purpose}</p> }
    <ul class="scope" aria-label="Declared ranges">
      for axis in Axis.all {
        <li class="badge">"{axis.name} {wording.span(axis, sheet.content.scope.along(axis))}"</li>
      }
    </ul>
  </div>
  if @is_editing {
    <DetailsDialog sheet={sheet} on.close={@is_editing = false}/>
  }
}
