// A table's title, declared ranges, original and copies, with the buttons for the whole of it.
import browser
import calls
import icons { Icon }
import router
import widgets/dialog
import ../../share/region { Axis }
import ../../share/wording
import ../../src/copies { Relative }
import ../../src/drafting
import ../../src/tables { Sheet }
import ./details_dialogs { CopyDialog, DetailsDialog }
import ./rules_file
import ./stamp { stamp_of }
import ./typed

pub view Heading(sheet: Sheet) {
  var is_editing = false
  var is_copying = false

  <header>
    <hgroup>
      <h1>{typed.shown(sheet.content.title)}</h1>
      <p class="byline">"By {typed.shown(sheet.author)} · revision {sheet.revision}"</p>
      if sheet.original is some(original) {
        <p class="original">
          "Copied from " <a href="/tables/{original.id}">{typed.shown(original.title)}</a>
        </p>
      }
    </hgroup>
    <div class="row">
      if sheet.may_draft {
        <button class="ghost" on.click={@is_editing = true}>
          <Icon name={icons.pencil}/>"Title and ranges"
        </button>
      }
      <button class="ghost" on.click={@is_copying = true}>
        <Icon name={icons.copy_plus}/>"Make a copy"
      </button>
      if sheet.may_draft and sheet.baseline is :never_approved { <DeleteButton sheet={sheet}/> }
      <button class="ghost" on.click={download(sheet)}>
        <Icon name={icons.download}/>"Download"
      </button>
    </div>
  </header>
  <div class="preamble">
    if not sheet.content.purpose.is_blank() { <p>{typed.shown_by_line(sheet.content.purpose)}</p> }
    <div class="row">
      <span class="muted">"Must cover"</span>
      <ul class="scope" aria-label="Declared ranges">
        for axis in Axis.all {
          <li class="badge">{wording.phrase(axis, sheet.content.scope.along(axis))}</li>
        }
      </ul>
    </div>
    if not sheet.copies.is_empty() { <CopyList made={sheet.copies}/> }
  </div>
  if @is_editing {
    <DetailsDialog sheet={sheet} on.close={@is_editing = false}/>
  }
  if @is_copying {
    <CopyDialog sheet={sheet} on.close={@is_copying = false}/>
  }
}

// A longer list would push the table itself off a phone's screen.
const copies_at_first = 5

view CopyList(made: List<Relative>) {
  var shows_all = false

  <div class="copies">
    <span class="muted">"Copies"</span>
    <ul aria-label="Copies">
      for i, one in made if @shows_all or i < copies_at_first {
        <li>
          <a href="/tables/{one.id}">{typed.shown(one.title)}</a> <span class="muted">
            " by {typed.shown(one.author)}"
          </span>
        </li>
      }
    </ul>
    if made.size > copies_at_first {
      <button class="small" aria-expanded={@shows_all} on.click={@shows_all = not @shows_all}>
        if @shows_all { "Show fewer" } else { "Show all {made.size.with_commas()} copies" }
      </button>
    }
  </div>
}

// The file's name says whether this revision is approved, since the file may be passed around.
fn download(sheet: Sheet) {
  status = if sheet.approval is none { "draft" } else { "approved" }
  name = "{typed.without_controls(sheet.content.title)} (revision {sheet.revision}, {status}).csv"
  Files.download(File([rules_file.as_csv(sheet.content)], name))
}

view DeleteButton(sheet: Sheet) {
  live decision = calls.deciding_on(stamp_of(sheet))

  <button
    class="ghost"
    on.click={
      question = "Delete “{typed.shown(sheet.content.title)}”?"
      detail = "Its rules and history go with it. This can't be undone."
      if await dialog.confirm(question, detail: detail, accept: "Delete it", is_destructive: true) {
        await Server.drafting.delete(@decision.seen)
        router.replace("/")
      }
    }
  >
    <Icon name={icons.trash_2}/>"Delete"
  </button>
}
