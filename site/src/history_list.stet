// Who has done what to a table, newest first.
import calls
import widgets/dialog
import widgets/relative_time { RelativeTime }
import ../../src/history { Event }
import ../../src/tables { Sheet }
import ./form_parts { approval_warning }
import ./saved_sentence
import ./stamp { stamp_of }
import ./typed

pub view HistoryList(sheet: Sheet) {
  var cursor = ""
  live page = Server.history.page(sheet.id, @cursor)

  if @page is some(page) {
    <ol class="history">
      for event in page.events { <EventRow sheet={sheet} shown={event}/> }
    </ol>
    <div class="row">
      if @cursor != "" { <button on.click={@cursor = ""}>"Newest changes"</button> }
      if page.older is some(older) {
        <button class="end" on.click={@cursor = older}>"Older changes"</button>
      }
    </div>
  } else {
    <p class="skeleton">"Loading the history"</p>
  }
}

view EventRow(sheet: Sheet, shown: Event) {
  live decision = calls.deciding_on(stamp_of(sheet))

  <li>
    <div class="row">
      <p class="summary">
        <strong>{typed.shown(shown.actor)}</strong>" {shown_saved(shown.summary)}"
      </p>
      if shown.cancelled_approval { <span class="badge warning">"Cancelled the approval"</span> }
      <small class="muted">
        "Revision {shown.revision} · " <RelativeTime at={shown.at} is_past={true}/>
      </small>
      if shown.may_restore {
        <button
          class="ghost small end"
          aria-label="Go back to revision {shown.revision}"
          on.click={
            question = "Go back to the ranges and rules of revision {shown.revision}?"
            detail = "The tests and the history stay as they are. {approval_warning(sheet)}"
            if await dialog.confirm(question, detail: detail, accept: "Go back") {
              await Server.history.restore(@decision.seen, shown.number)
            }
          }
        >
          "Go back to this"
        </button>
      }
    </div>
    for line in shown.removed { <del>{shown_saved(line)}</del> }
    for line in shown.added { <ins>{shown_saved(line)}</ins> }
  </li>
}

fn shown_saved(sentence: Str) -> Text { typed.shown_in(saved_sentence.parse(sentence)) }
