// The dialogs that start or copy a table, and that change its title and its declared ranges.
import editing { Draft }
import router
import widgets/dialog
import ../../share/content { Details, Title }
import ../../src/copies
import ../../src/drafting
import ../../src/tables { Sheet }
import ./form_parts { ApprovalWarning, FormButtons, LimitsFields }
import ./layout { Field }

pub view NewTableDialog(on.close) {
  var draft = Draft<Details>.blank().preset((edit new) => new.ranges.age.from.set(18))

  <dialog.AlertDialog aria-label="New table" on.close={on.close()}>
    <h2>"New table"</h2>
    <form
      edits={edit @draft}
      key={1}
      on.submit={
        id = await Server.drafting.start(form)
        router.push("/tables/{id}")
      }
    >
      <DetailsFields details={edit @draft}/>
      <FormButtons label="Start the table" on.cancel={on.close()}/>
    </form>
  </dialog.AlertDialog>
}

pub view CopyDialog(sheet: Sheet, on.close) {
  var title = Draft<Title>.blank().preset((edit new) => new.set(sheet.content.title))

  <dialog.AlertDialog aria-label="Copy this table" on.close={on.close()}>
    <h2>"Copy this table"</h2>
    <form
      edits={edit @title}
      key={sheet.id}
      on.submit={
        id = await Server.copies.make(sheet.id, form)
        router.push("/tables/{id}")
      }
    >
      <Field label="Title" dir="auto" value={edit @title} required autofocus/>
      <small class="muted">
        "The copy will be yours, with the same purpose, ranges and rules. It starts with no tests or approval."
      </small>
      <FormButtons label="Make the copy" on.cancel={on.close()}/>
    </form>
  </dialog.AlertDialog>
}

pub view DetailsDialog(sheet: Sheet, on.close) {
  var draft = Draft.of(sheet.content.details())

  <dialog.AlertDialog aria-label="Title and ranges" on.close={on.close()}>
    <h2>"Title and ranges"</h2>
    <form
      edits={edit @draft}
      key={sheet.id}
      on.submit={
        await Server.drafting.change_details(sheet.id, form)
        on.close()
      }
    >
      <DetailsFields details={edit @draft}/>
      <ApprovalWarning sheet={sheet}/>
      <FormButtons label="Save" on.cancel={on.close()}/>
    </form>
  </dialog.AlertDialog>
}

view DetailsFields(edit details: Draft<Details>) {
  <Field label="Title" dir="auto" value={edit @details.title} required autofocus/>
  <label>
    "Purpose" <textarea dir="auto" value={edit @details.purpose} placeholder="Optional"></textarea>
  </label>
  <fieldset>
    <legend>"Which households must the table cover?"</legend>
    <LimitsFields limits={edit @details.ranges}/>
  </fieldset>
}
