// Where a table stands with its reviewers, and their buttons for changing that.
import calls
import icons { Icon }
import locale
import widgets/dialog
import ../../share/cliffs { Cliff }
import ../../share/money { dollars }
import ../../share/problems { Tally }
import ../../src/approvals
import ../../src/tables { Sheet, Signature, Standing }
import ./typed

pub view ApprovalBanner(sheet: Sheet, tally: Tally, cliffs: List<Cliff>) {
  // This view is always drawn, so it notices an edit that comes in while the question is open.
  live decision =
    calls.deciding_on(Standing { id: sheet.id, revision: sheet.revision, entries: sheet.entries })

  if sheet.approval is some(signature) {
    <Approved sheet={sheet} signature={signature}/>
  } else {
    <div class="standing" class.ready={tally.is_clear()}>
      <Icon name={if tally.is_clear() { icons.hourglass } else { icons.pencil_ruler }}/>
      <p>
        <strong>
          if tally.is_clear() { "Ready for approval" } else { "In draft" }
        </strong>
        <span class="muted">{next_step(sheet, tally)}</span>
      </p>
      if sheet.may_approve and tally.is_clear() {
        <button
          class="primary"
          on.click={
            question = "Approve revision {sheet.revision} of “{typed.shown(sheet.content.title)}”?"
            detail = "{assurance(sheet)} {about_cliffs(cliffs)}"
            if await dialog.confirm(question, detail: detail, accept: "Approve") {
              await Server.approvals.approve(@decision.seen)
            }
          }
        >
          <Icon name={icons.stamp}/>"Approve revision {sheet.revision}"
        </button>
      }
    </div>
  }
}

fn next_step(sheet: Sheet, tally: Tally) -> Text {
  if not tally.is_clear() {
    return "It can't be approved while it has {tally.summary()}."
  }

  if sheet.may_approve { return "It has no gaps, conflicts or failing tests." }
  "It's waiting for a reviewer other than you."
}

fn assurance(sheet: Sheet) -> Text {
  count = sheet.content.tests.size
  if count == 0 {
    return "It has no test households, so nothing has checked that its outcomes are the right ones."
  }

  "Every household has exactly one outcome, and it passes {count.with_noun("test", "tests")}."
}

// The largest is listed first.
fn about_cliffs(found: [Cliff]) -> Text {
  largest = found.first() else return "It has no cliffs."
  size = dollars(largest.jump().abs())
  if found.size == 1 { return "It has 1 cliff, of {size}." }
  "It has {found.size.with_commas()} cliffs, the largest {size}."
}

view Approved(sheet: Sheet, signature: Signature) {
  live decision = calls.deciding_on(signature.at)

  <div class="standing approved">
    <Icon name={icons.badge_check}/>
    <p>
      <strong>"Approved by {typed.shown(signature.reviewer)}"</strong>
      <span class="muted">"{locale.date_time(signature.at)}. Any edit cancels this approval."</span>
    </p>
    if sheet.may_approve {
      <button
        on.click={
          question = "Withdraw {typed.shown(signature.reviewer)}'s approval?"
          if await dialog.confirm(question, accept: "Withdraw", is_destructive: true) {
            await Server.approvals.withdraw(sheet.id, @decision.seen)
          }
        }
      >
        "Withdraw approval"
      </button>
    }
  </div>
}
