// Giving an approval, and taking one back.
import calls { Seen }
import server/backend { Tx, User }
import ./access
import ./redline
import ./revisions
import ./state { Approval, State, TaxTable, inside }
import ./tables { Standing }

const edited_meanwhile =
  "The table was edited since you saw it, so it hasn't been approved. Read the change first."

const decided_meanwhile = "An approval was given or withdrawn since you saw the table, so yours wasn't saved. Read its history first."

export mutation approve(user: User, edit db: State, edit tx: Tx, seen: Seen<Standing>) {
  // What's approved is the very revision that the reviewer's screen named.
  claim before revisions.approve(_, _, approved, _, _) {
    approved.id == seen.value.id and approved.saved.revision == seen.value.revision
  }

  // It overrides nothing that she hadn't seen. A reviewer who saw a sound table as it now stands is
  // never refused.
  claim succeeds
    == ((old db).tables.row(seen.value.id) is some(row)
      and access.may(user, :approve, row.owner)
      and inside(row).revision == seen.value.revision
      and (old db).history.count_in(:under(seen.value.id)) == seen.value.entries
      and inside(row).approval is none
      and inside(row).content.is_sound())
  claim if succeeds {
    db.tables.row(seen.value.id) is some(row) and inside(row).approval?.reviewer_id == user.id
  }

  Standing { id, revision, .. } = seen.value
  opened = access.tax_table(db, user, id, :approve)
  current = Standing { id, revision: opened.saved.revision, entries: db.history.count_under(id) }
  message = if current.revision == revision { decided_meanwhile } else { edited_meanwhile }
  seen.check_unchanged(current, message: message)
  check_approvable(opened.saved)
  approval = Approval { reviewer_id: user.id, revision, at: tx.now }
  last_cancelled = redline.last_cancelled(user, db.history, opened)
  revisions.approve(edit db, tx, opened, approval, last_cancelled)
}

fn check_approvable(saved: TaxTable) {
  // The rules would all hold if every approval were refused, so this says exactly when one isn't.
  claim succeeds == (saved.approval is none and saved.content.is_sound())

  if saved.approval is not none {
    fail calls.invalid("This revision has already been approved.")
  }

  if not saved.content.is_ready() {
    fail calls.invalid("This table can't be approved while it has {saved.tally.summary()}.")
  }
}

// `seen` is when the approval was given, so that a late call can't withdraw a newer one.
export mutation withdraw(user: User, edit db: State, edit tx: Tx, id: Text, seen: Seen<Moment>) {
  opened = access.tax_table(db, user, id, :approve)
  approval = opened.saved.approval else fail calls.invalid("This table is no longer approved.")
  seen.check_unchanged(approval.at)
  revisions.withdraw_approval(edit db, tx, opened)
}
