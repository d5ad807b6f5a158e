// A table's approval, and what's kept of its earlier ones.
part of state

pub data Approval { reviewer_id: Text, revision: Int, at: Moment }

// Who approved which revision, and what it said. `content` is none if an earlier build didn't keep
// it.
pub data Vetted { reviewer_id: Text, revision: Int, content: Content? }

// It's `unrecorded` in a table that an earlier build saved, where only the history can tell.
pub type Cancelled = unrecorded | recorded(Vetted?)

pub fn TaxTable.approval_in_force(self) -> Vetted? {
  @approval.map(it => Vetted {
    reviewer_id: it.reviewer_id,
    revision: it.revision,
    content: @content,
  })
}

fn check_approval_rules(before: State, after: State, edit tx: Tx) {
  kept_approving = tx.keeps_rule(
    "only a reviewer gives or withdraws an approval, and never for her own table",
    after.tables.all_changes(before.tables, (_, was, now) => only_reviewer_approves(was, now, tx)),
  )
  proved require kept_approving

  kept_cancelling = tx.keeps_rule(
    "any edit makes a new revision, and cancels an approval",
    after.tables.all_changes(before.tables, (_, was, now) => edit_cancels_approval(was, now)),
  )
  proved require kept_cancelling

  kept_approved = tx.keeps_rule(
    "a table that has ever been approved is kept",
    after.tables.all_changes(before.tables, (_, was, now) => approved_table_is_kept(was, now)),
  )
  proved require kept_approved

  kept_last_approved = tx.keeps_rule(
    "only an approval changes what was last approved",
    after.tables.all_changes(
      before.tables,
      (_, was, now) => only_approval_sets_last_approved(was, now),
    ),
  )
  proved require kept_last_approved

  kept_last_cancelled = tx.keeps_rule(
    "a table keeps the last approval that an edit cancelled",
    after.tables.all_changes(before.tables, (_, was, now) => keeps_last_cancelled(was, now)),
  )
  proved require kept_last_cancelled
}

fn only_reviewer_approves(was: Row?, now: Row?, tx: Tx) -> Bool {
  next = now else return true
  previous = was else return inside(next).approval is none
  if inside(next).approval == inside(previous).approval { return true }

  match inside(next).approval {
    some(given) => is_reviewer_of(next, tx) and given.reviewer_id == tx.user_id
    none => is_reviewer_of(next, tx) or inside(next).content != inside(previous).content
  }
}

fn edit_cancels_approval(was: Row?, now: Row?) -> Bool {
  (some(previous), some(next)) = (was, now) else return true
  if inside(next).content == inside(previous).content {
    return inside(next).revision == inside(previous).revision
  }

  inside(next).approval is none and inside(next).revision > inside(previous).revision
}

fn approved_table_is_kept(was: Row?, now: Row?) -> Bool {
  previous = was else return true
  inside(previous).last_approved is none
    or (now is some(next) and inside(next).last_approved is not none)
}

// An earlier build's table may have its redline drawn against `last_approved`, so whatever is put
// there goes unread.
fn only_approval_sets_last_approved(was: Row?, now: Row?) -> Bool {
  next = now else return true
  previous = was else return inside(next).last_approved is none
  is_given =
    inside(next).approval is not none and inside(next).approval != inside(previous).approval
  if is_given { return inside(next).last_approved == inside(next).content }
  inside(next).last_approved == inside(previous).last_approved
}

// A reviewer reads her redline against `last_cancelled`, so an approval that was withdrawn mustn't
// get there, and one that wasn't mustn't be lost.
fn keeps_last_cancelled(was: Row?, now: Row?) -> Bool {
  next = now else return true
  previous = was else return inside(next).last_cancelled is :recorded(none)
  (earlier, later) = (inside(previous), inside(next))
  if earlier.approval is some(given) and later.content != earlier.content {
    return later.last_cancelled == :recorded(Vetted {
      reviewer_id: given.reviewer_id,
      revision: given.revision,
      content: earlier.content,
    })
  }

  // A new approval replaces the only wording that an earlier build kept, so it records that first.
  if earlier.last_cancelled is :unrecorded
      and later.approval is not none
      and later.approval != earlier.approval {
    :recorded(found) = later.last_cancelled else return false
    return found?.content is none or found?.content == earlier.last_approved
  }

  later.last_cancelled == earlier.last_cancelled
}

fn approval_is_sound(now: Row?) -> Bool {
  row = now else return true
  saved = inside(row)
  approval = saved.approval else return true
  approval.revision == saved.revision
    and approval.reviewer_id != row.owner
    and saved.last_approved == saved.content
    and saved.content.is_ready()
}
