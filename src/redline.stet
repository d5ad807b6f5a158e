// What a table's redline starts from, which is its latest approval that was never withdrawn.
import server/backend { User }
import ../share/content { Content }
import ./access { Opened }
import ./account
import ./state { Entry, History, State, TaxTable, Vetted }

// `content` is none if an earlier build didn't keep what was approved.
pub type Baseline =
  | never_approved
  | all_withdrawn
  | approval(reviewer: Text, revision: Int, content: Content?)

// Only the approval in force can be withdrawn, so without one, the latest that never was is the
// last that an edit cancelled.
pub spec fn Baseline.is_right_for(self, db: State, saved: TaxTable) -> Bool {
  if saved.last_approved is none { return self is :never_approved }
  if saved.approval is some(given) {
    return self == :approval(db.names.row(given.reviewer_id) else "", given.revision, saved.content)
  }

  match saved.last_cancelled {
    :recorded(some(it)) =>
      self == :approval(db.names.row(it.reviewer_id) else "", it.revision, it.content)
    :recorded(none) => self is :all_withdrawn
    :unrecorded => self is :all_withdrawn
      or (self is :approval(_, _, content) and (content is none or content == saved.last_approved))
  }
}

pub fn baseline(user: User, db: State, opened: Opened) -> Baseline {
  claim result.is_right_for(db, opened.saved)

  if opened.saved.last_approved is none { return :never_approved }
  vetted = opened.saved.approval_in_force()
    else last_cancelled(user, db.history, opened)
    else return :all_withdrawn
  :approval(account.name_of(db, vetted.reviewer_id), vetted.revision, vetted.content)
}

// Returns the last of a table's approvals that an edit cancelled.
pub fn last_cancelled(user: User, history: History, opened: Opened) -> Vetted? {
  match opened.saved.last_cancelled {
    :recorded(vetted) => vetted
    :unrecorded if opened.saved.last_approved is none => none
    :unrecorded => read_from_history(user, history, opened)
  }
}

// An earlier build kept only the wording of the last approval that was given, withdrawn or not.
fn read_from_history(user: User, history: History, opened: Opened) -> Vetted? {
  claim if result is some(found) {
    found.content is none or found.content == opened.saved.last_approved
  }

  var is_wording_kept = true
  for number in reverse 1..history.count_under(opened.id) {
    (entry, next) =
      (entry_of(user, history, opened.id, number), entry_of(user, history, opened.id, number + 1))

    // Nothing can come between an approval and the edit that cancels it.
    if next.cancelled_approval {
      content = if is_wording_kept { opened.saved.last_approved } else { none }
      return Vetted { reviewer_id: entry.actor_id, revision: entry.revision, content }
    }

    // An entry that makes no new revision gives or withdraws a later approval.
    if next.revision == entry.revision { is_wording_kept = false }
  }

  none
}

fn entry_of(user: User, history: History, id: Str, number: Int) -> Entry {
  row = history.get((id, number)) else panic("a history's entries are numbered from 1")
  access.open(user, row) else panic("whoever can see a table can see its history")
}
