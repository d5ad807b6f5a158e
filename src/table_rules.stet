// What any change to one table has to respect. `State.rules` tests each of these on every row that
// changes. `was` is none for a table that's being started, and `now` for one that's being deleted.
import server/private_rows { Private }
import server/saved_state { Tx }
import server/store
import ../share/content { Content }
import ../share/rule { Rule }
import ./roles { Role }
import ./state { Entry, TaxTable, Vetted }

pub type Row = Private<TaxTable>
pub type History = store.Table<(Text, Int), Private<Entry>>

pub fn keeps_author(was: Row?, now: Row?, tx: Tx) -> Bool {
  next = now else return true
  next.owner == (was?.owner else tx.user_id)
}

pub fn only_author_drafts(was: Row?, now: Row?, tx: Tx) -> Bool {
  previous = was else return true
  if previous.owner == tx.user_id { return true }
  next = now else return false
  inside(next).content.without_tests() == inside(previous).content.without_tests()
}

pub fn only_reviewer_tests(was: Row?, now: Row?, tx: Tx) -> Bool {
  // Whoever deletes a table is its author, so no test may go with it.
  next = now else return was is some(deleted) and inside(deleted).content.tests.is_empty()
  Content { tests, tests_made, .. } = inside(next).content
  is_untouched = match was {
    some(previous) =>
      tests == inside(previous).content.tests and tests_made == inside(previous).content.tests_made
    none => tests.is_empty() and tests_made == 0
  }

  is_untouched or is_reviewer_of(next, tx)
}

pub fn only_reviewer_approves(was: Row?, now: Row?, tx: Tx) -> Bool {
  next = now else return true
  previous = was else return inside(next).approval is none
  if inside(next).approval == inside(previous).approval { return true }

  match inside(next).approval {
    some(given) => is_reviewer_of(next, tx) and given.reviewer_id == tx.user_id
    none => is_reviewer_of(next, tx) or inside(next).content != inside(previous).content
  }
}

pub fn edit_cancels_approval(was: Row?, now: Row?) -> Bool {
  (some(previous), some(next)) = (was, now) else return true
  if inside(next).content == inside(previous).content {
    return inside(next).revision == inside(previous).revision
  }

  inside(next).approval is none and inside(next).revision > inside(previous).revision
}

pub fn approved_table_is_kept(was: Row?, now: Row?) -> Bool {
  previous = was else return true
  inside(previous).last_approved is none
    or (now is some(next) and inside(next).last_approved is not none)
}

// An earlier build's table may have its redline drawn against `last_approved`, so whatever is put
// there goes unread.
pub fn only_approval_sets_last_approved(was: Row?, now: Row?) -> Bool {
  next = now else return true
  previous = was else return inside(next).last_approved is none
  is_given =
    inside(next).approval is not none and inside(next).approval != inside(previous).approval
  if is_given { return inside(next).last_approved == inside(next).content }
  inside(next).last_approved == inside(previous).last_approved
}

// A reviewer reads her redline against `last_cancelled`, so an approval that was withdrawn mustn't
// get there, and one that wasn't mustn't be lost.
pub fn keeps_last_cancelled(was: Row?, now: Row?) -> Bool {
  next = now else return true
  previous = was else return inside(next).last_cancelled is :recorded(none)
  (earlier, later) = (inside(previous), inside(next))
  if earlier.approval is some(given) and later.content != earlier.content {
    return later.last_cancelled == :recorded(Vetted {
      reviewer_id: given.reviewer_id,
      revision: given.revision,
      content: earlier.content,
    })
  }

  // A new approval replaces the only wording that an earlier build kept, so it records that first.
  if earlier.last_cancelled is :unrecorded
      and later.approval is not none
      and later.approval != earlier.approval {
    :recorded(found) = later.last_cancelled else return false
    return found?.content is none or found?.content == earlier.last_approved
  }

  later.last_cancelled == earlier.last_cancelled
}

pub fn approval_is_sound(now: Row?) -> Bool {
  row = now else return true
  saved = inside(row)
  approval = saved.approval else return true
  approval.revision == saved.revision
    and approval.reviewer_id != row.owner
    and saved.last_approved == saved.content
    and saved.content.is_ready()
}

// The list of tables says "Ready for approval" on the word of the saved tally.
pub spec fn keeps_tally_right(was: Row?, now: Row?) -> Bool {
  next = now else return true
  inside(next).tally.is_right_for(inside(next).content)
    or (was is some(previous)
      and identical(inside(next).content, inside(previous).content)
      and identical(inside(next).tally, inside(previous).tally))
}

// The limits are spelled out, so that a slip in the constants that the mutations use would show.
pub fn keeps_within_limits(was: Row?, now: Row?) -> Bool {
  next = now else return true
  if was is some(previous) and inside(previous).content == inside(next).content { return true }
  inside(next).content.rules.size <= 100 and inside(next).content.tests.size <= 200
}

// Going back is the one way for a number to return, and it brings its own rule with it.
pub fn reuses_no_number(id: Str, was: Row?, now: Row?, history: History) -> Bool {
  (some(previous), some(next)) = (was, now) else return true
  (earlier, later) = (inside(previous).content, inside(next).content)
  later.continues_tests(earlier)
    and later.rules_made >= earlier.rules_made
    and (later.continues(earlier) or has_had(history, id, later.rules))
}

fn has_had(history: History, id: Str, rules: [Rule]) -> Bool {
  claim every number: Int {
    if history.row((id, number)) is some(entry) and inside(entry).rules == rules { result }
  }

  history.all()
    .under(id)
    .reversed()
    .keys()
    .any(key => history.read(key, entry => inside(entry).rules == rules) == true)
}

pub fn is_well_numbered(now: Row?) -> Bool {
  row = now else return true
  inside(row).content.has_valid_numbers()
}

// Whether `entry` may be added to the history of a table that this change took from `was` to `now`.
pub fn is_true_record(entry: Private<Entry>, was: Row?, now: Row?, tx: Tx) -> Bool {
  next = now else return false
  if entry.owner != next.owner { return false }
  previous = was else return describes(inside(entry), inside(next), cancels_approval: false, tx)

  is_edited = inside(next).revision != inside(previous).revision
  cancels_approval = is_edited and inside(previous).approval is not none
  (is_edited or inside(next).approval != inside(previous).approval)
    and describes(inside(entry), inside(next), cancels_approval, tx)
}

pub fn describes(entry: Entry, saved: TaxTable, cancels_approval: Bool, tx: Tx) -> Bool {
  entry.actor_id == tx.user_id
    and entry.at == tx.now
    and entry.revision == saved.revision
    and entry.scope == saved.content.scope
    and entry.rules == saved.content.rules
    and entry.cancelled_approval == cancels_approval
}

pub fn is_reviewer_of(row: Row, tx: Tx) -> Bool {
  tx.role >= Role.reviewer.rank() and tx.user_id != row.owner
}

// The rules have to see every row, whoever makes the change.
pub fn inside<T>(row: Private<T>) -> read T {
  from row

  row.read(private_rows.read_as(row.owner)) else never
}
