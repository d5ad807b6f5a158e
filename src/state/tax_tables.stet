// A table as it's saved, who may change it, and how its rules and tests are numbered.
part of state

pub data TaxTable {
  content: Content,
  revision: Int = 1,  // This goes up with each edit.
  changed_at: Moment,
  approval: Approval? = none,

  // This outlasts its approval, even one that's withdrawn. A table that has it is kept on record.
  last_approved: Content? = none,

  // The last approval that an edit cancelled, which nobody can withdraw any more.
  last_cancelled: Cancelled = :unrecorded,

  // This saves the list of tables from searching each one whenever it's shown. It decides nothing.
  tally: Tally = Tally {},
}

pub type Row = Private<TaxTable>

pub data TableIndexes { author: store.Index<Text> }

pub TableIndexes is store.Indexes<Text, Private<TaxTable>> {
  fn add_keys(edit self, _id: Text, row: Private<TaxTable>) { @author.add(row.owner) }
}

fn check_table_rules(before: State, after: State, edit tx: Tx) {
  kept_author = tx.keeps_rule(
    "a table's author is whoever started it",
    after.tables.all_changes(before.tables, (_, was, now) => keeps_author(was, now, tx)),
  )
  proved require kept_author

  kept_drafting = tx.keeps_rule(
    "only its author drafts or deletes a table",
    after.tables.all_changes(before.tables, (_, was, now) => only_author_drafts(was, now, tx)),
  )
  proved require kept_drafting

  kept_testing = tx.keeps_rule(
    "only a reviewer sets or removes tests, and never for her own table",
    after.tables.all_changes(before.tables, (_, was, now) => only_reviewer_tests(was, now, tx)),
  )
  proved require kept_testing

  kept_numbers = tx.keeps_rule(
    "a rule's or a test's number is never used again",
    after.tables.all_changes(
      before.tables,
      (id, was, now) => reuses_no_number(id, was, now, before.history),
    ),
  )
  proved require kept_numbers

  kept_limits = tx.keeps_rule(
    "an edit leaves a table with at most 100 rules and 200 tests",
    after.tables.all_changes(before.tables, (_, was, now) => keeps_within_limits(was, now)),
  )
  proved require kept_limits
}

fn keeps_author(was: Row?, now: Row?, tx: Tx) -> Bool {
  next = now else return true
  next.owner == (was?.owner else tx.user_id)
}

fn only_author_drafts(was: Row?, now: Row?, tx: Tx) -> Bool {
  previous = was else return true
  if previous.owner == tx.user_id { return true }
  next = now else return false
  inside(next).content.without_tests() == inside(previous).content.without_tests()
}

fn only_reviewer_tests(was: Row?, now: Row?, tx: Tx) -> Bool {
  // Whoever deletes a table is its author, so no test may go with it.
  next = now else return was is some(deleted) and inside(deleted).content.tests.is_empty()
  Content { tests, tests_made, .. } = inside(next).content
  is_untouched = match was {
    some(previous) =>
      tests == inside(previous).content.tests and tests_made == inside(previous).content.tests_made
    none => tests.is_empty() and tests_made == 0
  }

  is_untouched or is_reviewer_of(next, tx)
}

fn is_reviewer_of(row: Row, tx: Tx) -> Bool {
  tx.role >= Role.reviewer.rank() and tx.user_id != row.owner
}

// Going back is the one way for a number to return, and it brings its own rule with it.
fn reuses_no_number(id: Str, was: Row?, now: Row?, history: History) -> Bool {
  (some(previous), some(next)) = (was, now) else return true
  (earlier, later) = (inside(previous).content, inside(next).content)
  later.continues_tests(earlier)
    and later.rules_made >= earlier.rules_made
    and (later.continues(earlier) or has_had(history, id, later.rules))
}

fn has_had(history: History, id: Str, rules: [Rule]) -> Bool {
  claim every number: Int {
    if history.row((id, number)) is some(entry) and inside(entry).rules == rules { result }
  }

  history.all()
    .under(id)
    .reversed()
    .keys()
    .any(key => history.read(key, entry => inside(entry).rules == rules) == true)
}

fn is_well_numbered(now: Row?) -> Bool {
  row = now else return true
  inside(row).content.has_valid_numbers()
}

// The limits are spelled out, so that a slip in the constants that the mutations use would show.
fn keeps_within_limits(was: Row?, now: Row?) -> Bool {
  next = now else return true
  if was is some(previous) and inside(previous).content == inside(next).content { return true }
  inside(next).content.rules.size <= 100 and inside(next).content.tests.size <= 200
}

// The list of tables says "Ready for approval" on the word of the saved tally.
spec fn keeps_tally_right(was: Row?, now: Row?) -> Bool {
  next = now else return true
  inside(next).tally.is_right_for(inside(next).content)
    or (was is some(previous)
      and identical(inside(next).content, inside(previous).content)
      and identical(inside(next).tally, inside(previous).tally))
}
