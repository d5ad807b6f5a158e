// Every change to a table is saved through here, along with its entry in the history. A `summary`
// follows the name of whoever made the change, as in "Ann added R3".
import calls
import server/backend { Tx }
import server/private_rows { Private }
import ../share/cliffs
import ../share/content { Content, Title, max_rules, max_tests }
import ../share/problems { Tally }
import ../share/wording
import ./access { Opened }
import ./allowance
import ./state { Approval, Cancelled, Entry, Row, State, TaxTable, Vetted, inside }

// `after` is `before` with one table saved, and one entry added to the end of its history. The
// proofs of `State.rules` rest on this, and needn't read how a save is done.
spec fn is_one_save(before: State, after: State, tx: Tx, opened: Opened, saved: TaxTable) -> Bool {
  Opened { id, author_id, saved: was } = opened
  cancels_approval = was.approval is not none and saved.revision != was.revision
  identical(after.names, before.names)
    and identical(after.origins, before.origins)
    and after.tables.differs_only_at(before.tables, id)
    and after.tables.row(id) is some(row)
    and row.owner == author_id
    and identical(inside(row), TaxTable {
      ..saved,
      changed_at: inside(row).changed_at,
      tally: inside(row).tally,
    })
    and is_one_entry(before, after, tx, id, row, cancels_approval)
}

// The history has gained one entry, which describes `row` and is charged to the caller.
spec fn is_one_entry(
  before: State,
  after: State,
  tx: Tx,
  id: Text,
  row: Row,
  cancels_approval: Bool,
) -> Bool {
  key = (id, before.history.count_in(:under(id)) + 1)
  after.history.differs_only_at(before.history, key)
    and before.history.row(key) is none
    and after.history.row(key) is some(entry)
    and entry.owner == row.owner
    and state.describes(inside(entry), inside(row), cancels_approval, tx)
    and after.usage.differs_only_at(before.usage, tx.user_id)
    and used_today(after, tx) == used_today(before, tx) + allowance.size_of(inside(entry))
}

spec fn used_today(db: State, tx: Tx) -> Int {
  allowance.used_today(db.usage.row(tx.user_id), tx.now)
}

// The caller has fewer than 500 tables, and has added less than 20 MB today.
pub spec fn has_room(db: State, tx: Tx) -> Bool {
  db.tables.rows_with(it => it.author, tx.user_id).size() < 500 and used_today(db, tx) < 20_000_000
}

// Starts a table for the caller, and returns its id.
pub fn start(
  edit db: State,
  edit tx: Tx,
  content: Content,
  summary: Str = "started the table",
) -> Text {
  claim if (old db).is_valid() and content.is_well_numbered() { db.is_valid() }
  claim succeeds
    == (content.rules.size <= 100 and content.tests.size <= 200 and has_room(old db, old tx))
  claim identical(db.origins, (old db).origins)
  claim if succeeds {
    db.tables.differs_only_at((old db).tables, result)
      and (old db).tables.row(result) is none
      and db.tables.row(result) is some(row)
      and identical(inside(row).content, content)
      and inside(row).revision == 1
      and inside(row).approval is none
      and inside(row).last_approved is none
      and inside(row).last_cancelled is :recorded(none)
      and inside(row).tally.is_right_for(inside(row).content)
      and is_one_entry(old db, db, tx, result, row, cancels_approval: false)
  }

  check_size(content)
  check_allowance(db, tx)
  if db.tables.count_by(it => it.author, tx.user_id) >= allowance.max_tables {
    fail calls.invalid(
      "You can't have more than {allowance.max_tables} tables. Delete a draft first."
    )
  }

  id = tx.new_id()
  started = TaxTable {
    content,
    changed_at: tx.now,
    last_cancelled: :recorded(none),
    tally: tally_of(content),
  }

  db.tables.insert(id, Private(tx.user_id, started))
  record(edit db, tx, id, tx.user_id, entry_for(tx, none, started, summary))

  // The new entry's number fits in a key. It has its table, and so does each of the others still.
  prove (old db).history.count_in(:under(id)) + 1 <= Int.max_value()
  prove db.tables.differs_only_at((old db).tables, id) and (old db).tables.row(id) is none
  prove db.tables.row(id) is some(row) and identical(inside(row).content, content)
  prove every key: (Text, Int) {
    if db.history.row(key) is some(entry) {
      identical((old db).history.row(key), some(entry))
        or (key.0 == id and identical(inside(entry).rules, content.rules))
    }
  }

  id
}

// Starts a copy of `original` for the caller, and returns its id.
pub fn start_copy(edit db: State, edit tx: Tx, original: Opened, title: Title) -> Text {
  TaxTable { content, revision, .. } = original.saved

  // site/src/saved_sentence.stet finds the title by its quotation marks.
  summary = "copied the table from revision {revision} of “{content.title}”"
  id = start(edit db, edit tx, Content { ..content.without_tests(), title }, summary: summary)
  db.origins.insert(id, original.id)
  id
}

// Saves `content` as the table's next revision, unless it's just what the table already says.
pub fn revise(edit db: State, tx: Tx, opened: Opened, content: Content, summary: Str) {
  // The rules would all hold if every edit were refused, so this says exactly when one isn't.
  claim succeeds
    == (content == opened.saved.content
      or (content.rules.size <= 100
        and content.tests.size <= 200
        and used_today(old db, tx) < 20_000_000))
  claim if fails or content == opened.saved.content {
    identical(db, old db)
  } else {
    is_one_save(old db, db, tx, opened, TaxTable {
      ..opened.saved,
      content,
      revision: opened.saved.revision + 1,
      approval: none,
      last_cancelled: cancelled_by_edit(opened.saved),
    })
  }

  claim if (old db).is_valid()
      and opened.is_in(old db)
      and content.is_well_numbered()
      and content.rules_made >= opened.saved.content.rules_made {
    db.is_valid()
  }

  claim if succeeds and content != opened.saved.content {
    db.tables.row(opened.id) is some(row) and inside(row).tally.is_right_for(content)
  }

  if content == opened.saved.content { return }
  check_size(content)
  check_allowance(db, tx)

  revised = TaxTable {
    ..opened.saved,
    content,
    revision: opened.saved.revision + 1,
    approval: none,
    last_cancelled: cancelled_by_edit(opened.saved),
    tally: tally_of(content),
  }

  save(edit db, tx, opened, revised, summary)
}

fn cancelled_by_edit(saved: TaxTable) -> Cancelled {
  if saved.approval is none { saved.last_cancelled } else { :recorded(saved.approval_in_force()) }
}

// The redline goes back to `last_cancelled` if this approval is withdrawn.
pub fn approve(
  edit db: State,
  tx: Tx,
  opened: Opened,
  approval: Approval,
  last_cancelled: Vetted?,
) {
  approved = TaxTable {
    ..opened.saved,
    approval,
    last_approved: opened.saved.content,
    last_cancelled: :recorded(last_cancelled),
  }

  save(edit db, tx, opened, approved, approval_summary(opened.saved.content))
}

fn approval_summary(content: Content) -> Text {
  count = cliffs.find(content.scope, content.rules).size
  if count == 0 { return "approved the table" }
  "approved the table, with {count.with_noun("cliff", "cliffs")}"
}

pub fn withdraw_approval(edit db: State, tx: Tx, opened: Opened) {
  save(edit db, tx, opened, TaxTable { ..opened.saved, approval: none }, "withdrew the approval")
}

pub fn delete(edit db: State, opened: Opened) {
  db.tables.remove(opened.id)
  db.origins.remove(opened.id)
  for key in db.history.all().under(opened.id).keys() { db.history.remove(key) }
}

fn check_size(content: Content) {
  if content.rules.size > max_rules {
    fail calls.invalid("A table can't have more than {max_rules} rules.")
  }

  if content.tests.size > max_tests {
    fail calls.invalid("A table can't have more than {max_tests} tests.")
  }
}

fn check_allowance(db: State, tx: Tx) {
  if allowance.used_today(db.usage.get(tx.user_id), tx.now) >= allowance.daily_bytes {
    fail calls.invalid(
      "You've made all the edits that one account may in a day. You can go on after midnight UTC."
    )
  }
}

fn tally_of(content: Content) -> Tally {
  claim result.is_right_for(content)

  Tally(problems.find(content))
}

fn save(edit db: State, tx: Tx, opened: Opened, changed: TaxTable, summary: Str) {
  claim is_one_save(old db, db, tx, opened, changed)
  claim db.tables.row(opened.id) is some(row) and identical(inside(row).tally, changed.tally)
  claim if (old db).is_valid()
      and opened.is_in(old db)
      and changed.content.is_well_numbered()
      and changed.content.rules_made >= opened.saved.content.rules_made {
    db.is_valid()
  }

  db.tables.put(opened.id, Private(opened.author_id, TaxTable { ..changed, changed_at: tx.now }))
  record(edit db, tx, opened.id, opened.author_id, entry_for(tx, opened.saved, changed, summary))
}

fn record(edit db: State, tx: Tx, id: Str, author_id: Str, entry: Entry) {
  db.usage.put(tx.user_id, allowance.after_adding(db.usage.get(tx.user_id), entry, tx.now))
  db.history.insert((id, db.history.count_under(id) + 1), Private(author_id, entry))
}

fn entry_for(tx: Tx, was: TaxTable?, now: TaxTable, summary: Str) -> Entry {
  old_lines = if was is some(previous) { wording.lines(previous.content) } else { [] }
  new_lines = wording.lines(now.content)
  Entry {
    actor_id: tx.user_id,
    at: tx.now,
    summary,
    revision: now.revision,
    removed: old_lines.filter(line => not new_lines.has(line)),
    added: new_lines.filter(line => not old_lines.has(line)),
    cancelled_approval: was?.approval is not none and was?.revision != now.revision,
    scope: now.content.scope,
    rules: now.content.rules,
  }
}
