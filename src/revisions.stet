// Every change to a table is saved through here.
import calls
import server/backend { Tx }
import server/private_rows { Private }
import ../share/content { Content, max_rules, max_tests }
import ../share/problems { Tally }
import ./access { Opened }
import ./state { Approval, State, TaxTable }

// Starts a table for the caller, and returns its id.
pub fn start(edit db: State, edit tx: Tx, content: Content) -> Text {
  id = tx.new_id()
  db.tables.insert(id, Private(tx.user_id, TaxTable {
    content,
    tally: tally_of(content),
    changed_at: tx.now,
  }))

  id
}

// Saves `content` as the table's next revision, unless it's just what the table already says.
pub fn revise(edit db: State, tx: Tx, opened: Opened, content: Content) {
  if content == opened.saved.content { return }
  if content.rules.size > max_rules {
    fail calls.invalid("A table can't have more than {max_rules} rules.")
  }

  if content.tests.size > max_tests {
    fail calls.invalid("A table can't have more than {max_tests} tests.")
  }

  revised = TaxTable {
    ..opened.saved,
    content,
    revision: opened.saved.revision + 1,
    approval: none,
    tally: tally_of(content),
  }

  save(edit db, tx, opened, revised)
}

pub fn approve(edit db: State, tx: Tx, opened: Opened, approval: Approval) {
  approved = TaxTable { ..opened.saved, approval, last_approved: opened.saved.content }
  save(edit db, tx, opened, approved)
}

pub fn withdraw_approval(edit db: State, tx: Tx, opened: Opened) {
  save(edit db, tx, opened, TaxTable { ..opened.saved, approval: none })
}

fn save(edit db: State, tx: Tx, opened: Opened, changed: TaxTable) {
  db.tables.put(opened.id, Private(opened.author_id, TaxTable { ..changed, changed_at: tx.now }))
}

fn tally_of(content: Content) -> Tally { Tally(problems.find(content)) }
