// Every change to a table is saved through here.
import calls
import server/backend { Tx }
import server/private_rows { Private }
import ../share/content { Content, max_rules, max_tests }
import ../share/problems { Tally }
import ./access { Opened }
import ./state { State, TaxTable }

// Starts a table for the caller, and returns its id.
pub fn start(edit db: State, edit tx: Tx, content: Content) -> Text {
  id = tx.new_id()
  db.tables.insert(id, Private(tx.user_id, TaxTable {
    content,
    tally: tally_of(content),
    changed_at: tx.now,
  }))

  id
}

// Saves `content` as the table's next revision, unless it's just what the table already says.
pub fn revise(edit db: State, tx: Tx, opened: Opened, content: Content) {
  if content == opened.saved.content { return }
  if content.rules.size > max_rules {
    fail calls.invalid("A table can't have more than {max_rules} rules.")
  }

  if content.tests.size > max_tests {
    fail calls.invalid("A table can't have more than {max_tests} tests.")
  }

  revised = TaxTable {
    content,
    revision: opened.saved.revision + 1,
    tally: tally_of(content),
    changed_at: tx.now,
  }

  db.tables.put(opened.id, Private(opened.author_id, revised))
}

fn tally_of(content: Content) -> Tally { Tally(problems.find(content)) }
