// Listing tables, and starting one.
import server/backend { Tx, User }
import server/private_rows { Private }
import ../share/content { Content, Title }
import ./access
import ./account
import ./state { State, TaxTable }

pub data Listed { key id: Text, title: Text, author: Text }

export query list(user: User, db: State) -> List<Listed> {
  access.table_ids(db, user).filter_map(id => {
    row = try db.tables.get(id)
    saved = try access.open(user, row)
    Listed { id, title: saved.content.title, author: account.name_of(db, row.owner) }
  })
}

// Returns the new table's id.
export mutation start(edit db: State, edit tx: Tx, title: Title) -> Text {
  id = tx.new_id()
  db.tables.insert(id, Private(tx.user_id, TaxTable {
    content: Content { title },
    changed_at: tx.now,
  }))

  id
}
