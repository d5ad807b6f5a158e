// Who may see and do what. Queries and mutations get their tables from these functions, and don't
// test the user themselves.
import server/backend { User }
import server/private_rows { Private }
import ./roles { Role }
import ./state { State }

// Returns what's in a row, or none if the user may not see it.
pub fn open<T>(user: User, row: Private<T>) -> read T? {
  from row

  claim (result is not none) == (row.owner == user.id or user.role >= Role.reviewer.rank())

  reads_as = if roles.can_review(user.role) { row.owner } else { user.id }
  row.read(private_rows.read_as(reads_as))
}

// The ids of the tables that the user may see.
pub fn table_ids(db: State, user: User) -> List<Text> {
  if roles.can_review(user.role) { return db.tables.all().keys() }
  db.tables.all_with_key(it => it.author, user.id).keys()
}
