// Who may see and do what. Queries and mutations get their tables from these functions, and don't
// test the user themselves.
import calls
import server/backend { User }
import server/private_rows { Private }
import ./roles { Role }
import ./state { State, TaxTable, inside }

// Returns what's in a row, or none if the user may not see it.
pub fn open<T>(user: User, row: Private<T>) -> read T? {
  from row

  claim (result is not none) == (row.owner == user.id or user.role >= Role.reviewer.rank())

  reads_as = if roles.can_review(user.role) { row.owner } else { user.id }
  row.read(private_rows.read_as(reads_as))
}

pub type Action = read | draft | test | approve

// Returns why someone who can see a table may not do `action` to it, or none if they may. Anyone
// but the author who can see it is a reviewer. The page is told these answers too, so it offers
// only what the server would allow.
pub table refusal(action: Action, is_author: Bool) -> Str? {
  :read    | _     => none
  :draft   | true  => none
  :draft   | false => "Only its author can change this table."
  :test    | true  => "Only a reviewer who didn't write this table can set its tests."
  :test    | false => none
  :approve | true  => "You can't approve your own table, or withdraw its approval."
  :approve | false => none
}

pub data Opened { id: Text, author_id: Text, saved: TaxTable }

pub spec fn Opened.is_in(self, db: State) -> Bool {
  db.tables.row(@id) is some(row) and row.owner == @author_id and identical(inside(row), @saved)
}

pub fn Opened.allows(self, user: User, action: Action) -> Bool {
  refusal(action, is_author: @author_id == user.id) is none
}

// Who may do what, as NOTES.md has it.
pub spec fn may(user: User, action: Action, author_id: Str) -> Bool {
  (is_author, is_reviewer) = (user.id == author_id, user.role > Role.author.rank())
  match action {
    :read => is_author or is_reviewer
    :draft => is_author
    :test | :approve => is_reviewer and not is_author
  }
}

// Returns the table if `user` may do `action` to it. One that they can't see seems not to exist.
pub fn tax_table(db: State, user: User, id: Str, action: Action) -> Opened {
  claim succeeds == (db.tables.row(id) is some(row) and may(user, action, row.owner))
  claim if succeeds { result.id == id and result.is_in(db) }
  claim if succeeds and db.is_valid() { result.saved.content.is_well_numbered() }

  opened =
    find(db, user, id) else fail calls.not_found("There's no such table. It may have been deleted.")
  if refusal(action, is_author: opened.author_id == user.id) is some(reason) {
    fail calls.forbidden(reason)
  }

  opened
}

pub fn visible_tables(db: State, user: User) -> List<Opened> {
  claim every opened in result { opened.is_in(db) and may(user, :read, opened.author_id) }
  claim every id: Text {
    if db.tables.row(id) is some(row) and may(user, :read, row.owner) {
      any opened in result { opened.id == id }
    }
  }

  ids = if roles.can_review(user.role) {
    db.tables.all().keys()
  } else {
    db.tables.all_with_key(it => it.author, user.id).keys()
  }

  ids.filter_map(id => find(db, user, id))
}

// Returns none if there's no such table, or if the user may not see it.
pub fn find(db: State, user: User, id: Str) -> Opened? {
  row = try db.tables.get(id)
  Opened { id, author_id: row.owner, saved: try open(user, row) }
}
