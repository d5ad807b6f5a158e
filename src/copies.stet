// Copying a table, as for next year, and finding the way between it and its copies.
import server/backend { Tx, User }
import ../share/content { Title }
import ./access { Opened }
import ./account
import ./revisions
import ./state { State }

// Returns the copy's id. It's made from the original as that now stands, whatever the screen
// showed.
export mutation make(user: User, edit db: State, edit tx: Tx, id: Text, title: Title) -> Text {
  original = access.tax_table(db, user, id, :read)
  revisions.start_copy(edit db, edit tx, original, title)
}

// A table that another's heading links to.
pub data Relative { key id: Text, title: Text, author: Text }

// An original that the user may not see is left out, just as one that was deleted is.
pub fn original_of(user: User, db: State, opened: Opened) -> Relative? {
  relative(user, db, try db.origins.get(opened.id))
}

// Gives the direct copies that the user may see. The newest is first, since a later id sorts
// higher.
pub fn made_from(user: User, db: State, opened: Opened) -> List<Relative> {
  ids = db.origins.all_with_key(it => it.original, opened.id).reversed().keys()
  ids.filter_map(id => relative(user, db, id))
}

fn relative(user: User, db: State, id: Str) -> Relative? {
  found = try access.find(db, user, id)
  Relative { id, title: found.saved.content.title, author: account.name_of(db, found.author_id) }
}
