// Copying a table, as for next year.
import server/backend { Tx, User }
import ../share/content { Title }
import ./access
import ./revisions
import ./state { State }

// Returns the copy's id. It's made from the original as that now stands, whatever the screen
// showed.
export mutation make(user: User, edit db: State, edit tx: Tx, id: Text, title: Title) -> Text {
  original = access.tax_table(db, user, id, :read)
  revisions.start_copy(edit db, edit tx, original, title)
}
