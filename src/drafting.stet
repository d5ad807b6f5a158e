// What an author does to her own tables.
import calls { Edit }
import server/backend { Tx, User }
import ../share/content { Content, Details }
import ./access
import ./revisions
import ./state { State }

// Returns the new table's id.
export mutation start(edit db: State, edit tx: Tx, details: Details) -> Text {
  Details { title, purpose, ranges } = details
  revisions.start(edit db, edit tx, Content { title, purpose, scope: ranges.region() })
}

export mutation change_details(
  user: User,
  edit db: State,
  edit tx: Tx,
  id: Text,
  details: Edit<Details>,
) -> Details {
  opened = access.tax_table(db, user, id, :draft)
  saved = opened.saved.content
  Details { title, purpose, ranges } = details.over(saved.details())
  content = Content { ..saved, title, purpose, scope: ranges.region() }
  revisions.revise(edit db, tx, opened, content)
  content.details()
}
