// What an author does to her own tables.
import calls { Edit, Seen }
import server/backend { Tx, User }
import ../share/amendments { Reshape }
import ../share/content { Content, Details }
import ../share/rule { Rule, Terms }
import ./access
import ./example
import ./revisions
import ./state { State, inside }
import ./tables { Stamp, stamp_of }

// Returns the new table's id.
export mutation start(edit db: State, edit tx: Tx, details: Details) -> Text {
  Details { title, purpose, ranges } = details
  revisions.start(edit db, edit tx, Content { title, purpose, scope: ranges.region() })
}

export mutation start_example(edit db: State, edit tx: Tx) -> Text {
  revisions.start(edit db, edit tx, example.content())
}

export mutation change_details(
  user: User,
  edit db: State,
  edit tx: Tx,
  id: Text,
  details: Edit<Details>,
) -> Details {
  opened = access.tax_table(db, user, id, :draft)
  saved = opened.saved.content
  Details { title, purpose, ranges } = details.over(saved.details())
  content = Content { ..saved, title, purpose, scope: ranges.region() }
  revisions.revise(edit db, tx, opened, content, "changed the title, purpose or ranges")
  content.details()
}

export mutation delete(user: User, edit db: State, seen: Seen<Stamp>) {
  // The rules would all hold if no table could be deleted, so this says exactly when one can.
  claim succeeds
    == ((old db).tables.row(seen.value.id) is some(row)
      and row.owner == user.id
      and inside(row).revision == seen.value.revision
      and inside(row).last_approved is none
      and inside(row).content.tests.is_empty())

  opened = access.tax_table(db, user, seen.value.id, :draft)
  if opened.saved.last_approved is not none {
    fail calls.invalid("This table has been approved before, so it's kept on record.")
  }

  if not opened.saved.content.tests.is_empty() {
    fail calls.invalid(
      "This table has test households. A reviewer must remove them before you can delete it."
    )
  }

  seen.check_unchanged(stamp_of(opened))
  revisions.delete(edit db, opened)
}

export mutation add_rule(user: User, edit db: State, edit tx: Tx, id: Text, terms: Terms) {
  opened = access.tax_table(db, user, id, :draft)
  content = opened.saved.content.adding_rule(terms)
  revisions.revise(edit db, tx, opened, content, "added R{content.rules_made}")
}

export mutation change_rule(
  user: User,
  edit db: State,
  edit tx: Tx,
  id: Text,
  number: Int,
  terms: Edit<Terms>,
) -> Terms {
  opened = access.tax_table(db, user, id, :draft)
  changed = terms.over(saved_rule(opened, number).terms()).numbered(number)
  content = opened.saved.content.changing_rule(changed)
  revisions.revise(edit db, tx, opened, content, "changed R{number}")
  changed.terms()
}

export mutation remove_rule(user: User, edit db: State, edit tx: Tx, id: Text, seen: Seen<Rule>) {
  opened = access.tax_table(db, user, id, :draft)
  number = seen.value.number
  seen.check_unchanged(saved_rule(opened, number))
  content = opened.saved.content.removing_rule(number)
  revisions.revise(edit db, tx, opened, content, "removed R{number}")
}

// The page works out a reshape from the whole table, so it's refused if any of that has changed.
export mutation reshape_rule(
  user: User,
  edit db: State,
  edit tx: Tx,
  seen: Seen<Stamp>,
  reshape: Reshape,
) {
  claim if succeeds {
    (old db).content_of(seen.value.id) is some(was)
      and db.content_of(seen.value.id) == reshape.applied_to(was)
  }

  opened = access.tax_table(db, user, seen.value.id, :draft)
  seen.check_unchanged(stamp_of(opened))
  content = reshape.applied_to(opened.saved.content)
  revisions.revise(edit db, tx, opened, content, "amended R{reshape.number}")
}

fn saved_rule(opened: access.Opened, number: Int) -> Rule {
  opened.saved.content.rule(number) else fail calls.invalid("Rule R{number} has been removed.")
}
