// Copying a table, as for next year, and finding the way between it and its copies.
import server/backend { Tx, User }
import ../share/content { Content, Title }
import ../share/region { Household }
import ../share/rule
import ./access { Opened }
import ./account
import ./revisions
import ./state { State, inside }

// Copies a table as it now stands, whatever the screen showed, and returns the copy's id.
export mutation make(user: User, edit db: State, edit tx: Tx, id: Text, title: Title) -> Text {
  // The rules would all hold if every copy were refused, so this says exactly when one isn't.
  claim succeeds
    == ((old db).tables.row(id) is some(row)
      and access.may(user, :read, row.owner)
      and inside(row).content.rules.size <= 100
      and revisions.has_room(old db, old tx))
  claim if succeeds {
    (old db).content_of(id) is some(was)
      and db.content_of(result) == Content { ..was, title, tests: [], tests_made: 0 }
      and db.origins.row(result) == id
  }

  // Nobody is taxed differently by the copy, and no table that was there has changed.
  claim if succeeds
      and (old db).content_of(id) is some(was)
      and db.content_of(result) is some(made) {
    every household: Household {
      rule.verdict(made.scope, made.rules, household)
        == rule.verdict(was.scope, was.rules, household)
    }
  }

  claim if succeeds {
    (old db).tables.row(result) is none and db.tables.differs_only_at((old db).tables, result)
  }

  original = access.tax_table(db, user, id, :read)
  revisions.start_copy(edit db, edit tx, original, title)
}

// A table that another's heading links to.
pub data Relative { key id: Text, title: Text, author: Text }

spec fn Relative.is_current(self, db: State) -> Bool {
  db.tables.row(@id) is some(row)
    and @title == inside(row).content.title
    and @author == (db.names.row(row.owner) else "")
}

spec fn may_see(user: User, db: State, id: Str) -> Bool {
  db.tables.row(id) is some(row) and access.may(user, :read, row.owner)
}

// An original that the user may not see is left out, just as one that was deleted is.
pub spec fn is_original_of(shown: Relative?, user: User, db: State, id: Str) -> Bool {
  match shown {
    some(found) =>
      db.origins.row(id) == found.id and may_see(user, db, found.id) and found.is_current(db)
    none => if db.origins.row(id) is some(original_id) { not may_see(user, db, original_id) }
  }
}

// Just the direct copies that the user may see, newest first. A later id sorts higher.
pub spec fn are_made_from(shown: [Relative], user: User, db: State, id: Str) -> Bool {
  (every copy_id: Text {
    (any found in shown { found.id == copy_id })
      == (db.origins.row(copy_id) == id and may_see(user, db, copy_id))
  })
    and (every found in shown { found.is_current(db) })
    and every j in 0..shown.size {
      every i in 0..j { shown[i].id > shown[j].id }
    }
}

pub fn original_of(user: User, db: State, opened: Opened) -> Relative? {
  claim is_original_of(result, user, db, opened.id)

  relative(user, db, try db.origins.get(opened.id))
}

pub fn made_from(user: User, db: State, opened: Opened) -> List<Relative> {
  claim are_made_from(result, user, db, opened.id)

  ids = db.origins.all_with_key(it => it.original, opened.id).reversed().keys()
  prove every j in 0..ids.size {
    every i in 0..j { ids[i] > ids[j] }
  }

  // privacy.stet's proof can follow a read of the tables in a `map`, but not in a `filter_map`.
  found = ids.map(id => relative(user, db, id))
  prove every j in 0..found.size {
    every i in 0..j {
      if found[i] is some(newer) and found[j] is some(older) { newer.id > older.id }
    }
  }

  found.filter_map(it => it)
}

fn relative(user: User, db: State, id: Str) -> Relative? {
  found = try access.find(db, user, id)
  Relative { id, title: found.saved.content.title, author: account.name_of(db, found.author_id) }
}
