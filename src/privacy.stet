// Proves that an author learns nothing of someone else's table from the queries. Nothing calls this
// code. Add each new query that takes a table's id to `ask`.
import calls { CallError }
import error
import server/backend { User }
import ./history { Events }
import ./roles { Role }
import ./state { State }
import ./tables { Listed, Sheet }

pub type Query = sheet | history(cursor: Text)

type Reply = sheet(Sheet) | history(Events) | refused(CallError) | failed(error.Error)

fn ask(user: User, db: State, id: Str, query: Query) -> Reply {
  {
    match query {
      :sheet => Reply.sheet(tables.one(user, db, id))
      :history(cursor) => Reply.history(history.page(user, db, id, cursor))
    }
  } catch failure {
    match failure {
      CallError(refusal) => Reply.refused(refusal)
      error.Error(fault) => Reply.failed(fault)
    }
  }
}

// Whatever table she asks about, the reply or the refusal is what it would be without the row
// `hidden_id`. This doesn't call access.stet, or a mistake there would change the rule too.
// The list of tables isn't here, since a proof can't compare two walks of different tables.
// `tables.list` claims which ones it has.
pub fn hidden_table_changes_no_reply(
  edit db: State,
  user: User,
  asked_id: Str,
  query: Query,
  hidden_id: Str,
) -> ProofOnly<Bool> fails nothing {
  claim result

  hidden = db.tables.get(hidden_id) else return proof_only(true)
  if hidden.owner == user.id or user.role > Role.author.rank() { return proof_only(true) }

  before = ask(user, db, asked_id, query)
  db.tables.remove(hidden_id)
  after = ask(user, db, asked_id, query)
  proof_only(identical(before, after))
}

// A copy's link to its original is in a table of its own, which the proof above leaves in place.
// Her replies are also what they would be without the link, unless the copy is hers.
pub fn hidden_copy_changes_no_reply(
  edit db: State,
  user: User,
  asked_id: Str,
  query: Query,
  copy_id: Str,
) -> ProofOnly<Bool> fails nothing {
  claim result

  if db.tables.get(copy_id)?.owner == user.id or user.role > Role.author.rank() {
    return proof_only(true)
  }

  before = ask(user, db, asked_id, query)
  db.origins.remove(copy_id)
  after = ask(user, db, asked_id, query)

  // A proof can't compare two walks of an index, so this goes by what `tables.one` claims of them.
  prove if before is :sheet(first) and after is :sheet(second) {
    identical(first.copies, second.copies)
  } by {
    if before is :sheet(first) and after is :sheet(second) {
      same_members_sorted(first.copies, second.copies, (a, b) => a.id > b.id)
    }
  }

  proof_only(identical(before, after))
}

// Her list of tables doesn't depend on any link, whoever made the copy.
pub fn link_changes_no_list(edit db: State, user: User, copy_id: Str) -> ProofOnly<Bool>
    fails nothing {
  claim result

  before = her_list(user, db)
  db.origins.remove(copy_id)
  after = her_list(user, db)
  proof_only(identical(before, after))
}

// This is never none, since `tables.list` claims that it succeeds.
fn her_list(user: User, db: State) -> List<Listed>? {
  some(tables.list(user, db)) catch _ { none }
}
