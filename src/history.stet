// What has happened to a table, and going back to an earlier draft of it.
import calls { Seen }
import server/backend { Tx, User }
import ../share/content { Content }
import ./access
import ./account
import ./revisions
import ./state { State, inside }
import ./tables { Stamp, stamp_of }

pub data Event {
  key number: Int,
  actor: Text,
  at: Moment,
  summary: Text,
  revision: Int,
  removed: List<Text>,
  added: List<Text>,
  cancelled_approval: Bool,
  may_restore: Bool,
}

// `older` is what to pass as `cursor` for the next page, if there is one.
pub data Events { events: List<Event>, older: Text? }

const page_size = 25

// Gives the newest events first.
export query page(user: User, db: State, id: Text, cursor: Text = "") -> Events {
  // Each event is one of this table's entries, under the number that would restore it.
  claim if succeeds {
    every event in result.events {
      db.history.row((id, event.number)) is some(entry) and event.revision == inside(entry).revision
    }
  }

  opened = access.tax_table(db, user, id, :read)
  current = opened.saved.content
  found = db.history.all().under(id).reversed().page(cursor, page_size, (key, row) => {
    entry = try access.open(user, row)
    differs = entry.scope != current.scope or entry.rules != current.rules
    Event {
      number: key.1,
      actor: account.name_of(db, entry.actor_id),
      at: entry.at,
      summary: entry.summary,
      revision: entry.revision,
      removed: entry.removed,
      added: entry.added,
      cancelled_approval: entry.cancelled_approval,
      may_restore: differs and opened.allows(user, :draft),
    }
  })

  Events { events: found.items, older: found.next }
}

// Brings back the ranges and the rules as they were after one event. The tests stay as they are,
// since they aren't the author's to change.
export mutation restore(user: User, edit db: State, edit tx: Tx, seen: Seen<Stamp>, number: Int) {
  claim if succeeds {
    (old db).history.row((seen.value.id, number)) is some(entry)
      and (old db).content_of(seen.value.id) is some(was)
      and db.content_of(seen.value.id)
        == Content { ..was, scope: inside(entry).scope, rules: inside(entry).rules }
  }

  opened = access.tax_table(db, user, seen.value.id, :draft)
  seen.check_unchanged(stamp_of(opened))
  row = db.history.get((opened.id, number)) else fail calls.not_found()
  entry = access.open(user, row) else fail calls.not_found()
  content = Content { ..opened.saved.content, scope: entry.scope, rules: entry.rules }
  revisions.revise(edit db, tx, opened, content, "restored the rules of revision {entry.revision}")
}
