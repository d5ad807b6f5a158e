// The record of every change to a table.
part of state

// One change to a table. `removed` and `added` are lines of the table, as they were worded then.
// `scope` and `rules` are how the change left them, so that the author can go back.
pub data Entry {
  actor_id: Text,
  at: Moment,
  summary: Text,
  revision: Int,
  removed: List<Text> = [],
  added: List<Text> = [],
  cancelled_approval: Bool = false,
  scope: Region,
  rules: List<Rule> = [],
}

pub type History = store.Table<(Text, Int), Private<Entry>>

fn check_history_rules(before: State, after: State, edit tx: Tx) {
  kept_record = tx.keeps_rule(
    "every change to a table adds to its history",
    after.tables.all_changes(
      before.tables,
      (id, _, now) => now is none or history_has_grown(id, before, after),
    ),
  )
  proved require kept_record

  kept_history = tx.keeps_rule(
    "a history is never rewritten, and only goes with its table",
    after.history.all_changes(
      before.history,
      (key, was, now) => entry_is_written_once(key.0, was, now, after),
    ),
  )
  proved require kept_history

  kept_truth = tx.keeps_rule(
    "a new entry says who changed its table, and how they left it",
    after.history.all_changes(before.history, (key, _, now) => {
      (id, number) = key
      entry = now else return true
      number == before.history.count_under(id) + 1
        and is_true_record(entry, before.tables.get(id), after.tables.get(id), tx)
    }),
  )
  proved require kept_truth
}

fn history_has_grown(id: Str, before: State, after: State) -> Bool {
  after.history.count_under(id) > before.history.count_under(id)
}

fn entry_is_written_once(
  id: Str,
  was: Private<Entry>?,
  now: Private<Entry>?,
  after: State,
) -> Bool {
  was is none or (now is none and not after.tables.has(id))
}

// Whether `entry` may be added to the history of a table that this change took from `was` to `now`.
fn is_true_record(entry: Private<Entry>, was: Row?, now: Row?, tx: Tx) -> Bool {
  next = now else return false
  if entry.owner != next.owner { return false }
  previous = was else return describes(inside(entry), inside(next), cancels_approval: false, tx)

  is_edited = inside(next).revision != inside(previous).revision
  cancels_approval = is_edited and inside(previous).approval is not none
  (is_edited or inside(next).approval != inside(previous).approval)
    and describes(inside(entry), inside(next), cancels_approval, tx)
}

pub fn describes(entry: Entry, saved: TaxTable, cancels_approval: Bool, tx: Tx) -> Bool {
  entry.actor_id == tx.user_id
    and entry.at == tx.now
    and entry.revision == saved.revision
    and entry.scope == saved.content.scope
    and entry.rules == saved.content.rules
    and entry.cancelled_approval == cancels_approval
}
