// Which table each copy was made from.
part of state

pub data OriginIndexes { original: store.Index<Text> }

pub OriginIndexes is store.Indexes<Text, Text> {
  fn add_keys(edit self, _copy_id: Text, original_id: Text) { @original.add(original_id) }
}

fn check_copy_rules(before: State, after: State, edit tx: Tx) {
  kept_origin = tx.keeps_rule(
    "a table's original is set when it's started, and only goes with it",
    after.origins.all_changes(
      before.origins,
      (id, was, now) => origin_is_set_once(id, was, now, before, after),
    ),
  )
  proved require kept_origin

  kept_copying = tx.keeps_rule(
    "a copy starts with the purpose, ranges and rules of a table that its maker may see",
    after.origins.all_changes(before.origins, (id, _, now) => {
      original_id = now else return true
      is_true_copy(after.tables.get(id), before.tables.get(original_id), tx)
    }),
  )
  proved require kept_copying

  kept_apart = tx.keeps_rule(
    "no change touches both a copy and its original",
    after.tables.all_changes(before.tables, (id, _, _) => original_is_untouched(id, before, after)),
  )
  proved require kept_apart
}

fn origin_is_set_once(id: Str, was: Text?, now: Text?, before: State, after: State) -> Bool {
  if was is none { not before.tables.has(id) } else { now is none and not after.tables.has(id) }
}

// Whether `now` may be started as a copy of `original`. The rules for any new table keep tests and
// approvals out of it.
fn is_true_copy(now: Row?, original: Row?, tx: Tx) -> Bool {
  (some(next), some(source)) = (now, original) else return false
  (copied, given) = (inside(next).content, inside(source).content)
  (source.owner == tx.user_id or is_reviewer_of(source, tx))
    and inside(next).revision == 1
    and copied.purpose == given.purpose
    and copied.scope == given.scope
    and copied.rules == given.rules
    and copied.rules_made == given.rules_made
}

fn original_is_untouched(id: Str, before: State, after: State) -> Bool {
  original_id = after.origins.get(id) else before.origins.get(id) else return true

  // The rules above keep a table from being its own original, but a proof starts from any rows.
  original_id == id or after.tables.get(original_id) == before.tables.get(original_id)
}
