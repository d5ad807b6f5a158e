// How much one person may save. The limits are spelled out here, so that a slip in allowance.stet's
// constants would show.
part of state

// How much one person added to the histories, on the last day in UTC that they added anything.
pub data Usage { day: time.Date, bytes: Int }

fn check_allowance_rules(before: State, after: State, edit tx: Tx) {
  kept_count = tx.keeps_rule(
    "starting a table leaves its author with at most 500",
    after.tables.all_changes(
      before.tables,
      (_, was, now) => keeps_within_table_count(was, now, after),
    ),
  )
  proved require kept_count

  used_before = allowance.used_today(before.usage.get(tx.user_id), tx.now)
  charged = allowance.used_today(after.usage.get(tx.user_id), tx.now) - used_before
  kept_usage = tx.keeps_rule(
    "each entry counts toward its maker's allowance for the rest of the day",
    after.history.all_changes(before.history, (_, _, now) => is_paid_for(now, charged))
      and after.usage.all_changes(before.usage, (_, was, now) => refunds_nothing(was, now, tx)),
  )
  proved require kept_usage

  kept_allowance = tx.keeps_rule(
    "nobody starts or edits a table after adding 20 MB in a day",
    after.tables.all_changes(
      before.tables,
      (_, was, now) => keeps_within_allowance(was, now, used_before),
    ),
  )
  proved require kept_allowance
}

fn keeps_within_table_count(was: Row?, now: Row?, after: State) -> Bool {
  was is not none or (now is some(row) and after.tables.count_by(it => it.author, row.owner) <= 500)
}

fn is_paid_for(now: Private<Entry>?, charged: Int) -> Bool {
  entry = now else return true
  charged >= allowance.size_of(inside(entry))
}

fn refunds_nothing(was: Usage?, now: Usage?, tx: Tx) -> Bool {
  allowance.used_today(now, tx.now) >= allowance.used_today(was, tx.now)
}

// `used` is what the caller had already added today. It never stops an approval, a withdrawal or a
// deletion.
fn keeps_within_allowance(was: Row?, now: Row?, used: Int) -> Bool {
  next = now else return true
  used < 20_000_000 or (was is some(previous) and inside(previous).content == inside(next).content)
}
