// A history is kept in memory for good, so there are limits on how much one person may save.
import time
import ./state { Entry, Usage }

// This is about 1,000 edits of a table that has 100 rules with long names.
pub const daily_bytes = 20_000_000

// Every reviewer is sent the whole list of tables, and only a table's author can delete it.
pub const max_tables = 500

// About how many bytes an entry keeps. The constants stand for the numbers and the bookkeeping.
pub fn size_of(entry: Entry) -> Int {
  claim result > 0

  500
    + entry.summary.size
    + entry.removed.sum(line => line.size)
    + entry.added.sum(line => line.size)
    + entry.rules.sum(rule => 100 + rule.label.size)
}

pub fn used_today(usage: Usage?, now: Moment) -> Int {
  if usage is some(counted) and counted.day == time.date(now) { counted.bytes } else { 0 }
}

pub fn after_adding(usage: Usage?, entry: Entry, now: Moment) -> Usage {
  claim used_today(result, now) == used_today(usage, now) + size_of(entry)

  Usage { day: time.date(now), bytes: used_today(usage, now) + size_of(entry) }
}
