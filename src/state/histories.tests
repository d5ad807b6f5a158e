// Breaks each rule on histories, with the helpers in src/state.tests.

const untrue_entry = "a new entry says who changed its table, and how they left it"

test "every change to a table adds to its history" {
  refused = "every change to a table adds to its history"
  expect ruling("ann", record: :missing, current => write_new_title(edit current)) == refused
}

test "a history is never rewritten, and only goes with its table" {
  refused = "a history is never rewritten, and only goes with its table"
  expect ruling("ann", current => current.history.put(("1", 1), entry_by("bo"))) == refused
  expect ruling("ann", current => current.history.remove(("1", 1))) == refused
  expect ruling("ann", current => {
    current.tables.remove("1")
    current.history.remove(("1", 1))
  }) == allowed
}

test "a new entry says who changed its table, and how they left it" {
  record = Record.forged(each(Forgery.all))
  expect ruling("ann", record: record, current => current.tables.put("2", table_by("ann")))
    == untrue_entry
  expect ruling("ann", start: each(Start.drafted, :approved), record: record, current => {
    write_new_title(edit current)
    cancel_approval(edit current)
  }) == untrue_entry
}

test "nothing is added to a history unless its table is edited, approved or has its approval withdrawn" {
  user_id = each("ann", "bo")
  expect ruling(user_id, current => current.history.put(("1", 2), entry_by(user_id)))
    == untrue_entry
  expect ruling(user_id, current => current.history.put(("2", 1), entry_by(user_id)))
    == untrue_entry
  expect ruling(user_id, current => edit_table(edit current, it => { it.changed_at += 1s }))
    == untrue_entry
}
