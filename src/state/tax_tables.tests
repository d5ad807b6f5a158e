// Breaks each rule on who changes a table, its numbering and its size, with the helpers in
// src/state.tests.

test "a table's author is whoever started it" {
  refused = "a table's author is whoever started it"
  expect ruling("bo", current => current.tables.put("2", table_by("bo"))) == allowed
  expect ruling("bo", current => current.tables.put("2", table_by("ann"))) == refused
  expect ruling(each("ann", "bo"), current => current.tables.put("1", table_by("bo"))) == refused
}

test "only its author drafts or deletes a table" {
  refused = "only its author drafts or deletes a table"
  expect ruling("ann", current => write_new_title(edit current)) == allowed
  expect ruling("ann", current => current.tables.remove("1")) == allowed
  expect ruling("bo", :admin, current => write_new_title(edit current)) == refused
  expect ruling("bo", :admin, current => current.tables.remove("1")) == refused
}

test "only a reviewer sets or removes tests, and never for her own table" {
  refused = "only a reviewer sets or removes tests, and never for her own table"
  expect ruling("rita", :reviewer, current => write_new_test(edit current)) == allowed
  expect ruling("bo", current => write_new_test(edit current)) == refused
  expect ruling("ann", :admin, current => write_new_test(edit current)) == refused

  expect ruling(
    "ann",
    :admin,
    start: :tested,
    current => revise(edit current, it => it.tests.clear()),
  ) == refused
  expect ruling("ann", :admin, start: :tested, current => current.tables.remove("1")) == refused

  // Even the count of tests is part of the table, so changing it would cancel an approval.
  expect ruling(each("ann", "bo"), current => edit_table(edit current, it => {
    it.content.tests_made += 1
    it.revision += 1
  })) == refused
}

test "no two of a table's rules or tests share a number, and the next number is free" {
  refused = "no two of a table's rules or tests share a number"
  number = each(1, 2, 3)
  expected = if number == 2 { allowed } else { refused }
  expect ruling("ann", current => revise(edit current, it => {
    it.rules.push(exemption(number))
    it.rules_made = 2
  })) == expected

  expect ruling("rita", :reviewer, current => revise(edit current, it => {
    it.tests = [exempt_test(1), exempt_test(number)]
    it.tests_made = 2
  })) == expected
}

test "a rule's or a test's number is never used again, though going back brings its rule back" {
  refused = "a rule's or a test's number is never used again"
  expect ruling(
    "ann",
    start: :revised,
    current => revise(edit current, it => it.rules.push(exemption(2))),
  ) == allowed
  expect ruling(
    "ann",
    start: :revised,
    current => revise(edit current, it => it.rules.push(exemption(2, low: 50))),
  ) == refused
  expect ruling(
    "rita",
    :reviewer,
    start: :revised,
    current => revise(edit current, it => it.tests.push(exempt_test(1))),
  ) == refused

  // Winding a count back would free its number for the next edit.
  expect ruling("ann", start: :revised, current => revise(edit current, it => {
    it.rules_made = 1
  })) == refused

  expect ruling("rita", :reviewer, start: :revised, current => revise(edit current, it => {
    it.tests_made = 0
  })) == refused
}

test "a start finds saved rows that are numbered wrongly, or an entry that has no table" {
  var saved = State {}
  saved.tables.insert("1", table_by("ann"))
  saved.history.insert(("1", 1), entry_by("ann"))
  expect saved.has_valid_rows()

  match each(0..3) {
    0 => revise(edit saved, it => it.rules.push(exemption(1)))
    1 => revise(edit saved, it => { it = Content { ..it, rules: [], rules_made: 0 } })
    else => saved.tables.remove("1")
  }

  expect not saved.has_valid_rows()
}

test "an edit leaves a table with at most 100 rules and 200 tests" {
  excess = each(0, 1)
  expected = if excess == 0 {
    allowed
  } else {
    "an edit leaves a table with at most 100 rules and 200 tests"
  }

  expect ruling("ann", current => revise(edit current, it => {
    it.rules = List.filled_by(100 + excess, i => exemption(i + 1))
    it.rules_made = it.rules.size
  })) == expected

  expect ruling("rita", :reviewer, current => revise(edit current, it => {
    it.tests = List.filled_by(200 + excess, i => exempt_test(i + 1))
    it.tests_made = it.tests.size
  })) == expected
}
