// Breaks each rule on how much one person may save, with the helpers in src/state.tests.

test "starting a table leaves its author with at most 500" {
  added = each(499, 500)
  expect ruling("ann", current => {
    for i in 0..added { current.tables.put("new {i}", table_by("ann")) }
  }) == if added == 499 { allowed } else { "starting a table leaves its author with at most 500" }
}

test "each entry counts toward its maker's allowance for the rest of the day" {
  refused = "each entry counts toward its maker's allowance for the rest of the day"
  expect ruling("ann", record: :undercharged, current => write_new_title(edit current)) == refused
  expect ruling("ann", used_today: 5, current => current.usage.remove("ann")) == refused
  expect ruling("bo", :admin, current => current.usage.remove("ann")) == refused
}

test "nobody starts or edits a table after adding 20 MB in a day" {
  used = each(19_999_999, 20_000_000)
  expected = if used == 19_999_999 {
    allowed
  } else {
    "nobody starts or edits a table after adding 20 MB in a day"
  }

  expect ruling("ann", used_today: used, current => write_new_title(edit current)) == expected
  expect ruling("rita", :reviewer, used_today: used, current => write_new_test(edit current))
    == expected
  expect ruling("bo", used_today: used, current => current.tables.put("2", table_by("bo")))
    == expected

  expect ruling("rita", :reviewer, used_today: used, current => approve_as(edit current, "rita"))
    == allowed
  expect ruling("ann", used_today: used, current => current.tables.remove("1")) == allowed
}
