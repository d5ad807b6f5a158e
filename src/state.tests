// These tests break each rule in `State.rules` on purpose. The mutations never do, so nothing else
// would notice if a rule were weakened or removed.
import ../share/money { Money }
import ../share/region { box }
import ../share/test_case { Expectation }

// Returns whether the rules let `user_id` make this edit, starting from a State in which Ann has
// one table.
fn is_allowed(user_id: Str, role: Int = 0, make_edit: fn(edit State)) -> Bool {
  var before = State {}
  before.tables.insert("1", table_by("ann"))
  var after = copy before, tx = saved_state.fake_tx(user_id, Moment.epoch(), role)
  make_edit(edit after)
  saved_state.run_rules(before, after, edit tx)
  tx.broken_rule is none  // It's an Error, whose text() is the rule's message, or else its name.
}

test "only an admin can set someone else's name" {
  expect is_allowed("ann", current => current.names.put("ann", "Ann"))
  expect not is_allowed("bo", current => current.names.put("ann", "Ann"))
  expect is_allowed("bo", Role.admin.rank(), current => current.names.put("ann", "Ann"))
}

fn table_by(author_id: Str) -> Private<TaxTable> {
  Private(author_id, TaxTable {
    content: Content { title: "Levy", scope: box((0, 99)) },
    changed_at: Moment.epoch(),
  })
}

test "a table's author is whoever started it" {
  expect is_allowed("bo", current => current.tables.put("2", table_by("bo")))
  expect not is_allowed("bo", current => current.tables.put("2", table_by("ann")))
  expect not is_allowed(each("ann", "bo"), current => current.tables.put("1", table_by("bo")))
}

fn edit_table(edit current: State, change: fn(edit TaxTable)) {
  row = current.tables.get("1") else panic("Ann has that table")
  var changed = copy (row.read(private_rows.read_as(row.owner)) else never)
  change(edit changed)
  current.tables.put("1", Private(row.owner, changed))
}

fn retitle(edit current: State) {
  edit_table(edit current, it => {
    it.content.title = "Duty"
    it.revision += 1
  })
}

test "only its author drafts or deletes a table" {
  expect is_allowed("ann", current => retitle(edit current))
  expect is_allowed("ann", current => current.tables.remove("1"))
  expect not is_allowed("bo", Role.admin.rank(), current => retitle(edit current))
  expect not is_allowed("bo", Role.admin.rank(), current => current.tables.remove("1"))
}

fn add_test(edit current: State) {
  expectation = Expectation { income: Money { cents: 5 }, age: 40, dependents: 0, outcome: :exempt }
  edit_table(edit current, it => {
    it.content = it.content.adding_test(expectation, "Someone")
    it.revision += 1
  })
}

test "only a reviewer sets tests, and never for her own table" {
  expect is_allowed("rita", Role.reviewer.rank(), current => add_test(edit current))
  expect not is_allowed("bo", current => add_test(edit current))
  expect not is_allowed("ann", Role.admin.rank(), current => add_test(edit current))
}
