// These tests break each rule in `State.rules` on purpose. The mutations never do, so nothing else
// would notice if a rule were weakened or removed.
import ../share/money { Money }
import ../share/region { Household, box }
import ../share/rule { Outcome, Rule }
import ../share/test_case { Expectation, TestCase }

// Returns whether the rules let `user_id` make this edit, starting from a State in which Ann has
// one table, which is complete.
fn is_allowed(
  user_id: Str,
  role: Int = 0,
  starts_approved: Bool = false,
  is_recorded: Bool = true,
  make_edit: fn(edit State),
) -> Bool {
  var before = State {}
  before.tables.insert("1", table_by("ann"))
  before.history.insert(("1", 1), entry_by("ann"))
  if starts_approved { approve_as(edit before, "rita") }
  var after = copy before, tx = saved_state.fake_tx(user_id, Moment.epoch(), role)
  make_edit(edit after)

  // Otherwise the rule about the history would refuse each edit, and hide a fault in the others.
  for id in after.tables.all().keys() {
    if is_recorded { after.history.put((id, 2), entry_by(user_id)) }
  }

  saved_state.run_rules(before, after, edit tx)
  tx.broken_rule is none  // It's an Error, whose text() is the rule's message, or else its name.
}

test "only an admin can set someone else's name" {
  expect is_allowed("ann", current => current.names.put("ann", "Ann"))
  expect not is_allowed("bo", current => current.names.put("ann", "Ann"))
  expect is_allowed("bo", Role.admin.rank(), current => current.names.put("ann", "Ann"))
}

fn table_by(author_id: Str) -> Private<TaxTable> {
  rules = [Rule { number: 1, region: box((0, 99)), outcome: :exempt }]
  content = Content { title: "Levy", scope: box((0, 99)), rules }
  Private(author_id, TaxTable { content, changed_at: Moment.epoch() })
}

test "a table's author is whoever started it" {
  expect is_allowed("bo", current => current.tables.put("2", table_by("bo")))
  expect not is_allowed("bo", current => current.tables.put("2", table_by("ann")))
  expect not is_allowed(each("ann", "bo"), current => current.tables.put("1", table_by("bo")))
}

fn edit_table(edit current: State, change: fn(edit TaxTable)) {
  row = current.tables.get("1") else panic("Ann has that table")
  var changed = copy (row.read(private_rows.read_as(row.owner)) else never)
  change(edit changed)
  current.tables.put("1", Private(row.owner, changed))
}

fn retitle(edit current: State) {
  edit_table(edit current, it => {
    it.content.title = "Duty"
    it.revision += 1
  })
}

test "only its author drafts or deletes a table" {
  expect is_allowed("ann", current => retitle(edit current))
  expect is_allowed("ann", current => current.tables.remove("1"))
  expect not is_allowed("bo", Role.admin.rank(), current => retitle(edit current))
  expect not is_allowed("bo", Role.admin.rank(), current => current.tables.remove("1"))
}

fn add_test(edit current: State) {
  expectation = Expectation { income: Money { cents: 5 }, age: 40, dependents: 0, outcome: :exempt }
  edit_table(edit current, it => {
    it.content = it.content.adding_test(expectation, "Someone")
    it.revision += 1
  })
}

test "only a reviewer sets tests, and never for her own table" {
  expect is_allowed("rita", Role.reviewer.rank(), current => add_test(edit current))
  expect not is_allowed("bo", current => add_test(edit current))
  expect not is_allowed("ann", Role.admin.rank(), current => add_test(edit current))
}

fn approve_as(edit current: State, reviewer_id: Str, revision: Int = 1) {
  edit_table(edit current, it => {
    it.approval = Approval { reviewer_id, revision, at: Moment.epoch() }
    it.last_approved = it.content
  })
}

fn cancel_approval(edit current: State) {
  edit_table(edit current, it => { it.approval = none })
}

test "only a reviewer approves, in her own name, and never her own table" {
  rank = Role.reviewer.rank()
  expect is_allowed("rita", rank, current => approve_as(edit current, "rita"))
  expect not is_allowed("rita", rank, current => approve_as(edit current, "sam"))
  expect not is_allowed("bo", current => approve_as(edit current, "bo"))
  expect not is_allowed("ann", rank, current => approve_as(edit current, each("ann", "rita")))
}

test "only a reviewer withdraws an approval" {
  expect is_allowed(
    "sam",
    Role.reviewer.rank(),
    starts_approved: true,
    current => cancel_approval(edit current),
  )
  expect not is_allowed(
    each("ann", "bo"),
    starts_approved: true,
    current => cancel_approval(edit current),
  )
}

test "any edit makes a new revision, and cancels an approval" {
  expect is_allowed("ann", starts_approved: true, current => {
    retitle(edit current)
    cancel_approval(edit current)
  })

  expect not is_allowed("ann", starts_approved: true, current => retitle(edit current))
  expect not is_allowed("ann", current => edit_table(edit current, it => {
    it.content.title = "Duty"
  }))

  expect not is_allowed("ann", current => edit_table(edit current, it => { it.revision = 0 }))
}

test "an approval is of the current revision" {
  expect not is_allowed(
    "rita",
    Role.reviewer.rank(),
    current => approve_as(edit current, "rita", revision: each(0, 2)),
  )
}

test "an approved table has no gap, conflict or failing test" {
  var approved = State {}
  approved.tables.insert("1", table_by("ann"))
  approve_as(edit approved, "rita")
  expect table_rules.approval_is_sound(approved.tables.get("1"))

  tax = Outcome.tax(Money { cents: 1 })
  household = Household { income: 5, age: 40, dependents: 0 }
  flaw = each(0..3)
  edit_table(edit approved, it => match flaw {
    0 => it.content.scope = box((0, 100))
    1 => it.content.rules.push(Rule { number: 2, region: box((99, 99)), outcome: tax })
    else => it.content.tests.push(TestCase { number: 1, household, expected: tax, set_by: "Rita" })
  })

  approve_as(edit approved, "rita")
  expect not table_rules.approval_is_sound(approved.tables.get("1"))
}

fn entry_by(actor_id: Str) -> Private<Entry> {
  Private("ann", Entry {
    actor_id,
    at: Moment.epoch(),
    summary: "did it",
    revision: 1,
    scope: box((0, 99)),
  })
}

test "every change to a table adds to its history" {
  expect not is_allowed("ann", is_recorded: false, current => retitle(edit current))
}

test "a history is never rewritten, and only goes with its table" {
  expect not is_allowed("ann", current => current.history.put(("1", 1), entry_by("bo")))
  expect not is_allowed("ann", current => current.history.remove(("1", 1)))
  expect is_allowed("ann", current => {
    current.tables.remove("1")
    current.history.remove(("1", 1))
  })
}

test "a table that has ever been approved is kept" {
  expect not is_allowed("ann", starts_approved: true, current => current.tables.remove("1"))
  expect not is_allowed("ann", starts_approved: true, current => {
    retitle(edit current)
    cancel_approval(edit current)
    edit_table(edit current, it => { it.last_approved = none })
  })
}
