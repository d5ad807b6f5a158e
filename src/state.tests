// These tests break each rule in `State.rules` on purpose. The mutations never do, so nothing else
// would notice if a rule were weakened or removed. Each names the rule that has to refuse, since
// another could hide a fault in it.
import ../share/money { Money }
import ../share/region { Household, box }
import ../share/rule { Outcome, Rule }
import ../share/test_case { Expectation, TestCase }

const allowed = "allowed"

type Start = drafted | tested | approved | revised | cancelled | unrecorded | copied

// What the history is told of each table that an edit changes.
type Record = truthful | missing | undercharged | forged(Forgery)
type Forgery = actor | time | revision | ranges | rules | cancelling | owner | number | doubled

// Returns the rule that stops `user_id` from making this edit, or `allowed`. It starts from a State
// in which Ann has one table, which is complete.
fn ruling(
  user_id: Str,
  role: Role = :author,
  start: Start = :drafted,
  record: Record = :truthful,
  used_today: Int = 0,
  make_edit: fn(edit State),
) -> Text {
  var before = State {}
  before.tables.insert("1", table_by("ann"))
  write_entry(State {}, edit before, "ann", "1", :truthful)
  if start is :tested { add_test(edit before) }
  if start is :approved { approve_as(edit before, "rita") }
  if start is :copied { copy_as(edit before, "ann") }
  if start is :revised { use_up_numbers(edit before) }
  if start is :cancelled | :unrecorded {
    approve_as(edit before, "rita")
    retitle(edit before)
    cancel_approval(edit before)
  }

  if start is :unrecorded { set_cancelled(edit before, :unrecorded) }
  before.usage.put(user_id, Usage { day: time.date(Moment.epoch()), bytes: used_today })
  var after = copy before, tx = saved_state.fake_tx(user_id, Moment.epoch(), role.rank())
  make_edit(edit after)

  for id in after.tables.all().keys() {
    if after.tables.get(id) != before.tables.get(id) {
      write_entry(before, edit after, user_id, id, record)
    }
  }

  saved_state.run_rules(before, after, edit tx)
  tx.broken_rule.map(it => "{it.text()}") else allowed
}

fn write_entry(before: State, edit after: State, user_id: Str, id: Str, record: Record) {
  row = after.tables.get(id) else panic("that table has just been saved")
  saved = inside(row)
  var owner = copy row.owner, number = before.history.count_under(id) + 1
  var entry = Entry {
    actor_id: user_id,
    at: Moment.epoch(),
    summary: "did it",
    revision: saved.revision,
    cancelled_approval: before.tables.get(id) is some(was)
      and inside(was).approval is not none
      and inside(was).content != saved.content,
    scope: saved.content.scope,
    rules: saved.content.rules,
  }

  match record {
    :truthful | :undercharged => {}
    :missing => return
    :forged(:actor) => entry.actor_id = "bo"
    :forged(:time) => entry.at += 1s
    :forged(:revision) => entry.revision -= 1
    :forged(:ranges) => entry.scope = box((0, 98))
    :forged(:rules) => entry.rules = []
    :forged(:cancelling) => entry.cancelled_approval = not entry.cancelled_approval
    :forged(:owner) => owner = "bo"
    :forged(:number) => number += 1
    :forged(:doubled) => after.history.put((id, number + 1), Private(owner, entry))
  }

  var usage = allowance.after_adding(after.usage.get(user_id), entry, Moment.epoch())
  if record is :undercharged { usage.bytes -= 1 }
  after.usage.put(user_id, usage)
  after.history.put((id, number), Private(owner, entry))
}

test "only an admin can set someone else's name" {
  refused = "only an admin can set someone else's name"
  expect ruling("ann", current => current.names.put("ann", "Ann")) == allowed
  expect ruling("bo", current => current.names.put("ann", "Ann")) == refused
  expect ruling("bo", :admin, current => current.names.put("ann", "Ann")) == allowed
}

// A test's change has no accounts, so here nobody is an active admin.
test "an open invitation is in the name of its sender, who is an active admin" {
  expect ruling("bo", :admin, current => current.senders.put("pat", "eve"))
    == "an open invitation is in the name of whoever last sent it"
  expect ruling("eve", :admin, current => current.senders.put("pat", "eve"))
    == "an open invitation's sender is an active admin"
}

fn table_by(author_id: Str) -> Private<TaxTable> {
  rules = [Rule { number: 1, region: box((0, 99)), outcome: :exempt }]
  content = Content { title: "Levy", scope: box((0, 99)), rules, rules_made: 1 }
  Private(author_id, TaxTable {
    content,
    changed_at: Moment.epoch(),
    last_cancelled: :recorded(none),
  })
}

test "a table's author is whoever started it" {
  refused = "a table's author is whoever started it"
  expect ruling("bo", current => current.tables.put("2", table_by("bo"))) == allowed
  expect ruling("bo", current => current.tables.put("2", table_by("ann"))) == refused
  expect ruling(each("ann", "bo"), current => current.tables.put("1", table_by("bo"))) == refused
}

fn edit_table(edit current: State, change: fn(edit TaxTable)) {
  row = current.tables.get("1") else panic("Ann has that table")
  var changed = copy (row.read(private_rows.read_as(row.owner)) else never)
  change(edit changed)
  current.tables.put("1", Private(row.owner, changed))
}

fn retitle(edit current: State) {
  edit_table(edit current, it => {
    if it.approval_in_force() is some(cancelled) { it.last_cancelled = :recorded(cancelled) }
    it.content.title = "Duty"
    it.revision += 1
  })
}

test "only its author drafts or deletes a table" {
  refused = "only its author drafts or deletes a table"
  expect ruling("ann", current => retitle(edit current)) == allowed
  expect ruling("ann", current => current.tables.remove("1")) == allowed
  expect ruling("bo", :admin, current => retitle(edit current)) == refused
  expect ruling("bo", :admin, current => current.tables.remove("1")) == refused
}

fn add_test(edit current: State) {
  expectation = Expectation {
    income: Money { cents: 5 },
    age: 40,
    dependents: 0,
    expected: :outcome(:exempt),
  }

  edit_table(edit current, it => {
    it.content = it.content.adding_test(expectation, "Someone")
    it.revision += 1
  })
}

test "only a reviewer sets or removes tests, and never for her own table" {
  refused = "only a reviewer sets or removes tests, and never for her own table"
  expect ruling("rita", :reviewer, current => add_test(edit current)) == allowed
  expect ruling("bo", current => add_test(edit current)) == refused
  expect ruling("ann", :admin, current => add_test(edit current)) == refused

  expect ruling(
    "ann",
    :admin,
    start: :tested,
    current => revise(edit current, it => it.tests.clear()),
  ) == refused
  expect ruling("ann", :admin, start: :tested, current => current.tables.remove("1")) == refused

  // Even the count of tests is part of the table, so changing it would cancel an approval.
  expect ruling(each("ann", "bo"), current => edit_table(edit current, it => {
    it.content.tests_made += 1
    it.revision += 1
  })) == refused
}

fn approve_as(edit current: State, reviewer_id: Str, revision: Int = 1) {
  edit_table(edit current, it => {
    it.approval = Approval { reviewer_id, revision, at: Moment.epoch() }
    it.last_approved = it.content
  })
}

fn cancel_approval(edit current: State) {
  edit_table(edit current, it => { it.approval = none })
}

const reviewers_only = "only a reviewer gives or withdraws an approval, and never for her own table"

test "only a reviewer approves, in her own name, and never her own table" {
  expect ruling("rita", :reviewer, current => approve_as(edit current, "rita")) == allowed
  expect ruling("rita", :reviewer, current => approve_as(edit current, "sam")) == reviewers_only
  expect ruling("bo", current => approve_as(edit current, "bo")) == reviewers_only
  expect ruling("ann", :reviewer, current => approve_as(edit current, each("ann", "rita")))
    == reviewers_only
}

test "only a reviewer withdraws an approval" {
  expect ruling("sam", :reviewer, start: :approved, current => cancel_approval(edit current))
    == allowed
  expect ruling(each("ann", "bo"), start: :approved, current => cancel_approval(edit current))
    == reviewers_only
}

test "any edit makes a new revision, and cancels an approval" {
  refused = "any edit makes a new revision, and cancels an approval"
  expect ruling("ann", start: :approved, current => {
    retitle(edit current)
    cancel_approval(edit current)
  }) == allowed

  expect ruling("ann", start: :approved, current => retitle(edit current)) == refused
  expect ruling("ann", current => edit_table(edit current, it => { it.content.title = "Duty" }))
    == refused

  expect ruling("ann", current => edit_table(edit current, it => { it.revision = 0 })) == refused
}

test "an approval is of the current revision" {
  expect ruling(
    "rita",
    :reviewer,
    current => approve_as(edit current, "rita", revision: each(0, 2)),
  ) == "an approval is of the current revision, which has no gap, conflict or failing test"
}

test "an approved table has no gap, conflict or failing test" {
  var approved = State {}
  approved.tables.insert("1", table_by("ann"))
  approve_as(edit approved, "rita")
  expect approval_is_sound(approved.tables.get("1"))

  tax = Outcome.tax(Money { cents: 1 })
  household = Household { income: 5, age: 40, dependents: 0 }
  flaw = each(0..3)
  edit_table(edit approved, it => match flaw {
    0 => it.content.scope = box((0, 100))
    1 => it.content.rules.push(Rule { number: 2, region: box((99, 99)), outcome: tax })
    else => it.content.tests.push(TestCase {
      number: 1,
      household,
      expected: :outcome(tax),
      set_by: "Rita",
    })
  })

  approve_as(edit approved, "rita")
  expect not approval_is_sound(approved.tables.get("1"))
}

// An entry that's true of Ann's table as she started it.
fn entry_by(actor_id: Str) -> Private<Entry> {
  Content { scope, rules, .. } = inside(table_by("ann")).content
  Private("ann", Entry {
    actor_id,
    at: Moment.epoch(),
    summary: "did it",
    revision: 1,
    scope,
    rules,
  })
}

test "every change to a table adds to its history" {
  refused = "every change to a table adds to its history"
  expect ruling("ann", record: :missing, current => retitle(edit current)) == refused
}

test "a history is never rewritten, and only goes with its table" {
  refused = "a history is never rewritten, and only goes with its table"
  expect ruling("ann", current => current.history.put(("1", 1), entry_by("bo"))) == refused
  expect ruling("ann", current => current.history.remove(("1", 1))) == refused
  expect ruling("ann", current => {
    current.tables.remove("1")
    current.history.remove(("1", 1))
  }) == allowed
}

const untrue_entry = "a new entry says who changed its table, and how they left it"

test "a new entry says who changed its table, and how they left it" {
  record = Record.forged(each(Forgery.all))
  expect ruling("ann", record: record, current => current.tables.put("2", table_by("ann")))
    == untrue_entry
  expect ruling("ann", start: each(Start.drafted, :approved), record: record, current => {
    retitle(edit current)
    cancel_approval(edit current)
  }) == untrue_entry
}

test "nothing is added to a history unless its table is edited, approved or has its approval withdrawn" {
  user_id = each("ann", "bo")
  expect ruling(user_id, current => current.history.put(("1", 2), entry_by(user_id)))
    == untrue_entry
  expect ruling(user_id, current => current.history.put(("2", 1), entry_by(user_id)))
    == untrue_entry
  expect ruling(user_id, current => edit_table(edit current, it => { it.changed_at += 1s }))
    == untrue_entry
}

// Starts a faithful copy of Ann's table, under the id "2".
fn copy_as(edit current: State, author_id: Str) {
  current.tables.put("2", table_by(author_id))
  current.origins.put("2", "1")
}

test "a table's original is set when it's started, and only goes with it" {
  refused = "a table's original is set when it's started, and only goes with it"
  expect ruling("ann", current => copy_as(edit current, "ann")) == allowed
  expect ruling("ann", start: :copied, current => current.origins.put("1", "2")) == refused
  expect ruling("ann", start: :copied, current => current.origins.put("2", "3")) == refused
  expect ruling("ann", start: :copied, current => current.origins.remove("2")) == refused
  expect ruling("ann", start: :copied, current => {
    current.tables.remove("2")
    current.origins.remove("2")
  }) == allowed
}

const untrue_copy =
  "a copy starts with the purpose, ranges and rules of a table that its maker may see"

test "only someone who may see a table copies it" {
  expect ruling("rita", :reviewer, current => copy_as(edit current, "rita")) == allowed
  expect ruling("bo", current => copy_as(edit current, "bo")) == untrue_copy
  expect ruling("ann", current => {
    copy_as(edit current, "ann")
    current.origins.put("2", each("2", "missing"))
  }) == untrue_copy

  expect ruling("ann", current => current.origins.put("2", "1")) == untrue_copy
}

test "a copy starts at revision 1, and differs from its original only by its title" {
  var made = copy inside(table_by("ann"))
  difference = each(0..6)
  match difference {
    0 => made.content.title = "Duty"
    1 => made.content.purpose = "Another"
    2 => made.content.scope = box((0, 98))
    3 => made.content.rules = [exemption(1, low: 1)]
    4 => made.content.rules_made = 2
    else => made.revision = 2
  }

  expect ruling("ann", current => {
    current.tables.put("2", Private("ann", made))
    current.origins.put("2", "1")
  }) == if difference == 0 { allowed } else { untrue_copy }
}

fn retitle_copy(edit current: State) {
  var made = copy inside(table_by("ann"))
  made.content.title = "Duty"
  made.revision += 1
  current.tables.put("2", Private("ann", made))
}

test "no change touches both a copy and its original" {
  refused = "no change touches both a copy and its original"
  expect ruling("ann", start: :copied, current => retitle(edit current)) == allowed
  expect ruling("ann", start: :copied, current => retitle_copy(edit current)) == allowed
  expect ruling("ann", start: :copied, current => current.tables.remove("1")) == allowed

  expect ruling("ann", current => {
    copy_as(edit current, "ann")
    retitle(edit current)
  }) == refused

  expect ruling("ann", start: :copied, current => {
    retitle(edit current)
    retitle_copy(edit current)
  }) == refused

  expect ruling("ann", start: :copied, current => {
    for id in ["1", "2"] { current.tables.remove(id) }
    current.origins.remove("2")
  }) == refused
}

test "a table that has ever been approved is kept" {
  refused = "a table that has ever been approved is kept"
  expect ruling("ann", start: :approved, current => current.tables.remove("1")) == refused
  expect ruling("ann", start: :approved, current => {
    retitle(edit current)
    cancel_approval(edit current)
    edit_table(edit current, it => { it.last_approved = none })
  }) == refused
}

test "only an approval changes what was last approved" {
  refused = "only an approval changes what was last approved"

  // The author would hide her edit from the redline.
  expect ruling("ann", start: each(Start.drafted, :approved), current => {
    retitle(edit current)
    cancel_approval(edit current)
    edit_table(edit current, it => { it.last_approved = it.content })
  }) == refused

  expect ruling("sam", :reviewer, start: :approved, current => {
    cancel_approval(edit current)
    edit_table(edit current, it => { it.last_approved = Content { ..it.content, rules: [] } })
  }) == refused

  started = inside(table_by("bo"))
  posing = Private("bo", TaxTable { ..started, last_approved: started.content })
  expect ruling("bo", current => current.tables.put("2", posing)) == refused
}

fn set_cancelled(edit current: State, cancelled: Cancelled) {
  edit_table(edit current, it => { it.last_cancelled = cancelled })
}

// Rita's approval of Ann's table as she started it.
fn ritas_approval() -> Vetted {
  Vetted { reviewer_id: "rita", revision: 1, content: inside(table_by("ann")).content }
}

const wrong_cancelled = "a table keeps the last approval that an edit cancelled"

test "an edit records just the approval that it cancels" {
  (ritas, wrong) = (ritas_approval(), each(0..5))
  expect ruling("ann", start: :approved, current => {
    retitle(edit current)
    cancel_approval(edit current)
    set_cancelled(edit current, match wrong {
      0 => :unrecorded
      1 => :recorded(none)
      2 => :recorded(Vetted { ..ritas, reviewer_id: "sam" })
      3 => :recorded(Vetted { ..ritas, revision: 2 })
      else => :recorded(Vetted {
        ..ritas,
        content: current.tables.get("1").map(it => inside(it).content),
      })
    })
  }) == wrong_cancelled
}

test "no other change makes up a cancelled approval, or loses one" {
  expect ruling("sam", :reviewer, start: :approved, current => {
    cancel_approval(edit current)
    set_cancelled(edit current, :recorded(ritas_approval()))
  }) == wrong_cancelled

  expect ruling("sam", :reviewer, start: :cancelled, current => {
    approve_as(edit current, "sam", revision: 2)
    set_cancelled(edit current, :recorded(none))
  }) == wrong_cancelled

  posing = Private("bo", TaxTable {
    ..inside(table_by("bo")),
    last_cancelled: :recorded(ritas_approval()),
  })

  expect ruling("bo", current => current.tables.put("2", posing)) == wrong_cancelled
}

test "approving an earlier build's table records the wording that it had kept, and no other" {
  ritas = ritas_approval()
  forged = Vetted { ..ritas, content: Content { title: "Duty", scope: box((0, 99)) } }
  cancelled = each(Cancelled.recorded(ritas), :recorded(forged), :unrecorded)
  expect ruling("sam", :reviewer, start: :unrecorded, current => {
    approve_as(edit current, "sam", revision: 2)
    set_cancelled(edit current, cancelled)
  }) == if cancelled == :recorded(ritas) { allowed } else { wrong_cancelled }
}

fn revise(edit current: State, change: fn(edit Content)) {
  edit_table(edit current, it => {
    change(edit it.content)
    it.revision += 1
  })
}

fn exemption(number: Int, low: Int = 0) -> Rule {
  Rule { number, region: box((low, 99)), outcome: :exempt }
}

fn exempt_test(number: Int) -> TestCase {
  household = Household { income: 5, age: 40, dependents: 0 }
  TestCase { number, household, expected: :outcome(:exempt), set_by: "Rita" }
}

test "no two of a table's rules or tests share a number, and the next number is free" {
  refused = "no two of a table's rules or tests share a number"
  number = each(1, 2, 3)
  expected = if number == 2 { allowed } else { refused }
  expect ruling("ann", current => revise(edit current, it => {
    it.rules.push(exemption(number))
    it.rules_made = 2
  })) == expected

  expect ruling("rita", :reviewer, current => revise(edit current, it => {
    it.tests = [exempt_test(1), exempt_test(number)]
    it.tests_made = 2
  })) == expected
}

// Ann's table has had R2 and T1, and has lost both.
fn use_up_numbers(edit current: State) {
  drafts: List<List<Rule>> = [[exemption(1), exemption(2)], [exemption(1)]]
  for rules in drafts {
    before = copy current
    revise(edit current, it => { it = Content { ..it, rules, rules_made: 2, tests_made: 1 } })
    write_entry(before, edit current, "ann", "1", :truthful)
  }
}

test "a rule's or a test's number is never used again, though going back brings its rule back" {
  refused = "a rule's or a test's number is never used again"
  expect ruling(
    "ann",
    start: :revised,
    current => revise(edit current, it => it.rules.push(exemption(2))),
  ) == allowed
  expect ruling(
    "ann",
    start: :revised,
    current => revise(edit current, it => it.rules.push(exemption(2, low: 50))),
  ) == refused
  expect ruling(
    "rita",
    :reviewer,
    start: :revised,
    current => revise(edit current, it => it.tests.push(exempt_test(1))),
  ) == refused

  // Winding a count back would free its number for the next edit.
  expect ruling("ann", start: :revised, current => revise(edit current, it => {
    it.rules_made = 1
  })) == refused

  expect ruling("rita", :reviewer, start: :revised, current => revise(edit current, it => {
    it.tests_made = 0
  })) == refused
}

test "a start finds saved rows that are numbered wrongly, or an entry that has no table" {
  var saved = State {}
  saved.tables.insert("1", table_by("ann"))
  saved.history.insert(("1", 1), entry_by("ann"))
  expect saved.has_valid_rows()

  match each(0..3) {
    0 => revise(edit saved, it => it.rules.push(exemption(1)))
    1 => revise(edit saved, it => { it = Content { ..it, rules: [], rules_made: 0 } })
    else => saved.tables.remove("1")
  }

  expect not saved.has_valid_rows()
}

test "an edit leaves a table with at most 100 rules and 200 tests" {
  excess = each(0, 1)
  expected = if excess == 0 {
    allowed
  } else {
    "an edit leaves a table with at most 100 rules and 200 tests"
  }

  expect ruling("ann", current => revise(edit current, it => {
    it.rules = List.filled_by(100 + excess, i => exemption(i + 1))
    it.rules_made = it.rules.size
  })) == expected

  expect ruling("rita", :reviewer, current => revise(edit current, it => {
    it.tests = List.filled_by(200 + excess, i => exempt_test(i + 1))
    it.tests_made = it.tests.size
  })) == expected
}

test "each entry counts toward its maker's allowance for the rest of the day" {
  refused = "each entry counts toward its maker's allowance for the rest of the day"
  expect ruling("ann", record: :undercharged, current => retitle(edit current)) == refused
  expect ruling("ann", used_today: 5, current => current.usage.remove("ann")) == refused
  expect ruling("bo", :admin, current => current.usage.remove("ann")) == refused
}

test "nobody starts or edits a table after adding 20 MB in a day" {
  used = each(19_999_999, 20_000_000)
  expected = if used == 19_999_999 {
    allowed
  } else {
    "nobody starts or edits a table after adding 20 MB in a day"
  }

  expect ruling("ann", used_today: used, current => retitle(edit current)) == expected
  expect ruling("rita", :reviewer, used_today: used, current => add_test(edit current)) == expected
  expect ruling("bo", used_today: used, current => current.tables.put("2", table_by("bo")))
    == expected

  expect ruling("rita", :reviewer, used_today: used, current => approve_as(edit current, "rita"))
    == allowed
  expect ruling("ann", used_today: used, current => current.tables.remove("1")) == allowed
}

test "starting a table leaves its author with at most 500" {
  added = each(499, 500)
  expect ruling("ann", current => {
    for i in 0..added { current.tables.put("new {i}", table_by("ann")) }
  }) == if added == 499 { allowed } else { "starting a table leaves its author with at most 500" }
}
