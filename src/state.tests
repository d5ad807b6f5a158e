// Helpers for the tests in state/, which break each rule in `State.rules` on purpose. The mutations
// never do, so nothing else would notice if a rule were weakened or removed. Each test names the
// rule that has to refuse, since another could hide a fault in it.
import ../share/region { Household, box }
import ../share/test_case { TestCase }

const allowed = "allowed"

type Start = drafted | tested | approved | revised | cancelled | unrecorded | copied

// What the history is told of each table that an edit changes.
type Record = truthful | missing | undercharged | forged(Forgery)
type Forgery = actor | time | revision | ranges | rules | cancelling | owner | number | doubled

// Returns the rule that stops `user_id` from making this edit, or `allowed`. It starts from a State
// in which Ann has one table, which is complete.
fn ruling(
  user_id: Str,
  role: Role = :author,
  start: Start = :drafted,
  record: Record = :truthful,
  used_today: Int = 0,
  make_edit: fn(edit State),
) -> Text {
  var before = State {}
  before.tables.insert("1", table_by("ann"))
  write_entry(State {}, edit before, "ann", "1", :truthful)
  if start is :tested { write_new_test(edit before) }
  if start is :approved { approve_as(edit before, "rita") }
  if start is :copied { copy_as(edit before, "ann") }
  if start is :revised { use_up_numbers(edit before) }
  if start is :cancelled | :unrecorded {
    approve_as(edit before, "rita")
    write_new_title(edit before)
    cancel_approval(edit before)
  }

  if start is :unrecorded { set_cancelled(edit before, :unrecorded) }
  before.usage.put(user_id, Usage { day: time.date(Moment.epoch()), bytes: used_today })
  var after = copy before, tx = saved_state.fake_tx(user_id, Moment.epoch(), role.rank())
  make_edit(edit after)

  for id in after.tables.all().keys() {
    if after.tables.get(id) != before.tables.get(id) {
      write_entry(before, edit after, user_id, id, record)
    }
  }

  saved_state.run_rules(before, after, edit tx)
  tx.broken_rule.map(it => "{it.text()}") else allowed
}

fn write_entry(before: State, edit after: State, user_id: Str, id: Str, record: Record) {
  row = after.tables.get(id) else panic("that table has just been saved")
  saved = inside(row)
  var owner = copy row.owner, number = before.history.count_under(id) + 1
  var entry = Entry {
    actor_id: user_id,
    at: Moment.epoch(),
    summary: "did it",
    revision: saved.revision,
    cancelled_approval: before.tables.get(id) is some(was)
      and inside(was).approval is not none
      and inside(was).content != saved.content,
    scope: saved.content.scope,
    rules: saved.content.rules,
  }

  match record {
    :truthful | :undercharged => {}
    :missing => return
    :forged(:actor) => entry.actor_id = "bo"
    :forged(:time) => entry.at += 1s
    :forged(:revision) => entry.revision -= 1
    :forged(:ranges) => entry.scope = box((0, 98))
    :forged(:rules) => entry.rules = []
    :forged(:cancelling) => entry.cancelled_approval = not entry.cancelled_approval
    :forged(:owner) => owner = "bo"
    :forged(:number) => number += 1
    :forged(:doubled) => after.history.put((id, number + 1), Private(owner, entry))
  }

  var usage = allowance.after_adding(after.usage.get(user_id), entry, Moment.epoch())
  if record is :undercharged { usage.bytes -= 1 }
  after.usage.put(user_id, usage)
  after.history.put((id, number), Private(owner, entry))
}

// ## Rows

fn table_by(author_id: Str) -> Private<TaxTable> {
  rules = [Rule { number: 1, region: box((0, 99)), outcome: :exempt }]
  content = Content { title: "Levy", scope: box((0, 99)), rules, rules_made: 1 }
  Private(author_id, TaxTable {
    content,
    changed_at: Moment.epoch(),
    last_cancelled: :recorded(none),
  })
}

// An entry that's true of Ann's table as she started it.
fn entry_by(actor_id: Str) -> Private<Entry> {
  Content { scope, rules, .. } = inside(table_by("ann")).content
  Private("ann", Entry {
    actor_id,
    at: Moment.epoch(),
    summary: "did it",
    revision: 1,
    scope,
    rules,
  })
}

fn exemption(number: Int, low: Int = 0) -> Rule {
  Rule { number, region: box((low, 99)), outcome: :exempt }
}

fn exempt_test(number: Int) -> TestCase {
  household = Household { income: 5, age: 40, dependents: 0 }
  TestCase { number, household, expected: :outcome(:exempt), set_by: "Rita" }
}

// ## Edits

// These write straight to a State, as faulty code could. Unless one says otherwise, it changes
// Ann's table, whose id is "1".

fn edit_table(edit current: State, change: fn(edit TaxTable)) {
  row = current.tables.get("1") else panic("Ann has that table")
  var changed = copy inside(row)
  change(edit changed)
  current.tables.put("1", Private(row.owner, changed))
}

fn revise(edit current: State, change: fn(edit Content)) {
  edit_table(edit current, it => {
    change(edit it.content)
    it.revision += 1
  })
}

fn write_new_title(edit current: State) {
  edit_table(edit current, it => {
    if it.approval_in_force() is some(cancelled) { it.last_cancelled = :recorded(cancelled) }
    it.content.title = "Duty"
    it.revision += 1
  })
}

fn write_new_test(edit current: State) {
  revise(edit current, it => {
    it = Content { ..it, tests: [exempt_test(1)], tests_made: 1 }
  })
}

fn approve_as(edit current: State, reviewer_id: Str, revision: Int = 1) {
  edit_table(edit current, it => {
    it.approval = Approval { reviewer_id, revision, at: Moment.epoch() }
    it.last_approved = it.content
  })
}

fn cancel_approval(edit current: State) {
  edit_table(edit current, it => { it.approval = none })
}

fn set_cancelled(edit current: State, cancelled: Cancelled) {
  edit_table(edit current, it => { it.last_cancelled = cancelled })
}

// Starts a faithful copy of Ann's table, under the id "2".
fn copy_as(edit current: State, author_id: Str) {
  current.tables.put("2", table_by(author_id))
  current.origins.put("2", "1")
}

// Ann's table has had R2 and T1, and has lost both.
fn use_up_numbers(edit current: State) {
  drafts: List<List<Rule>> = [[exemption(1), exemption(2)], [exemption(1)]]
  for rules in drafts {
    before = copy current
    revise(edit current, it => { it = Content { ..it, rules, rules_made: 2, tests_made: 1 } })
    write_entry(before, edit current, "ann", "1", :truthful)
  }
}
