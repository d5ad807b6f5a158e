// Breaks each rule on approvals, with the helpers in src/state.tests.
import ../../share/money { Money }
import ../../share/region { Household, box }
import ../../share/rule { Outcome }
import ../../share/test_case { TestCase }

const reviewers_only = "only a reviewer gives or withdraws an approval, and never for her own table"

const wrong_cancelled = "a table keeps the last approval that an edit cancelled"

// Rita's approval of Ann's table as she started it.
fn ritas_approval() -> Vetted {
  Vetted { reviewer_id: "rita", revision: 1, content: inside(table_by("ann")).content }
}

test "only a reviewer approves, in her own name, and never her own table" {
  expect ruling("rita", :reviewer, current => approve_as(edit current, "rita")) == allowed
  expect ruling("rita", :reviewer, current => approve_as(edit current, "sam")) == reviewers_only
  expect ruling("bo", current => approve_as(edit current, "bo")) == reviewers_only
  expect ruling("ann", :reviewer, current => approve_as(edit current, each("ann", "rita")))
    == reviewers_only
}

test "only a reviewer withdraws an approval" {
  expect ruling("sam", :reviewer, start: :approved, current => cancel_approval(edit current))
    == allowed
  expect ruling(each("ann", "bo"), start: :approved, current => cancel_approval(edit current))
    == reviewers_only
}

test "any edit makes a new revision, and cancels an approval" {
  refused = "any edit makes a new revision, and cancels an approval"
  expect ruling("ann", start: :approved, current => {
    write_new_title(edit current)
    cancel_approval(edit current)
  }) == allowed

  expect ruling("ann", start: :approved, current => write_new_title(edit current)) == refused
  expect ruling("ann", current => edit_table(edit current, it => { it.content.title = "Duty" }))
    == refused

  expect ruling("ann", current => edit_table(edit current, it => { it.revision = 0 })) == refused
}

test "an approval is of the current revision" {
  expect ruling(
    "rita",
    :reviewer,
    current => approve_as(edit current, "rita", revision: each(0, 2)),
  ) == "an approval is of the current revision, which has no gap, conflict or failing test"
}

test "an approved table has no gap, conflict or failing test" {
  var approved = State {}
  approved.tables.insert("1", table_by("ann"))
  approve_as(edit approved, "rita")
  expect approval_is_sound(approved.tables.get("1"))

  tax = Outcome.tax(Money { cents: 1 })
  household = Household { income: 5, age: 40, dependents: 0 }
  flaw = each(0..3)
  edit_table(edit approved, it => match flaw {
    0 => it.content.scope = box((0, 100))
    1 => it.content.rules.push(Rule { number: 2, region: box((99, 99)), outcome: tax })
    else => it.content.tests.push(TestCase {
      number: 1,
      household,
      expected: :outcome(tax),
      set_by: "Rita",
    })
  })

  approve_as(edit approved, "rita")
  expect not approval_is_sound(approved.tables.get("1"))
}

test "a table that has ever been approved is kept" {
  refused = "a table that has ever been approved is kept"
  expect ruling("ann", start: :approved, current => current.tables.remove("1")) == refused
  expect ruling("ann", start: :approved, current => {
    write_new_title(edit current)
    cancel_approval(edit current)
    edit_table(edit current, it => { it.last_approved = none })
  }) == refused
}

test "only an approval changes what was last approved" {
  refused = "only an approval changes what was last approved"

  // The author would hide her edit from the redline.
  expect ruling("ann", start: each(Start.drafted, :approved), current => {
    write_new_title(edit current)
    cancel_approval(edit current)
    edit_table(edit current, it => { it.last_approved = it.content })
  }) == refused

  expect ruling("sam", :reviewer, start: :approved, current => {
    cancel_approval(edit current)
    edit_table(edit current, it => { it.last_approved = Content { ..it.content, rules: [] } })
  }) == refused

  started = inside(table_by("bo"))
  posing = Private("bo", TaxTable { ..started, last_approved: started.content })
  expect ruling("bo", current => current.tables.put("2", posing)) == refused
}

test "an edit records just the approval that it cancels" {
  (ritas, wrong) = (ritas_approval(), each(0..5))
  expect ruling("ann", start: :approved, current => {
    write_new_title(edit current)
    cancel_approval(edit current)
    set_cancelled(edit current, match wrong {
      0 => :unrecorded
      1 => :recorded(none)
      2 => :recorded(Vetted { ..ritas, reviewer_id: "sam" })
      3 => :recorded(Vetted { ..ritas, revision: 2 })
      else => :recorded(Vetted {
        ..ritas,
        content: current.tables.get("1").map(it => inside(it).content),
      })
    })
  }) == wrong_cancelled
}

test "no other change makes up a cancelled approval, or loses one" {
  expect ruling("sam", :reviewer, start: :approved, current => {
    cancel_approval(edit current)
    set_cancelled(edit current, :recorded(ritas_approval()))
  }) == wrong_cancelled

  expect ruling("sam", :reviewer, start: :cancelled, current => {
    approve_as(edit current, "sam", revision: 2)
    set_cancelled(edit current, :recorded(none))
  }) == wrong_cancelled

  posing = Private("bo", TaxTable {
    ..inside(table_by("bo")),
    last_cancelled: :recorded(ritas_approval()),
  })

  expect ruling("bo", current => current.tables.put("2", posing)) == wrong_cancelled
}

test "approving an earlier build's table records the wording that it had kept, and no other" {
  ritas = ritas_approval()
  forged = Vetted { ..ritas, content: Content { title: "Duty", scope: box((0, 99)) } }
  cancelled = each(Cancelled.recorded(ritas), :recorded(forged), :unrecorded)
  expect ruling("sam", :reviewer, start: :unrecorded, current => {
    approve_as(edit current, "sam", revision: 2)
    set_cancelled(edit current, cancelled)
  }) == if cancelled == :recorded(ritas) { allowed } else { wrong_cancelled }
}
