// Breaks each rule on copies, with the helpers in src/state.tests.
import ../../share/region { box }

const untrue_copy =
  "a copy starts with the purpose, ranges and rules of a table that its maker may see"

fn write_new_title_of_copy(edit current: State) {
  var made = copy inside(table_by("ann"))
  made.content.title = "Duty"
  made.revision += 1
  current.tables.put("2", Private("ann", made))
}

test "a table's original is set when it's started, and only goes with it" {
  refused = "a table's original is set when it's started, and only goes with it"
  expect ruling("ann", current => copy_as(edit current, "ann")) == allowed
  expect ruling("ann", start: :copied, current => current.origins.put("1", "2")) == refused
  expect ruling("ann", start: :copied, current => current.origins.put("2", "3")) == refused
  expect ruling("ann", start: :copied, current => current.origins.remove("2")) == refused
  expect ruling("ann", start: :copied, current => {
    current.tables.remove("2")
    current.origins.remove("2")
  }) == allowed
}

test "only someone who may see a table copies it" {
  expect ruling("rita", :reviewer, current => copy_as(edit current, "rita")) == allowed
  expect ruling("bo", current => copy_as(edit current, "bo")) == untrue_copy
  expect ruling("ann", current => {
    copy_as(edit current, "ann")
    current.origins.put("2", each("2", "missing"))
  }) == untrue_copy

  expect ruling("ann", current => current.origins.put("2", "1")) == untrue_copy
}

test "a copy starts at revision 1, and differs from its original only by its title" {
  var made = copy inside(table_by("ann"))
  difference = each(0..6)
  match difference {
    0 => made.content.title = "Duty"
    1 => made.content.purpose = "Another"
    2 => made.content.scope = box((0, 98))
    3 => made.content.rules = [exemption(1, low: 1)]
    4 => made.content.rules_made = 2
    else => made.revision = 2
  }

  expect ruling("ann", current => {
    current.tables.put("2", Private("ann", made))
    current.origins.put("2", "1")
  }) == if difference == 0 { allowed } else { untrue_copy }
}

test "no change touches both a copy and its original" {
  refused = "no change touches both a copy and its original"
  expect ruling("ann", start: :copied, current => write_new_title(edit current)) == allowed
  expect ruling("ann", start: :copied, current => write_new_title_of_copy(edit current)) == allowed
  expect ruling("ann", start: :copied, current => current.tables.remove("1")) == allowed

  expect ruling("ann", current => {
    copy_as(edit current, "ann")
    write_new_title(edit current)
  }) == refused

  expect ruling("ann", start: :copied, current => {
    write_new_title(edit current)
    write_new_title_of_copy(edit current)
  }) == refused

  expect ruling("ann", start: :copied, current => {
    for id in ["1", "2"] { current.tables.remove(id) }
    current.origins.remove("2")
  }) == refused
}
