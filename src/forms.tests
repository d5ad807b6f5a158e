// Scenes about a form that's still open: what it says, and that it keeps what has been typed.
import test_tabs { open_tab }
import server/scenarios { TestClient, becomes_true, wait }
import ../share/content { Details }
import ../share/limits { Limits }
import ../share/percent { Percent }
import ../share/region { box }
import ./helpers/accounts { joined, reviewer, sign_in_by_form }
import ./helpers/actions {
  add_rule_to, add_test, approve_now, approver, change_details, everyone, go_back, remove_test,
  sheet_of, start_table, withdraw_now,
}
import ./helpers/samples { complete_table, flawed_table }
import ./helpers/screens { Checks, checks, rule_cells }
import ./main { play }

with scenarios

test "a rule's form says what saving it would leave, before it's saved" with test_tabs {
  play(() => {
    ann = joined("ann")
    tab = ann.open_tab("/tables/{flawed_table(ann)}")
    tab.click("Edit R1")
    tab.type("Income to ($)", "30,000.00")
    expect tab.is_visible("With this, the table would have 1 conflict.")
    tab.type("Income to ($)", "30,000.01")
    expect tab.is_visible("With this, the table would have 2 conflicts.")
    tab.click("Cancel")
    expect checks(tab) == Checks { gaps: 1, conflicts: 1 }

    tab.click("Write a rule for this gap")
    tab.type("Outcome", "exempt")
    expect tab.is_visible("With this, the table would have 1 conflict.")
  })
}

test "a rule's form stays open when the reviewer takes back the test that led to it"
    with test_tabs {
  play(() => {
    (ann, rita) = (joined("ann"), reviewer("rita"))
    id = start_table(ann)
    add_rule_to(ann, id, box((0, 10_000_000)), :exempt)
    add_test(rita, id, 100, :outcome(:rate(Percent(5))))
    tab = ann.open_tab("/tables/{id}")
    tab.click("Rewrite R1")
    tab.type("Name", "Section 4")
    remove_test(rita, id, 1)
    wait(5s)
    tab.click("Save rule")
    expect sheet_of(ann, id).content.rule(1)?.label == "Section 4"
  })
}

test "a form keeps what was typed while its author signs in again" with test_tabs {
  play(() => {
    ann = joined("ann")
    id = start_table(ann, scope: everyone)
    tab = ann.open_tab("/tables/{id}")
    tab.click("Add a rule")
    tab.type("Name", "Section 4")
    tab.type("Outcome", "exempt")

    elsewhere = open_tab("/account", browser: "phone")
    sign_in_by_form(elsewhere, "ann", "a-password")
    elsewhere.type("Current password", "a-password")
    elsewhere.type("New password", "another-password")
    elsewhere.click("Change password")
    expect becomes_true(1m, () => tab.is_visible("Your session has ended."))

    sign_in_by_form(tab, "ann", "another-password")
    expect tab.value("Name") == "Section 4" and tab.value("Outcome") == "exempt"
    tab.click("Save rule")
    expect rule_cells(tab) == ["R1Section 4", "any", "any", "any", "Exempt"]
  })
}

// ## Each form, through each change from elsewhere

type Change = gap | conflict | failing_test | no_test | no_flaw | approval | withdrawal

// Each form, by the button that opens it. `after` is the change that brings that button.
table Form       | button: Str                  | field: Str | is_authors: Bool | after: Change {
  details        | "Title and ranges"           | "Purpose"  | true             | :no_flaw
  copying        | "Make a copy"                | "Title"    | false            | :no_flaw
  new_rule       | "Add a rule"                 | "Name"     | true             | :no_flaw
  rule           | "Edit R1"                    | "Name"     | true             | :no_flaw
  rule_for_gap   | "Write a rule for this gap"  | "Name"     | true             | :gap
  rewritten_rule | "Rewrite R1"                 | "Name"     | true             | :conflict
  new_test       | "Add a test"                 | "Reason"   | false            | :no_flaw
  test_case      | "Edit T1"                    | "Reason"   | false            | :no_flaw
  household_test | "Make this household a test" | "Reason"   | false            | :conflict
}

// None of these touches R1 or T1, since a form can't outlast what it edits.
fn make(change: Change, author: TestClient, other_reviewer: TestClient, id: Str) {
  match change {
    :gap => change_details(author, id, it => Details { ..it, ranges: Limits {} })
    :conflict => add_rule_to(author, id, box((5, 5)), :rate(Percent(5)))
    :failing_test => add_test(other_reviewer, id, 200, :outcome(:rate(Percent(5))))
    :no_test => remove_test(other_reviewer, id, 2)
    :no_flaw => go_back(author, id, 3)
    :approval => if approver(author, id) is none { approve_now(other_reviewer, id) }
    :withdrawal => withdraw_now(other_reviewer, id)
  }
}

test "each form stays open through each kind of change from elsewhere" with test_tabs {
  set_time_limit(5m)
  play(() => {
    (ann, rita, sam) = (joined("ann"), reviewer("rita"), reviewer("sam"))
    (form, id) = (each(Form.all), complete_table(ann))
    add_test(sam, id, 100, :outcome(:exempt))
    approve_now(sam, id)
    make(form.after, ann, sam, id)

    // She comes from the redline, whose tab comes and goes with the approval.
    tab = (if form.is_authors { ann } else { rita }).open_tab("/tables/{id}?part=changes")
    if not tab.is_visible(form.button) {
      tab.click(if form.is_authors { "Rules (2)" } else { "Tests (1)" })
    }

    tab.click(form.button)
    tab.type(form.field, "Section 4")
    changes: List<Change> = [
      :failing_test, :gap, :conflict, :no_test, :no_flaw, :approval, :withdrawal,
    ]
    for change in changes {
      make(change, ann, sam, id)
      wait(5s)
      expect tab.value(form.field) == "Section 4"
    }
  })
}
