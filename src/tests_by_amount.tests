// Scenes about tests that expect an amount in place of an outcome.
import test_tabs { BrowserTab, css }
import server/scenarios { kill, start, wait }
import ../share/money { Money }
import ../share/region { box, max_cents }
import ../share/rule { bracket }
import ./drafting
import ./helpers/accounts { joined, reviewer }
import ./helpers/actions {
  add_rule_to, add_test, approve_now, approver, everyone, go_back, start_table,
}
import ./helpers/samples { change_base_of_r2, flawed_table, levy_2027, r2 }
import ./helpers/screens { Checks, checks, column, marks, type_figures }
import ./main { play }

with scenarios

// The household is 30 years old.
fn begin_test(tab: BrowserTab, income: Str, dependents: Str = "0") {
  tab.click("Add a test")
  tab.type("Income ($)", income)
  tab.type("Age in years", "30")
  tab.type("Number of dependents", dependents)
}

fn save_owing(tab: BrowserTab, amount: Str) {
  tab.type("Expect", "owes")
  tab.type("Owes ($)", amount)
  tab.click("Save test")
}

fn save_receiving(tab: BrowserTab, amount: Str) {
  tab.type("Expect", "receives")
  tab.type("Receives ($)", amount)
  tab.click("Save test")
}

test "a test by amount follows the rules, and stops an approval while it fails" with test_tabs {
  play(() => {
    (ann, rita, restarts) = (joined("ann"), reviewer("rita"), each(false, true))
    id = levy_2027(ann)
    tab = rita.open_tab("/tables/{id}?part=tests")
    begin_test(tab, "40,000.00")
    save_owing(tab, "7,300.00")
    expect column(tab, 5) == ["Passes"]

    change_base_of_r2(ann, id, 108_000)
    if restarts {
      kill()
      start([])
    }

    tab.reload()
    expect [3, 4, 5].flat_map(it => column(tab, it))
      == ["Owes $7,300.00", "Owes $6,580.00", "Fails"]
    expect tab.has_text(css(".objection"), "in test T1, rita expects Owes $7,300.00")
      and tab.texts(css(".case .due")) == ["Owes $6,580.00"]
    expect approve_now(rita, id) fails e and e.message.ends_with("while it has 1 failing test.")

    go_back(ann, id, 5)
    wait(5s)
    begin_test(tab, "40,000.00")
    tab.type("Expected outcome", "tax")
    tab.type("Tax ($)", "7,300.00")
    tab.click("Save test")
    expect column(tab, 5) == ["Passes", "Fails"]

    tab.click("Edit T2")
    tab.type("Expected outcome", "bracket")
    type_figures(tab, "1,800", "22", "15,000")
    tab.click("Save test")
    if restarts {
      kill()
      start([])
    }

    tab.reload()
    expect column(tab, 3) == ["Owes $7,300.00", r2] and column(tab, 5) == ["Passes", "Passes"]
    approve_now(rita, id)
  })
}

test "a test by amount fails in a conflict, even if each rule comes to that amount" with test_tabs {
  play(() => {
    ann = joined("ann")
    id = levy_2027(ann)
    add_rule_to(ann, id, box((4_000_000, 4_000_000)), :tax(Money { cents: 730_000 }))
    add_test(reviewer("rita"), id, 4_000_000, :amount(730_000))
    tab = ann.open_tab("/tables/{id}?part=tests")
    expect column(tab, 4) == ["Conflicting outcomes"] and column(tab, 5) == ["Fails"]
    tab.click("Let R4 prevail")
    expect column(tab, 5) == ["Passes"]
  })
}

test "a household in a gap, or outside the ranges, doesn't count as owing nothing" with test_tabs {
  play(() => {
    (id, rita) = (flawed_table(joined("ann")), reviewer("rita"))
    for cents in [2_999_999, 3_000_000, 10_000_001] { add_test(rita, id, cents, :amount(0)) }
    add_test(rita, id, 10_000_010, :amount(1_000_001))
    expect column(rita.open_tab("/tables/{id}?part=tests"), 5)
      == ["Passes", "Fails", "Fails", "Fails"]
  })
}

test "owing an amount isn't receiving it, and nobody receives nothing" with test_tabs {
  play(() => {
    id = joined("ann").send(Server.drafting.start_example())
    tab = reviewer("rita").open_tab("/tables/{id}?part=tests")
    begin_test(tab, "100")
    save_receiving(tab, "0")
    expect tab.is_visible("Enter an amount above zero, or expect it to owe $0.00.")
    save_owing(tab, "0")
    begin_test(tab, "100", dependents: "2")
    save_receiving(tab, "1,200")
    begin_test(tab, "100", dependents: "2")
    save_owing(tab, "1,200")
    expect column(tab, 3) == ["Owes $0.00", "Receives $1,200.00", "Owes $1,200.00"]
    expect column(tab, 4) == ["Owes $0.00", "Receives $1,200.00", "Receives $1,200.00"]
    expect column(tab, 5) == ["Passes", "Passes", "Fails"]
  })
}

test "the most that a rule can come to can be tested, to the cent" with test_tabs {
  play(() => {
    ann = joined("ann")
    id = start_table(ann, scope: everyone)
    add_rule_to(ann, id, everyone, bracket(max_cents, 100, 0))
    tab = reviewer("rita").open_tab("/tables/{id}?part=tests")
    for amount in ["1,999,999,999,999.98", "1,999,999,999,999.97"] {
      begin_test(tab, "999,999,999,999.99")
      save_owing(tab, amount)
    }

    expect column(tab, 5) == ["Passes", "Fails"]
  })
}

test "changing a test's amount is an edit that the redline shows, and saving it as it was isn't"
    with test_tabs {
  play(() => {
    (id, rita) = (levy_2027(joined("ann")), reviewer("rita"))
    add_test(rita, id, 10_000, :amount(1_200))
    approve_now(rita, id)
    tab = rita.open_tab("/tables/{id}?part=tests")
    tab.click("Edit T1")
    expect tab.value("Expect") == "owes" and tab.value("Owes ($)") == "12.00"
    tab.click("Save test")
    expect approver(rita, id) == "rita"

    tab.click("Edit T1")
    save_receiving(tab, "12")
    tab.click("Since last approval")
    expect approver(rita, id) is none and marks(tab) == (["Owes"], ["Receives"])
    expect checks(tab) == Checks { failing_tests: 1 }
  })
}

test "a new test's outcome starts blank, and has to be chosen" with test_tabs {
  play(() => {
    tab = reviewer("rita").open_tab("/tables/{levy_2027(joined("ann"))}?part=tests")
    begin_test(tab, "100")
    tab.click("Save test")
    expect tab.value("Expected outcome") == "" and tab.count(css(".field-error")) == 1
  })
}
