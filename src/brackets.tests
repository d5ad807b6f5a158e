// Scenes about rules that give a base, plus a rate on the income over a threshold.
import test_tabs { BrowserTab, css }
import server/scenarios
import ../share/percent { Percent }
import ./helpers/accounts { joined, reviewer }
import ./helpers/actions {
  add_rule_to, add_test, approve_now, approver, everyone, sheet_of, start_table,
}
import ./helpers/samples { levy_2027, r2, r3 }
import ./helpers/screens { Checks, checks, column, marks, rule_cells, type_figures }
import ./main { play }

with scenarios

fn try_adding_bracket(tab: BrowserTab, base: Str, rate: Str, threshold: Str) {
  tab.click("Add a rule")
  tab.type("Outcome", "bracket")
  type_figures(tab, base, rate, threshold)
  tab.click("Save rule")
}

test "the rules, the map, the download and the history give a bracket's three figures"
    with test_tabs {
  play(() => {
    ann = joined("ann")
    tab = ann.open_tab("/tables/{levy_2027(ann)}")
    expect tab.texts(css(".rules .outcome")) == ["Tax at 12%", r2, r3]
    expect tab.texts(css(".tile strong")) == ["Tax at 12%", r2, r3]
    expect tab.texts(css(".band .age")) == ["Any age"]
    tab.click("Download")
    expect tab.downloads()[0].text().lines()[3] == "R2,,15000.01,60000.00,,,,,\"{r2}\""
    tab.click("History")
    expect tab.texts(css(".history ins"))[0]
      == "R3: {r3} for income $60,000.01 and up, any age, any number of dependents"
  })
}

test "a change to any one figure cancels an approval, and shows in the redline" with test_tabs {
  play(() => {
    (ann, (field, was, now)) = (
      joined("ann"),
      each(
        ("Base ($)", "1,800.00", "1,080.00"),
        ("Rate (%)", "22", "23"),
        ("Threshold ($)", "15,000.00", "16,000.00"),
      ),
    )
    id = levy_2027(ann)
    approve_now(reviewer("rita"), id)
    tab = ann.open_tab("/tables/{id}")
    tab.click("Edit R2")
    expect tab.value(field) == was
    tab.click("Save rule")
    expect approver(ann, id) == "rita"

    tab.click("Edit R2")
    tab.type(field, now)
    tab.click("Save rule")
    tab.click("Since last approval")
    expect approver(ann, id) is none and marks(tab) == ([was], [now])
  })
}

test "a blank base or threshold is zero, and with both at zero it's the plain rate" with test_tabs {
  play(() => {
    ann = joined("ann")
    id = start_table(ann, scope: everyone)
    add_rule_to(ann, id, everyone, :rate(Percent(10)))
    tab = ann.open_tab("/tables/{id}")
    try_adding_bracket(tab, "", "10", "0")
    try_adding_bracket(tab, "$0.00", "10%", "")
    expect tab.texts(css(".rules .outcome")) == ["Tax at 10%", "Tax at 10%", "Tax at 10%"]
    expect checks(tab) == Checks {}

    try_adding_bracket(tab, "", "10", "500")
    expect rule_cells(tab).last() == "Tax of $0.00 plus 10% of income over $500.00"
    try_adding_bracket(tab, "0.01", "10", "")
    expect rule_cells(tab).last() == "Tax of $0.01 plus 10% of income over $0.00"
  })
}

test "a bracket is refused if a figure isn't a rate or an amount" with test_tabs {
  play(() => {
    ann = joined("ann")
    id = start_table(ann, scope: everyone)
    tab = ann.open_tab("/tables/{id}")
    not_money = "This must be dollars and whole cents, such as 30,000.50."
    (base, rate, threshold, message) = each(
      ("1", "0", "1", "This must be above 0 and up to 100, with at most three decimals."),
      ("-1", "10", "1", not_money),
      ("1", "10", "15,000.001", not_money),
    )
    try_adding_bracket(tab, base, rate, threshold)
    expect tab.texts(css(".field-error")) == [message] and sheet_of(ann, id).revision == 1
  })
}

test "retyping a test's rate as a bare bracket isn't an edit" with test_tabs {
  play(() => {
    (id, rita) = (levy_2027(joined("ann")), reviewer("rita"))
    add_test(rita, id, 100, :outcome(:rate(Percent(12))))
    approve_now(rita, id)
    tab = reviewer("sam").open_tab("/tables/{id}?part=tests")
    tab.click("Edit T1")
    tab.type("Expected outcome", "bracket")
    type_figures(tab, "", "12", "0")
    tab.click("Save test")
    expect tab.count(css("dialog")) == 0
    expect column(tab, 6) == ["rita"] and approver(rita, id) == "rita"
  })
}
