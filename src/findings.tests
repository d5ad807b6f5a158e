// Scenes about the gaps and conflicts that a table's screen confronts its reader with.
import test_tabs { css }
import server/scenarios
import ../share/percent { Percent }
import ../share/region { Region, box, max_cents }
import ../share/rule { Outcome }
import ./helpers/accounts { joined }
import ./helpers/actions { add_rule_to, everyone, start_table }
import ./helpers/samples { flawed_table }
import ./helpers/screens { Checks, badges, checks, facts, try_household }
import ./main { play }

with scenarios

test "the author meets a household for each gap and each conflict" with test_tabs {
  play(() => {
    ann = joined("ann")
    tab = ann.open_tab("/tables/{flawed_table(ann)}")
    expect checks(tab) == Checks { gaps: 1, conflicts: 1 }
    expect facts(tab) == ["$30,000.00", "18", "0"]
      and tab.is_visible("No rule covers this household.")
    expect tab.is_visible(
      "The same goes for everyone with income $30,000.00, age 18 and up, any number of dependents."
    )

    tab.click("Next household")
    expect facts(tab) == ["$30,000.01", "65", "1"] and tab.is_visible("2 of 2")
    expect tab.texts(css(".applying span"))
      == ["R2", "Tax at 10%", "Owes $3,000.00", "R3", "Exempt", "Owes $0.00"]
    expect tab.is_disabled("Next household")

    tab.click("Tables")
    expect tab.texts(css("tbody td"))[..5] == ["Levy", "ann", "In draft", "3", "1 gap, 1 conflict"]
  })
}

test "writing a rule for a gap brings up the next problem, until none is left" with test_tabs {
  play(() => {
    ann = joined("ann")
    tab = ann.open_tab("/tables/{flawed_table(ann)}")
    tab.click("Write a rule for this gap")
    expect tab.value("Income from ($)") == "30,000.00" and tab.value("Income to ($)") == "30,000.00"
    tab.type("Outcome", "exempt")
    tab.click("Save rule")
    expect checks(tab) == Checks { conflicts: 1, cliffs: 1 }
      and facts(tab) == ["$30,000.01", "65", "1"]

    tab.click("Remove R3")
    tab.click("Remove")
    expect checks(tab) == Checks { cliffs: 1 } and badges(tab) == ["Complete", "Cliff"]
  })
}

test "one box of households is one gap, in whichever order the rules were added" with test_tabs {
  play(() => {
    ann = joined("ann")
    id = start_table(ann, scope: box((0, max_cents), age: (18, 150)))
    rules: List<(Region, Outcome)> = [
      (box((0, max_cents), age: (18, 64), dependents: (0, 2)), :rate(Percent(10))),
      (box((0, 3_000_000), age: (65, 150), dependents: (0, 2)), :exempt),
      (box((3_000_001, max_cents), age: (65, 150), dependents: (0, 2)), :rate(Percent(5))),
    ]
    for i in each([0, 1, 2], [0, 2, 1], [1, 0, 2], [1, 2, 0], [2, 0, 1], [2, 1, 0]) {
      add_rule_to(ann, id, rules[i].0, rules[i].1)
    }

    tab = ann.open_tab("/")
    expect tab.is_visible("1 gap")
    tab.click("Levy")
    expect checks(tab) == Checks { gaps: 1, cliffs: 1 }
    expect tab.has_text(css(".extent"), "with any income, age 18 and up, 3 or more dependents.")
    tab.click("Write a rule for this gap")
    fields = [
      "Income from ($)", "Income to ($)", "Age from", "Age to", "Dependents from", "Dependents to",
    ]
    expect fields.map(it => tab.value(it)) == ["", "", "18", "", "3", ""]
    tab.type("Outcome", "exempt")
    tab.click("Save rule")
    expect checks(tab) == Checks { cliffs: 1 } and tab.is_visible("Ready for approval")
  })
}

test "an irregular shape is cut into several gaps, from the lowest income up" with test_tabs {
  play(() => {
    ann = joined("ann")
    id = start_table(ann, scope: box((0, max_cents), age: (18, 150)))
    add_rule_to(
      ann,
      id,
      box((3_000_001, max_cents), age: (18, 64), dependents: (0, 2)),
      :rate(Percent(10)),
    )
    tab = ann.open_tab("/tables/{id}")
    expect checks(tab) == Checks { gaps: 3 }
    gaps: List<Text> = [
      "income $0.00 to $30,000.00, age 18 and up, any number of dependents",
      "income $30,000.01 and up, age 18 to 64, 3 or more dependents",
      "income $30,000.01 and up, age 65 and up, any number of dependents",
    ]
    for i, ranges in gaps {
      if i > 0 { tab.click("Next household") }
      expect tab.texts(css(".extent")) == ["The same goes for everyone with {ranges}."]
    }
  })
}

test "anyone can try a household, to the cent" with test_tabs {
  play(() => {
    ann = joined("ann")
    tab = ann.open_tab("/tables/{flawed_table(ann)}")
    try_household(tab, "29,999.99", "40", "2")
    expect facts(tab) == ["$29,999.99", "40", "2"]
      and tab.texts(css(".applying span")) == ["R1", "Exempt"]
    try_household(tab, "30000", "40", "2")
    expect tab.is_visible("No rule covers this household.") and tab.is_visible("Gap")
    try_household(tab, "40000.01", "70", "2")
    expect tab.texts(css(".applying span")) == ["R2", "Tax at 10%"]
    try_household(tab, "100", "17", "0")
    expect tab.is_visible("This household is outside the table's declared ranges.")
    expect tab.count(css(".applying")) == 0

    tab.click("Back to the findings")
    expect tab.is_visible("1 of 2")
  })
}
