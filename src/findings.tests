// Scenes about the households that a table's screen confronts its reader with.
import calls { Seen }
import test_tabs { BrowserTab, css }
import server/scenarios
import ../share/amendments { Reshape }
import ../share/finder { TinyRule, tiny_rules }
import ../share/percent { Percent }
import ../share/region { Axis, Household, Region, Span, box, max_cents, tiny_households }
import ../share/rule { Outcome, Rule }
import ./drafting
import ./helpers/accounts { joined, reviewer }
import ./helpers/actions { add_rule_to, everyone, sheet_of, start_table }
import ./helpers/samples { flawed_table }
import ./helpers/screens { Checks, checks, facts, try_household }
import ./main { play }
import ./tables { Stamp }

with scenarios

test "the author meets a household for each gap and each conflict" with test_tabs {
  play(() => {
    ann = joined("ann")
    tab = ann.open_tab("/tables/{flawed_table(ann)}")
    expect checks(tab) == Checks { gaps: 1, conflicts: 1 }
    expect facts(tab) == ["$30,000.00", "18", "0"]
      and tab.is_visible("No rule covers this household.")
    expect tab.is_visible(
      "The same goes for everyone with income $30,000.00, age 18 and up, any number of dependents."
    )

    tab.click("Next household")
    expect facts(tab) == ["$30,000.01", "65", "1"] and tab.is_visible("2 of 2")
    expect tab.texts(css(".applying span"))
      == ["R2", "Tax at 10%", "Owes $3,000.00", "R3", "Exempt", "Owes $0.00"]
    expect tab.is_disabled("Next household")

    tab.click("Tables")
    expect tab.texts(css("tbody td"))[..5] == ["Levy", "ann", "In draft", "3", "1 gap, 1 conflict"]
  })
}

test "writing a rule for a gap brings up the next problem, until none is left" with test_tabs {
  play(() => {
    ann = joined("ann")
    tab = ann.open_tab("/tables/{flawed_table(ann)}")
    tab.click("Write a rule for this gap")
    expect tab.value("Income from ($)") == "30,000.00" and tab.value("Income to ($)") == "30,000.00"
    tab.type("Outcome", "exempt")
    tab.click("Save rule")
    expect checks(tab) == Checks { conflicts: 1, cliffs: 1 }
      and facts(tab) == ["$30,000.01", "65", "1"]

    tab.click("Remove R3")
    tab.click("Remove")
    expect checks(tab) == Checks { cliffs: 1 }
      and tab.texts(css(".case > .row > .badge")) == ["Complete", "Cliff"]
  })
}

test "one box of households is one gap, in whichever order the rules were added" with test_tabs {
  play(() => {
    ann = joined("ann")
    id = start_table(ann, scope: box((0, max_cents), age: (18, 150)))
    rules: List<(Region, Outcome)> = [
      (box((0, max_cents), age: (18, 64), dependents: (0, 2)), :rate(Percent(10))),
      (box((0, 3_000_000), age: (65, 150), dependents: (0, 2)), :exempt),
      (box((3_000_001, max_cents), age: (65, 150), dependents: (0, 2)), :rate(Percent(5))),
    ]
    for i in each([0, 1, 2], [0, 2, 1], [1, 0, 2], [1, 2, 0], [2, 0, 1], [2, 1, 0]) {
      add_rule_to(ann, id, rules[i].0, rules[i].1)
    }

    tab = ann.open_tab("/")
    expect tab.is_visible("1 gap")
    tab.click("Levy")
    expect checks(tab) == Checks { gaps: 1, cliffs: 1 }
    expect tab.has_text(css(".extent"), "with any income, age 18 and up, 3 or more dependents.")
    tab.click("Write a rule for this gap")
    fields = [
      "Income from ($)", "Income to ($)", "Age from", "Age to", "Dependents from", "Dependents to",
    ]
    expect fields.map(it => tab.value(it)) == ["", "", "18", "", "3", ""]
    tab.type("Outcome", "exempt")
    tab.click("Save rule")
    expect checks(tab) == Checks { cliffs: 1 } and tab.is_visible("Ready for approval")
  })
}

test "anyone can try a household, to the cent" with test_tabs {
  play(() => {
    ann = joined("ann")
    tab = ann.open_tab("/tables/{flawed_table(ann)}")
    try_household(tab, "29,999.99", "40", "2")
    expect facts(tab) == ["$29,999.99", "40", "2"]
      and tab.texts(css(".applying span")) == ["R1", "Exempt"]
    try_household(tab, "30000", "40", "2")
    expect tab.is_visible("No rule covers this household.") and tab.is_visible("Gap")
    try_household(tab, "40000.01", "70", "2")
    expect tab.texts(css(".applying span")) == ["R2", "Tax at 10%"]
    try_household(tab, "100", "17", "0")
    expect tab.is_visible("This household is outside the table's declared ranges.")
    expect tab.count(css(".applying")) == 0

    tab.click("Back to the findings")
    expect tab.is_visible("1 of 2")
  })
}

test "an author settles a gap and a conflict with one press each" with test_tabs {
  play(() => {
    ann = joined("ann")
    tab = ann.open_tab("/tables/{flawed_table(ann)}")
    expect tab.texts(css(".offer small"))
      == ["It would cover income $0.00 to $30,000.00.", "It would cover income $30,000.00 and up."]
    expect tab.texts(css(".offer .badge")) == ["Exempt", "Tax at 10%"]
    tab.click("Stretch R2")
    expect tab.texts(css(".offer small"))
      == ["R3 would be removed.", "R2 would be split into 4 rules."]
    expect tab.texts(css(".offer .badge")) == ["Tax at 10%", "Exempt"]
    tab.click("Let R3 prevail")
    expect checks(tab) == Checks { cliffs: 3 } and tab.is_visible("Rules (6)")

    try_household(tab, "30,000.00", "70", "1")
    expect tab.texts(css(".applying .badge")) == ["Tax at 10%"]
    try_household(tab, "30,000.01", "70", "1")
    expect tab.texts(css(".applying .badge")) == ["Exempt"]
  })
}

test "on each axis, the rule on either side of a gap can be stretched over it" with test_tabs {
  play(() => {
    (ann, axis, number) = (joined("ann"), each(Axis.all), each(1, 2))
    (missing, upward, downward) = match axis {
      :income => (500, "income $0.00 to $5.00", "income $5.00 and up")
      :age => (65, "age 0 to 65", "age 65 and up")
      :dependents => (2, "0 to 2 dependents", "2 or more dependents")
    }

    id = start_table(ann)
    add_rule_to(ann, id, everyone.replacing(axis, Span { low: 0, high: missing - 1 }), :exempt)
    add_rule_to(
      ann,
      id,
      everyone.replacing(axis, Span { low: missing + 1, high: axis.top() }),
      :rate(Percent(10)),
    )
    tab = ann.open_tab("/tables/{id}")
    expect checks(tab) == Checks { gaps: 1 }
    expect tab.texts(css(".offer strong")) == ["Stretch R1", "Stretch R2"]
    expect tab.texts(css(".offer small"))
      == ["It would cover {upward}.", "It would cover {downward}."]

    tab.click("Stretch R{number}")
    expect checks(tab) == Checks { cliffs: Int(axis is :income) }
      and tab.is_visible("Ready for approval")
    expect sheet_of(ann, id).content.rule(number)?.region.along(axis).has(missing) == true
  })
}

fn remedies(tab: BrowserTab) -> List<Text> {
  tab.texts(css(".offer strong, .remedies > button:not(.offer)"))
}

test "a household that's tried isn't offered a stretch that would only cover others"
    with test_tabs {
  play(() => {
    tab = joined("ann").open_tab("/")
    tab.click("Practice on an example")
    try_household(tab, "60,000.00", "65", "0")
    expect remedies(tab) == ["Write a rule for this gap"]
    try_household(tab, "60,000.00", "30", "0")
    tab.click("Stretch R3")
    expect tab.texts(css(".due")) == ["Owes $7,200.00"]
  })
}

test "two households in one gap are each offered their own stretch" with test_tabs {
  play(() => {
    ann = joined("ann")
    id = start_table(ann, scope: box((0, max_cents), age: (18, 150)))
    add_rule_to(ann, id, box((3_000_001, max_cents), age: (18, 64)), :rate(Percent(10)))
    add_rule_to(ann, id, box((3_000_001, max_cents), age: (65, 150)), :exempt)
    tab = ann.open_tab("/tables/{id}")
    try_household(tab, "20,000.00", "40", "0")
    expect remedies(tab) == ["Stretch R1", "Write a rule for this gap"]
    try_household(tab, "20,000.00", "70", "0")
    expect remedies(tab) == ["Stretch R2", "Write a rule for this gap"]
    tab.click("Stretch R2")
    expect tab.texts(css(".due")) == ["Owes $0.00"] and checks(tab) == Checks { gaps: 1 }
    tab.click("Back to the findings")
    expect tab.has_text(css(".extent"), "income $0.00 to $30,000.00, age 18 to 64, any number")
  })
}

test "a household in a conflict is offered just its own rules to rewrite" with test_tabs {
  play(() => {
    ann = joined("ann")
    id = start_table(ann)
    add_rule_to(ann, id, everyone, :rate(Percent(10)))
    add_rule_to(ann, id, box((0, 2_000_000)), :rate(Percent(5)))
    add_rule_to(ann, id, box((0, 2_000_000), age: (18, 25)), :rate(Percent(5)))
    add_rule_to(ann, id, box((0, 2_000_000), age: (65, 150)), :exempt)
    tab = ann.open_tab("/tables/{id}")
    try_household(tab, "10,000.00", "70", "0")
    expect remedies(tab)[2..] == ["Rewrite R1", "Rewrite R2", "Rewrite R4"]
  })
}

// Whether moving one end of `rule` to the far side of `gap` would cover her, and nobody who has a
// rule.
fn would_reach(rules: [Rule], rule: Rule, gap: Region, shown: Household) -> Bool {
  Axis.all.any(axis => {
    (own, missing) = (rule.region.along(axis), gap.along(axis))
    moved = rule.region.replacing(axis, Span {
      low: min(own.low, missing.low),
      high: max(own.high, missing.high),
    })

    gained = tiny_households().filter(it => moved.has(it) and not rule.region.has(it))
    gained.has(shown) and not gained.any(it => rules.any(other => other.region.has(it)))
  })
}

type FewRules = List<TinyRule> where 2 <= it.size <= 4
type Start = Int where 0 <= it <= 20

test "whatever a card offers is for the household on it" (drawn: FewRules, first: Start)
    with test_tabs {
  set_time_limit(5m)
  play(() => {
    (ann, scope, rules) =
      (joined("ann"), box((0, 3), age: (0, 3), dependents: (0, 3)), tiny_rules(drawn))
    id = start_table(ann, scope: scope)
    for rule in rules { add_rule_to(ann, id, rule.region, rule.outcome) }
    (tab, gaps) = (ann.open_tab("/tables/{id}"), finder.gaps(scope, rules))
    for i in first..64 by 21 {
      shown = tiny_households()[i]
      try_household(tab, "0.0{shown.income}", "{shown.age}", "{shown.dependents}")
      hers = rules.filter(it => it.region.has(shown))
      if gaps.first_where(it => it.has(shown)) is some(gap) {
        reaching = rules.filter(it => would_reach(rules, it, gap, shown))
        expect remedies(tab)
          == reaching.map(it => "Stretch R{it.number}") + ["Write a rule for this gap"]
      } else if hers.any(it => it.outcome != hers[0].outcome) {
        expect remedies(tab)[..2].all(title => hers.any(it => title == "Let R{it.number} prevail"))
        expect remedies(tab)[2..] == hers.map(it => "Rewrite R{it.number}")
      } else {
        expect remedies(tab).is_empty()
      }
    }
  })
}

test "an amendment is only the author's to make, and only to the revision that she saw"
    with test_tabs {
  play(() => {
    (ann, rita) = (joined("ann"), reviewer("rita"))
    id = flawed_table(ann)
    expect rita.open_tab("/tables/{id}").count(css(".remedies")) == 0
    call = Server.drafting.reshape_rule(Seen.of(Stamp { id, revision: 4 }), Reshape {
      number: 3,
      regions: [],
    })

    expect rita.send(call) fails e and e.kind is :forbidden
    add_rule_to(ann, id, box((5, 5)), :exempt)
    expect ann.send(call) fails e and e.code == "changed_elsewhere"
  })
}

test "the map shows each band's outcome, for the dependents that are chosen" with test_tabs {
  play(() => {
    ann = joined("ann")
    tab = ann.open_tab("/tables/{flawed_table(ann)}")
    expect tab.texts(css(".band .income"))[1..]
      == ["$0.00 to $29,999.99", "$30,000.00", "$30,000.01 to $100,000.00"]
    expect tab.texts(css(".tile strong")) == ["Exempt", "Gap", "Tax at 10%"]
    expect tab.texts(css(".tile[aria-current=true] strong")) == ["Gap"]

    tab.click("Dependents 1 and up, with a problem")
    expect tab.texts(css(".band .age")) == ["Age 18 to 64", "Age 65 and up"]
    expect tab.texts(css(".tile strong"))
      == ["Exempt", "Gap", "Tax at 10%", "Conflict", "Tax at 10%"]
    across_both_ages = tab.attribute("Gap for $30,000.00, age 18 and up", "style") else ""
    expect across_both_ages.contains("flex-grow: 2")
    tab.click("Conflict for $30,000.01 to $40,000.00, age 65 and up")
    expect facts(tab) == ["$30,000.01", "65", "1"] and tab.is_visible("Let R3 prevail")
    expect tab.texts(css(".tile[aria-current=true] small")) == ["R2, R3"]

    try_household(tab, "30,000", "18", "0")
    tab.click("Stretch R1")
    expect tab.texts(css(".flagged")) == ["1 and up"]
  })
}

test "a rule's form says what saving it would leave, before it's saved" with test_tabs {
  play(() => {
    ann = joined("ann")
    tab = ann.open_tab("/tables/{flawed_table(ann)}")
    tab.click("Edit R1")
    tab.type("Income to ($)", "30,000.00")
    expect tab.is_visible("With this, the table would have 1 conflict.")
    tab.type("Income to ($)", "30,000.01")
    expect tab.is_visible("With this, the table would have 2 conflicts.")
    tab.click("Cancel")
    expect checks(tab) == Checks { gaps: 1, conflicts: 1 }

    tab.click("Write a rule for this gap")
    tab.type("Outcome", "exempt")
    expect tab.is_visible("With this, the table would have 1 conflict.")
  })
}
