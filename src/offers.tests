// Scenes about what a household's card offers its author, and what pressing that does.
import calls { Seen }
import test_tabs { BrowserTab, css }
import server/scenarios
import ../share/amendments { Reshape }
import ../share/finder { TinyRule, tiny_rules }
import ../share/money { Money }
import ../share/percent { Percent }
import ../share/region { Axis, Household, Region, Span, box, max_cents, tiny_households }
import ../share/rule { Rule }
import ./drafting
import ./helpers/accounts { joined, reviewer }
import ./helpers/actions { add_rule_to, add_test, everyone, sheet_of, start_table }
import ./helpers/samples { flawed_table }
import ./helpers/screens { Checks, badges, checks, facts, try_household }
import ./main { play }
import ./tables { Stamp }

with scenarios

fn remedies(tab: BrowserTab) -> List<Text> {
  tab.texts(css(".offer strong, .remedies > button:not(.offer)"))
}

test "an author settles a gap and a conflict with one press each" with test_tabs {
  play(() => {
    ann = joined("ann")
    tab = ann.open_tab("/tables/{flawed_table(ann)}")
    expect tab.texts(css(".offer small"))
      == ["It would cover income $0.00 to $30,000.00.", "It would cover income $30,000.00 and up."]
    expect tab.texts(css(".offer .badge")) == ["Exempt", "Tax at 10%"]
    tab.click("Stretch R2")
    expect tab.texts(css(".offer small"))
      == ["R3 would be removed.", "R2 would be split into 4 rules."]
    expect tab.texts(css(".offer .badge")) == ["Tax at 10%", "Exempt"]
    tab.click("Let R3 prevail")
    expect checks(tab) == Checks { cliffs: 3 } and tab.is_visible("Rules (6)")

    try_household(tab, "30,000.00", "70", "1")
    expect tab.texts(css(".applying .badge")) == ["Tax at 10%"]
    try_household(tab, "30,000.01", "70", "1")
    expect tab.texts(css(".applying .badge")) == ["Exempt"]
  })
}

test "on each axis, the rule on either side of a gap can be stretched over it" with test_tabs {
  play(() => {
    (ann, axis, number) = (joined("ann"), each(Axis.all), each(1, 2))
    (missing, upward, downward) = match axis {
      :income => (500, "income $0.00 to $5.00", "income $5.00 and up")
      :age => (65, "age 0 to 65", "age 65 and up")
      :dependents => (2, "0 to 2 dependents", "2 or more dependents")
    }

    id = start_table(ann)
    add_rule_to(ann, id, everyone.replacing(axis, Span { low: 0, high: missing - 1 }), :exempt)
    add_rule_to(
      ann,
      id,
      everyone.replacing(axis, Span { low: missing + 1, high: axis.top() }),
      :rate(Percent(10)),
    )
    tab = ann.open_tab("/tables/{id}")
    expect checks(tab) == Checks { gaps: 1 }
    expect tab.texts(css(".offer strong")) == ["Stretch R1", "Stretch R2"]
    expect tab.texts(css(".offer small"))
      == ["It would cover {upward}.", "It would cover {downward}."]

    tab.click("Stretch R{number}")
    expect checks(tab) == Checks { cliffs: Int(axis is :income) }
      and tab.is_visible("Ready for approval")
    expect sheet_of(ann, id).content.rule(number)?.region.along(axis).has(missing) == true
  })
}

test "a household that's tried isn't offered a stretch that would only cover others"
    with test_tabs {
  play(() => {
    tab = joined("ann").open_tab("/")
    tab.click("Practice on an example")
    try_household(tab, "60,000.00", "65", "0")
    expect remedies(tab) == ["Write a rule for this gap"]
    try_household(tab, "60,000.00", "30", "0")
    tab.click("Stretch R3")
    expect tab.texts(css(".due")) == ["Owes $7,200.00"]
  })
}

test "two households in one gap are each offered their own stretch" with test_tabs {
  play(() => {
    ann = joined("ann")
    id = start_table(ann, scope: box((0, max_cents), age: (18, 150)))
    add_rule_to(ann, id, box((3_000_001, max_cents), age: (18, 64)), :rate(Percent(10)))
    add_rule_to(ann, id, box((3_000_001, max_cents), age: (65, 150)), :exempt)
    tab = ann.open_tab("/tables/{id}")
    try_household(tab, "20,000.00", "40", "0")
    expect remedies(tab) == ["Stretch R1", "Write a rule for this gap"]
    try_household(tab, "20,000.00", "70", "0")
    expect remedies(tab) == ["Stretch R2", "Write a rule for this gap"]
    tab.click("Stretch R2")
    expect tab.texts(css(".due")) == ["Owes $0.00"] and checks(tab) == Checks { gaps: 1 }
    tab.click("Back to the findings")
    expect tab.has_text(css(".extent"), "income $0.00 to $30,000.00, age 18 to 64, any number")
  })
}

test "a household in a conflict is offered just its own rules to rewrite" with test_tabs {
  play(() => {
    ann = joined("ann")
    id = start_table(ann)
    add_rule_to(ann, id, everyone, :rate(Percent(10)))
    add_rule_to(ann, id, box((0, 2_000_000)), :rate(Percent(5)))
    add_rule_to(ann, id, box((0, 2_000_000), age: (18, 25)), :rate(Percent(5)))
    add_rule_to(ann, id, box((0, 2_000_000), age: (65, 150)), :exempt)
    tab = ann.open_tab("/tables/{id}")
    try_household(tab, "10,000.00", "70", "0")
    expect remedies(tab)[2..] == ["Rewrite R1", "Rewrite R2", "Rewrite R4"]
  })
}

test "the author rewrites the rule that fails a test, from the household's card" with test_tabs {
  play(() => {
    ann = joined("ann")
    id = start_table(ann)
    add_rule_to(ann, id, box((0, 99)), :exempt)
    add_rule_to(ann, id, box((100, 10_000_000)), :exempt)
    add_test(reviewer("rita"), id, 100, :outcome(:tax(Money { cents: 5_000 })))
    tab = ann.open_tab("/tables/{id}")
    expect tab.texts(css(".remedies button")) == ["Rewrite R2"]
    tab.click("Rewrite R2")
    tab.type("Outcome", "tax")
    tab.type("Tax ($)", "50")
    tab.click("Save rule")
    expect tab.is_visible("Ready for approval")
  })
}

test "a household whose gap is settled stays on the card, and then shows its failing test"
    with test_tabs {
  play(() => {
    ann = joined("ann")
    id = ann.send(Server.drafting.start_example())
    add_test(reviewer("rita"), id, 6_000_000, :amount(730_000))
    tab = ann.open_tab("/tables/{id}")
    try_household(tab, "60,000.00", "30", "0")
    expect badges(tab) == ["Gap"] and not tab.has_text(css(".case"), "T1")
    expect remedies(tab) == ["Stretch R3", "Write a rule for this gap"]

    tab.click("Stretch R3")
    expect facts(tab) == ["$60,000.00", "30", "0"] and badges(tab) == ["Failing test"]
    expect tab.texts(css(".case .due")) == ["Owes $7,200.00"]
    expect tab.texts(css(".objection")) == ["But in test T1, rita expects Owes $7,300.00"]
    expect remedies(tab) == ["Rewrite R3"]
  })
}

test "an amendment is only the author's to make, and only to the revision that she saw"
    with test_tabs {
  play(() => {
    (ann, rita) = (joined("ann"), reviewer("rita"))
    id = flawed_table(ann)
    expect rita.open_tab("/tables/{id}").count(css(".remedies")) == 0
    call = Server.drafting.reshape_rule(Seen.of(Stamp { id, revision: 4 }), Reshape {
      number: 3,
      regions: [],
    })

    expect rita.send(call) fails e and e.kind is :forbidden
    add_rule_to(ann, id, box((5, 5)), :exempt)
    expect ann.send(call) fails e and e.code == "changed_elsewhere"
  })
}

// Whether moving one end of `rule` to the far side of `gap` would cover her, and nobody who has a
// rule.
fn would_reach(rules: [Rule], rule: Rule, gap: Region, shown: Household) -> Bool {
  Axis.all.any(axis => {
    (own, missing) = (rule.region.along(axis), gap.along(axis))
    moved = rule.region.replacing(axis, Span {
      low: min(own.low, missing.low),
      high: max(own.high, missing.high),
    })

    gained = tiny_households().filter(it => moved.has(it) and not rule.region.has(it))
    gained.has(shown) and not gained.any(it => rules.any(other => other.region.has(it)))
  })
}

type FewRules = List<TinyRule> where 2 <= it.size <= 4
type Start = Int where 0 <= it <= 20

test "whatever a card offers is for the household on it" (drawn: FewRules, first: Start)
    with test_tabs {
  set_time_limit(5m)
  play(() => {
    (ann, scope, rules) =
      (joined("ann"), box((0, 3), age: (0, 3), dependents: (0, 3)), tiny_rules(drawn))
    id = start_table(ann, scope: scope)
    for rule in rules { add_rule_to(ann, id, rule.region, rule.outcome) }
    (tab, gaps) = (ann.open_tab("/tables/{id}"), finder.gaps(scope, rules))
    for i in first..64 by 21 {
      shown = tiny_households()[i]
      try_household(tab, "0.0{shown.income}", "{shown.age}", "{shown.dependents}")
      hers = rules.filter(it => it.region.has(shown))
      if gaps.first_where(it => it.has(shown)) is some(gap) {
        reaching = rules.filter(it => would_reach(rules, it, gap, shown))
        expect remedies(tab)
          == reaching.map(it => "Stretch R{it.number}") + ["Write a rule for this gap"]
      } else if hers.any(it => it.outcome != hers[0].outcome) {
        expect remedies(tab)[..2].all(title => hers.any(it => title == "Let R{it.number} prevail"))
        expect remedies(tab)[2..] == hers.map(it => "Rewrite R{it.number}")
      } else {
        expect remedies(tab).is_empty()
      }
    }
  })
}
