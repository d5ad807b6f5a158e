// Scenes about the cliffs that a table's screen shows.
import test_tabs { css }
import server/scenarios { wait }
import ../share/money { Money }
import ../share/percent { Percent }
import ../share/region { box, max_cents }
import ./drafting
import ./helpers/accounts { joined, reviewer }
import ./helpers/actions { add_rule_to, add_test, approve_now, approver, everyone, start_table }
import ./helpers/samples { change_base_of_r2, levy_2027, r2 }
import ./helpers/screens { Checks, badges, checks, cliffs_on, due_at, facts, marks }
import ./main { play }

with scenarios

test "a slip in a base makes a cliff at each end of its bracket, unless it's one cent"
    with test_tabs {
  play(() => {
    ann = joined("ann")
    id = levy_2027(ann)
    tab = ann.open_tab("/tables/{id}")
    expect tab.texts(css(".checks dt")) == ["Gaps", "Conflicts", "Failing tests", "Cliffs"]
    expect checks(tab) == Checks {}

    change_base_of_r2(ann, id, 108_000)
    tab.reload()
    expect checks(tab).cliffs == 2 and tab.is_visible("Ready for approval")
    expect cliffs_on(tab) == [
      "age 0, 0: $720.00 down, At $15,000.00 R1 Owes $1,800.00, At $15,000.01 R2 Owes $1,080.00",
      "age 0, 0: $720.00 up, At $60,000.00 R2 Owes $10,980.00, At $60,000.01 R3 Owes $11,700.00",
    ]

    change_base_of_r2(ann, id, 180_001)
    wait(5s)
    expect checks(tab).cliffs == 0 and tab.is_visible("Nobody is left out")

    change_base_of_r2(ann, id, 180_002)
    tab.reload()
    expect cliffs_on(tab) == [
      "age 0, 0: $0.02 up, At $15,000.00 R1 Owes $1,800.00, At $15,000.01 R2 Owes $1,800.02",
      "age 0, 0: $0.02 down, At $60,000.00 R2 Owes $11,700.02, At $60,000.01 R3 Owes $11,700.00",
    ]
  })
}

test "a stretched bracket keeps its threshold, and the cliff that it makes is counted once"
    with test_tabs {
  play(() => {
    ann = joined("ann")
    id = levy_2027(ann)
    tab = ann.open_tab("/tables/{id}")
    tab.click("Edit R1")
    tab.type("Income to ($)", "9,999.99")
    tab.click("Save rule")
    expect checks(tab) == Checks { gaps: 1 }

    tab.click("Stretch R2")
    expect tab.is_visible("{r2} for $10,000.00 to $60,000.00, age any")
    cliff = "age 0, 0: $600.00 up, At $9,999.99 R1 Owes $1,200.00, At $10,000.00 R2 Owes $1,800.00"
    expect cliffs_on(tab) == [cliff]
    expect due_at(tab, "12,000") == ["Owes $1,800.00"]

    add_rule_to(ann, id, box((0, 999_999), age: (65, 150)), :rate(Percent(12)))
    tab.reload()
    expect checks(tab).cliffs == 1 and cliffs_on(tab) == [cliff]

    // A second rule that applies to the household on the card is named too.
    add_rule_to(ann, id, box((0, 999_999), age: (0, 5)), :rate(Percent(12)))
    wait(5s)
    expect cliffs_on(tab) == [cliff.replace("R1", "R1 R5")]
  })
}

test "the example has three cliffs, and five once it's settled" with test_tabs {
  play(() => {
    tab = joined("ann").open_tab("/")
    tab.click("Practice on an example")
    expect checks(tab) == Checks { gaps: 2, conflicts: 1, cliffs: 3 }
    for offer in ["Stretch R6", "Stretch R3", "Let R2 prevail"] { tab.click(offer) }
    expect checks(tab) == Checks { cliffs: 5 }
    expect cliffs_on(tab) == [
      "age 65, 0: $15,600.00 up, At $60,000.00 R6 “Senior flat charge” Owes $900.00, At $60,000.01 R4 “Higher rate” Owes $16,500.00",
      "age 18, 0: $9,300.00 up, At $60,000.00 R3 “Standard rate” Owes $7,200.00, At $60,000.01 R4 “Higher rate” Owes $16,500.00",
      "age 18, 2: $3,360.00 up, At $18,000.00 R2 “Family credit” Receives $1,200.00, At $18,000.01 R3 “Standard rate” Owes $2,160.00",
      "age 18, 0: $1,800.00 up, At $14,999.99 R1 “Low income” Owes $0.00, At $15,000.00 R7 “Standard rate” Owes $1,800.00",
      "age 65, 0: $900.00 up, At $25,000.00 R5 “Senior relief” Owes $0.00, At $25,000.01 R6 “Senior flat charge” Owes $900.00",
    ]
  })
}

test "the card brings up cliffs after the gaps, the conflicts and the failing tests"
    with test_tabs {
  play(() => {
    (id, rita) = (joined("ann").send(Server.drafting.start_example()), reviewer("rita"))
    add_test(rita, id, 100, :amount(1))
    tab = rita.open_tab("/tables/{id}")
    var kinds = badges(tab)
    for _ in 0..6 {
      tab.click("Next household")
      kinds.append(badges(tab))
    }

    expect kinds == ["Gap", "Gap", "Conflict", "Failing test", "Cliff", "Cliff", "Cliff"]
    expect tab.is_visible("7 of 7") and tab.is_disabled("Next household")
  })
}

test "a table of 100 rules has its cliffs found, though it's too large for a map" with test_tabs {
  play(() => {
    ann = joined("ann")
    id = start_table(ann, scope: everyone)
    for i in 0..50 {
      add_rule_to(ann, id, box((0, 100 * i), age: (2 * i, 2 * i)), :exempt)
      add_rule_to(
        ann,
        id,
        box((100 * i + 1, max_cents), age: (2 * i, 2 * i)),
        :tax(Money { cents: i + 1 }),
      )
    }

    // The first pair is only a cent apart.
    tab = ann.open_tab("/tables/{id}")
    expect tab.count(css(".tiles")) == 0 and checks(tab) == Checks { gaps: 50, cliffs: 49 }
    for _ in 0..50 { tab.click("Next household") }
    expect facts(tab) == ["$49.00", "98", "0"]
      and tab.texts(css(".due")) == ["Owes $0.00", "Owes $0.50"]
  })
}

// ## Approving

test "a reviewer is told of the cliffs, can approve all the same, and the history says how many"
    with test_tabs {
  play(() => {
    (ann, rita) = (joined("ann"), reviewer("rita"))
    id = levy_2027(ann)
    approve_now(rita, id)
    change_base_of_r2(ann, id, 108_000)
    tab = rita.open_tab("/tables/{id}?part=changes")
    expect approver(ann, id) is none and marks(tab) == (["1,800.00"], ["1,080.00"])

    tab.click("Approve revision 5")
    expect tab.has_text(css("dialog"), "It has 2 cliffs, the largest $720.00.")
    tab.click("Approve")
    tab.click("History")
    expect approver(ann, id) == "rita"
    expect tab.texts(css(".summary"))[..3]
      == ["rita approved the table, with 2 cliffs", "ann changed R2", "rita approved the table"]
  })
}

test "the largest cliff that she's told of may go down, or be the only one" with test_tabs {
  play(() => {
    (ann, rita) = (joined("ann"), reviewer("rita"))
    id = start_table(ann, scope: everyone)
    (middle, told, recorded) = each(
      (100, "It has 1 cliff, of $6.00.", "1 cliff"),
      (400, "It has 2 cliffs, the largest $9.00.", "2 cliffs"),
    )
    add_rule_to(ann, id, box((0, 99)), :tax(Money { cents: 100 }))
    add_rule_to(ann, id, box((100, 199)), :tax(Money { cents: middle }))
    add_rule_to(ann, id, box((200, max_cents)), :credit(Money { cents: 500 }))
    add_test(rita, id, 0, :amount(100))
    tab = rita.open_tab("/tables/{id}?part=history")
    tab.click("Approve revision 5")
    expect tab.has_text(css("dialog"), "it passes 1 test. {told}")
    tab.click("Approve")
    expect tab.texts(css(".summary"))[0] == "rita approved the table, with {recorded}"
  })
}
