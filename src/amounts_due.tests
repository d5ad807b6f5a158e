// Scenes about what a household owes or receives.
import test_tabs { css }
import server/scenarios
import ../share/money { Money }
import ../share/region { box, max_cents }
import ../share/rule { bracket }
import ./drafting
import ./helpers/accounts { joined }
import ./helpers/actions { add_rule_to, everyone, start_table }
import ./helpers/samples { levy_2027, r2 }
import ./helpers/screens { Checks, checks, due_at, try_household }
import ./main { play }

with scenarios

test "the card says what a household owes, to the cent" with test_tabs {
  play(() => {
    ann = joined("ann")
    tab = ann.open_tab("/tables/{levy_2027(ann)}")
    expect tab.is_visible("Nobody is left out")
    expect due_at(tab, "15,000.00") == ["Owes $1,800.00"]
    expect due_at(tab, "15,000.02") == ["Owes $1,800.00"]
    expect due_at(tab, "15,000.75") == ["Owes $1,800.17"]
    expect due_at(tab, "40,000.00") == ["Owes $7,300.00"]
    expect due_at(tab, "999,999,999,999.99") == ["Owes $274,999,995,200.00"]
  })
}

test "an amount can be more than the largest income" with test_tabs {
  play(() => {
    ann = joined("ann")
    id = start_table(ann, scope: everyone)
    add_rule_to(ann, id, everyone, bracket(max_cents, 100, 0))
    expect due_at(ann.open_tab("/tables/{id}"), "999,999,999,999.99")
      == ["Owes $1,999,999,999,999.98"]
  })
}

test "an exemption owes nothing, a credit is received, and with no outcome there's no amount"
    with test_tabs {
  play(() => {
    ann = joined("ann")
    tab = ann.open_tab("/tables/{ann.send(Server.drafting.start_example())}")
    expect due_at(tab, "100") == ["Owes $0.00"]
    try_household(tab, "100", "30", "2")
    expect tab.texts(css(".case .due")) == ["Receives $1,200.00"]
    try_household(tab, "15,000", "30", "2")
    expect tab.texts(css(".applying .due")) == ["Receives $1,200.00", "Owes $1,800.00"]

    expect due_at(tab, "60,000").is_empty()
    try_household(tab, "100", "17", "0")
    expect tab.count(css(".case .due")) == 0
  })
}

test "a conflict shows each rule's amount even where they agree, and giving way keeps the figures"
    with test_tabs {
  play(() => {
    ann = joined("ann")
    id = levy_2027(ann)
    add_rule_to(ann, id, box((4_000_000, 4_000_000)), :tax(Money { cents: 730_000 }))
    tab = ann.open_tab("/tables/{id}")
    expect checks(tab) == Checks { conflicts: 1 }
    expect tab.texts(css(".applying span"))
      == ["R2", r2, "Owes $7,300.00", "R4", "Tax of $7,300.00", "Owes $7,300.00"]

    tab.click("Let R4 prevail")
    outcomes = tab.texts(css(".rules .outcome"))
    expect checks(tab) == Checks {} and (outcomes[1], outcomes[4]) == (r2, r2)
  })
}
