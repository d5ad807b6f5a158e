// Scenes about the map of who gets what.
import test_tabs { css, role }
import server/scenarios { wait }
import ../share/money { Money }
import ../share/region { box, max_cents }
import ./helpers/accounts { joined }
import ./helpers/actions { add_rule_to, everyone, start_table }
import ./helpers/samples { flawed_table }
import ./helpers/screens { due_at, facts, try_household }
import ./main { play }

with scenarios

test "the map shows each band's outcome, for the dependents that are chosen" with test_tabs {
  play(() => {
    ann = joined("ann")
    tab = ann.open_tab("/tables/{flawed_table(ann)}")
    expect tab.texts(css(".band .income"))[1..]
      == ["$0.00 to $29,999.99", "$30,000.00", "$30,000.01 to $100,000.00"]
    expect tab.texts(css(".tile strong")) == ["Exempt", "Gap", "Tax at 10%"]
    expect tab.texts(css(".tile[aria-current=true] strong")) == ["Gap"]

    tab.click("Dependents 1 and up, with a problem")
    expect tab.texts(css(".band .age")) == ["Age 18 to 64", "Age 65 and up"]
    expect tab.texts(css(".tile strong"))
      == ["Exempt", "Gap", "Tax at 10%", "Conflict", "Tax at 10%"]
    across_both_ages = tab.attribute("Gap for $30,000.00, age 18 and up", "style") else ""
    expect across_both_ages.contains("flex-grow: 2")
    tab.click("Conflict for $30,000.01 to $40,000.00, age 65 and up")
    expect facts(tab) == ["$30,000.01", "65", "1"] and tab.is_visible("Let R3 prevail")
    expect tab.texts(css(".tile[aria-current=true] small")) == ["R2, R3"]

    try_household(tab, "30,000", "18", "0")
    tab.click("Stretch R1")
    expect tab.texts(css(".flagged")) == ["1 and up"]
  })
}

test "the map marks the card's cliff between its two rows, at the ages that have it"
    with test_tabs {
  play(() => {
    tab = joined("ann").open_tab("/")
    tab.click("Practice on an example")
    expect tab.count(css(".band.cliff")) == 0
    for offer in ["Stretch R6", "Stretch R3", "Let R2 prevail"] { tab.click(offer) }
    expect tab.texts(css(".band .income"))[4..]
      == ["$25,000.01 to $60,000.00", "Cliff, $15,600.00 up", "$60,000.01 and up"]
    expect tab.count(css(".drop")) == 1 and tab.is_visible(role(:img, "Cliff at age 65 and up"))
    expect tab.texts(css(".tile[aria-current=true] small")) == ["R6", "R4"]

    for _ in 0..2 { tab.click("Next household") }
    expect tab.texts(css(".slices [aria-pressed=true]")) == ["2 and up"]
    expect tab.count(css(".drop")) == 1 and tab.is_visible(role(:img, "Cliff at age 18 to 64"))
    expect tab.texts(css(".tile[aria-current=true] small")) == ["R2", "R3"]

    expect due_at(tab, "100") == ["Owes $0.00"] and tab.count(css(".band.cliff")) == 0
  })
}

test "a large map scrolls to the card's cliff" with test_tabs {
  set_time_limit(5m)
  play(() => {
    ann = joined("ann")
    id = start_table(ann, scope: everyone)
    for i in 0..20 {
      add_rule_to(ann, id, box((0, 100 * i + 99), age: (i, 150)), :exempt)
    }

    add_rule_to(ann, id, box((2_000, max_cents), age: (19, 150)), :tax(Money { cents: 500 }))
    tab = ann.open_tab("/tables/{id}")
    tab.resize(each(390, 1280), 800)
    while tab.count(css(".drop")) == 0 { tab.click("Next household") }
    wait(1s)
    (window, mark) = (tab.bounding_box(css(".tiles")), tab.bounding_box(css(".drop")))
    expect window.overlaps(mark) and not tab.bounding_box(css(".cliff .income")).overlaps(mark)
  })
}
