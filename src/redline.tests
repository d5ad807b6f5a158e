// Scenes about which approval the redline starts from, and what it marks.
import test_tabs { css }
import server/scenarios { TestClient, kill, start, wait }
import ../share/percent { Percent }
import ../share/region { Cents, box, max_cents }
import ../share/rule { Terms }
import ./helpers/accounts { joined, reviewer }
import ./helpers/actions {
  add_rule_to, add_test, approve_now, approver, change_outcome, change_rule, delete_table, everyone,
  go_back, remove_rule_from, remove_test, start_table, withdraw_now,
}
import ./helpers/samples { complete_table, flat_tax }
import ./helpers/screens { all_withdrawn, marks, starts_from }
import ./main { play }

with scenarios

test "the redline passes over an approval that was withdrawn" with test_tabs {
  play(() => {
    (ann, rita, sam) = (joined("ann"), reviewer("rita"), reviewer("sam"))
    id = flat_tax(ann)
    approve_now(rita, id)
    change_outcome(ann, id, 1, :rate(Percent(90)))
    approve_now(rita, id)
    withdraw_now(sam, id)
    tab = sam.open_tab("/tables/{id}")
    tab.click("Since last approval")
    expect marks(tab) == (["10"], ["90"]) and starts_from(tab, 2, "rita")

    kill()
    start([])
    tab.reload()
    expect marks(tab) == (["10"], ["90"]) and starts_from(tab, 2, "rita")
  })
}

test "an approval that an edit cancelled counts, however many are withdrawn after it"
    with test_tabs {
  play(() => {
    (ann, rita, sam) = (joined("ann"), reviewer("rita"), reviewer("sam"))
    id = flat_tax(ann)
    approve_now(rita, id)
    change_outcome(ann, id, 1, :rate(Percent(90)))
    approve_now(rita, id)
    withdraw_now(sam, id)
    approve_now(sam, id)
    change_outcome(ann, id, 1, :rate(Percent(15)))
    tab = rita.open_tab("/tables/{id}?part=changes")
    expect marks(tab) == (["90"], ["15"]) and starts_from(tab, 3, "sam")

    for _ in 0..2 {
      approve_now(rita, id)
      wait(5s)
      expect tab.count(css(".redline")) == 0 and starts_from(tab, 4, "rita")
      withdraw_now(rita, id)
      wait(5s)
      expect marks(tab) == (["90"], ["15"]) and starts_from(tab, 3, "sam")
    }
  })
}

test "if every approval was withdrawn there's no redline, and the table is still kept"
    with test_tabs {
  play(() => {
    ann = joined("ann")
    id = flat_tax(ann)
    approve_now(reviewer("rita"), id)
    withdraw_now(reviewer("sam"), id)
    change_outcome(ann, id, 1, :rate(Percent(12)))
    tab = ann.open_tab("/tables/{id}")
    tab.click("Since last approval")
    expect tab.is_visible(all_withdrawn) and tab.count(css(".redline")) == 0
    expect not tab.is_visible("Delete")
    expect delete_table(ann, id) fails e and e.message.ends_with("so it's kept on record.")
  })
}

// ## What's marked

test "a reviewer sees just what has changed since the last approval" with test_tabs {
  play(() => {
    (ann, rita) = (joined("ann"), reviewer("rita"))
    id = complete_table(ann)
    expect rita.open_tab("/tables/{id}?part=changes")
      .is_visible("This table has never been approved.")
    approve_now(rita, id)
    tab = rita.open_tab("/tables/{id}")
    expect not tab.is_visible("Since last approval")

    change_outcome(ann, id, 2, :rate(Percent(10)))
    change_outcome(ann, id, 2, :rate(Percent(15)))
    wait(5s)
    tab.click("Since last approval")
    expect tab.texts(css(".redline del")) == ["Exempt"]
      and tab.texts(css(".redline ins")) == ["Tax at 15%"]

    change_outcome(ann, id, 2, :exempt)
    wait(5s)
    expect tab.is_visible("The table says just what it did when it was last approved.")
  })
}

test "a title, a purpose and ranges that change in one save are each marked" with test_tabs {
  play(() => {
    ann = joined("ann")
    id = start_table(ann, "Levy 2027", purpose: "Under section 4.", scope: everyone)
    add_rule_to(ann, id, everyone, :rate(Percent(10)))
    approve_now(reviewer("rita"), id)
    tab = ann.open_tab("/tables/{id}")
    tab.click("Title and ranges")
    tab.type("Title", "Levy 2028")
    tab.type("Purpose", "")
    tab.type("Age from", "18")
    tab.click("Save")
    tab.click("Since last approval")
    expect marks(tab) == (["2027", "Purpose: Under section 4.", "any"], ["2028", "18 and up"])
  })
}

test "a name of only spaces cancels an approval, but changes no line" with test_tabs {
  play(() => {
    ann = joined("ann")
    id = start_table(ann, scope: everyone)
    add_rule_to(ann, id, everyone, :rate(Percent(10)))
    approve_now(reviewer("rita"), id)
    tab = ann.open_tab("/tables/{id}")
    expect tab.is_visible("By ann · revision 2") and tab.is_visible("Approved by rita")
    tab.click("Edit R1")
    tab.type("Name", "   ")
    tab.click("Save rule")
    expect tab.is_visible("By ann · revision 3") and approver(ann, id) is none

    tab.click("History")
    expect tab.texts(css(".summary"))[0] == "ann changed R1"
    expect tab.count(css(".history li:first-child :is(del, ins)")) == 0
    tab.click("Since last approval")
    expect tab.is_visible("The table says just what it did when it was last approved.")
  })
}

// R1 is 10% up to $15,000.00, and R2 is 20% from there to `top`. It's at revision 3.
fn two_bands(author: TestClient, top: Cents = 6_000_000) -> Text {
  id = start_table(author, scope: box((0, top)))
  add_rule_to(author, id, box((0, 1_500_000)), :rate(Percent(10)))
  add_rule_to(author, id, box((1_500_001, top)), :rate(Percent(20)))
  id
}

test "a rule that replaces another is inserted whole, and the one between is unmarked"
    with test_tabs {
  play(() => {
    ann = joined("ann")
    id = two_bands(ann, top: each(6_000_000, max_cents))
    approve_now(reviewer("rita"), id)
    remove_rule_from(ann, id, 1)
    add_rule_to(ann, id, box((0, 1_500_000)), :rate(Percent(5)))
    tab = ann.open_tab("/tables/{id}?part=changes")
    lowest = "income $0.00 to $15,000.00, any age, any number of dependents"
    (r1, r3) = ("R1: Tax at 10% for {lowest}", "R3: Tax at 5% for {lowest}")
    expect marks(tab) == ([r1], [r3]) and not tab.screen().lower_ascii().contains("moved ")
    expect tab.count(css(".redline p", showing: "R2: Tax at 20% for income $15,000.01")) == 1

    change_outcome(ann, id, 2, :rate(Percent(22)))
    wait(5s)
    expect marks(tab) == ([r1, "20"], ["22", r3])
    go_back(ann, id, 3)
    wait(5s)
    expect tab.is_visible("The table says just what it did when it was last approved.")
  })
}

test "a test that replaces another is inserted whole, and the one between is unmarked"
    with test_tabs {
  play(() => {
    (id, rita) = (two_bands(joined("ann")), reviewer("rita"))
    add_test(rita, id, 1_000_000, :amount(100_000))
    add_test(rita, id, 4_000_000, :amount(800_000))
    approve_now(rita, id)
    remove_test(rita, id, 1)
    add_test(rita, id, 5_000_000, :amount(1_000_000))
    expect marks(rita.open_tab("/tables/{id}?part=changes"))
      == (
        ["T1: Owes $1,000.00 expected for $10,000.00, age 30, no dependents"],
        ["T3: Owes $10,000.00 expected for $50,000.00, age 30, no dependents"],
      )
  })
}

test "a name with a line break in it can't pass for another rule in the redline" with test_tabs {
  play(() => {
    (ann, rita) = (joined("ann"), reviewer("rita"))
    id = start_table(ann)
    for _ in 0..2 { add_rule_to(ann, id, everyone, :exempt, name: "A") }
    approve_now(rita, id)

    // R1's name now ends its own line, and goes on with the start of R2's.
    label = "A”: Exempt for any income, any age, any number of dependents\nR2 “A"
    change_rule(ann, id, 1, it => Terms { ..it, label })
    remove_rule_from(ann, id, 2)
    tab = rita.open_tab("/tables/{id}?part=changes")
    expect not tab.is_visible("The table says just what it did when it was last approved.")
    expect tab.count(css(".redline del")) > 0
  })
}
