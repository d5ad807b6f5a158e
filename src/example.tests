import test_tabs { css }
import server/scenarios { wait }
import ./helpers/accounts { joined, signed_in }
import ./helpers/screens { Checks, checks, due_at, facts }
import ./main { play }

// This follows the example in README.md, from its fourth step.
test "a newcomer opens the example and settles its three slips, and an admin approves it"
    with scenarios, test_tabs {
  play(() => {
    tab = joined("ann").open_tab("/")
    expect tab.has_text(css(".empty"), "There are no tables yet.")
    tab.click("Practice on an example")
    expect checks(tab) == Checks { gaps: 2, conflicts: 1, cliffs: 3 }
      and facts(tab) == ["$25,000.01", "65", "0"]
    tab.click("Stretch R6")
    expect facts(tab) == ["$60,000.00", "18", "0"]
    tab.click("Stretch R3")
    expect facts(tab) == ["$15,000.00", "18", "2"]
    expect tab.texts(css(".due")) == ["Receives $1,200.00", "Owes $1,800.00"]
    tab.click("Let R2 prevail")
    expect tab.is_visible("Ready for approval") and checks(tab) == Checks { cliffs: 5 }
    expect tab.has_text(css(".verdict"), "jumps $15,600.00 up")

    admins = signed_in("admin").open_tab("/people")
    admins.click("Tables")
    admins.click("Household income levy (example)")
    expect due_at(admins, "60,000") == ["Owes $7,200.00"]
    admins.click("Make this household a test")
    admins.type("Expect", "owes")
    admins.type("Owes ($)", "7,200")
    admins.click("Save test")
    admins.click("Approve revision 5")
    expect admins.has_text(
      css("dialog"),
      "it passes 1 test. It has 5 cliffs, the largest $15,600.00.",
    )
    admins.click("Approve")
    wait(5s)
    expect admins.is_visible("Approved by Admin") and tab.is_visible("Approved by Admin")
  })
}
