import test_tabs { css }
import server/scenarios
import ./helpers/accounts { joined }
import ./helpers/screens { Checks, checks, facts }
import ./main { play }

test "a newcomer opens the example, and settles its three slips" with scenarios, test_tabs {
  play(() => {
    tab = joined("ann").open_tab("/")
    expect tab.has_text(css(".empty"), "There are no tables yet.")
    tab.click("Practice on an example")
    expect checks(tab) == Checks { gaps: 2, conflicts: 1, cliffs: 3 }
      and facts(tab) == ["$25,000.01", "65", "0"]
    tab.click("Stretch R6")
    expect facts(tab) == ["$60,000.00", "18", "0"]
    tab.click("Stretch R3")
    expect facts(tab) == ["$15,000.00", "18", "2"]
    tab.click("Let R2 prevail")
    expect tab.is_visible("Ready for approval")
  })
}
