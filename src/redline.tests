// Scenes about which approval the redline starts from.
import test_tabs { BrowserTab, css }
import server/scenarios { TestClient, kill, start }
import ../share/percent { Percent }
import ../share/region { box }
import ./account { joined }
import ./approvals { approve_now, withdraw_now }
import ./drafting { add_rule_to, change_outcome }
import ./main { play }
import ./tables { reviewer, start_table }

with scenarios

// Its one rule is a rate of 10% for everyone, so it's at revision 2.
pub fn flat_tax(author: TestClient) -> Text {
  id = start_table(author)
  add_rule_to(author, id, box((0, 10_000_000)), :rate(Percent(10)))
  id
}

// What's struck out, and what's added.
fn marks(tab: BrowserTab) -> (List<Text>, List<Text>) {
  (tab.texts(css(".redline del")), tab.texts(css(".redline ins")))
}

test "the redline passes over an approval that was withdrawn" with test_tabs {
  play(() => {
    (ann, rita, sam) = (joined("ann"), reviewer("rita"), reviewer("sam"))
    id = flat_tax(ann)
    approve_now(rita, id)
    change_outcome(ann, id, 1, :rate(Percent(90)))
    approve_now(rita, id)
    withdraw_now(sam, id)
    tab = sam.open_tab("/tables/{id}")
    tab.click("Since last approval")
    expect marks(tab) == (["10"], ["90"])

    kill()
    start([])
    tab.reload()
    expect marks(tab) == (["10"], ["90"])
  })
}
