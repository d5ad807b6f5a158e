// Scenes about which approval the redline starts from.
import test_tabs { BrowserTab, css }
import server/scenarios { TestClient, kill, start, wait }
import ../share/percent { Percent }
import ../share/region { box }
import ./account { joined }
import ./approvals { approve_now, withdraw_now }
import ./drafting { add_rule_to, change_outcome, delete_table }
import ./main { play }
import ./tables { reviewer, start_table }

with scenarios

// Its one rule is a rate of 10% for everyone, so it's at revision 2.
pub fn flat_tax(author: TestClient) -> Text {
  id = start_table(author)
  add_rule_to(author, id, box((0, 10_000_000)), :rate(Percent(10)))
  id
}

// What's struck out, and what's added.
fn marks(tab: BrowserTab) -> (List<Text>, List<Text>) {
  (tab.texts(css(".redline del")), tab.texts(css(".redline ins")))
}

fn starts_from(tab: BrowserTab, revision: Int, reviewer_name: Str) -> Bool {
  tab.is_visible("The redline starts from revision {revision}, approved by {reviewer_name}.")
}

const all_withdrawn =
  "Every approval of this table was withdrawn, so there's no redline. Read the whole table."

test "the redline passes over an approval that was withdrawn" with test_tabs {
  play(() => {
    (ann, rita, sam) = (joined("ann"), reviewer("rita"), reviewer("sam"))
    id = flat_tax(ann)
    approve_now(rita, id)
    change_outcome(ann, id, 1, :rate(Percent(90)))
    approve_now(rita, id)
    withdraw_now(sam, id)
    tab = sam.open_tab("/tables/{id}")
    tab.click("Since last approval")
    expect marks(tab) == (["10"], ["90"]) and starts_from(tab, 2, "rita")

    kill()
    start([])
    tab.reload()
    expect marks(tab) == (["10"], ["90"]) and starts_from(tab, 2, "rita")
  })
}

test "an approval that an edit cancelled counts, however many are withdrawn after it"
    with test_tabs {
  play(() => {
    (ann, rita, sam) = (joined("ann"), reviewer("rita"), reviewer("sam"))
    id = flat_tax(ann)
    approve_now(rita, id)
    change_outcome(ann, id, 1, :rate(Percent(90)))
    approve_now(rita, id)
    withdraw_now(sam, id)
    approve_now(sam, id)
    change_outcome(ann, id, 1, :rate(Percent(15)))
    tab = rita.open_tab("/tables/{id}?part=changes")
    expect marks(tab) == (["90"], ["15"]) and starts_from(tab, 3, "sam")

    for _ in 0..2 {
      approve_now(rita, id)
      wait(5s)
      expect tab.count(css(".redline")) == 0 and starts_from(tab, 4, "rita")
      withdraw_now(rita, id)
      wait(5s)
      expect marks(tab) == (["90"], ["15"]) and starts_from(tab, 3, "sam")
    }
  })
}

test "if every approval was withdrawn there's no redline, and the table is still kept"
    with test_tabs {
  play(() => {
    ann = joined("ann")
    id = flat_tax(ann)
    approve_now(reviewer("rita"), id)
    withdraw_now(reviewer("sam"), id)
    change_outcome(ann, id, 1, :rate(Percent(12)))
    tab = ann.open_tab("/tables/{id}")
    tab.click("Since last approval")
    expect tab.is_visible(all_withdrawn) and tab.count(css(".redline")) == 0
    expect not tab.is_visible("Delete")
    expect delete_table(ann, id) fails e and e.message.ends_with("so it's kept on record.")
  })
}
