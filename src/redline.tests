// Scenes about which approval the redline starts from, and what it marks.
import test_tabs { css }
import server/scenarios { TestClient, kill, start, wait }
import ../share/percent { Percent }
import ../share/region { Cents, box, max_cents }
import ./earlier_builds { play_saved, returning }
import ./helpers/accounts { joined, reviewer }
import ./helpers/actions {
  add_rule_to, add_test, approve_now, change_outcome, delete_table, go_back, remove_rule_from,
  remove_test, start_table, withdraw_now,
}
import ./helpers/samples { flat_tax }
import ./helpers/screens { marks, starts_from }
import ./main { play }

with scenarios

const all_withdrawn =
  "Every approval of this table was withdrawn, so there's no redline. Read the whole table."

test "the redline passes over an approval that was withdrawn" with test_tabs {
  play(() => {
    (ann, rita, sam) = (joined("ann"), reviewer("rita"), reviewer("sam"))
    id = flat_tax(ann)
    approve_now(rita, id)
    change_outcome(ann, id, 1, :rate(Percent(90)))
    approve_now(rita, id)
    withdraw_now(sam, id)
    tab = sam.open_tab("/tables/{id}")
    tab.click("Since last approval")
    expect marks(tab) == (["10"], ["90"]) and starts_from(tab, 2, "rita")

    kill()
    start([])
    tab.reload()
    expect marks(tab) == (["10"], ["90"]) and starts_from(tab, 2, "rita")
  })
}

test "an approval that an edit cancelled counts, however many are withdrawn after it"
    with test_tabs {
  play(() => {
    (ann, rita, sam) = (joined("ann"), reviewer("rita"), reviewer("sam"))
    id = flat_tax(ann)
    approve_now(rita, id)
    change_outcome(ann, id, 1, :rate(Percent(90)))
    approve_now(rita, id)
    withdraw_now(sam, id)
    approve_now(sam, id)
    change_outcome(ann, id, 1, :rate(Percent(15)))
    tab = rita.open_tab("/tables/{id}?part=changes")
    expect marks(tab) == (["90"], ["15"]) and starts_from(tab, 3, "sam")

    for _ in 0..2 {
      approve_now(rita, id)
      wait(5s)
      expect tab.count(css(".redline")) == 0 and starts_from(tab, 4, "rita")
      withdraw_now(rita, id)
      wait(5s)
      expect marks(tab) == (["90"], ["15"]) and starts_from(tab, 3, "sam")
    }
  })
}

test "if every approval was withdrawn there's no redline, and the table is still kept"
    with test_tabs {
  play(() => {
    ann = joined("ann")
    id = flat_tax(ann)
    approve_now(reviewer("rita"), id)
    withdraw_now(reviewer("sam"), id)
    change_outcome(ann, id, 1, :rate(Percent(12)))
    tab = ann.open_tab("/tables/{id}")
    tab.click("Since last approval")
    expect tab.is_visible(all_withdrawn) and tab.count(css(".redline")) == 0
    expect not tab.is_visible("Delete")
    expect delete_table(ann, id) fails e and e.message.ends_with("so it's kept on record.")
  })
}

// ## What's marked

// R1 is 10% up to $15,000.00, and R2 is 20% from there to `top`. It's at revision 3.
fn two_bands(author: TestClient, top: Cents = 6_000_000) -> Text {
  id = start_table(author, scope: box((0, top)))
  add_rule_to(author, id, box((0, 1_500_000)), :rate(Percent(10)))
  add_rule_to(author, id, box((1_500_001, top)), :rate(Percent(20)))
  id
}

test "a rule that replaces another is inserted whole, and the one between is unmarked"
    with test_tabs {
  play(() => {
    ann = joined("ann")
    id = two_bands(ann, top: each(6_000_000, max_cents))
    approve_now(reviewer("rita"), id)
    remove_rule_from(ann, id, 1)
    add_rule_to(ann, id, box((0, 1_500_000)), :rate(Percent(5)))
    tab = ann.open_tab("/tables/{id}?part=changes")
    lowest = "income $0.00 to $15,000.00, any age, any number of dependents"
    (r1, r3) = ("R1: Tax at 10% for {lowest}", "R3: Tax at 5% for {lowest}")
    expect marks(tab) == ([r1], [r3]) and not tab.screen().lower_ascii().contains("moved ")
    expect tab.count(css(".redline p", showing: "R2: Tax at 20% for income $15,000.01")) == 1

    change_outcome(ann, id, 2, :rate(Percent(22)))
    wait(5s)
    expect marks(tab) == ([r1, "20"], ["22", r3])
    go_back(ann, id, 3)
    wait(5s)
    expect tab.is_visible("The table says just what it did when it was last approved.")
  })
}

test "a test that replaces another is inserted whole, and the one between is unmarked"
    with test_tabs {
  play(() => {
    (id, rita) = (two_bands(joined("ann")), reviewer("rita"))
    add_test(rita, id, 1_000_000, :amount(100_000))
    add_test(rita, id, 4_000_000, :amount(800_000))
    approve_now(rita, id)
    remove_test(rita, id, 1)
    add_test(rita, id, 5_000_000, :amount(1_000_000))
    expect marks(rita.open_tab("/tables/{id}?part=changes"))
      == (
        ["T1: Owes $1,000.00 expected for $10,000.00, age 30, no dependents"],
        ["T3: Owes $10,000.00 expected for $50,000.00, age 30, no dependents"],
      )
  })
}

// ## Tables that an earlier build saved

// The last build without `last_cancelled` saved these files. Each of Ann's tables began as a flat
// tax:
// - Never approved.
// - Withdrawn: Rita approved it, Sam withdrew that, and it went to 12%.
// - Edited: Sam approved it and withdrew that, Rita approved it, and it went to 50% and then 90%.
// - Approved again: Rita approved it, it went to 90%, and Sam approved that.
// - Overwritten: Sam approved it, it went to 20%, Rita approved that, it went to 90%, Sam approved
//   that and withdrew it, and it went to 95%.
const state_0: [u8] = embed "../test/earlier_data/state.0"
const state_1: [u8] = embed "../test/earlier_data/state.1"
const state_end: [u8] = embed "../test/earlier_data/state.end"

fn play_earlier(title: Str, scene: fn(TestClient, Text)) {
  play_saved([state_0, state_1, state_end], "sam", title, scene)
}

fn approve_and_withdraw(by: TestClient, id: Str) {
  approve_now(by, id)
  withdraw_now(by, id)
  wait(5s)
}

fn not_kept(revision: Int, reviewer_name: Str) -> Text {
  "The wording of revision {revision}, approved by {reviewer_name}, wasn't kept, so there's no redline. Read the whole table."
}

test "an earlier build's table keeps its redline, even past a withdrawal" with test_tabs {
  play_earlier("Edited", (sam, id) => {
    tab = sam.open_tab("/tables/{id}?part=changes")
    expect marks(tab) == (["10"], ["90"]) and starts_from(tab, 2, "rita")
    change_outcome(returning("ann"), id, 1, :rate(Percent(95)))
    approve_and_withdraw(sam, id)
    expect marks(tab) == (["10"], ["95"]) and starts_from(tab, 2, "rita")
  })
}

test "an earlier build's table says so if it lacks the wording to start from" with test_tabs {
  play_earlier("Overwritten", (sam, id) => {
    tab = sam.open_tab("/tables/{id}?part=changes")
    expect tab.is_visible(not_kept(3, "rita")) and tab.count(css(".redline")) == 0
    approve_and_withdraw(sam, id)
    expect tab.is_visible(not_kept(3, "rita"))

    approve_now(sam, id)
    change_outcome(returning("ann"), id, 1, :rate(Percent(15)))
    wait(5s)
    expect marks(tab) == (["95"], ["15"]) and starts_from(tab, 5, "sam")
  })
}

test "an earlier build's approval can be cancelled, or withdrawn" with test_tabs {
  play_earlier("Approved again", (sam, id) => {
    tab = sam.open_tab("/tables/{id}?part=changes")
    expect tab.is_visible("Approved by sam") and starts_from(tab, 3, "sam")
    is_withdrawn = each(true, false)
    if is_withdrawn { withdraw_now(sam, id) }
    change_outcome(returning("ann"), id, 1, :rate(Percent(15)))
    wait(5s)
    if is_withdrawn {
      expect tab.is_visible(not_kept(2, "rita"))
    } else {
      expect marks(tab) == (["90"], ["15"]) and starts_from(tab, 3, "sam")
    }
  })
}

test "an earlier build's table may have no approval to start from" with test_tabs {
  title = each("Withdrawn", "Never approved")
  play_earlier(title, (sam, id) => {
    tab = sam.open_tab("/tables/{id}?part=changes")
    expect tab.is_visible(
      if title == "Withdrawn" { all_withdrawn } else { "This table has never been approved." }
    )
    approve_and_withdraw(sam, id)
    expect tab.is_visible(all_withdrawn)
  })
}
