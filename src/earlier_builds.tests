// Scenes that start on files which an earlier build really saved, from the oldest build on. Each
// folder is named for what its build didn't have yet.
import test_tabs { css }
import server/scenarios { TestClient, anonymous, checkpoint, wait }
import ../share/percent { Percent }
import ./helpers/accounts { id_of, link_from, mailed_code, signed_in }
import ./helpers/actions { approve_now, change_outcome, copy_table, retitle, withdraw_now }
import ./helpers/screens {
  Checks, all_withdrawn, checks, cliffs_on, column, marks, relatives, starts_from,
}
import ./main { play_with_files }
import ./people
import ./reset
import ./tables

with scenarios

// Runs a scene on a store's three files, and gives it one reviewer and the id of one table.
fn play_saved(saved: [[u8]], reviewer_name: Str, title: Str, scene: fn(TestClient, Text)) {
  files: [(Str, [u8])] = [
    ("data/state.0", saved[0]),
    ("data/state.1", saved[1]),
    ("data/state.end", saved[2]),
  ]
  play_with_files(files, () => {
    reader = returning(reviewer_name)
    listed = reader.send(Server.tables.list()).first_where(it => it.title == title)
    scene(reader, listed?.id else panic("not listed"))
  })
}

// A scene hashes passwords in a quicker way than the build that saved them.
fn returning(name: Str) -> TestClient {
  since = checkpoint()
  anonymous().send(Server.reset.send_link("{name}@example.com"))
  anonymous().send(Server.reset.set_password(mailed_code(name, since), "a-password"))
  signed_in(name)
}

// ## Before a table kept its last cancelled approval

// The last build without `TaxTable.last_cancelled` saved these files. Each of Ann's tables began as
// a flat tax:
// - Never approved.
// - Withdrawn: Rita approved it, Sam withdrew that, and it went to 12%.
// - Edited: Sam approved it and withdrew that, Rita approved it, and it went to 50% and then 90%.
// - Approved again: Rita approved it, it went to 90%, and Sam approved that.
// - Overwritten: Sam approved it, it went to 20%, Rita approved that, it went to 90%, Sam approved
//   that and withdrew it, and it went to 95%.
const cancelled_0: [u8] = embed "../test/data_before_last_cancelled/state.0"
const cancelled_1: [u8] = embed "../test/data_before_last_cancelled/state.1"
const cancelled_end: [u8] = embed "../test/data_before_last_cancelled/state.end"

fn play_before_last_cancelled(title: Str, scene: fn(TestClient, Text)) {
  play_saved([cancelled_0, cancelled_1, cancelled_end], "sam", title, scene)
}

fn approve_and_withdraw(by: TestClient, id: Str) {
  approve_now(by, id)
  withdraw_now(by, id)
  wait(5s)
}

fn not_kept(revision: Int, reviewer_name: Str) -> Text {
  "The wording of revision {revision}, approved by {reviewer_name}, wasn't kept, so there's no redline. Read the whole table."
}

test "an earlier build's table keeps its redline, even past a withdrawal" with test_tabs {
  play_before_last_cancelled("Edited", (sam, id) => {
    tab = sam.open_tab("/tables/{id}?part=changes")
    expect marks(tab) == (["10"], ["90"]) and starts_from(tab, 2, "rita")
    change_outcome(returning("ann"), id, 1, :rate(Percent(95)))
    approve_and_withdraw(sam, id)
    expect marks(tab) == (["10"], ["95"]) and starts_from(tab, 2, "rita")
  })
}

test "an earlier build's table says so if it lacks the wording to start from" with test_tabs {
  play_before_last_cancelled("Overwritten", (sam, id) => {
    tab = sam.open_tab("/tables/{id}?part=changes")
    expect tab.is_visible(not_kept(3, "rita")) and tab.count(css(".redline")) == 0
    approve_and_withdraw(sam, id)
    expect tab.is_visible(not_kept(3, "rita"))

    approve_now(sam, id)
    change_outcome(returning("ann"), id, 1, :rate(Percent(15)))
    wait(5s)
    expect marks(tab) == (["95"], ["15"]) and starts_from(tab, 5, "sam")
  })
}

test "an earlier build's approval can be cancelled, or withdrawn" with test_tabs {
  play_before_last_cancelled("Approved again", (sam, id) => {
    tab = sam.open_tab("/tables/{id}?part=changes")
    expect tab.is_visible("Approved by sam") and starts_from(tab, 3, "sam")
    is_withdrawn = each(true, false)
    if is_withdrawn { withdraw_now(sam, id) }
    change_outcome(returning("ann"), id, 1, :rate(Percent(15)))
    wait(5s)
    if is_withdrawn {
      expect tab.is_visible(not_kept(2, "rita"))
    } else {
      expect marks(tab) == (["90"], ["15"]) and starts_from(tab, 3, "sam")
    }
  })
}

test "an earlier build's table may have no approval to start from" with test_tabs {
  title = each("Withdrawn", "Never approved")
  play_before_last_cancelled(title, (sam, id) => {
    tab = sam.open_tab("/tables/{id}?part=changes")
    expect tab.is_visible(
      if title == "Withdrawn" { all_withdrawn } else { "This table has never been approved." }
    )
    approve_and_withdraw(sam, id)
    expect tab.is_visible(all_withdrawn)
  })
}

// ## Before brackets and copies

// The last build without brackets saved these files. Both of Ann's tables are for everyone:
// - Approved: an exemption up to $15,000.00, 12% from there, a test of $100.00, and Rita's
//   approval.
// - Edited: a credit, a fixed tax and a rate, with a test of each. Rita approved it, and then set a
//   fourth test, which fails.
const brackets_0: [u8] = embed "../test/data_before_brackets/state.0"
const brackets_1: [u8] = embed "../test/data_before_brackets/state.1"
const brackets_end: [u8] = embed "../test/data_before_brackets/state.end"

fn play_before_brackets(title: Str, scene: fn(TestClient, Text)) {
  play_saved([brackets_0, brackets_1, brackets_end], "rita", title, scene)
}

test "a table from before brackets opens still approved, with nothing in its redline"
    with test_tabs {
  play_before_brackets("Approved", (rita, id) => {
    tab = rita.open_tab("/tables/{id}?part=changes")
    expect tab.is_visible("Approved by rita") and tab.is_visible("By ann · revision 4")
    expect tab.is_visible("The table says just what it did when it was last approved.")
    expect checks(tab) == Checks { cliffs: 1 }
    expect cliffs_on(tab)
      == ["age 0, 0: $1,800.00 up, At $15,000.00 R1 Owes $0.00, At $15,000.01 R2 Owes $1,800.00"]

    tab.click("Tests (1)")
    expect column(tab, 3) == ["Exempt"] and column(tab, 5) == ["Passes"]
    tab.click("History")
    expect tab.texts(css(".summary"))[..2] == ["rita approved the table", "rita added T1"]
  })
}

test "a table from before brackets keeps each kind of test, and its redline" with test_tabs {
  play_before_brackets("Edited", (rita, id) => {
    tab = rita.open_tab("/tables/{id}?part=tests")
    expect column(tab, 1) == ["T1Section 4", "T2", "T3", "T4"]
    expect column(tab, 3) == ["Credit of $50.00", "Tax of $20.00", "Tax at 10%", "Exempt"]
    expect column(tab, 5) == ["Passes", "Passes", "Passes", "Fails"]
    expect column(tab, 6) == ["rita", "rita", "rita", "rita"]

    tab.click("Since last approval")
    expect starts_from(tab, 7, "rita")
    expect marks(tab) == ([], ["T4: Exempt expected for $400.00, age 30, no dependents"])
  })
}

test "a table from before copies can be copied" with test_tabs {
  play_before_brackets("Edited", (rita, id) => {
    tab = rita.open_tab("/tables/{id}")
    expect relatives(tab).is_empty() and checks(tab) == Checks { failing_tests: 1, cliffs: 1 }
    tab.visit("/tables/{copy_table(rita, id, "Alternative")}")
    expect relatives(tab) == ["Copied from Edited"] and checks(tab) == Checks { cliffs: 1 }
    expect tab.texts(css(".rules .outcome")) == ["Credit of $50.00", "Tax of $20.00", "Tax at 10%"]
    expect tab.texts(css("[role=tab]")) == ["Rules (3)", "Tests (0)", "History"]
    tab.click("Edited")
    expect relatives(tab) == ["Alternative by rita"] and tab.is_visible("Tests (4)")
  })
}

// ## Before an invitation kept its sender

// The last build that didn't save who sent an invitation saved these files. Eve, an admin, has
// invited Pat and Val, who haven't accepted. Ann has two tables:
// - Names: two rules for everyone, of $11,700.00 plus 27.5% over $60,000.00. R1's name has a
//   right-to-left override, and R2's is in Hebrew.
// - Families: three rules that leave out one box, which that build counted as two gaps.
const senders_0: [u8] = embed "../test/data_before_senders/state.0"
const senders_1: [u8] = embed "../test/data_before_senders/state.1"
const senders_end: [u8] = embed "../test/data_before_senders/state.end"

fn play_before_senders(title: Str, scene: fn(TestClient, Text)) {
  play_saved([senders_0, senders_1, senders_end], "ann", title, scene)
}

fn invitees(admin: TestClient) -> List<Text> {
  admin.send(Server.people.list()).filter(it => it.is_invited).map(it => it.name)
}

test "an invitation from before senders were saved stays, unless it's sent again" {
  play_before_senders("Names", (_, _) => {
    (boss, is_sent_again) = (returning("admin"), each(false, true))
    if is_sent_again { _ = link_from(returning("eve"), "val") }
    boss.send(Server.people.set_disabled(id_of(boss, "eve"), true))
    expect invitees(boss).join(", ") == if is_sent_again { "pat" } else { "pat, val" }
  })
}

test "a gap that an earlier build counted twice is one on its screen, and in the list once it's edited"
    with test_tabs {
  play_before_senders("Families", (ann, id) => {
    tab = ann.open_tab("/tables/{id}")
    expect checks(tab) == Checks { gaps: 1, cliffs: 1 }
    retitle(ann, id, "Parents")
    tab.click("Tables")
    expect tab.is_visible("1 gap")
  })
}

// U+2068 and U+2069 have the browser lay out what's between them by itself, in its own direction.
test "a name that an earlier build saved can't turn the rest of its line in the history"
    with test_tabs {
  play_before_senders("Names", (ann, id) => {
    rest = "Tax of $11,700.00 plus 27.5% of income over $60,000.00 for any income, any age, any number of dependents"
    lines = ann.open_tab("/tables/{id}?part=history").texts(css(".history ins"))
    expect lines[1] == "R1 “xy”: {rest}"
    expect lines[0] == "R2 “\u{2068}סעיף 4\u{2069}”: {rest}"
  })
}
