import calls { Seen }
import sim { Sim }
import tasks
import test_tabs { BrowserTab, css }
import server/scenarios { TestClient, kill, start, wait }
import ../share/percent { Percent }
import ../share/region { box }
import ./approvals
import ./drafting
import ./helpers/accounts { invited, joined, reviewer, signed_in }
import ./helpers/actions {
  add_rule_to, add_test, approve_now, approver, copy_table, delete_table, remove_rule_from, retitle,
  sheet_of,
}
import ./helpers/samples { change_base_of_r2, flawed_table, levy_2027, r2, r3 }
import ./helpers/screens { Checks, checks, cliffs_on, due_at, relatives }
import ./history
import ./main { play }
import ./people
import ./tables { Stamp, Standing }

with scenarios

// Copies the table that's on the screen, and returns the id of the one that's there afterward.
fn copy_on_screen(tab: BrowserTab, title: Str) -> Text {
  tab.click("Make a copy")
  tab.type("Title", title)
  tab.click("Make the copy")
  tab.address().strip_prefix("/tables/") else panic("that isn't a table's screen")
}

fn rule_numbers(reader: TestClient, id: Str) -> List<Int> {
  sheet_of(reader, id).content.rules.map(it => it.number)
}

fn titles(reader: TestClient) -> List<Text> {
  reader.send(Server.tables.list()).map(it => it.title).sorted()
}

test "a copy has the purpose and the rules, but no tests, approval or redline" with test_tabs {
  play(() => {
    (ann, rita) = (joined("ann"), reviewer("rita"))
    id = levy_2027(ann, r2_name: "Middle")
    add_test(rita, id, 4_000_000, :amount(730_000))
    approve_now(rita, id)
    (sheet, events) = (sheet_of(ann, id), ann.send(Server.history.page(id, "")))
    tab = ann.open_tab("/tables/{id}")
    _ = copy_on_screen(tab, "Levy 2028")
    expect tab.texts(css("h1")) == ["Levy 2028"] and tab.is_visible("By ann · revision 1")
    expect tab.is_visible("Ready for approval") and tab.is_visible("Under section 4.")
    expect tab.texts(css(".rules tbody td:first-child")) == ["R1", "R2Middle", "R3"]
    expect tab.texts(css(".rules .outcome")) == ["Tax at 12%", r2, r3]
    expect tab.texts(css("[role=tab]")) == ["Rules (3)", "Tests (0)", "History"]
    expect tab.texts(css(".band .age")) == ["Any age"]
    tab.click("History")
    expect tab.texts(css(".summary")) == ["ann copied the table from revision 5 of “Levy 2027”"]

    tab.visit("/tables/{id}")
    expect tab.is_visible("Approved by rita") and tab.is_visible("By ann · revision 5")
    expect tab.is_visible("Tests (1)") and sheet_of(ann, id).content == sheet.content
    expect ann.send(Server.history.page(id, "")) == events
  })
}

test "a copy and its original are edited and approved apart" with test_tabs {
  play(() => {
    (ann, rita) = (joined("ann"), reviewer("rita"))
    original = levy_2027(ann, r2_name: "Middle")
    approve_now(rita, original)
    next = copy_table(ann, original, "Levy 2028")
    change_base_of_r2(ann, next, 190_000)
    tab = ann.open_tab("/tables/{next}")
    expect cliffs_on(tab) == [
      "age 0, 0: $100.00 up, At $15,000.00 R1 Owes $1,800.00, At $15,000.01 R2 “Middle” Owes $1,900.00",
      "age 0, 0: $100.00 down, At $60,000.00 R2 “Middle” Owes $11,800.00, At $60,000.01 R3 Owes $11,700.00",
    ]
    expect due_at(tab, "40,000.00") == ["Owes $7,400.00"]

    tab.visit("/tables/{original}")
    expect due_at(tab, "40,000.00") == ["Owes $7,300.00"] and checks(tab).cliffs == 0
    expect tab.is_visible("Approved by rita")

    approve_now(rita, next)
    remove_rule_from(ann, original, 1)
    expect rule_numbers(ann, next) == [1, 2, 3] and approver(ann, next) == "rita"
  })
}

test "a copy keeps a gap, numbers on from its original, and can go back to how it began"
    with test_tabs {
  play(() => {
    ann = joined("ann")
    original = levy_2027(ann)
    add_rule_to(ann, original, box((0, 5)), :exempt)
    for number in [4, 1] { remove_rule_from(ann, original, number) }
    tab = ann.open_tab("/tables/{original}")
    next = copy_on_screen(tab, "Levy 2028")
    expect rule_numbers(ann, next) == [2, 3] and checks(tab) == Checks { gaps: 1 }
    expect tab.texts(css(".extent"))[0].contains("income $0.00 to $15,000.00, any age")

    add_rule_to(ann, next, box((0, 1_500_000)), :exempt)
    expect rule_numbers(ann, next) == [2, 3, 5]
    wait(5s)
    tab.click("History")
    tab.click("Go back to revision 1")
    tab.click("Go back")
    expect rule_numbers(ann, next) == [2, 3]
  })
}

test "a copy has its original's ranges and findings, and its first test is T1" {
  play(() => {
    (ann, rita) = (joined("ann"), reviewer("rita"))
    original = flawed_table(ann)
    add_test(rita, original, 100, :outcome(:rate(Percent(1))))
    next = copy_table(ann, original, "Next")
    expect sheet_of(ann, next).content.scope == box((0, 10_000_000), age: (18, 150))
    expect ann.send(Server.tables.list()).map(it => it.problems)
      == ["1 gap, 1 conflict, 1 failing test", "1 gap, 1 conflict"]
    add_test(rita, next, 100, :outcome(:exempt))
    expect sheet_of(ann, next).content.tests.map(it => it.number) == [1]
  })
}

test "a reviewer's copy is hers to draft, and another's to test and approve" with test_tabs {
  play(() => {
    (ann, rita, sam) = (joined("ann"), reviewer("rita"), reviewer("sam"))
    tab = rita.open_tab("/tables/{levy_2027(ann)}")
    hers = copy_on_screen(tab, "Alternative")
    expect tab.is_visible("By rita · revision 1") and tab.is_visible("Add a rule")
    change_base_of_r2(rita, hers, 190_000)
    expect add_test(rita, hers, 100, :outcome(:exempt)) fails e and e.kind is :forbidden
    expect approve_now(rita, hers) fails e and e.kind is :forbidden
    expect sheet_of(ann, hers) fails e and e.kind is :not_found

    sams = sam.open_tab("/tables/{hers}")
    sams.click("Levy 2027")
    expect sams.texts(css("h1")) == ["Levy 2027"] and sams.is_visible("By ann · revision 4")
    sams.click("Alternative")
    sams.click("Approve revision 2")
    sams.click("Approve")
    expect approver(rita, hers) == "sam"
  })
}

test "another author can't copy a table, and is told that there's no such one" {
  play(() => {
    (original, bo) = (levy_2027(joined("ann")), joined("bo"))
    for id in [original, "missing"] {
      expect copy_table(bo, id, "Mine") fails e
        and e.message == "There's no such table. It may have been deleted."
    }

    expect titles(bo).is_empty()
  })
}

test "a copy's title starts as the original's, and is checked like any other" with test_tabs {
  play(() => {
    ann = joined("ann")
    original = levy_2027(ann)
    tab = ann.open_tab("/tables/{original}")
    tab.click("Make a copy")
    for title in ["", "  ", "W".repeat(101)] {
      tab.type("Title", title)
      tab.click("Make the copy")
      expect tab.count(css(".field-error")) == 1
      expect ann.post("/_calls/copies/make", `{"id":"` + original + `","title":"` + title + `"}`)
          .status()
        == 400
      expect titles(ann) == ["Levy 2027"]
    }

    expect tab.is_visible("Enter a title of up to 100 characters.")
    tab.click("Cancel")
    tab.click("Make a copy")
    expect tab.value("Title") == "Levy 2027"
    tab.click("Make the copy")
    expect titles(ann) == ["Levy 2027", "Levy 2027"] and tab.is_visible("By ann · revision 1")

    _ = copy_on_screen(tab, "W".repeat(100))
    tab.click("Make a copy")
    expect tab.value("Title") == "W".repeat(100)
  })
}

test "a copy is of the table as it stands when the form is sent, and is made just once"
    with test_tabs {
  play(() => {
    ann = joined("ann")
    original = levy_2027(ann)
    tab = ann.open_tab("/tables/{original}")
    tab.click("Make a copy")
    tab.type("Title", "Levy 2028")
    retitle(ann, original, "Duty")
    remove_rule_from(ann, original, 3)
    wait(each(0s, 5s))
    tab.set_network(:lost_reply(1))
    tab.click("Make the copy")
    wait(10s)
    expect titles(ann) == ["Duty", "Levy 2028"] and tab.is_visible("Rules (2)")
    tab.click("History")
    expect tab.texts(css(".summary")) == ["ann copied the table from revision 6 of “Duty”"]
  })
}

test "the headings lead between the years, and follow a change of title" with test_tabs {
  play(() => {
    ann = joined("ann")
    first = levy_2027(ann)
    second = copy_table(ann, first, "Levy 2028")
    _ = copy_table(ann, first, "Low option")
    _ = copy_table(ann, second, "Levy 2029")
    tab = ann.open_tab("/tables/{first}")
    expect relatives(tab) == ["Low option by ann", "Levy 2028 by ann"]
    tab.click("Levy 2028")
    expect relatives(tab) == ["Copied from Levy 2027", "Levy 2029 by ann"]
    tab.click("Levy 2027")

    wait(1m)
    retitle(ann, second, "Budget 2028")
    if each(false, true) {
      kill()
      start([])
      tab.reload()
    }

    wait(5s)
    expect relatives(tab) == ["Low option by ann", "Budget 2028 by ann"]
    tab.click("Budget 2028")
    tab.click("Levy 2029")
    expect relatives(tab) == ["Copied from Budget 2028"]
    tab.click("History")
    expect tab.texts(css(".summary")) == ["ann copied the table from revision 1 of “Levy 2028”"]
  })
}

test "a deleted table drops out of the headings, and its copies stay" with test_tabs {
  play(() => {
    ann = joined("ann")
    first = levy_2027(ann)
    second = copy_table(ann, first, "Levy 2028")
    third = copy_table(ann, second, "Levy 2029")
    (firsts, thirds) =
      (ann.open_tab("/tables/{first}"), ann.open_tab("/tables/{third}?part=history"))
    delete_table(ann, second)
    wait(5s)
    expect relatives(firsts).is_empty() and not firsts.is_visible("Copies")
    expect relatives(thirds).is_empty() and rule_numbers(ann, third) == [1, 2, 3]
    expect thirds.texts(css(".summary")) == ["ann copied the table from revision 1 of “Levy 2028”"]
  })
}

test "an author isn't shown a reviewer's copy, and it doesn't stop her deleting" with test_tabs {
  play(() => {
    (ann, rita) = (joined("ann"), reviewer("rita"))
    original = levy_2027(ann)
    _ = copy_table(ann, original, "Levy 2028")
    seen = sheet_of(ann, original)
    ritas = copy_table(rita, original, "Alternative")
    expect relatives(rita.open_tab("/tables/{original}"))
      == ["Alternative by rita", "Levy 2028 by ann"]
    expect relatives(ann.open_tab("/tables/{original}")) == ["Levy 2028 by ann"]
    expect sheet_of(ann, original) == seen

    delete_table(ann, original)
    expect rule_numbers(rita, ritas) == [1, 2, 3]
  })
}

fn all_sent_to(reader: TestClient, id: Str) -> List<Text> {
  [
    reader.post_call(Server.tables.one(id)).body,
    reader.post_call(Server.history.page(id, "")).body,
    reader.post_call(Server.tables.list()).body,
  ]
}

test "an author is sent just the same after a reviewer copies her table, or deletes the copy" {
  play(() => {
    (ann, rita) = (joined("ann"), reviewer("rita"))
    original = levy_2027(ann)
    if each(false, true) { approve_now(rita, original) }
    sent = all_sent_to(ann, original)
    expect sent.all(it => it.contains("Levy 2027"))
    wait(1m)
    ritas = copy_table(rita, original, "Alternative")
    expect all_sent_to(ann, original) == sent
    delete_table(rita, ritas)
    expect all_sent_to(ann, original) == sent
  })
}

test "a reviewer who has been demoted keeps her copy, and is told no more of its original"
    with test_tabs {
  play(() => {
    (ann, (rita, rita_id)) = (joined("ann"), invited("rita", :reviewer))
    original = levy_2027(ann)
    hers = copy_table(rita, original, "Alternative")
    signed_in("admin").send(Server.people.set_role(rita_id, :author))
    expect relatives(rita.open_tab("/tables/{hers}")).is_empty()
    expect copy_table(rita, original, "Another") fails e and e.kind is :not_found

    seen = sheet_of(rita, hers)
    delete_table(ann, original)
    expect sheet_of(rita, hers) == seen
  })
}

test "a heading shows the newest five copies, until it's asked for all twenty" with test_tabs {
  play(() => {
    ann = joined("ann")
    original = levy_2027(ann)
    for number in 1..=5 { _ = copy_table(ann, original, "Option {number}") }
    tab = ann.open_tab("/tables/{original}")
    expect relatives(tab).size == 5 and tab.count(css(".copies button")) == 0

    for number in 6..=20 { _ = copy_table(ann, original, "Option {number}") }
    wait(5s)
    newest_first = List.filled_by(20, i => "Option {20 - i} by ann")
    expect relatives(tab) == newest_first[..5]
    tab.click("Show all 20 copies")
    expect relatives(tab) == newest_first
    tab.click("Show fewer")
    expect relatives(tab) == newest_first[..5]
  })
}

test "a copy that's made while a reviewer is being asked doesn't stop her approval" with test_tabs {
  play(() => {
    ann = joined("ann")
    original = levy_2027(ann)
    tab = reviewer("rita").open_tab("/tables/{original}")
    tab.click("Approve revision 4")
    _ = copy_table(ann, original, "Levy 2028")
    wait(5s)
    tab.click("Approve")
    expect approver(ann, original) == "rita" and relatives(tab) == ["Levy 2028 by ann"]
  })
}

test "a copy that races an edit and an approval has all of one revision, and names that one" {
  play(() => {
    (ann, rita) = (joined("ann"), signed_in("admin"))
    simulate(only: [], () => {
      original = levy_2027(ann)
      approval =
        Server.approvals.approve(Seen.of(Standing { id: original, revision: 4, entries: 4 }))
      first_turn = Sim.below(3)
      _ = tasks.map_index(3, turn => match (turn + first_turn) % 3 {
        0 => _ = copy_table(rita, original, "Alternative")
        1 => add_rule_to(ann, original, box((5, 5)), :rate(Percent(12)))
        else => _ = rita.post_call(approval)
      })

      [made] = sheet_of(rita, original).copies else panic("there's one copy")
      summary = rita.send(Server.history.page(made.id, "")).events[0].summary
      expect (summary, rule_numbers(rita, made.id)) is (
        "copied the table from revision 4 of “Levy 2027”",
        [1, 2, 3],
      ) | ("copied the table from revision 5 of “Levy 2027”", [1, 2, 3, 4])
      expect approver(rita, made.id) is none and sheet_of(rita, original).revision == 5
    })
  })
}

test "a copy that races its original's deletion is made whole, or not at all" {
  play(() => {
    (ann, rita) = (joined("ann"), signed_in("admin"))
    (original, author_turn) = (levy_2027(ann), each(0, 1))
    deletion = Server.drafting.delete(Seen.of(Stamp { id: original, revision: 4 }))
    simulate(only: [], () => {
      statuses = tasks.map_index(2, turn => {
        if turn == author_turn { return ann.post_call(deletion).status() }
        rita.post_call(Server.copies.make(original, "Alternative")).status()
      })

      left = rita.send(Server.tables.list()).map(it => (it.title, it.rules))
      expect statuses[author_turn] == 200
      if statuses[1 - author_turn] == 200 {
        expect left == [("Alternative", 3)]
      } else {
        expect statuses[1 - author_turn] == 404 and left.is_empty()
      }
    })
  })
}

test "a copy is made once, with its link, and outlasts a crash" {
  play(() => {
    ann = joined("ann")
    original = levy_2027(ann)
    (same_call, call) =
      (ann.with_header("idempotency-key", "k1"), Server.copies.make(original, "Levy 2028"))
    _ = simulate(() => same_call.post_call(call))
    id = same_call.send(call)
    kill()
    start([])
    expect titles(ann) == ["Levy 2027", "Levy 2028"]
    expect sheet_of(ann, original).copies.map(it => it.id) == [id]
  })
}
