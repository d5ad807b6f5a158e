import tasks
import test_tabs { css }
import server/scenarios { wait }
import ../share/percent { Percent }
import ../share/region { box }
import ./drafting
import ./helpers/accounts { joined, reviewer, signed_in }
import ./helpers/actions {
  add_rule_to, add_test, change_expected, expecting, remove_test, sheet_of, start_table, test_of,
}
import ./helpers/samples { flat_tax, flawed_table }
import ./helpers/screens { Checks, checks, column, facts, try_household }
import ./history
import ./main { play }
import ./tables { Stamp }

with scenarios

test "each test shows what the table gives, and passes only if that's what was expected"
    with test_tabs {
  play(() => {
    (ann, rita) = (joined("ann"), reviewer("rita"))
    id = flawed_table(ann)
    for cents in [2_999_999, 3_000_000, 4_000_000, 4_000_001, 10_000_001] {
      add_test(rita, id, cents, :outcome(:exempt), age: 70, dependents: 1)
    }

    tab = ann.open_tab("/tables/{id}?part=tests")
    expect column(tab, 2)[0] == "$29,999.99, age 70, 1 dependent"
    expect column(tab, 4)
      == ["Exempt", "No outcome", "Conflicting outcomes", "Tax at 10%", "Outside its ranges"]
    expect column(tab, 5) == ["Passes", "Fails", "Fails", "Fails", "Fails"]
    expect checks(tab) == Checks { gaps: 1, conflicts: 1, failing_tests: 4 }
  })
}

test "a reviewer's failing test confronts the author, until it's changed" with test_tabs {
  play(() => {
    (ann, rita) = (joined("ann"), reviewer("rita"))
    id = start_table(ann)
    add_rule_to(ann, id, box((0, 10_000_000)), :rate(Percent(10)))
    (anns, ritas) = (ann.open_tab("/tables/{id}"), rita.open_tab("/tables/{id}?part=tests"))
    try_household(ritas, "12,000", "67", "2")
    ritas.click("Make this household a test")
    ritas.type("Expected outcome", "exempt")
    ritas.type("Reason", "Section 4")
    ritas.click("Save test")
    wait(5s)
    expect facts(anns) == ["$12,000.00", "67", "2"]
    expect anns.has_text(css(".objection"), "in test T1, rita expects Exempt")
      and anns.is_visible("Section 4")

    expect not ritas.is_visible("Make this household a test")

    ritas.click("Edit T1")
    ritas.type("Expected outcome", "rate")
    ritas.type("Rate (%)", "10%")
    ritas.click("Save test")
    wait(5s)
    expect checks(anns) == Checks {} and column(ritas, 5) == ["Passes"]

    ritas.click("Remove T1")
    ritas.click("Remove")
    expect ritas.is_visible("No reviewer has set a test yet.")
  })
}

test "an author can't touch her own table's tests, even if she's a reviewer" with test_tabs {
  play(() => {
    (ann, rita) = (reviewer("ann"), reviewer("rita"))
    id = start_table(ann)
    add_test(rita, id, 100, :outcome(:exempt))
    tab = ann.open_tab("/tables/{id}?part=tests")
    expect not tab.is_visible(
      each("Add a test", "Edit T1", "Remove T1", "Make this household a test")
    )
    expect add_test(ann, id, 100, :outcome(:exempt)) fails e and e.kind is :forbidden
    expect change_expected(ann, id, 1, :rate(Percent(5))) fails e and e.kind is :forbidden
    expect remove_test(ann, id, 1) fails e and e.kind is :forbidden
  })
}

const has_tests =
  "This table has test households. A reviewer must remove them before you can delete it."

test "an author can't delete a table until a reviewer has removed its tests" with test_tabs {
  play(() => {
    (ann, rita) = (joined("ann"), reviewer("rita"))
    id = flat_tax(ann)
    add_test(rita, id, 10_000, :outcome(:exempt))
    (sheet, events) = (sheet_of(rita, id), rita.send(Server.history.page(id, "")))
    tab = ann.open_tab("/tables/{id}")
    tab.click("Delete")
    tab.click("Delete it")
    expect tab.has_text(css("body"), has_tests)
    expect sheet_of(rita, id) == sheet and rita.send(Server.history.page(id, "")) == events

    // On a screen that she had left open, any change from elsewhere would stop her first press.
    remove_test(reviewer("sam"), id, 1)
    tab.reload()
    tab.click("Delete")
    tab.click("Delete it")
    expect tab.address() == "/" and rita.send(Server.tables.list()).is_empty()
  })
}

test "when a delete races a new test, just one of them is saved" {
  play(() => {
    (ann, admin) = (joined("ann"), signed_in("admin"))
    (id, author_turn) = (start_table(ann), each(0, 1))
    expectation = expecting(5, :outcome(:exempt))
    simulate(only: [], () => {
      worked = tasks.map_index(2, turn => {
        call = if turn == author_turn {
          ann.new_call(Server.drafting.delete(Seen.of(Stamp { id, revision: 1 })))
        } else {
          admin.new_call(Server.testing.add(id, expectation))
        }

        call.send().status() < 300
      })

      expect worked.count(it => it) == 1
      expect ann.send(Server.tables.list()).is_empty() == worked[author_turn]
    })
  })
}

test "another author is told the same of a table's tests as of a table that doesn't exist" {
  play(() => {
    (id, rita, bo) = (start_table(joined("ann")), reviewer("rita"), joined("bo"))
    add_test(rita, id, 100, :outcome(:exempt))
    seen = test_of(rita, id, 1)
    unchanged = Edit.of(seen.expectation(), seen.expectation())
    missing = "There's no such table. It may have been deleted."
    for asked in [copy id, "made-up"] {
      expect add_test(bo, asked, 100, :outcome(:exempt)) fails e and e.message == missing
      expect bo.send(Server.testing.change(asked, 1, unchanged)) fails e and e.message == missing
      expect bo.send(Server.testing.remove(asked, Seen.of(seen))) fails e and e.message == missing
    }
  })
}

test "a second reviewer takes over a test only by changing it, and not from a stale screen" {
  play(() => {
    (id, rita, sam) = (start_table(joined("ann")), reviewer("rita"), reviewer("sam"))
    add_test(rita, id, 100, :outcome(:exempt))
    seen = test_of(rita, id, 1)
    change_expected(sam, id, 1, :exempt)
    expect test_of(rita, id, 1).set_by == "rita"
    change_expected(sam, id, 1, :rate(Percent(5)))
    expect test_of(rita, id, 1).set_by == "sam"
    expect rita.send(Server.testing.remove(id, Seen.of(seen))) fails e
      and e.code == "changed_elsewhere"
  })
}

test "a table holds two hundred tests, and no more" {
  play(() => {
    (id, rita) = (start_table(joined("ann")), reviewer("rita"))
    for cents in 0..200 { add_test(rita, id, cents, :outcome(:exempt)) }
    expect add_test(rita, id, 0, :outcome(:exempt)) fails e
      and e.message == "A table can't have more than 200 tests."
  })
}
