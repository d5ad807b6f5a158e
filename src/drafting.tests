import test_tabs { css }
import server/scenarios { wait }
import ../share/percent { Percent }
import ../share/region { box, max_cents }
import ./helpers/accounts { joined, reviewer }
import ./helpers/actions {
  add_rule_to, approve_now, change_outcome, delete_table, everyone, remove_rule_from, retitle,
  rule_of, sheet_of, start_table,
}
import ./helpers/samples { complete_table }
import ./helpers/screens { rule_cells }
import ./history
import ./main { play }

with scenarios

test "an author starts a table, and then changes its ranges" with test_tabs {
  play(() => {
    tab = joined("ann").open_tab("/")
    tab.click("New table")
    tab.type("Title", "Levy")
    tab.type("Income to ($)", "$250,000")
    tab.click("Start the table")
    expect tab.texts(css(".scope li"))
      == ["income $0.00 to $250,000.00", "age 18 and up", "any number of dependents"]

    tab.click("Title and ranges")
    expect tab.value("Income to ($)") == "250,000.00"
    tab.type("Dependents to", "6")
    tab.click("Save")
    expect tab.is_visible("0 to 6 dependents") and tab.is_visible("By ann · revision 2")
  })
}

test "a range that's backwards, or finer than a cent, is explained" with test_tabs {
  play(() => {
    ann = joined("ann")
    tab = ann.open_tab("/tables/{start_table(ann)}")
    tab.click("Title and ranges")
    tab.type("Age to", "17")
    tab.click("Save")
    expect tab.has_text(css("form"), "The ages end before they start.")
    tab.type("Age to", "")
    tab.type("Income to ($)", "10.005")
    tab.click("Save")
    expect tab.texts(css(".field-error"))
      == ["This must be dollars and whole cents, such as 30,000.50."]
  })
}

test "a reviewer can't change someone else's ranges" with test_tabs {
  play(() => {
    (id, rita) = (start_table(joined("ann")), reviewer("rita"))
    expect not rita.open_tab("/tables/{id}").is_visible("Title and ranges")
    seen = sheet_of(rita, id).content.details()
    change = Edit.of(seen, Details { ..seen, title: "Mine" })
    expect rita.send(Server.drafting.change_details(id, change)) fails e
      and e.message == "Only its author can change this table."
  })
}

test "an author adds, changes and removes a rule, and its number isn't used again" with test_tabs {
  play(() => {
    ann = joined("ann")
    id = start_table(ann)
    tab = ann.open_tab("/tables/{id}")
    tab.click("Add a rule")
    tab.type("Name", "Seniors")
    tab.type("Income to ($)", "29,999.99")
    tab.type("Age from", "65")
    tab.type("Outcome", "rate")
    tab.type("Rate (%)", "7.5")
    tab.click("Save rule")
    expect rule_cells(tab)
      == ["R1Seniors", "$0.00 to $29,999.99", "65 and up", "any", "Tax at 7.5%"]

    tab.click("Edit R1")
    expect tab.value("Rate (%)") == "7.5"
    tab.type("Outcome", "credit")
    tab.type("Credit ($)", "0")
    tab.click("Save rule")
    expect tab.is_visible("Enter an amount above zero, or choose Exempt.")
    tab.type("Credit ($)", "1200")
    tab.click("Save rule")
    expect rule_cells(tab).last() == "Credit of $1,200.00"

    tab.click("Remove R1")
    tab.click("Remove")
    add_rule_to(ann, id, box((5, 5), dependents: (1, 2)), :exempt)
    wait(5s)
    expect rule_cells(tab) == ["R2", "$0.05", "any", "1 to 2", "Exempt"]
  })
}

test "the rules are listed by number, and can be sorted by their lowest income" with test_tabs {
  play(() => {
    ann = joined("ann")
    id = start_table(ann, scope: everyone)
    add_rule_to(ann, id, box((900, max_cents)), :exempt)
    for thousands in reverse 1..=10 {
      add_rule_to(ann, id, box((thousands * 100_000, max_cents)), :exempt)
    }

    (tab, numbers) = (ann.open_tab("/tables/{id}"), css(".rules .number-tag"))
    expect tab.texts(numbers).join(" ") == "R1 R2 R3 R4 R5 R6 R7 R8 R9 R10 R11"
    tab.click(css(".rules th button", text: "Income"))
    expect tab.texts(numbers).join(" ") == "R1 R11 R10 R9 R8 R7 R6 R5 R4 R3 R2"
  })
}

test "a rule is added once, whatever the network does" with test_tabs {
  play(() => {
    ann = joined("ann")
    id = start_table(ann)
    tab = ann.open_tab("/tables/{id}")
    tab.click("Add a rule")
    tab.type("Outcome", "exempt")
    tab.set_network(each(:lost_request(1), :lost_reply(1), :repeat(5s)))
    tab.click("Save rule")
    wait(45s)
    expect sheet_of(ann, id).content.rules.size == 1
  })
}

test "a screen that's behind can't overwrite or remove a rule that has changed" {
  play(() => {
    ann = joined("ann")
    id = start_table(ann)
    add_rule_to(ann, id, box((0, 500)), :exempt)
    seen = rule_of(ann, id, 1)
    renaming = Server.drafting.change_rule(id, 1, Edit.of(seen.terms(), Terms {
      ..seen.terms(),
      label: "Low",
    }))

    change_outcome(ann, id, 1, :rate(Percent(10)))
    expect ann.send(renaming) fails e and e.code == "changed_elsewhere"
    expect ann.send(Server.drafting.remove_rule(id, Seen.of(seen))) fails e
      and e.code == "changed_elsewhere"
    remove_rule_from(ann, id, 1)
    expect ann.send(renaming) fails e and e.message == "Rule R1 has been removed."
  })
}

test "a reviewer can't add, change or remove someone else's rule" with test_tabs {
  play(() => {
    (ann, rita) = (joined("ann"), reviewer("rita"))
    id = start_table(ann)
    add_rule_to(ann, id, box((0, 500)), :exempt)
    tab = rita.open_tab("/tables/{id}")
    expect not tab.is_visible(each("Add a rule", "Edit R1", "Remove R1"))
    expect add_rule_to(rita, id, box((0, 9)), :exempt) fails e and e.kind is :forbidden
    expect change_outcome(rita, id, 1, :rate(Percent(5))) fails e and e.kind is :forbidden
    expect remove_rule_from(rita, id, 1) fails e and e.kind is :forbidden
  })
}

test "a table holds a hundred rules, and no more" {
  play(() => {
    ann = joined("ann")
    id = start_table(ann)
    for cents in 0..100 { add_rule_to(ann, id, box((cents, cents)), :exempt) }
    expect add_rule_to(ann, id, box((0, 9)), :exempt) fails e
      and e.message == "A table can't have more than 100 rules."

    // Nor can a rule be split past the limit.
    split = Reshape { number: 1, regions: [box((0, 0), age: (0, 64)), box((0, 0), age: (65, 150))] }
    expect ann.send(
      Server.drafting.reshape_rule(Seen.of(Stamp { id, revision: 101 }), split)
    ) fails e and e.message == "A table can't have more than 100 rules."
  })
}

test "an author deletes a draft, and the reviewer who has it open is told" with test_tabs {
  play(() => {
    (ann, rita) = (joined("ann"), reviewer("rita"))
    (kept, id) = (start_table(ann, "Duty"), complete_table(ann))
    (anns, ritas) = (ann.open_tab("/tables/{id}"), rita.open_tab("/tables/{id}"))
    expect not ritas.is_visible("Delete")
    expect delete_table(rita, id) fails e and e.kind is :forbidden
    expect ann.send(Server.drafting.delete(Seen.of(Stamp { id, revision: 1 }))) fails e
      and e.code == "changed_elsewhere"

    anns.click("Delete")
    anns.click("Delete it")
    wait(5s)
    expect anns.texts(css("tbody a")) == ["Duty"]
    expect ritas.is_visible("There's no such table. It may have been deleted.")
    expect ann.send(Server.history.page(kept, "")).events.size == 1
  })
}

test "a table that was once approved can't be deleted, even after an edit" with test_tabs {
  play(() => {
    ann = joined("ann")
    id = complete_table(ann)
    approve_now(reviewer("rita"), id)
    retitle(ann, id, "Duty")
    expect not ann.open_tab("/tables/{id}").is_visible("Delete")
    expect delete_table(ann, id) fails e and e.message.ends_with("so it's kept on record.")
  })
}
