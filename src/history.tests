import test_tabs { css }
import server/scenarios { wait }
import ../share/content { Details }
import ../share/limits { Limits }
import ../share/percent { Percent }
import ../share/region { box }
import ./helpers/accounts { joined, reviewer }
import ./helpers/actions {
  add_rule_to, add_test, approve_now, change_details, change_outcome, go_back, remove_rule_from,
  sheet_of, start_table,
}
import ./helpers/samples { complete_table }
import ./main { play }

with scenarios

test "the history says who changed what, and which edit cancelled the approval" with test_tabs {
  play(() => {
    (ann, rita) = (joined("ann"), reviewer("rita"))
    id = complete_table(ann)
    add_test(rita, id, 100, :outcome(:exempt), age: 70, dependents: 1)
    approve_now(rita, id)
    tab = rita.open_tab("/tables/{id}?part=history")
    change_outcome(ann, id, 2, :rate(Percent(10)))
    wait(5s)
    expect tab.texts(css(".summary")) == [
      "ann changed R2",
      "rita approved the table",
      "rita added T1",
      "ann added R2",
      "ann added R1",
      "ann started the table",
    ]

    ranges = "income $0.00 to $100,000.00, any age, any number of dependents"
    expect tab.texts(css("del")) == ["R2: Exempt for {ranges}"]
    expect tab.texts(css("ins"))[..2]
      == ["R2: Tax at 10% for {ranges}", "T1: Exempt expected for $1.00, age 70, 1 dependent"]
    expect tab.count(css(".history .badge")) == 1
      and tab.count(css(".history li:first-child .badge")) == 1
    expect tab.count(css(".history button")) == 0
    expect go_back(rita, id, 1) fails e and e.kind is :forbidden
  })
}

test "going back restores the rules, and keeps the tests and the numbering" with test_tabs {
  play(() => {
    ann = joined("ann")
    id = complete_table(ann)
    add_test(reviewer("rita"), id, 100, :outcome(:exempt))
    remove_rule_from(ann, id, 1)
    tab = ann.open_tab("/tables/{id}?part=history")
    tab.click("Go back to revision 2")
    tab.click("Go back")
    expect tab.texts(css(".summary"))[0] == "ann restored the rules of revision 2"

    add_rule_to(ann, id, box((5, 5)), :exempt)
    content = sheet_of(ann, id).content
    expect content.rules.map(it => it.number) == [1, 3] and content.tests.size == 1

    late = Server.history.restore(Seen.of(Stamp { id, revision: 6 }), 1)
    expect ann.send(late) fails e and e.code == "changed_elsewhere"
  })
}

test "a long history comes in pages, with none of another table's" with test_tabs {
  play(() => {
    ann = joined("ann")
    (_, id, _) = (start_table(ann), start_table(ann), start_table(ann))
    for cents in 0..26 { add_rule_to(ann, id, box((cents, cents)), :exempt) }
    tab = ann.open_tab("/tables/{id}?part=history")
    expect tab.texts(css(".summary")).last() == "ann added R2"
    tab.click("Older changes")
    expect tab.texts(css(".summary")) == ["ann added R1", "ann started the table"]
    expect not tab.is_visible("Older changes")
  })
}

test "going back restores the declared ranges, and keeps the title" {
  play(() => {
    ann = joined("ann")
    id = start_table(ann)
    first = sheet_of(ann, id).content
    change_details(ann, id, _ => Details { title: "Duty", ranges: Limits {} })
    go_back(ann, id, 1)
    expect sheet_of(ann, id).content == Content { ..first, title: "Duty" }
  })
}
