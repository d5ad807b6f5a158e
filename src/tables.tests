import test_tabs { css }
import server/scenarios { anonymous, wait }
import ../share/content { Details }
import ../share/money { Money }
import ./helpers/accounts { invited, joined, reviewer, signed_in }
import ./helpers/actions { add_rule_to, add_test, approve_now, change_details, everyone, sheet_of, start_table }
import ./helpers/samples { complete_table, flawed_table }
import ./main { play }

with scenarios

test "an author sees her own tables, and a reviewer sees everyone's, newest first" with test_tabs {
  play(() => {
    (ann, bo, rita) = (joined("ann"), joined("bo"), reviewer("rita"))
    levy = start_table(ann)
    wait(1m)
    _ = start_table(bo, "Credit")
    expect ann.open_tab("/").texts(css("tbody a")) == ["Levy"]
    expect rita.open_tab("/").texts(css("tbody a")) == ["Credit", "Levy"]
    expect bo.open_tab("/tables/{levy}")
      .is_visible("There's no such table. It may have been deleted.")
    expect anonymous().send(Server.tables.list()) fails e and e.kind is :signed_out
  })
}

test "the rules download as a spreadsheet, to the cent" with test_tabs {
  play(() => {
    ann = joined("ann")
    tab = ann.open_tab("/tables/{flawed_table(ann)}")
    tab.click("Download")
    file = copy tab.downloads()[0]
    expect file.name == "Levy (revision 4, draft).csv"
    expect file.text().lines()[1..] == [
      "Must cover,Levy,,100000.00,18,,,,",
      "R1,,,29999.99,,,,,Exempt",
      "R2,,30000.01,,,,,,Tax at 10%",
      "R3,,30000.01,40000.00,65,,1,,Exempt",
    ]
  })
}

test "a long name with no spaces doesn't push a rule's outcome out of sight" with test_tabs {
  play(() => {
    ann = joined("ann")
    id = start_table(ann)
    add_rule_to(ann, id, everyone, :exempt, name: "W".repeat(80))
    tab = reviewer("rita").open_tab("/tables/{id}")
    tab.resize(1280, 800)
    outcome = tab.bounding_box(css(".rules .outcome"))
    expect outcome.x + outcome.width <= 1280
  })
}

test "each screen fits its window when every text is one word, at its longest" with test_tabs {
  set_time_limit(5m)
  play(() => {
    ann = invited("ann", shown_as: "W".repeat(100)).0
    rita = invited("rita", :admin, shown_as: "W".repeat(100)).0
    id = start_table(ann, "W".repeat(100), purpose: "W".repeat(500), scope: everyone)
    add_rule_to(ann, id, everyone, :exempt, name: "W".repeat(80))
    approve_now(rita, id)
    tab = rita.open_tab("/tables/{id}")
    tab.resize(1280, 800)
    expect not tab.overflows_horizontally(css("html, .progress"))

    add_test(rita, id, 5, :outcome(:tax(Money { cents: 5 })), reason: "W".repeat(300))
    parts = ["rules", "tests", "changes", "history"].map(part => "/tables/{id}?part={part}")
    for address in parts + ["/", "/people"] {
      tab.visit(address)
      expect not tab.overflows_horizontally(css("html, .case, :has(> table)"))
    }
  })
}

const sections = "Section 1. Adults pay the levy.\nSection 2. Seniors are relieved."

test "a purpose's two lines are shown as two, to its author and to a reviewer" with test_tabs {
  play(() => {
    (ann, rita) = (joined("ann"), reviewer("rita"))
    id = start_table(ann)
    (anns, ritas) = (ann.open_tab("/tables/{id}"), rita.open_tab("/tables/{id}"))
    one_line = anns.bounding_box(css(".byline")).height
    anns.click("Title and ranges")
    anns.type("Purpose", sections)
    anns.click("Save")
    wait(5s)
    expect sheet_of(rita, id).content.purpose == sections
    for tab in [anns, ritas] {
      expect (tab.bounding_box(css(".preamble > p")).height / one_line).round() == 2.0
    }
  })
}

// The purpose is the one text that has a field of several lines.
table Place | part: Str | selector: Str {
  heading   | "rules"   | ".preamble > p"
  redline   | "changes" | ".redline ins"
  history   | "history" | ".history li:first-child ins"
}

test "wherever a purpose is shown, each line that was typed has its own, even a blank one"
    with test_tabs {
  set_time_limit(5m)
  play(() => {
    (ann, place) = (joined("ann"), each(Place.all))
    id = complete_table(ann)
    approve_now(signed_in("admin"), id)
    tab = ann.open_tab("/tables/{id}?part={place.part}")
    var heights = List<F64>()
    for purpose in ["One", "One\nTwo", "One\n\n  Three\nFour"] {
      change_details(ann, id, it => Details { ..it, purpose })
      wait(5s)
      heights.push(tab.bounding_box(css(place.selector)).height)
    }

    line = heights[1] - heights[0]
    expect line > 10.0 and ((heights[2] - heights[0]) / line).round() == 3.0
  })
}
