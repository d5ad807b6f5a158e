// Scenes about how typed text is shown. test/reading_order.py measures which way it runs.
import test_tabs { css }
import server/scenarios { wait }
import ../share/content { Details }
import ./helpers/accounts { joined, reviewer, signed_in }
import ./helpers/actions {
  add_rule_to, approve_now, change_details, everyone, sheet_of, start_table,
}
import ./helpers/samples { complete_table }
import ./main { play }

with scenarios

test "an override isn't shown, but a form and the download's cells have it as it was typed"
    with test_tabs {
  play(() => {
    ann = joined("ann")
    id = start_table(ann, "Le\u{202e}vy", scope: everyone)
    for name in ["x\u{202e}y", "=1+1"] { add_rule_to(ann, id, everyone, :exempt, name: name) }
    tab = ann.open_tab("/tables/{id}")
    expect tab.texts(css(".rules tbody td:first-child")) == ["R1xy", "R2=1+1"]
    tab.click("Edit R1")
    expect tab.value("Name") == "x\u{202e}y"
    tab.click("Cancel")

    // The apostrophe keeps a spreadsheet from running R2's name.
    tab.click("Download")
    file = copy tab.downloads()[0]
    expect file.name == "Levy (revision 3, draft).csv"
    expect file.text().lines()[1..] == [
      "Must cover,Le\u{202e}vy,,,,,,,",
      "R1,x\u{202e}y,,,,,,,Exempt",
      `"R2","'=1+1","","","","","","","Exempt"`,
    ]
  })
}

const sections = "Section 1. Adults pay the levy.\nSection 2. Seniors are relieved."

test "a purpose's two lines are shown as two, to its author and to a reviewer" with test_tabs {
  play(() => {
    (ann, rita) = (joined("ann"), reviewer("rita"))
    id = start_table(ann)
    (anns, ritas) = (ann.open_tab("/tables/{id}"), rita.open_tab("/tables/{id}"))
    one_line = anns.bounding_box(css(".byline")).height
    anns.click("Title and ranges")
    anns.type("Purpose", sections)
    anns.click("Save")
    wait(5s)
    expect sheet_of(rita, id).content.purpose == sections
    for tab in [anns, ritas] {
      expect (tab.bounding_box(css(".preamble > p")).height / one_line).round() == 2.0
    }
  })
}

// The purpose is the one text that has a field of several lines.
table Place | part: Str | selector: Str {
  heading   | "rules"   | ".preamble > p"
  redline   | "changes" | ".redline ins"
  history   | "history" | ".history li:first-child ins"
}

test "wherever a purpose is shown, each line that was typed has its own, even a blank one"
    with test_tabs {
  set_time_limit(5m)
  play(() => {
    (ann, place) = (joined("ann"), each(Place.all))
    id = complete_table(ann)
    approve_now(signed_in("admin"), id)
    tab = ann.open_tab("/tables/{id}?part={place.part}")
    var heights = List<F64>()
    for purpose in ["One", "One\nTwo", "One\n\n  Three\nFour"] {
      change_details(ann, id, it => Details { ..it, purpose })
      wait(5s)
      heights.push(tab.bounding_box(css(place.selector)).height)
    }

    line = heights[1] - heights[0]
    expect line > 10.0 and ((heights[2] - heights[0]) / line).round() == 3.0
  })
}
