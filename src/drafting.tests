import test_tabs { css }
import server/scenarios
import ./account { joined }
import ./main { play }
import ./tables { reviewer, sheet_of, start_table }

with scenarios

test "an author starts a table, and then changes its ranges" with test_tabs {
  play(() => {
    tab = joined("ann").open_tab("/")
    tab.click("New table")
    tab.type("Title", "Levy")
    tab.type("Income to ($)", "$250,000")
    tab.click("Start the table")
    expect tab.texts(css(".scope li"))
      == ["income $0.00 to $250,000.00", "age 18 and up", "dependents any"]

    tab.click("Title and ranges")
    expect tab.value("Income to ($)") == "250,000.00"
    tab.type("Dependents to", "6")
    tab.click("Save")
    expect tab.is_visible("dependents 0 to 6") and tab.is_visible("By ann · revision 2")
  })
}

test "a range that's backwards, or finer than a cent, is explained" with test_tabs {
  play(() => {
    ann = joined("ann")
    tab = ann.open_tab("/tables/{start_table(ann)}")
    tab.click("Title and ranges")
    tab.type("Age to", "17")
    tab.click("Save")
    expect tab.has_text(css("form"), "The ages end before they start.")
    tab.type("Age to", "")
    tab.type("Income to ($)", "10.005")
    tab.click("Save")
    expect tab.texts(css(".field-error"))
      == ["This must be dollars and whole cents, such as 30,000.50."]
  })
}

test "a reviewer can't change someone else's ranges" with test_tabs {
  play(() => {
    (id, rita) = (start_table(joined("ann")), reviewer("rita"))
    expect not rita.open_tab("/tables/{id}").is_visible("Title and ranges")
    seen = sheet_of(rita, id).content.details()
    change = Edit.of(seen, Details { ..seen, title: "Mine" })
    expect rita.send(Server.drafting.change_details(id, change)) fails e
      and e.message == "Only its author can change this table."
  })
}
