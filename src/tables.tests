import test_tabs { css }
import server/scenarios { anonymous, wait }
import ./helpers/accounts { joined, reviewer }
import ./helpers/actions { start_table }
import ./helpers/samples { flawed_table }
import ./main { play }

with scenarios

test "an author sees her own tables, and a reviewer sees everyone's, newest first" with test_tabs {
  play(() => {
    (ann, bo, rita) = (joined("ann"), joined("bo"), reviewer("rita"))
    levy = start_table(ann)
    wait(1m)
    _ = start_table(bo, "Credit")
    expect ann.open_tab("/").texts(css("tbody a")) == ["Levy"]
    expect rita.open_tab("/").texts(css("tbody a")) == ["Credit", "Levy"]
    expect bo.open_tab("/tables/{levy}")
      .is_visible("There's no such table. It may have been deleted.")
    expect anonymous().send(Server.tables.list()) fails e and e.kind is :signed_out
  })
}

test "the rules download as a spreadsheet, to the cent" with test_tabs {
  play(() => {
    ann = joined("ann")
    tab = ann.open_tab("/tables/{flawed_table(ann)}")
    tab.click("Download")
    file = copy tab.downloads()[0]
    expect file.name == "Levy (revision 4, draft).csv"
    expect file.text().lines()[1..] == [
      "Must cover,Levy,,100000.00,18,,,,",
      "R1,,,29999.99,,,,,Exempt",
      "R2,,30000.01,,,,,,Tax at 10%",
      "R3,,30000.01,40000.00,65,,1,,Exempt",
    ]
  })
}
