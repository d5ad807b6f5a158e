import test_tabs { css }
import server/scenarios { anonymous }
import ./account { joined }
import ./main { play }
import ./people { invited }

with scenarios

test "an author sees her own tables, and a reviewer sees everyone's" with test_tabs {
  play(() => {
    (ann, bo, (rita, _)) = (joined("ann"), joined("bo"), invited("rita", :reviewer))
    _ = ann.send(Server.tables.start("Levy"))
    _ = bo.send(Server.tables.start("Credit"))
    expect ann.open_tab("/").texts(css("main li")) == ["Levy, by ann"]
    expect rita.open_tab("/").texts(css("main li")) == ["Levy, by ann", "Credit, by bo"]
    expect anonymous().send(Server.tables.list()) fails e and e.kind is :signed_out
  })
}
