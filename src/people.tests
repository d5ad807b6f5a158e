import test_tabs { css }
import server/scenarios { anonymous, checkpoint, kill, start }
import ./helpers/accounts { accept, id_of, invited, link_from, mailed_code, signed_in }
import ./main { play }
import ./reset

test "an admin invites someone as an admin, demotes them, and disables them"
    with scenarios, test_tabs {
  play(() => {
    (office, since) = (signed_in("admin").open_tab("/account"), checkpoint())
    office.click("People")
    office.type("Their name", "ann")
    office.type("Their email", "ann@example.com")
    office.type("Their role", "admin")
    office.click("Invite")
    anonymous().send(Server.reset.set_password(mailed_code("ann", since), "a-password"))

    ann = signed_in("ann")
    expect ann.send(Server.people.list()).size == 2
    office.click("Make ann@example.com reviewer")
    expect ann.send(Server.people.list()) fails e and e.kind is :forbidden
    office.click("Disable ann@example.com")
    expect ann.send(Server.people.list()) fails e and e.kind is :signed_out
  })
}

test "only an admin can invite people, give a role or disable someone" with scenarios {
  play(() => {
    ((ann, ann_id), (_, bo_id)) = (invited("ann", each(Role.author, :reviewer)), invited("bo"))
    inviting = Server.people.invite("cy", "cy@example.com", :author)
    expect ann.send(inviting) fails e and e.kind is :forbidden
    for id in [ann_id, bo_id] {
      expect ann.send(Server.people.set_role(id, :reviewer)) fails e and e.kind is :forbidden
      expect ann.send(Server.people.set_disabled(id, true)) fails e and e.kind is :forbidden
    }
  })
}

test "an admin can disable another, even the first, but not themselves" with scenarios {
  play(() => {
    ((ann, ann_id), first) = (invited("ann", :admin), signed_in("admin"))
    ann.send(Server.people.set_disabled(id_of(ann, "admin"), true))
    expect first.send(Server.people.list()) fails e and e.kind is :signed_out
    expect ann.send(Server.people.set_disabled(ann_id, true)) fails e and e.kind is :forbidden
  })
}

test "an admin's open invitations end when she's disabled or demoted, and don't come back"
    with scenarios, test_tabs {
  play(() => {
    (boss, (eve, _)) = (signed_in("admin"), invited("eve", :admin))
    pats = link_from(eve, "pat", :admin)
    accept(link_from(eve, "quinn"))
    umas = link_from(boss, "uma")
    _ = link_from(eve, "val")
    vals = link_from(boss, "val")
    kill()
    start([])

    (removal, reversal) = each(
      ("Disable eve@example.com", "Enable eve@example.com"),
      ("Make eve@example.com reviewer", "Make eve@example.com admin"),
    )
    office = boss.open_tab("/people")
    office.click(removal)
    expect accept(pats) fails e and e.code == "bad-link"
    expect office.count(css(".list li", showing: "pat")) == 0 and office.count(css(".list li")) == 5
    for code in [umas, vals] { accept(code) }
    for name in ["quinn", "uma", "val"] {
      expect signed_in(name).send(Server.account.me()).name == name
    }

    office.click(reversal)
    expect accept(pats) fails e and e.code == "bad-link"
    accept(link_from(boss, "pat"))
    expect signed_in("pat").send(Server.account.me()).role is :author
  })
}
