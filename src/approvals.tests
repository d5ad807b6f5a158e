import sim { Sim }
import tasks
import test_tabs { css }
import server/scenarios { kill, start, wait }
import ../share/percent { Percent }
import ../share/region { box }
import ./helpers/accounts { invited, joined, reviewer, signed_in }
import ./helpers/actions {
  add_rule_to, add_test, approve_now, approver, approving, change_expected, change_outcome, go_back,
  remove_rule_from, remove_test, retitle, sheet_of, shrink_rule, withdraw_now, withdrawing,
}
import ./helpers/samples { complete_table, flawed_table }
import ./main { play }
import ./people
import ./roles { Role }

with scenarios

test "an approval is given once, and outlasts a crash" {
  play(() => {
    (ann, rita) = (joined("ann"), reviewer("rita"))
    id = complete_table(ann)
    (same_call, call) = (rita.with_header("idempotency-key", "k1"), approving(rita, id))
    _ = simulate(() => same_call.post_call(call))
    same_call.send(call)
    kill()
    start([])
    expect approver(ann, id) == "rita"
    expect approve_now(reviewer("sam"), id) fails e
      and e.message == "This revision has already been approved."
  })
}

test "a table with a gap, a conflict or a failing test is refused, with the reason" {
  play(() => {
    (ann, rita) = (joined("ann"), reviewer("rita"))
    expect approve_now(rita, flawed_table(ann)) fails e
      and e.message == "This table can't be approved while it has 1 gap, 1 conflict."
    id = complete_table(ann)
    add_test(rita, id, 100, :outcome(:rate(Percent(1))))
    expect approve_now(rita, id) fails e and e.message.ends_with("while it has 1 failing test.")
  })
}

test "an author can't approve her own table, whatever her role, and nor can another author" {
  play(() => {
    ann = invited("ann", each(Role.author, :reviewer, :admin)).0
    id = complete_table(ann)
    expect approve_now(ann, id) fails e
      and e.message.starts_with("You can't approve your own table")
    expect joined("bo").send(approving(ann, id)) fails e and e.kind is :not_found
    approve_now(reviewer("rita"), id)
    expect withdraw_now(ann, id) fails e and e.kind is :forbidden
  })
}

type Amendment =
  | retitle
  | add_rule
  | change_rule
  | remove_rule
  | reshape_rule
  | restore
  | add_test
  | change_test
  | remove_test

test "each kind of edit cancels an approval, and refuses one that's on its way" {
  play(() => {
    (ann, rita) = (joined("ann"), reviewer("rita"))
    for amendment in Amendment.all {
      id = complete_table(ann)
      add_test(rita, id, 100, :outcome(:exempt))
      late = approving(rita, id)
      approve_now(rita, id)
      match amendment {
        :retitle => retitle(ann, id, "Duty")
        :add_rule => add_rule_to(ann, id, box((5, 5)), :exempt)
        :change_rule => change_outcome(ann, id, 1, :rate(Percent(1)))
        :remove_rule => remove_rule_from(ann, id, 1)
        :reshape_rule => shrink_rule(ann, id, 1)
        :restore => go_back(ann, id, 2)
        :add_test => add_test(rita, id, 200, :outcome(:exempt))
        :change_test => change_expected(rita, id, 1, :rate(Percent(1)))
        :remove_test => remove_test(rita, id, 1)
      }

      expect approver(ann, id) is none
      expect rita.send(late) fails e and e.message == edited_meanwhile
    }
  })
}

test "an edit that's undone still refuses an approval, and a save that changes nothing doesn't" {
  play(() => {
    (ann, rita) = (joined("ann"), reviewer("rita"))
    id = complete_table(ann)
    late = approving(rita, id)
    retitle(ann, id, "Duty")
    retitle(ann, id, "Levy")
    expect rita.send(late) fails e and e.message == edited_meanwhile

    approve_now(rita, id)
    retitle(ann, id, "Levy")
    change_outcome(ann, id, 1, :exempt)
    expect approver(ann, id) == "rita"
  })
}

test "when an edit races two approvals, the table ends up edited and not approved" {
  play(() => {
    (ann, reviewers) = (joined("ann"), [reviewer("rita"), reviewer("sam")])
    simulate(only: [], () => {
      id = complete_table(ann)
      (call, author_turn) = (approving(ann, id), Sim.below(3))
      worked = tasks.map_index(3, turn => {
        if turn == author_turn {
          add_rule_to(ann, id, box((5, 5)), :exempt)
          return false
        }

        reviewers[if turn > author_turn { turn - 1 } else { turn }].post_call(call).status() == 200
      })

      expect worked.count(it => it) <= 1
      expect approver(ann, id) is none and sheet_of(ann, id).content.rules.size == 3
    })
  })
}

// This scene is shorter than the last, so the simulation can try more of its orders.
test "an approval that races one edit never survives it" {
  play(() => {
    (ann, admin) = (joined("ann"), signed_in("admin"))
    id = complete_table(ann)
    (call, author_turn) = (approving(ann, id), each(0, 1))
    simulate(only: [], () => {
      _ = tasks.map_index(2, turn => {
        if turn == author_turn {
          add_rule_to(ann, id, box((5, 5)), :exempt)
        } else {
          _ = admin.post_call(call)
        }
      })

      expect approver(ann, id) is none
    })
  })
}

test "a late withdrawal doesn't take back a newer approval" {
  play(() => {
    (ann, rita, sam) = (joined("ann"), reviewer("rita"), reviewer("sam"))
    id = complete_table(ann)
    approve_now(rita, id)
    late = withdrawing(sam, id)
    withdraw_now(rita, id)
    expect sam.send(late) fails e and e.message == "This table is no longer approved."
    wait(1s)
    approve_now(rita, id)
    expect sam.send(late) fails e and e.code == "changed_elsewhere"
  })
}

test "a reviewer who has been demoted can't approve from the screen that she left open" {
  play(() => {
    (id, (rita, rita_id)) = (complete_table(joined("ann")), invited("rita", :reviewer))
    late = approving(rita, id)
    signed_in("admin").send(Server.people.set_role(rita_id, :author))
    expect rita.send(late) fails e and e.kind is :not_found
  })
}

test "an approval stands after its reviewer is demoted or disabled" {
  play(() => {
    (ann, (rita, rita_id)) = (joined("ann"), invited("rita", :reviewer))
    id = complete_table(ann)
    approve_now(rita, id)
    signed_in("admin").send(Server.people.set_role(rita_id, :author))
    expect approver(ann, id) == "rita"
    signed_in("admin").send(Server.people.set_disabled(rita_id, true))
    expect approver(ann, id) == "rita"
  })
}

// ## Through the page

test "a reviewer approves, the author sees it, and her next edit cancels it" with test_tabs {
  play(() => {
    (ann, rita) = (joined("ann"), reviewer("rita"))
    id = complete_table(ann)
    (anns, ritas, list) =
      (ann.open_tab("/tables/{id}"), rita.open_tab("/tables/{id}"), rita.open_tab("/"))
    expect anns.is_visible("It's waiting for a reviewer other than you.")
      and not anns.is_visible("Approve revision 3")
    expect list.texts(css("tbody .badge")) == ["Ready for approval"]

    ritas.click("Approve revision 3")
    expect ritas.has_text(css("dialog"), "It has no test households")
    ritas.click("Approve")
    wait(5s)
    expect anns.is_visible("Approved by rita") and not anns.is_visible("Withdraw approval")
    expect list.texts(css("tbody .badge")) == ["Approved"]

    anns.click("Edit R2")
    expect anns.is_visible("This change will cancel rita's approval.")
    anns.click("Cancel")
    anns.click("Remove R2")
    expect anns.is_visible("This change will cancel rita's approval.")
    anns.click("Remove")
    wait(5s)
    expect ritas.is_visible("Approve revision 4") and not ritas.is_visible("Approved by rita")
  })
}

test "a table with a problem says why it can't be approved, and has no button" with test_tabs {
  play(() => {
    tab = reviewer("rita").open_tab("/tables/{flawed_table(joined("ann"))}")
    expect tab.is_visible("It can't be approved while it has 1 gap, 1 conflict.")
    expect tab.count(css(".standing button")) == 0
  })
}

test "an edit that lands while the reviewer is being asked stops her approval" with test_tabs {
  play(() => {
    (ann, rita) = (joined("ann"), reviewer("rita"))
    id = complete_table(ann)
    tab = rita.open_tab("/tables/{id}")
    tab.click("Approve revision 3")
    retitle(ann, id, "Duty")
    wait(each(0s, 5s, 11m))
    tab.click("Approve")
    wait(5s)
    expect approver(ann, id) is none and tab.has_text(css("body"), " since you")

    tab.click("Approve revision 4")
    tab.click("Approve")
    expect approver(ann, id) == "rita"
  })
}

test "an edit that overtakes an approval on a slow line refuses it" with test_tabs {
  play(() => {
    (ann, rita) = (joined("ann"), reviewer("rita"))
    id = complete_table(ann)
    tab = rita.open_tab("/tables/{id}")
    tab.click("Approve revision 3")
    tab.set_network(:late_request(3s))
    tab.click("Approve")
    retitle(ann, id, "Duty")
    wait(10s)
    expect approver(ann, id) is none and tab.has_text(css("body"), edited_meanwhile)
  })
}

test "an approval that's held up on a slow line doesn't undo a newer withdrawal" with test_tabs {
  play(() => {
    (id, rita) = (complete_table(joined("ann")), reviewer("rita"))
    tab = rita.open_tab("/tables/{id}")
    tab.click("Approve revision 3")
    tab.set_network(:late_request(5s))
    tab.click("Approve")

    // She gives up on that tab, approves from another, and then thinks better of it.
    approve_now(rita, id)
    withdraw_now(rita, id)
    wait(10s)
    expect approver(rita, id) is none and tab.has_text(css("body"), decided_meanwhile)
  })
}

test "a reviewer withdraws an approval, and can then give her own" with test_tabs {
  play(() => {
    (id, rita) = (complete_table(joined("ann")), reviewer("rita"))
    approve_now(rita, id)
    tab = reviewer("sam").open_tab("/tables/{id}")
    tab.click("Withdraw approval")
    tab.click("Withdraw")
    expect tab.is_visible("Ready for approval") and approver(rita, id) is none
    tab.click("Approve revision 3")
    tab.click("Approve")
    expect approver(rita, id) == "sam"
  })
}

test "an edit that comes in with the answer to her own save still stops her approval"
    with test_tabs {
  play(() => {
    (ann, rita) = (joined("ann"), reviewer("rita"))
    id = complete_table(ann)
    add_test(rita, id, 100, :outcome(:exempt))
    tab = rita.open_tab("/tables/{id}?part=tests")
    tab.click("Remove T1")
    tab.set_network(each(:late_request(3s), :late_reply(3s)))
    tab.click("Remove")
    tab.click("Approve revision 4")
    retitle(ann, id, "Duty")
    wait(10s)
    tab.click("Approve")
    expect approver(ann, id) is none and tab.has_text(css("body"), " since you")
  })
}

test "an edit that's drawn just before the reviewer presses stops her once" with test_tabs {
  play(() => {
    (ann, rita) = (joined("ann"), reviewer("rita"))
    id = complete_table(ann)
    tab = rita.open_tab("/tables/{id}")
    retitle(ann, id, "Duty")
    wait(3s)
    tab.click(css(".standing button"))
    tab.click("Approve")
    expect approver(ann, id) is none and tab.has_text(css("body"), " since you")
  })
}

test "a gap that opens and closes while the reviewer is being asked takes the question away"
    with test_tabs {
  play(() => {
    (ann, rita) = (joined("ann"), reviewer("rita"))
    id = complete_table(ann)
    tab = rita.open_tab("/tables/{id}")
    tab.click(css(".standing button"))
    for number in [1, 2] { remove_rule_from(ann, id, number) }
    wait(5s)
    add_rule_to(ann, id, box((0, 10_000_000)), :rate(Percent(99)))
    wait(5s)
    expect tab.count(css("dialog")) == 0 and tab.is_visible("Approve revision 6")
    expect approver(ann, id) is none
  })
}

test "the question says how many tests pass, and the download that it's approved" with test_tabs {
  play(() => {
    (id, rita) = (complete_table(joined("ann")), reviewer("rita"))
    for cents in 0..3 { add_test(rita, id, cents, :outcome(:exempt)) }
    tab = rita.open_tab("/tables/{id}")
    tab.click("Approve revision 6")
    expect tab.is_visible(
      "Every household has exactly one outcome, and it passes 3 tests. It has no cliffs."
    )
    tab.click("Approve")
    tab.click("Download")
    expect tab.downloads()[0].name == "Levy (revision 6, approved).csv"
  })
}
