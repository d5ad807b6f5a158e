// Scenes about what fits on a screen, from a phone to a desktop.
import test_tabs { css }
import server/scenarios
import ../share/money { Money }
import ../share/region { box, max_cents }
import ../share/rule { bracket }
import ./helpers/accounts { invited, joined, reviewer }
import ./helpers/actions {
  add_rule_to, add_test, approve_now, copy_table, everyone, remove_rule_from, retitle, start_table,
}
import ./helpers/samples { levy_2027 }
import ./helpers/screens { relatives }
import ./main { play }

with scenarios

const boxes = "html, .progress, .checks, .case, .offer, .tiles, :has(> table), td, .badge"

test "the example's whole map fits on a phone" with test_tabs {
  set_time_limit(5m)
  play(() => {
    tab = joined("ann").open_tab("/")
    tab.click("Practice on an example")
    for width in [320, 360, 390] {
      tab.resize(width, 800)
      (window, last) =
        (tab.bounding_box(css(".tiles")), tab.bounding_box(css(".age", text: "Age 66 and up")))
      expect last.x + last.width <= window.x + window.width + 0.5
      expect not tab.overflows_horizontally(css(boxes))
    }
  })
}

test "each card and each tab fits when every figure is at its longest" with test_tabs {
  set_time_limit(5m)
  play(() => {
    (ann, rita) = (joined("ann"), reviewer("rita"))
    (id, longest, top) =
      (start_table(ann, scope: everyone), bracket(max_cents, 99.999, max_cents - 9), max_cents)
    add_rule_to(ann, id, box((0, top - 1)), longest)
    add_rule_to(ann, id, box((top, top)), :credit(Money { cents: top }))
    approve_now(rita, id)

    // That's a cliff. These add a gap, a conflict and two failing tests.
    add_rule_to(ann, id, box((top - 5, top - 1)), longest)
    add_rule_to(ann, id, box((top - 5, top - 5)), :exempt)
    remove_rule_from(ann, id, 1)
    add_test(rita, id, top - 1, :outcome(bracket(top, 99.998, top)))
    add_test(rita, id, top, :amount(2 * top))

    tab = ann.open_tab("/tables/{id}")
    tab.resize(each(320, 390, 1280), 1500)
    for part in ["rules", "tests", "changes", "history"] {
      tab.visit("/tables/{id}?part={part}")
      expect not tab.overflows_horizontally(css(boxes))
    }

    for _ in 0..4 {
      tab.click("Next household")
      expect not tab.overflows_horizontally(css(boxes))
    }

    expect tab.is_visible("5 of 5") and tab.is_visible("Cliff, $2,000,000,000,000.06 down")
  })
}

test "a heading with an original and twenty copies fits when each text is one word, at its longest"
    with test_tabs {
  set_time_limit(5m)
  play(() => {
    longest = "W".repeat(100)
    ann = invited("ann", shown_as: longest).0
    original = levy_2027(ann)
    retitle(ann, original, longest)
    id = copy_table(ann, original, longest)
    for _ in 0..20 { _ = copy_table(ann, id, longest) }
    tab = ann.open_tab("/tables/{id}?part=history")
    tab.click("Show all 20 copies")
    expect relatives(tab).size == 21
    for width in [320, 390, 1280] {
      tab.resize(width, 800)
      expect not tab.overflows_horizontally(css("html, hgroup, .copies, .history"))
    }
  })
}

test "a long name with no spaces doesn't push a rule's outcome out of sight" with test_tabs {
  play(() => {
    ann = joined("ann")
    id = start_table(ann)
    add_rule_to(ann, id, everyone, :exempt, name: "W".repeat(80))
    tab = reviewer("rita").open_tab("/tables/{id}")
    tab.resize(1280, 800)
    outcome = tab.bounding_box(css(".rules .outcome"))
    expect outcome.x + outcome.width <= 1280
  })
}

test "each screen fits its window when every text is one word, at its longest" with test_tabs {
  set_time_limit(5m)
  play(() => {
    ann = invited("ann", shown_as: "W".repeat(100)).0
    rita = invited("rita", :admin, shown_as: "W".repeat(100)).0
    id = start_table(ann, "W".repeat(100), purpose: "W".repeat(500), scope: everyone)
    add_rule_to(ann, id, everyone, :exempt, name: "W".repeat(80))
    approve_now(rita, id)
    tab = rita.open_tab("/tables/{id}")
    tab.resize(1280, 800)
    expect not tab.overflows_horizontally(css("html, .progress"))

    add_test(rita, id, 5, :outcome(:tax(Money { cents: 5 })), reason: "W".repeat(300))
    parts = ["rules", "tests", "changes", "history"].map(part => "/tables/{id}?part={part}")
    for address in parts + ["/", "/people"] {
      tab.visit(address)
      expect not tab.overflows_horizontally(css("html, .case, :has(> table)"))
    }
  })
}
