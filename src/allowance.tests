import calls { CallError }
import server/scenarios { kill, start, wait }
import ../share/region { box }
import ../share/rule { Rule }
import ./helpers/accounts { joined, reviewer }
import ./helpers/actions {
  add_rule_to, approve_now, copy_table, delete_table, everyone, go_back, retitle, start_table,
  withdraw_now,
}
import ./helpers/samples { complete_table }
import ./main { play }

test "an entry's size counts each byte of its text, and each rule" {
  rule = Rule { number: 1, label: "é", region: box((0, 9)), outcome: :exempt }
  entry = Entry {
    actor_id: "ann",
    at: Moment.epoch(),
    summary: "a",
    revision: 1,
    removed: ["bb", "bb"],
    added: ["cccccccc"],
    scope: box((0, 9)),
    rules: [rule, rule],
  }

  expect size_of(entry) == 500 + 1 + 4 + 8 + 2 * 102
}

test "whoever has used up a day's edits can still decide and delete, and edits again the next day"
    with scenarios {
  set_time_limit(5m)
  play(() => {
    (ann, rita) = (joined("ann"), reviewer("rita"))
    (anns, ritas) = (complete_table(ann), start_table(rita))
    for _ in 0..100 {
      add_rule_to(rita, ritas, everyone, :exempt, name: "💰".repeat(80))
    }

    for turn in 0..400 {
      go_back(
        rita,
        ritas,
        if turn % 2 == 0 { 1 } else { 101 },
      ) catch CallError { kind: :invalid, .. } {
        break
      }
    }

    kill()
    start([])
    expect retitle(rita, ritas, "Duty") fails e and e.message.ends_with("after midnight UTC.")
    delete_table(rita, ritas)
    expect start_table(rita) fails e and e.message.ends_with("after midnight UTC.")
    expect copy_table(rita, anns, "Duty") fails e and e.message.ends_with("after midnight UTC.")
    retitle(ann, anns, "Duty")
    approve_now(rita, anns)
    withdraw_now(rita, anns)

    // A scene starts just after 09:00.
    wait(14h)
    expect start_table(rita) fails e and e.kind is :invalid
    wait(1h)
    _ = start_table(rita)
  })
}

test "an author has five hundred tables, and has to delete one to start another" with scenarios {
  set_time_limit(5m)
  play(() => {
    ann = joined("ann")
    first = start_table(ann)
    for _ in 1..500 { _ = start_table(ann) }
    expect start_table(ann) fails e
      and e.message.starts_with("You can't have more than 500 tables.")
    expect copy_table(ann, first, "Duty") fails e
      and e.message.starts_with("You can't have more than 500 tables.")
    _ = copy_table(reviewer("rita"), first, "Duty")
    _ = start_table(joined("bo"))
    retitle(ann, first, "Duty")
    delete_table(ann, first)
    _ = start_table(ann)
  })
}
