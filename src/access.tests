import calls { Edit, Seen }
import server/access_test { Customer }
import server/scenarios { TestClient, anonymous }
import server/two_worlds
import ../share/percent { Percent }
import ../share/region { box }
import ./copies
import ./drafting
import ./helpers/accounts { invited, joined, signed_in }
import ./helpers/actions {
  add_rule_to, add_test, approve_now, change_expected, change_outcome, copy_table, delete_table,
  expecting, go_back, remove_rule_from, remove_test, retitle, shrink_rule, start_table,
  withdraw_now,
}
import ./helpers/samples { complete_table }
import ./main { play }
import ./people
import ./testing

// This fails if a user can see or change what's another's, or use what's above their role. It finds
// each export by itself.
test "each route keeps users apart" with scenarios {
  set_time_limit(5m)
  access_test.run(play, set_up_users, [
    :shared("/_calls/account/join"),
    :shared("/_calls/reset/*"),
  ])
}

// The test above lets a `:shared` route send anything. This one plays a scene twice, changing only
// a secret, and fails if any route then sends an outsider something different.
test "only an admin can tell what a member's email address is" with scenarios {
  set_time_limit(5m)
  two_worlds.run(play, worlds => {
    (admin, (bo, _)) = (signed_in("admin"), invited("bo", :reviewer))
    _ = worlds.secretly_either(
      owner: admin,
      outsiders: [bo, anonymous()],
      () => admin.post_call(Server.people.invite("Ann", "ann@example.com", :author)),
      () => admin.post_call(Server.people.invite("Ann", "amy@example.com", :author)),
    )

    _ = draft_a_table(bo, "bo")
    review_a_table(bo, start_table(admin))
  })
}

test "another author can't tell that a table exists" with scenarios {
  set_time_limit(5m)
  two_worlds.run(play, worlds => {
    (ann, bo) = (joined("ann"), joined("bo"))
    hidden = worlds.secretly(
      owner: ann,
      outsiders: [copy bo, anonymous()],
      () => ann.post_call(Server.drafting.start_example()),
    )
    try_testing(bo, draft_a_table(bo, "bo"))
    try_testing(bo, hidden.body.replace(`"`, ""))
  })
}

// A copy of her own would hide a reply that says only whether there are any.
test "an author can't tell that a reviewer has copied her table" with scenarios {
  set_time_limit(5m)
  has_own_copy = each(false, true)
  two_worlds.run(play, worlds => {
    (ann, rita) = (joined("ann"), invited("rita", :reviewer).0)
    id = draft_a_table(ann, "ann", is_copied: has_own_copy)
    _ = worlds.secretly(
      owner: rita,
      outsiders: [copy ann, anonymous()],
      () => rita.post_call(Server.copies.make(id, "Alternative")),
    )
    retitle(ann, id, "Duty")
    try_testing(ann, id)
  })
}

// This is called for each of two users, on one server. If the test can't make an export work, it
// prints a line to add here, and a release waits for that.
fn set_up_users(name: Str) -> Customer {
  (user, signed_out, admin) = (joined(name), joined("old-{name}"), signed_in("admin"))
  expect signed_out.post("/_calls/sign_out", "").status() == 204
  ((reviewer, _), (leaver, leaver_id)) =
    (invited("reviewer-{name}", :reviewer), invited("left-{name}", :reviewer))
  review_a_table(reviewer, draft_a_table(user, name))
  delete_table(user, start_table(user, "{name}'s scrap"))
  complete = complete_table(user, "{name}'s tithe")
  approve_now(reviewer, complete)
  withdraw_now(reviewer, complete)
  approve_now(reviewer, complete)
  Customer {
    people: [user],
    staff: [copy admin, copy reviewer],  // They may see every user's data.
    staff_only: ["/_calls/people/*", "/_calls/testing/*", "/_calls/approvals/*"],
    refused: [(signed_out, "/_calls/account/me"), (reviewer, "/_calls/people/*")],
    leavers: [(leaver, admin.new_call(Server.people.set_disabled(leaver_id, true)))],
  }
}

// The test copies these calls, since it couldn't make up ones that work.
fn draft_a_table(author: TestClient, name: Str, is_copied: Bool = true) -> Text {
  id = start_table(author, "{name}'s levy")
  retitle(author, id, "{name}'s duty")
  for _ in 0..3 { add_rule_to(author, id, box((0, 500)), :exempt) }
  change_outcome(author, id, 1, :rate(Percent(10)))
  remove_rule_from(author, id, 2)
  shrink_rule(author, id, 3)
  go_back(author, id, 5)
  if is_copied { _ = copy_table(author, id, "{name}'s next duty") }
  id
}

fn review_a_table(reviewer: TestClient, id: Str) {
  for _ in 0..3 { add_test(reviewer, id, 100, :outcome(:exempt)) }
  change_expected(reviewer, id, 1, :rate(Percent(10)))
  remove_test(reviewer, id, 2)
}

// These calls are refused, and the test compares how.
fn try_testing(outsider: TestClient, id: Str) {
  expectation = expecting(100, :outcome(:exempt))
  _ = outsider.post_call(Server.testing.add(id, expectation))
  _ = outsider.post_call(Server.testing.change(id, 1, Edit.of(expectation, expectation)))
  _ = outsider.post_call(Server.testing.remove(id, Seen.of(expectation.numbered(1, "Rita"))))
}
