// What people do to a table, without opening its page. `Server.FILE.NAME(…)` makes the call that
// the page would. A client's `send` sends it and returns the result, or fails as it would on the
// page. `post_call` returns the whole reply.
import calls { Edit, ExportCall, Seen }
import server/scenarios { TestClient }
import ../../share/amendments { Reshape }
import ../../share/content { Details }
import ../../share/limits { Limits }
import ../../share/money { Money }
import ../../share/region { Age, Cents, Dependents, Region, box, max_cents }
import ../../share/rule { Outcome, Rule, Terms }
import ../../share/test_case { Expectation, Expected, TestCase, TypedExpected }
import ../../share/typed_outcome { TypedOutcome }
import ../approvals
import ../copies
import ../drafting
import ../history
import ../tables { Sheet, Stamp, Standing }
import ../testing

// ## Whole tables

pub const everyone = box((0, max_cents))

// Those who are 18 or over, and earn up to $100,000.00.
pub const adults = box((0, 10_000_000), age: (18, 150))

// Returns the new table's id.
pub fn start_table(
  author: TestClient,
  title: Str = "Levy",
  purpose: Str = "",
  scope: Region = adults,
) -> Text {
  author.send(Server.drafting.start(Details { title, purpose, ranges: Limits(scope) }))
}

pub fn sheet_of(reader: TestClient, id: Str) -> Sheet { reader.send(Server.tables.one(id)) }

// What a screen that's opened now would say that it had seen.
fn seen_now(reader: TestClient, id: Str) -> Seen<Stamp> {
  Seen.of(Stamp { id, revision: sheet_of(reader, id).revision })
}

pub fn change_details(author: TestClient, id: Str, change: fn(Details) -> Details) {
  seen = sheet_of(author, id).content.details()
  _ = author.send(Server.drafting.change_details(id, Edit.of(seen, change(seen))))
}

pub fn retitle(author: TestClient, id: Str, title: Str) {
  change_details(author, id, it => Details { ..it, title })
}

pub fn go_back(author: TestClient, id: Str, number: Int) {
  author.send(Server.history.restore(seen_now(author, id), number))
}

pub fn copy_table(by: TestClient, id: Str, title: Str) -> Text {
  by.send(Server.copies.make(id, title))
}

pub fn delete_table(author: TestClient, id: Str) {
  author.send(Server.drafting.delete(seen_now(author, id)))
}

// ## Rules

pub fn add_rule_to(author: TestClient, id: Str, covered: Region, outcome: Outcome, name: Str = "") {
  author.send(Server.drafting.add_rule(id, Terms {
    label: name,
    ranges: Limits(covered),
    outcome: TypedOutcome(outcome),
  }))
}

pub fn rule_of(reader: TestClient, id: Str, number: Int) -> Rule {
  sheet_of(reader, id).content.rule(number) else panic("there's no such rule")
}

pub fn change_rule(author: TestClient, id: Str, number: Int, change: fn(Terms) -> Terms) {
  seen = rule_of(author, id, number).terms()
  _ = author.send(Server.drafting.change_rule(id, number, Edit.of(seen, change(seen))))
}

pub fn change_outcome(author: TestClient, id: Str, number: Int, outcome: Outcome) {
  change_rule(author, id, number, it => Terms { ..it, outcome: TypedOutcome(outcome) })
}

pub fn remove_rule_from(author: TestClient, id: Str, number: Int) {
  author.send(Server.drafting.remove_rule(id, Seen.of(rule_of(author, id, number))))
}

pub fn shrink_rule(author: TestClient, id: Str, number: Int) {
  author.send(Server.drafting.reshape_rule(seen_now(author, id), Reshape {
    number,
    regions: [box((0, 0))],
  }))
}

// ## Tests

// A test as its form would send it. This is also the household that `due_at` tries.
pub fn expecting(
  cents: Cents,
  expected: Expected,
  age: Age = 30,
  dependents: Dependents = 0,
  reason: Str = "",
) -> Expectation {
  Expectation {
    income: Money { cents },
    age,
    dependents,
    expected: TypedExpected(expected),
    reason,
  }
}

pub fn add_test(
  by: TestClient,
  id: Str,
  cents: Cents,
  expected: Expected,
  age: Age = 30,
  dependents: Dependents = 0,
  reason: Str = "",
) {
  by.send(
    Server.testing.add(
      id,
      expecting(cents, expected, age: age, dependents: dependents, reason: reason),
    )
  )
}

pub fn test_of(reader: TestClient, id: Str, number: Int) -> TestCase {
  sheet_of(reader, id).content.test_case(number) else panic("there's no such test")
}

pub fn change_expected(by: TestClient, id: Str, number: Int, outcome: Outcome) {
  seen = test_of(by, id, number).expectation()
  changed = Expectation { ..seen, expected: :outcome(TypedOutcome(outcome)) }
  _ = by.send(Server.testing.change(id, number, Edit.of(seen, changed)))
}

pub fn remove_test(by: TestClient, id: Str, number: Int) {
  by.send(Server.testing.remove(id, Seen.of(test_of(by, id, number))))
}

// ## Approvals

// The call that a screen which is opened now would send.
pub fn approving(reader: TestClient, id: Str) -> ExportCall<()> {
  Sheet { revision, entries, .. } = sheet_of(reader, id)
  Server.approvals.approve(Seen.of(Standing { id, revision, entries }))
}

pub fn withdrawing(reader: TestClient, id: Str) -> ExportCall<()> {
  approval = sheet_of(reader, id).approval else panic("it isn't approved")
  Server.approvals.withdraw(id, Seen.of(approval.at))
}

pub fn approve_now(by: TestClient, id: Str) { by.send(approving(by, id)) }

pub fn withdraw_now(by: TestClient, id: Str) { by.send(withdrawing(by, id)) }

pub fn approver(reader: TestClient, id: Str) -> Text? { sheet_of(reader, id).approval?.reviewer }
