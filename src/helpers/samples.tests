// Tables that several subjects' scenes start from. Each function returns its table's id.
import server/scenarios { TestClient }
import ../../share/content { Details }
import ../../share/limits { Limits }
import ../../share/percent { Percent }
import ../../share/region { Cents, box, max_cents }
import ../../share/rule { Terms, bracket }
import ../../share/typed_outcome { TypedOutcome }
import ../drafting
import ./actions { add_rule_to, change_outcome, start_table, table_for_everyone }

// Its one rule is a rate of 10% for everyone, so it's at revision 2.
pub fn flat_tax(author: TestClient) -> Text {
  id = start_table(author)
  add_rule_to(author, id, box((0, 10_000_000)), :rate(Percent(10)))
  id
}

// Everyone is exempt, by two rules that say the same.
pub fn complete_table(author: TestClient, title: Str = "Levy") -> Text {
  id = start_table(author, title)
  for _ in 0..2 { add_rule_to(author, id, box((0, 10_000_000)), :exempt) }
  id
}

// It has a gap at $30,000.00 exactly, and R2 and R3 disagree about seniors from $30,000.01 to
// $40,000.00 who have dependents.
pub fn flawed_table(author: TestClient) -> Text {
  id = start_table(author)
  add_rule_to(author, id, box((0, 2_999_999)), :exempt)
  add_rule_to(author, id, box((3_000_001, max_cents)), :rate(Percent(10)))
  add_rule_to(author, id, box((3_000_001, 4_000_000), age: (65, 150), dependents: (1, 99)), :exempt)
  id
}

// It's complete, and at revision 4.
pub fn schedule(author: TestClient) -> Text {
  id = table_for_everyone(author)
  add_rule_to(author, id, box((0, 1_500_000)), :rate(Percent(12)))
  add_rule_to(author, id, box((1_500_001, 6_000_000)), bracket(180_000, 22, 1_500_000))
  add_rule_to(author, id, box((6_000_001, max_cents)), bracket(1_170_000, 27.5, 6_000_000))
  id
}

// It's complete, and at revision 4.
pub fn levy_2027(author: TestClient) -> Text {
  details = Details { title: "Levy 2027", purpose: "Under section 4.", ranges: Limits {} }
  id = author.send(Server.drafting.start(details))
  add_rule_to(author, id, box((0, 1_500_000)), :rate(Percent(12)))
  author.send(Server.drafting.add_rule(id, Terms {
    label: "Middle",
    ranges: Limits(box((1_500_001, 6_000_000))),
    outcome: TypedOutcome(bracket(180_000, 22, 1_500_000)),
  }))

  add_rule_to(author, id, box((6_000_001, max_cents)), bracket(1_170_000, 27.5, 6_000_000))
  id
}

pub const r2 = "Tax of $1,800.00 plus 22% of income over $15,000.00"
pub const r3 = "Tax of $11,700.00 plus 27.5% of income over $60,000.00"

pub fn change_base_of_r2(author: TestClient, id: Str, base: Cents) {
  change_outcome(author, id, 2, bracket(base, 22, 1_500_000))
}
