// Tables that several subjects' scenes start from. Each function returns its table's id.
import server/scenarios { TestClient }
import ../../share/percent { Percent }
import ../../share/region { Cents, box, max_cents }
import ../../share/rule { bracket }
import ./actions { add_rule_to, change_outcome, everyone, start_table }

// Its one rule is a rate of 10% for everyone, so it's at revision 2.
pub fn flat_tax(author: TestClient) -> Text {
  id = start_table(author)
  add_rule_to(author, id, box((0, 10_000_000)), :rate(Percent(10)))
  id
}

// Everyone is exempt, by two rules that say the same.
pub fn complete_table(author: TestClient, title: Str = "Levy") -> Text {
  id = start_table(author, title)
  for _ in 0..2 { add_rule_to(author, id, box((0, 10_000_000)), :exempt) }
  id
}

// It has a gap at $30,000.00 exactly, and R2 and R3 disagree about seniors from $30,000.01 to
// $40,000.00 who have dependents.
pub fn flawed_table(author: TestClient) -> Text {
  id = start_table(author)
  add_rule_to(author, id, box((0, 2_999_999)), :exempt)
  add_rule_to(author, id, box((3_000_001, max_cents)), :rate(Percent(10)))
  add_rule_to(author, id, box((3_000_001, 4_000_000), age: (65, 150), dependents: (1, 99)), :exempt)
  id
}

// A rate of 12%, and then two brackets that meet it with no cliff. It's complete, and at
// revision 4.
pub fn levy_2027(author: TestClient, r2_name: Str = "") -> Text {
  id = start_table(author, "Levy 2027", purpose: "Under section 4.", scope: everyone)
  add_rule_to(author, id, box((0, 1_500_000)), :rate(Percent(12)))
  add_rule_to(
    author,
    id,
    box((1_500_001, 6_000_000)),
    bracket(180_000, 22, 1_500_000),
    name: r2_name,
  )
  add_rule_to(author, id, box((6_000_001, max_cents)), bracket(1_170_000, 27.5, 6_000_000))
  id
}

// How the page words those two brackets.
pub const r2 = "Tax of $1,800.00 plus 22% of income over $15,000.00"
pub const r3 = "Tax of $11,700.00 plus 27.5% of income over $60,000.00"

pub fn change_base_of_r2(author: TestClient, id: Str, base: Cents) {
  change_outcome(author, id, 2, bracket(base, 22, 1_500_000))
}
