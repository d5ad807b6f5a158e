import extra/prose_diff { Change, Row, RowChange }
import ../../share/percent { Percent }
import ../../share/region { Household, Tiny, box }
import ../../share/rule { Outcome, Rule, bracket }
import ../../share/test_case { TestCase }

// There are few values, so that one line often reads much like another.
const texts: List<Text> = [
  "",
  "Levy",
  "Levy on the incomes of all of those who live here",
  "R2”:\n(סעיף 4)",
]

data Drawn { text: Tiny, outcome: Tiny, income: Tiny }

fn Drawn.given(self) -> Outcome {
  [Outcome.exempt, :rate(Percent(10)), :rate(Percent(20)), bracket(100, 10, 1_000)][@outcome]
}

// What has become of the rule or the test that has one number.
type Fate = kept(Drawn) | changed(Drawn, Drawn) | removed(Drawn) | added(Drawn)
type Fates = List<Fate> where it.size <= 5

table Fate.sides(self) -> (Drawn?, Drawn?) {
  :kept(it)          => (it, it)
  :changed(was, now) => (was, now)
  :removed(it)       => (it, none)
  :added(it)         => (none, it)
}

fn rule_at(index: Int, drawn: Drawn) -> Rule {
  Rule {
    number: index + 1,
    label: texts[drawn.text],
    region: box((drawn.income, 9)),
    outcome: drawn.given(),
  }
}

fn test_at(index: Int, drawn: Drawn) -> TestCase {
  TestCase {
    number: index + 1,
    household: Household { income: drawn.income, age: 30, dependents: 0 },
    expected: :outcome(drawn.given()),
    reason: texts[drawn.text],
    set_by: "Rita",
  }
}

fn headed(drawn: Drawn) -> Content {
  Content {
    title: "A{texts[drawn.outcome]}",
    purpose: texts[drawn.text],
    scope: box((drawn.income, 9)),
  }
}

// Returns "" if the table has no such line.
fn line_of(content: Content, start: Str) -> Text {
  wording.lines(content).first_where(it => it.starts_with(start)) else ""
}

fn text_without(row: Row, left_out: Change) -> Text {
  typed.without_controls(row.pieces.filter(it => it.change != left_out).map(it => it.text).join(""))
}

test "each line is compared with just the one that had its number" (
  heading: (Drawn, Drawn),
  rules: Fates,
  tests: Fates,
) {
  var approved = headed(heading.0), now = headed(heading.1)
  var starts: List<Text> = ["Title", "Purpose", "Must cover"]
  for i, fate in rules {
    if fate.sides().0 is some(it) { approved.rules.push(rule_at(i, it)) }
    if fate.sides().1 is some(it) { now.rules.push(rule_at(i, it)) }
    starts.push("R{i + 1}")
  }

  for i, fate in tests {
    if fate.sides().0 is some(it) { approved.tests.push(test_at(i, it)) }
    if fate.sides().1 is some(it) { now.tests.push(test_at(i, it)) }
    starts.push("T{i + 1}")
  }

  starts.retain(it => line_of(approved, it) != "" or line_of(now, it) != "")
  found = rows(approved, now)
  expect found.size == starts.size
  for i, row in found {
    (was, is_now) = (line_of(approved, starts[i]), line_of(now, starts[i]))
    expect text_without(row, :added) == was and text_without(row, :removed) == is_now
    if was == "" {
      expect row.change is :added
    } else if is_now == "" {
      expect row.change is :removed
    } else if was == is_now {
      expect row.change is :unchanged and row.pieces.all(it => it.change is :same)
    } else {
      expect row.change is :edited and row.pieces[0].change is :same
    }
  }
}

test "a line that's mostly new still leaves its other words unmarked" {
  approved = Content { title: "The levy", scope: box((0, 9)) }
  now = Content { ..approved, title: "A duty and a levy on every kind of income" }
  expect rows(approved, now)[0].pieces.filter(it => it.change is :same).map(it => it.text)
    == ["Title: ", " levy"]
}

test "a control character that's all that has changed in a name is marked" {
  named = Rule { number: 1, label: each("xy", "אב"), region: box((0, 9)), outcome: :exempt }
  approved = Content { title: "Levy", scope: box((0, 9)), rules: [named] }
  now = Content { ..approved, rules: [Rule { ..named, label: "{named.label}\u{202e}" }] }
  expect rows(approved, now)[2].pieces
    .any(it => it.change is :added and it.text.contains("\u{202e}"))
}
