import ../../share/content { Content }
import ../../share/region { Household, box }
import ../../share/rule { Rule }
import ../../share/test_case { TestCase }

// Most of these could pass for the app's own words.
const fragments: List<Text> = ["“", "”", "(", ")", ": ", "Title: ", "T1", "\n", "א"]

type Fragment = Int where 0 <= it <= 8
type Fragments = List<Fragment> where it.size <= 6

test "what was typed is found in each kind of line, whatever it holds" (drawn: Fragments) {
  text = drawn.map(i => fragments[i]).join("")
  if text.is_blank() { return }
  (everyone, household) = (box((0, 9)), Household { income: 5, age: 30, dependents: 0 })
  content = Content {
    title: text,
    purpose: text,
    scope: everyone,
    rules: [Rule { number: 1, label: text, region: everyone, outcome: :exempt }],
    tests: [TestCase { number: 1, household, expected: :amount(0), reason: text, set_by: "Rita" }],
  }

  lines = wording.lines(content) + ["copied the table from revision 1 of “{text}”"]
  expect lines.map(it => parse(it).typed) == [text, text, "", text, text, text]
  expect lines.all(it => parse(it).text() == it)

  // The history then shows a line just as the other screens would.
  expect wording.lines(content).map(it => parse(it))
    == wording.placed_lines(content).map(it => it.sentence)
}
