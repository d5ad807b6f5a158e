import ../../share/content { Content }
import ../../share/region { Household, box }
import ../../share/rule { Rule }
import ../../share/test_case { TestCase }
import ../../share/wording

test shown {
  "Section 4 (a)"  => "Section 4 (a)"
  "x\u{202e}y"     => "xy"
  "סעיף 4"         => "\u{2068}סעיף 4\u{2069}"
  "\u{2069}المادة" => "\u{2068}المادة\u{2069}"
  "א\nב\u{2029}ג"  => "\u{2068}א ב ג\u{2069}"
}

expect shown_in("Purpose: א\n\nB") == "Purpose: \u{2068}א\u{2069}\n\nB"

// Most of these could pass for the app's own words.
const fragments: List<Text> = ["“", "”", "(", ")", ": ", "Title: ", "T1", "\n", "א"]

type Fragment = Int where 0 <= it <= 8
type Fragments = List<Fragment> where it.size <= 6

test "what was typed is found in each kind of line, whatever it holds" (drawn: Fragments) {
  text = drawn.map(i => fragments[i]).join("")
  if text.is_blank() { return }
  (everyone, household) = (box((0, 9)), Household { income: 5, age: 30, dependents: 0 })
  content = Content {
    title: text,
    purpose: text,
    scope: everyone,
    rules: [Rule { number: 1, label: text, region: everyone, outcome: :exempt }],
    tests: [TestCase { number: 1, household, expected: :amount(0), reason: text, set_by: "Rita" }],
  }

  lines = wording.lines(content) + ["copied the table from revision 1 of “{text}”"]
  expect lines.map(it => split(it).1) == [text, text, "", text, text, text]
  for line in lines {
    (before, typed, after) = split(line)
    expect before + typed + after == line
  }
}
