// Ranges, outcomes and households in words, so that every screen says them the same way.
import ./amounts { Due }
import ./cliffs { Cliff }
import ./content { Content }
import ./money { dollars }
import ./region { Axis, Cents, Household, Region, Span }
import ./rule { Outcome, Rule }
import ./test_case { Expected, TestCase }

fn value(axis: Axis, amount: Cents) -> Text {
  if axis is :income { dollars(amount) } else { "{amount}" }
}

pub fn span(axis: Axis, range: Span) -> Text {
  (low, high) = (value(axis, range.low), value(axis, range.high))
  if range.low == 0 and range.high == axis.top() { return "any" }
  if range.high == axis.top() { return "{low} and up" }
  if range.low == range.high { return low }
  "{low} to {high}"
}

pub fn age_heading(range: Span) -> Text {
  if range.low == 0 and range.high == Axis.age.top() {
    "Any age"
  } else {
    "Age {span(:age, range)}"
  }
}

// A range with the name of its axis, as it reads in a sentence.
pub fn phrase(axis: Axis, range: Span) -> Text {
  is_open = range.high == axis.top()
  match axis {
    :income | :age if is_open and range.low == 0 => "any {axis.name}"
    :income | :age => "{axis.name} {span(axis, range)}"
    :dependents if is_open and range.low == 0 => "any number of dependents"
    :dependents if is_open => "{range.low} or more dependents"
    :dependents if range.low == range.high => dependents(range.low)
    :dependents => "{span(axis, range)} dependents"
  }
}

fn dependents(count: Int) -> Text {
  if count == 0 { "no dependents" } else { count.with_noun("dependent", "dependents") }
}

pub fn ranges(covered: Region) -> Text {
  Axis.all.map(axis => phrase(axis, covered.along(axis))).join(", ")
}

pub fn outcome(given: Outcome) -> Text {
  match given {
    :exempt => "Exempt"
    :rate(percent) => "Tax at {percent}%"
    :tax(amount) => "Tax of {dollars(amount.cents)}"
    :credit(amount) => "Credit of {dollars(amount.cents)}"
    :bracket(it) =>
      "Tax of {dollars(it.base.cents)} plus {it.rate}% of income over {dollars(it.threshold.cents)}"
  }
}

pub fn due(cents: Due) -> Text {
  if cents < 0 { "Receives {dollars(-cents)}" } else { "Owes {dollars(cents)}" }
}

pub fn expected(wanted: Expected) -> Text {
  match wanted {
    :outcome(it) => outcome(it)
    :amount(cents) => due(cents)
  }
}

pub fn jump(cliff: Cliff) -> Text {
  "{dollars(cliff.jump().abs())} {if cliff.jump() < 0 { "down" } else { "up" }}"
}

pub fn household(who: Household) -> Text {
  "{dollars(who.income)}, age {who.age}, {dependents(who.dependents)}"
}

pub fn rule_name(named: Rule) -> Text {
  if named.label.is_blank() { "R{named.number}" } else { "R{named.number} “{named.label}”" }
}

// A whole table, with a line for each part, for showing what has changed.
pub fn lines(content: Content) -> List<Text> { placed_lines(content).map(line => line.text) }

// `place` is a section and a number in it, which a part keeps from one revision to the next.
pub data Line { place: (Int, Int), text: Text }

pub fn placed_lines(content: Content) -> List<Line> {
  var heading: List<Line> = [Line { place: (0, 1), text: "Title: {content.title}" }]
  if not content.purpose.is_empty() {
    heading.push(Line { place: (0, 2), text: "Purpose: {content.purpose}" })
  }

  heading.push(Line { place: (0, 3), text: "Must cover: {ranges(content.scope)}" })
  heading
    + content.rules.map(it => Line { place: (1, it.number), text: rule_line(it) })
    + content.tests.map(it => Line { place: (2, it.number), text: test_line(it) })
}

fn rule_line(rule: Rule) -> Text {
  "{rule_name(rule)}: {outcome(rule.outcome)} for {ranges(rule.region)}"
}

fn test_line(test_case: TestCase) -> Text {
  reason = if test_case.reason.is_empty() { "" } else { " ({test_case.reason})" }
  "T{test_case.number}: {expected(test_case.expected)} expected for {household(test_case.household)}{reason}"
}
