// Ranges, outcomes and households in words, so that every screen says them the same way.
import ./amounts { Due }
import ./cliffs { Cliff }
import ./content { Content }
import ./money { dollars }
import ./region { Axis, Cents, Household, Region, Span }
import ./rule { Outcome, Rule }
import ./test_case { Expected, TestCase }

fn value(axis: Axis, amount: Cents) -> Text {
  if axis is :income { dollars(amount) } else { "{amount}" }
}

pub fn span(axis: Axis, range: Span) -> Text {
  (low, high) = (value(axis, range.low), value(axis, range.high))
  if range.low == 0 and range.high == axis.top() { return "any" }
  if range.high == axis.top() { return "{low} and up" }
  if range.low == range.high { return low }
  "{low} to {high}"
}

pub fn age_heading(range: Span) -> Text {
  if range.low == 0 and range.high == Axis.age.top() {
    "Any age"
  } else {
    "Age {span(:age, range)}"
  }
}

// A range with the name of its axis, as it reads in a sentence.
pub fn phrase(axis: Axis, range: Span) -> Text {
  is_open = range.high == axis.top()
  match axis {
    :income | :age if is_open and range.low == 0 => "any {axis.name}"
    :income | :age => "{axis.name} {span(axis, range)}"
    :dependents if is_open and range.low == 0 => "any number of dependents"
    :dependents if is_open => "{range.low} or more dependents"
    :dependents if range.low == range.high => dependents(range.low)
    :dependents => "{span(axis, range)} dependents"
  }
}

fn dependents(count: Int) -> Text {
  if count == 0 { "no dependents" } else { count.with_noun("dependent", "dependents") }
}

pub fn ranges(covered: Region) -> Text {
  Axis.all.map(axis => phrase(axis, covered.along(axis))).join(", ")
}

pub fn outcome(given: Outcome) -> Text {
  match given {
    :exempt => "Exempt"
    :rate(percent) => "Tax at {percent}%"
    :tax(amount) => "Tax of {dollars(amount.cents)}"
    :credit(amount) => "Credit of {dollars(amount.cents)}"
    :bracket(it) =>
      "Tax of {dollars(it.base.cents)} plus {it.rate}% of income over {dollars(it.threshold.cents)}"
  }
}

pub fn due(cents: Due) -> Text {
  if cents < 0 { "Receives {dollars(-cents)}" } else { "Owes {dollars(cents)}" }
}

pub fn expected(wanted: Expected) -> Text {
  match wanted {
    :outcome(it) => outcome(it)
    :amount(cents) => due(cents)
  }
}

pub fn jump(cliff: Cliff) -> Text {
  "{dollars(cliff.jump().abs())} {if cliff.jump() < 0 { "down" } else { "up" }}"
}

pub fn household(who: Household) -> Text {
  "{dollars(who.income)}, age {who.age}, {dependents(who.dependents)}"
}

pub fn rule_name(named: Rule) -> Text {
  if named.label.is_blank() { "R{named.number}" } else { "R{named.number} “{named.label}”" }
}

// A whole table, with a line for each part, for showing what has changed.
pub fn lines(content: Content) -> List<Text> {
  var heading: List<Text> = ["Title: {content.title}"]
  if not content.purpose.is_empty() { heading.push("Purpose: {content.purpose}") }
  heading.push("Must cover: {ranges(content.scope)}")
  heading + content.rules.map(rule_line) + content.tests.map(test_line)
}

fn rule_line(rule: Rule) -> Text {
  "{rule_name(rule)}: {outcome(rule.outcome)} for {ranges(rule.region)}"
}

fn test_line(test_case: TestCase) -> Text {
  reason = if test_case.reason.is_empty() { "" } else { " ({test_case.reason})" }
  "T{test_case.number}: {expected(test_case.expected)} expected for {household(test_case.household)}{reason}"
}
