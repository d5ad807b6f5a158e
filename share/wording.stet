// Ranges, outcomes and households in words, so that every screen says them the same way.
import ./amounts { Due }
import ./cliffs { Cliff }
import ./content { Content }
import ./money { dollars }
import ./region { Axis, Cents, Household, Region, Span }
import ./rule { Outcome, Rule }
import ./test_case { Expected, TestCase }

fn value(axis: Axis, amount: Cents) -> Text {
  if axis is :income { dollars(amount) } else { "{amount}" }
}

pub fn span(axis: Axis, range: Span) -> Text {
  (low, high) = (value(axis, range.low), value(axis, range.high))
  if range.low == 0 and range.high == axis.top() { return "any" }
  if range.high == axis.top() { return "{low} and up" }
  if range.low == range.high { return low }
  "{low} to {high}"
}

pub fn age_heading(range: Span) -> Text {
  if range.low == 0 and range.high == Axis.age.top() {
    "Any age"
  } else {
    "Age {span(:age, range)}"
  }
}

// A range with the name of its axis, as it reads in a sentence.
pub fn phrase(axis: Axis, range: Span) -> Text {
  is_open = range.high == axis.top()
  match axis {
    :income | :age if is_open and range.low == 0 => "any {axis.name}"
    :income | :age => "{axis.name} {span(axis, range)}"
    :dependents if is_open and range.low == 0 => "any number of dependents"
    :dependents if is_open => "{range.low} or more dependents"
    :dependents if range.low == range.high => dependents(range.low)
    :dependents => "{span(axis, range)} dependents"
  }
}

fn dependents(count: Int) -> Text {
  if count == 0 { "no dependents" } else { count.with_noun("dependent", "dependents") }
}

pub fn ranges(covered: Region) -> Text {
  Axis.all.map(axis => phrase(axis, covered.along(axis))).join(", ")
}

pub fn outcome(given: Outcome) -> Text {
  match given {
    :exempt => "Exempt"
    :rate(percent) => "Tax at {percent}%"
    :tax(amount) => "Tax of {dollars(amount.cents)}"
    :credit(amount) => "Credit of {dollars(amount.cents)}"
    :bracket(it) =>
      "Tax of {dollars(it.base.cents)} plus {it.rate}% of income over {dollars(it.threshold.cents)}"
  }
}

pub fn due(cents: Due) -> Text {
  if cents < 0 { "Receives {dollars(-cents)}" } else { "Owes {dollars(cents)}" }
}

pub fn expected(wanted: Expected) -> Text {
  match wanted {
    :outcome(it) => outcome(it)
    :amount(cents) => due(cents)
  }
}

pub fn jump(cliff: Cliff) -> Text {
  "{dollars(cliff.jump().abs())} {if cliff.jump() < 0 { "down" } else { "up" }}"
}

pub fn household(who: Household) -> Text {
  "{dollars(who.income)}, age {who.age}, {dependents(who.dependents)}"
}

// ## Sentences that hold typed text

// The app's own words, around a text that someone typed, so that a screen can set that apart. If
// nothing was typed, `typed` is where it would go, so that the redline can line two sentences up.
// `keeps_lines` is for a purpose, which is the one text that's typed in several lines.
pub data Sentence {
  before: Text = "",
  typed: Text = "",
  after: Text = "",
  keeps_lines: Bool = false,
}

pub fn Sentence.text(self) -> Text { "{@before}{@typed}{@after}" }

pub fn rule_name(named: Rule) -> Sentence {
  if named.label.is_blank() { return Sentence { before: "R{named.number}" } }
  Sentence { before: "R{named.number} “", typed: named.label, after: "”" }
}

// A part of a table keeps its place from one revision to the next.
pub type Place = title | purpose | scope | rule(number: Int) | test(number: Int)

// A key for listing places in the order that they're read.
pub table Place.order(self) -> (Int, Int) {
  :title        => (1, 0)
  :purpose      => (2, 0)
  :scope        => (3, 0)
  :rule(number) => (4, number)
  :test(number) => (5, number)
}

pub data Line { place: Place, sentence: Sentence }

// A whole table, with a line for each part, for showing what has changed.
pub fn placed_lines(content: Content) -> List<Line> {
  var heading: List<Line> = [Line { place: :title, sentence: title_line(content.title) }]
  if not content.purpose.is_empty() {
    heading.push(Line { place: :purpose, sentence: purpose_line(content.purpose) })
  }

  heading.push(Line {
    place: :scope,
    sentence: Sentence { before: "Must cover: {ranges(content.scope)}" },
  })

  heading
    + content.rules.map(it => Line { place: :rule(it.number), sentence: rule_line(it) })
    + content.tests.map(it => Line { place: :test(it.number), sentence: test_line(it) })
}

// The history saves these as plain text, and site/src/saved_sentence.stet later finds what was
// typed by each one's first word, and its quotation marks or brackets. So before you reword a line,
// teach that the new wording, and have it go on reading the old.
pub fn lines(content: Content) -> List<Text> {
  placed_lines(content).map(line => line.sentence.text())
}

fn title_line(title: Str) -> Sentence { Sentence { before: "Title: ", typed: title } }

fn purpose_line(purpose: Str) -> Sentence {
  Sentence { before: "Purpose: ", typed: purpose, keeps_lines: true }
}

fn rule_line(rule: Rule) -> Sentence {
  var line = rule_name(rule)
  line.after += ": {outcome(rule.outcome)} for {ranges(rule.region)}"
  line
}

fn test_line(test_case: TestCase) -> Sentence {
  start = "T{test_case.number}: {expected(test_case.expected)} expected for {household(test_case.household)}"
  if test_case.reason.is_empty() { return Sentence { before: start } }
  Sentence { before: "{start} (", typed: test_case.reason, after: ")" }
}
