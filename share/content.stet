// Everything that a table says, which is what a reviewer approves.
import ./finder
import ./limits { Limits }
import ./region { Region }
import ./rule { Rule, Terms }
import ./test_case { Expectation, TestCase }

pub type Title = Text
  where not it.is_blank() and it.char_count() <= 100, "Enter a title of up to 100 characters."

pub type Note = Text where it.char_count() <= 500, "Keep this to 500 characters."

// The finder's work grows with the cube of this, and a person's patience runs out sooner.
pub const max_rules = 100
pub const max_tests = 200

// `scope` is the table's declared ranges. `rules_made` and `tests_made` count the removed ones too,
// so that a number is never used twice.
pub data Content {
  title: Title,
  purpose: Note = "",
  scope: Region,
  rules: List<Rule> = [],
  rules_made: Int = 0,
  tests: List<TestCase> = [],
  tests_made: Int = 0,
}

// What a table has to be before it can be approved.
pub spec fn Content.is_sound(self) -> Bool {
  finder.gives_everyone_one_outcome(@scope, @rules)
    and every test_case in @tests { test_case.is_met_by(@scope, @rules) }
}

pub fn Content.is_ready(self) -> Bool {
  claim result == @is_sound()

  finder.is_complete(@scope, @rules) and @tests.all(it => it.passes(@scope, @rules))
}

pub fn Content.rule(self, number: Int) -> Rule? {
  @rules.first_where(rule => rule.number == number)
}

pub fn Content.adding_rule(take self, terms: Terms) -> Content {
  number = @rules_made + 1
  Content { ..self, rules: @rules + [terms.numbered(number)], rules_made: number }
}

pub fn Content.changing_rule(self, changed: Rule) -> Content {
  Content {
    ..self,
    rules: @rules.map(rule => if rule.number == changed.number { changed } else { rule }),
  }
}

pub fn Content.removing_rule(self, number: Int) -> Content {
  Content { ..self, rules: @rules.filter(rule => rule.number != number) }
}

pub fn Content.test_case(self, number: Int) -> TestCase? {
  @tests.first_where(it => it.number == number)
}

pub fn Content.adding_test(self, expectation: Expectation, set_by: Str) -> Content {
  number = @tests_made + 1
  Content { ..self, tests: @tests + [expectation.numbered(number, set_by)], tests_made: number }
}

pub fn Content.changing_test(self, changed: TestCase) -> Content {
  Content {
    ..self,
    tests: @tests.map(it => if it.number == changed.number { changed } else { it }),
  }
}

pub fn Content.removing_test(self, number: Int) -> Content {
  Content { ..self, tests: @tests.filter(it => it.number != number) }
}

// The part that's the author's to write.
pub fn Content.without_tests(self) -> Content { Content { ..self, tests: [], tests_made: 0 } }

// What the form that starts or describes a table has.
pub data Details { title: Title, purpose: Note = "", ranges: Limits }

pub fn Content.details(self) -> Details {
  Details { title: @title, purpose: @purpose, ranges: Limits(@scope) }
}
