// Everything that a table says, which is what a reviewer approves.
import ./finder
import ./limits { Limits }
import ./region { Region }
import ./rule { Rule, Terms }
import ./test_case { Expectation, TestCase }

pub type Title = Text
  where not it.is_blank() and it.char_count() <= 100, "Enter a title of up to 100 characters."

pub type Note = Text where it.char_count() <= 500, "Keep this to 500 characters."

// The finder's work grows with the cube of this, and a person's patience runs out sooner.
pub const max_rules = 100
pub const max_tests = 200

// `scope` is the table's declared ranges. `rules_made` and `tests_made` count the removed ones too,
// so that a number is never used twice.
pub data Content {
  title: Title,
  purpose: Note = "",
  scope: Region,
  rules: List<Rule> = [],
  rules_made: Int = 0,
  tests: List<TestCase> = [],
  tests_made: Int = 0,
}

// No two rules share a number, and none is above `made`, so the next number is free.
pub spec fn are_numbered(rules: [Rule], made: Int) -> Bool {
  rules.all_distinct(rule => rule.number) and every rule in rules { 1 <= rule.number <= made }
}

pub spec fn Content.is_well_numbered(self) -> Bool {
  @rules_made >= 0
    and @tests_made >= 0
    and are_numbered(@rules, @rules_made)
    and @tests.all_distinct(it => it.number)
    and every test_case in @tests { 1 <= test_case.number <= @tests_made }
}

// This and the next are for the store, which tests its rules as well as proving them.
pub fn have_valid_numbers(rules: [Rule], made: Int) -> Bool {
  claim result == are_numbered(rules, made)

  rules.all(rule => 1 <= rule.number <= made) and every j in 0..rules.size {
    every i in 0..j { rules[i].number != rules[j].number }
  }
}

pub fn Content.has_valid_numbers(self) -> Bool {
  claim result == @is_well_numbered()

  @rules_made >= 0
    and @tests_made >= 0
    and have_valid_numbers(@rules, @rules_made)
    and @tests.all(it => 1 <= it.number <= @tests_made)
    and every j in 0..@tests.size {
      every i in 0..j { @tests[i].number != @tests[j].number }
    }
}

// Each number here is either one that `earlier` is using, or one that it had yet to give out.
pub fn Content.continues(self, earlier: Content) -> Bool {
  @continues_tests(earlier) and @rules_made >= earlier.rules_made and @rules.all(rule => {
    rule.number > earlier.rules_made or earlier.rules.any(kept => kept.number == rule.number)
  })
}

pub fn Content.continues_tests(self, earlier: Content) -> Bool {
  @tests_made >= earlier.tests_made and @tests.all(test_case => {
    test_case.number > earlier.tests_made
      or earlier.tests.any(kept => kept.number == test_case.number)
  })
}

// What every edit owes to the numbering.
pub spec fn Content.keeps_numbering_of(self, earlier: Content) -> Bool {
  @continues(earlier) and if earlier.is_well_numbered() { @is_well_numbered() }
}

// What a table has to be before it can be approved.
pub spec fn Content.is_sound(self) -> Bool {
  finder.gives_everyone_one_outcome(@scope, @rules)
    and every test_case in @tests { test_case.is_met_by(@scope, @rules) }
}

pub fn Content.is_ready(self) -> Bool {
  claim result == @is_sound()

  finder.is_complete(@scope, @rules) and @tests.all(it => it.passes(@scope, @rules))
}

pub fn Content.rule(self, number: Int) -> Rule? {
  @rules.first_where(rule => rule.number == number)
}

pub fn Content.adding_rule(take self, terms: Terms) -> Content {
  claim identical(result, Content { ..self, rules: result.rules, rules_made: result.rules_made })
  claim result.keeps_numbering_of(self)

  number = @rules_made + 1
  Content { ..self, rules: @rules + [terms.numbered(number)], rules_made: number }
}

pub fn Content.changing_rule(self, changed: Rule) -> Content {
  claim identical(result, Content { ..self, rules: result.rules, rules_made: result.rules_made })
  claim result.keeps_numbering_of(self)

  Content {
    ..self,
    rules: @rules.map(rule => if rule.number == changed.number { changed } else { rule }),
  }
}

pub fn Content.removing_rule(self, number: Int) -> Content {
  claim identical(result, Content { ..self, rules: result.rules, rules_made: result.rules_made })
  claim result.keeps_numbering_of(self)

  Content { ..self, rules: @rules.filter(rule => rule.number != number) }
}

pub fn Content.test_case(self, number: Int) -> TestCase? {
  @tests.first_where(it => it.number == number)
}

pub fn Content.adding_test(self, expectation: Expectation, set_by: Str) -> Content {
  claim identical(result, Content { ..self, tests: result.tests, tests_made: result.tests_made })
  claim result.keeps_numbering_of(self)

  number = @tests_made + 1
  Content { ..self, tests: @tests + [expectation.numbered(number, set_by)], tests_made: number }
}

pub fn Content.changing_test(self, changed: TestCase) -> Content {
  claim identical(result, Content { ..self, tests: result.tests, tests_made: result.tests_made })
  claim result.keeps_numbering_of(self)

  Content {
    ..self,
    tests: @tests.map(it => if it.number == changed.number { changed } else { it }),
  }
}

pub fn Content.removing_test(self, number: Int) -> Content {
  claim identical(result, Content { ..self, tests: result.tests, tests_made: result.tests_made })
  claim result.keeps_numbering_of(self)

  Content { ..self, tests: @tests.filter(it => it.number != number) }
}

// The part that's the author's to write.
pub fn Content.without_tests(self) -> Content { Content { ..self, tests: [], tests_made: 0 } }

// What the form that starts or describes a table has.
pub data Details { title: Title, purpose: Note = "", ranges: Limits }

pub fn Content.details(self) -> Details {
  Details { title: @title, purpose: @purpose, ranges: Limits(@scope) }
}
