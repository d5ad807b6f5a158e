// Reading a table's screen, from the top down, and filling in its forms.
import test_tabs { BrowserTab, css }

// What a table's heading says of its original, and then of each copy.
pub fn relatives(tab: BrowserTab) -> List<Text> { tab.texts(css(".original, .copies li")) }

pub data Checks { gaps: Int = 0, conflicts: Int = 0, failing_tests: Int = 0, cliffs: Int = 0 }

pub fn checks(tab: BrowserTab) -> Checks {
  counts = tab.texts(css(".checks dd")).map(it => it.to_int() else panic("that isn't a count"))
  [gaps, conflicts, failing_tests, cliffs] = counts else panic("there are four counts")
  Checks { gaps, conflicts, failing_tests, cliffs }
}

// What kind of household the card says that it has, such as "Gap".
pub fn badges(tab: BrowserTab) -> List<Text> { tab.texts(css(".case > .row > .badge")) }

// The income, age and dependents of the household on the card.
pub fn facts(tab: BrowserTab) -> List<Text> { tab.texts(css(".facts dd")) }

pub fn try_household(tab: BrowserTab, income: Str, age: Str, dependents: Str) {
  tab.type("Try an income ($)", income)
  tab.type("At age", age)
  tab.type("With dependents", dependents)
  tab.click("Try it")
}

// What the card says of a household that's 30 years old, with no dependents.
pub fn due_at(tab: BrowserTab, income: Str) -> List<Text> {
  try_household(tab, income, "30", "0")
  tab.texts(css(".case .due"))
}

// Steps from the card that's showing to the last, and reads back each one's age, dependents, jump
// and sides.
pub fn cliffs_on(tab: BrowserTab) -> List<Text> {
  var found = List<Text>()
  loop {
    jump =
      tab.texts(css(".verdict"))[0].replace("With one more cent of income, the amount jumps ", "")
    sides = tab.texts(css(".cliff-side :is(h3, li > :first-child, .due)"))
      .join(" ")
      .replace(" At", ", At")
    found.push("age {facts(tab)[1]}, {facts(tab)[2]}: {jump.strip_suffix(".") else jump}, {sides}")
    if tab.is_disabled("Next household") { return found }
    tab.click("Next household")
  }
}

// The list of rules, cell by cell.
pub fn rule_cells(tab: BrowserTab) -> List<Text> {
  tab.texts(css(".rules tbody td")).filter(it => not it.is_blank())
}

// One column of the list of tests, counting from 1.
pub fn column(tab: BrowserTab, position: Int) -> List<Text> {
  tab.texts(css(".tests tbody td:nth-child({position})"))
}

// What the redline strikes out, and what it inserts.
pub fn marks(tab: BrowserTab) -> (List<Text>, List<Text>) {
  (tab.texts(css(".redline del")), tab.texts(css(".redline ins")))
}

pub fn starts_from(tab: BrowserTab, revision: Int, reviewer_name: Str) -> Bool {
  tab.is_visible("The redline starts from revision {revision}, approved by {reviewer_name}.")
}

pub const all_withdrawn =
  "Every approval of this table was withdrawn, so there's no redline. Read the whole table."

// Fills in a bracket, in a rule's form or a test's.
pub fn type_figures(tab: BrowserTab, base: Str, rate: Str, threshold: Str) {
  tab.type("Base ($)", base)
  tab.type("Rate (%)", rate)
  tab.type("Threshold ($)", threshold)
}
