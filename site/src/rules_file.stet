// A table's rules as a spreadsheet, for whoever goes on to enact or to program them.
import csv
import ../../share/content { Content }
import ../../share/limits { Limits }
import ../../share/money { Money }
import ../../share/region { Region }
import ../../share/wording

const headings: List<Text> = [
  "Rule", "Name", "Income from", "Income to", "Age from", "Age to", "Dependents from",
  "Dependents to", "Outcome",
]

// The first row has the declared ranges, outside which the rules say nothing.
pub fn as_csv(content: Content) -> Text {
  var sheet = csv.Writer.for_people(',', [:words, :words])
  sheet.write_row(headings)
  sheet.write_row(row("Must cover", content.title, content.scope, ""))
  for rule in content.rules {
    sheet.write_row(row("R{rule.number}", rule.label, rule.region, wording.outcome(rule.outcome)))
  }

  "\u{feff}{sheet.take_text()}"  // Excel needs this mark to read the text as UTF-8.
}

// An end with no limit is left blank, as it is in the forms.
fn row(id: Str, name: Str, region: Region, outcome: Str) -> List<Text> {
  Limits { income, age, dependents } = Limits(region)
  [
    id,
    name,
    amount(income.from),
    amount(income.to),
    count(age.from),
    count(age.to),
    count(dependents.from),
    count(dependents.to),
    outcome,
  ]
}

fn amount(end: Money?) -> Text { end.map(it => it.text().replace(",", "")) else "" }
fn count(end: Int?) -> Text { end.map(it => "{it}") else "" }
