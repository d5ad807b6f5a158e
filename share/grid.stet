// Lays a table out as a grid, with a row for each band of income and a column for each band of age.
// A band runs from one rule's boundary to the next, so a single cent gets a row like any other.
import ./bands
import ./region { Dependents, Region, Span }
import ./rule { Rule, Verdict }

// Households that the same rules apply to. `width` is how many columns they fill.
pub data Tile { region: Region, width: Int = 1, rule_numbers: List<Int>, verdict: Verdict }
pub data Row { income: Span, tiles: List<Tile> }
pub data Grid { ages: List<Span>, rows: List<Row> }

// Nobody could read a larger grid, and drawing one would stall the page.
const max_cells = 2_500

// Returns the grid for one number of dependents, or none if it would be too large.
pub fn lay_out(scope: Region, rules: [Rule], dependents: Dependents) -> Grid? {
  slice = Region { ..scope, dependents: Span { low: dependents, high: dependents } }
  (incomes, ages) = (bands.all(slice, rules, :income), bands.all(slice, rules, :age))
  if incomes.size * ages.size > max_cells { return none }

  rows =
    incomes.map(income => Row { income, tiles: tiles(Region { ..slice, income }, rules, ages) })
  Grid { ages, rows }
}

fn tiles(row: Region, rules: [Rule], ages: [Span]) -> List<Tile> {
  var found = List<Tile>()
  for age in ages {
    cell = Region { ..row, age }
    rule_numbers = rules.filter(it => it.region.has(cell.first())).map(it => it.number)
    if found.last()?.rule_numbers == rule_numbers {
      edit tile = found[found.size - 1]
      tile.region = Region { ..cell, age: Span { low: tile.region.age.low, high: age.high } }
      tile.width += 1
    } else {
      found.push(Tile {
        region: cell,
        rule_numbers,
        verdict: rule.verdict(row, rules, cell.first()),
      })
    }
  }

  found
}
