// A tax rate, as people type and read it.

pub type Exact = Decimal(3)

pub data Percent { value: Exact } where 0 < value <= 100

pub Percent is Shown, FromText {
  misfit = "must be above 0 and up to 100, with at most three decimals"

  fn text(self) -> Text { @value.text().without_trailing_zeros() }

  fn read(text: Str) -> Percent? {
    value = try Exact.read(text.trim().strip_suffix("%") else text.trim())
    if 0 < value <= 100 { Percent { value } } else { none }
  }
}

pub fn Percent.new(value: Exact) -> Percent { Percent { value } }

expect Percent.read(each("7.5", "7.500", " 7.5% "))?.text() == "7.5"
expect Percent.read(each("0", "100.001", "7.1234", "-1", "7,5", "")) is none

// Rates are saved as text too, so one that didn't read back would change a table.
test "every rate reads back as it's shown" {
  for thousandths in 1..=100_000 {
    rate = Percent(Exact.units(thousandths))
    expect Percent.read(rate.text()) == rate
  }
}
