// Dollars, as people type and read them.
import ./region { Cents }

pub data Money { cents: Cents }

pub Money is Shown, FromText {
  misfit = "must be dollars and whole cents, such as 30,000.50"

  fn text(self) -> Text {
    "{(@cents / 100).with_commas()}.{(@cents % 100).zero_pad(2)}"
  }

  // Accepts 30000, 30,000.5 and $30,000.50. It never rounds, and it refuses a misplaced comma,
  // since whoever types 30,50 doesn't mean 3,050.
  fn read(text: Str) -> Money? {
    (whole, fraction) = (text.trim().strip_prefix("$") else text.trim()).cut('.')
    dollars = try whole.replace(",", "").parse_digits(10)
    if dollars > region.max_cents / 100 { return none }
    if whole.has(',') and whole != dollars.with_commas() { return none }

    decimals = fraction else ""
    if decimals.size > 2 { return none }
    cents = try decimals.pad_end(2, '0').parse_digits(10)
    Money { cents: try Cents.of(dollars * 100 + cents) }
  }
}

pub fn dollars(cents: Cents) -> Text { "${Money { cents }}" }
