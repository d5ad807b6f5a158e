// Dollars, as people type and read them.
import ./region { Cents }

pub data Money { cents: Cents }

pub Money is Shown, FromText {
  misfit = "must be dollars and whole cents, such as 30,000.50"

  fn text(self) -> Text { figure(@cents) }

  fn read(text: Str) -> Money? {
    claim every cents in 0..=region.max_cents { (result?.cents == cents) == spells(text, cents) }

    Money { cents: try Cents.of((try Owed.read(text)).cents) }
  }
}

// The largest base, plus all of the largest income.
pub const max_owed = 2 * region.max_cents

// What a household owes, which can be more than any income or any figure in a rule.
pub data Owed { cents: Int } where 0 <= cents <= max_owed

pub Owed is Shown, FromText {
  misfit = "must be dollars and whole cents, such as 30,000.50"

  fn text(self) -> Text { figure(@cents) }

  // Accepts 30000, 30,000.5 and $30,000.50. It never rounds, and it refuses a misplaced comma,
  // since whoever types 30,50 doesn't mean 3,050.
  fn read(text: Str) -> Owed? {
    claim every cents in 0..=max_owed { (result?.cents == cents) == spells(text, cents) }

    (whole, fraction) = (text.trim().strip_prefix("$") else text.trim()).cut('.')
    dollars = try read_dollars(whole)
    cents = dollars * 100 + (try read_cents(fraction else ""))
    if cents <= max_owed { Owed { cents } } else { none }
  }
}

fn figure(cents: Size) -> Text { "{(cents / 100).with_commas()}.{(cents % 100).zero_pad(2)}" }

pub fn dollars(cents: Size) -> Text { "${figure(cents)}" }

// The ways to type an amount. Spaces around it, a dollar sign and the decimal point are optional.
spec fn spells(text: [u8], cents: Int) -> Bool {
  trimmed = text.trim()
  (whole, fraction) = (if trimmed.first() == '$' { trimmed[1..] } else { trimmed }).cut('.')
  spells_dollars(whole, cents / 100) and spells_cents(fraction else [], cents % 100)
}

spec fn spells_dollars(text: [u8], dollars: Int) -> Bool {
  text == decimal_with_commas(dollars)
    or (text.size > 0 and are_digits(text) and value_of_digits(text, 10) == dollars)
}

spec fn spells_cents(text: [u8], cents: Int) -> Bool {
  are_digits(text) and match text.size {
    0 => cents == 0
    1 => cents == 10 * (text[0] - '0')
    2 => cents == 10 * (text[0] - '0') + (text[1] - '0')
    else => false
  }
}

spec fn are_digits(text: [u8]) -> Bool {
  every c in text { '0' <= c <= '9' }
}

const max_dollars = max_owed / 100

fn read_dollars(text: Str) -> Int? {
  claim if result is some(dollars) {
    0 <= dollars <= max_dollars and spells_dollars(text, dollars)
  }

  claim every dollars in 0..=max_dollars {
    if spells_dollars(text, dollars) { result == dollars }
  } by {
    decimal_without_commas(dollars)
    number_reads_back(dollars, 0)
  }

  proof replacing_drops_commas(text)
  dollars = try text.replace(",", "").parse_digits(10)
  if dollars > max_dollars { return none }
  if text.has(',') and text != dollars.with_commas() { return none }
  dollars
}

fn read_cents(text: Str) -> Int? {
  claim if result is some(cents) { 0 <= cents < 100 and spells_cents(text, cents) }
  claim every cents in 0..100 {
    if spells_cents(text, cents) { result == cents }
  }

  if text.size > 2 { return none }
  text.pad_end(2, '0').parse_digits(10)
}

proof fn replacing_drops_commas(text: [u8]) {
  claim text.replace(",", "") == text.filter(c => c != ',')

  if text.find_bytes(",") is some(at) {
    replacing_drops_commas(text[at + 1..])
    prove text[..at].filter(c => c != ',') == text[..at]
  }
}

// Whatever the app shows, in a form's field or with its dollar sign, is read back to the cent.
pub proof fn amounts_read_back(money: Money) {
  claim Money.read(money.text()) == money
  claim Money.read(dollars(money.cents)) == money
}

pub proof fn owed_amounts_read_back(owed: Owed) {
  claim Owed.read(owed.text()) == owed
  claim Owed.read(dollars(owed.cents)) == owed

  prove spells(owed.text(), owed.cents)
  prove spells(dollars(owed.cents), owed.cents)
}
