test "an amount is read as people write it" {
  expect Money.read(each("30000.5", "30,000.50", " $30,000.50 "))?.cents == 3_000_050
  expect Money.read(each("7", "7.", "7.00"))?.cents == 700
  expect Money.read("0.01")?.cents == 1
  expect Money.read("999,999,999,999.99")?.cents == region.max_cents
}

test "an amount that would need a guess or rounding is refused" {
  expect Money.read(each("", "$", "1.005", "30,50", "3,0000", "-1", "1.-5", "1e3", "1 000")) is none
  expect Money.read(each("1000000000000", "99999999999999999999999")) is none
}

test "what's owed can be up to twice the largest amount" {
  expect Owed.read("$1,999,999,999,999.98")?.cents == 2 * region.max_cents
  expect Owed.read("1,999,999,999,999.99") is none
}

test "an amount reads back as it's shown" (cents: Cents) {
  expect Money.read(dollars(cents)) == Money { cents }
}

expect dollars(5) == "$0.05" and dollars(123_456_789) == "$1,234,567.89"
