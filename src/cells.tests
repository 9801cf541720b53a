test "a TIN has nine digits, with or without dashes" {
  expect tin(each("012345678", "012-34-5678", " 01-2345678 ")) == "012345678"
  expect tin(each("", "12345678", "1234567890", "12345678X", "123 45 6789")) is none
}

test "amounts are read to the cent" {
  expect cents(each("1234.5", "1234.50", "1,234.50", " $1,234.500 ", "$ 1234.50")) == 123_450
  expect cents("1,234") == 123_400
  expect cents(each("0.07", ".07")) == 7
  expect cents(each("0", "0.00")) == 0
  expect cents("9,999,999,999.99") == records.max_cents
}

test "every amount reads back, with or without commas" (amount: Cents) {
  dollars = amount / 100
  expect cents("{dollars}.{(amount % 100).zero_pad(2)}") == amount
  expect cents("${dollars.with_commas()}.{(amount % 100).zero_pad(2)}") == amount
}

test "an amount that would need rounding or guessing is refused" {
  expect cents(each("", "$", ".", "1.", "1.005", "1.2.3", "1.2x", "1 000", "n/a")) is none
  expect cents(each("-5", "+5", "(5.00)", "1.23457E+11", "1e3", "1.e0")) is none
  expect cents(each("12,50", "0,125", ",125", "1234,567", "1,,234", "1.234,50")) is none
  expect cents(each("10000000000.00", "99999999999999999999999")) is none
}

test "capitals, spaces and accents don't change a name" {
  retyped =
    each("José O’Neil", " jose\t o'neil\n", "JOSE\u{301}\u{a0}O´NEIL", "Jo\u{200b}se O'Neil")
  expect agency_spelling(retyped) == "JOSE O'NEIL"
  expect agency_spelling("Søren Weiß–Łukasz") == "SOREN WEISS-LUKASZ"
}

test "other scripts aren't dropped from a name" { expect agency_spelling("Li 李") == "LI 李" }
