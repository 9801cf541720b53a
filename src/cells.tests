test "a TIN has nine digits, with or without dashes" {
  expect tin(each("012345678", "012-34-5678", " 01-2345678 ")) == "012345678"
  expect tin(each("", "12345678", "1234567890", "12345678X", "123 45 6789")) is none
}

test "of all the mixes of digits and dashes, just three are a TIN" {
  var accepted = List<Text>()
  for size in 0..=13 {
    for dashes in 0..2.pow(size) {
      var cell = ""
      for place in 0..size {
        cell.add(if ((dashes >> place) & 1) == 1 { "-" } else { "7" })
      }

      if tin(cell) is not none { accepted.push(cell) }
    }
  }

  expect accepted == ["777777777", "77-7777777", "777-77-7777"]
}

test "of all the short mixes of digits, points, Es and signs, just these are exponents" {
  var found = List<Text>()
  for size in 1..=7 {
    for code in 0..5.pow(size) {
      var cell = ""
      for place in 0..size { cell.add(["7", ".", "E", "+", "-"][code / 5.pow(place) % 5]) }
      if is_exponent(cell) { found.push(cell) }
    }
  }

  expect found.sorted() == ["7.77E+7", "7.7E+7", "7.7E+77", "7E+7", "7E+77", "7E+777", "7E+7777"]
}

test "amounts are read to the cent" {
  expect cents(each("1234.5", "1234.50", "1,234.50", " $1,234.5000 ", "$ 1234.50")) == 123_450
  expect cents("1,234") == 123_400
  expect cents(each("0.07", ".07")) == 7
  expect cents(each("0", "0.00")) == 0
  expect cents("9,999,999,999.99") == records.max_cents
}

test "every amount reads back, with or without commas" (amount: Cents) {
  dollars = amount / 100
  expect cents("{dollars}.{(amount % 100).zero_pad(2)}") == amount
  expect cents("${dollars.with_commas()}.{(amount % 100).zero_pad(2)}") == amount
}

test "an amount that would need rounding or guessing is refused" {
  expect cents(each("", "$", ".", "1.", "1.005", "1.2.3", "1.2x", "1 000", "n/a")) fails :not_cents
  expect cents(each("-5", "+5", "(5.00)", "1.23457E+11", "1e3", "1.e0")) fails :not_cents
  expect cents(each("12,50", "0,125", ",125", "1234,567", "1,,234", "1.234,50")) fails :not_cents
  expect cents(each("10000000000.00", "99999999999999999999999")) fails :not_cents
}

test "three digits after the point are refused, even if they'd make whole cents" {
  expect cents(each("12.400", "0.000", ".400", " $1,234.500 ")) fails :three_places
}

// A plain model of an amount. It takes commas only where it would have put them itself.
fn model_cents(cell: Str) -> Int? {
  var dollars = 0, at = 0
  while at < cell.size and cell[at] != '.' {
    if cell[at] != ',' { dollars = dollars * 10 + Int(cell[at] - '0') }
    at += 1
  }

  if cell[..at].has(',') and cell[..at] != dollars.with_commas() { return none }
  if cell.is_empty() or at == cell.size - 1 { return none }
  var worth = 100, total = dollars * 100
  for byte in cell.bytes[min(at + 1, cell.size)..] {
    worth /= 10
    if not byte.is_digit() or (worth == 0 and byte != '0') { return none }
    total += worth * Int(byte - '0')
  }

  total
}

test "every short mix of digits, points and commas is read as a model reads it" {
  size = each(0..=7)
  for code in 0..4.pow(size) {
    var cell = ""
    for place in 0..size { cell.add(["0", "7", ".", ","][code / 4.pow(place) % 4]) }
    match model_cents(cell) {
      none => expect cents(cell) fails :not_cents
      some(_) if cell.cut('.').1?.size == 3 => expect cents(cell) fails :three_places
      some(amount) => expect (cell, Int(cents(cell))) == (cell, amount)
    }
  }
}

test "a TIN keeps its digits, in order" (number: u32) {
  digits = (Int(number) % 1_000_000_000).zero_pad(9)
  expect tin("{digits[..3]}-{digits[3..5]}-{digits[5..]}") == digits
  expect tin("{digits[..2]}-{digits[2..]}") == digits
}

test "a letter with no accent to drop is spelled out" {
  expect agency_spelling("æ œ ø ł đ ð ħ þ ß ẞ “x” ‐–—") == `AE OE O L D D H TH SS SS "X" ---`
}

test "a name that's spelled as the agency does is left alone" (codes: List<u8>) {
  var text = "X"
  for code in codes.first_items(78) { text.push_char(Char(32 + code % 95)) }
  spelled = text.upper_ascii().words().list().join(" ")
  expect agency_spelling(text) == spelled and agency_spelling(spelled) == spelled
  if any at in 1..spelled.size { spelled[at - 1] == '?' and spelled[at] is 'A'..='Z' } {
    expect name(text) fails :garbled
  } else {
    expect name(text) == spelled and name(spelled) == spelled
  }
}

test "capitals, spaces and accents don't change a name" {
  retyped =
    each("José O’Neil", " jose\t o'neil\n", "JOSE\u{301}\u{a0}O´NEIL", "Jo\u{200b}se O'Neil")
  expect agency_spelling(retyped) == "JOSE O'NEIL"
  expect agency_spelling("Søren Weiß–Łukasz") == "SOREN WEISS-LUKASZ"
}

test "other scripts aren't dropped from a name" { expect agency_spelling("Li 李") == "LI 李" }
