import ./records { Cents }
import ./samples { ann, bob, eve, figures, table_of }

fn mistakes_in(text: Str) -> List<Text> {
  _ = parse(text) catch e {
    return e.mistakes.map(each_one => "{each_one.line}: {each_one.message}")
  }

  []
}

test "a table is read as a spreadsheet exports it" {
  text = "\u{feff}Payee Name,Account,Payee TIN,Payer TIN,Paid,Withheld,Year,Comment\r\n"
    + "Ann Lee,a1,200-00-0001,11-0000001,\"$1,200.50\",30,2026,\"two\nlines\"\r\n"
    + ",,,,,,,\r\n"
    + " bob  ray ,B2,200000002,110000001,0,,2026,\r\n"
    + "Eve O’Hara,E5,200000005,110000002,0.02,0.01,2026,\r\n"
  wanted: Returns =
    Map.of_pairs([(ann(), figures(120_050, 3000)), (bob(), figures(0)), (eve(), figures(2, 1))])
  expect parse(text) == ClientTable { year: 2026, wanted }
}

test "a year may be followed by a non-breaking space" {
  expect mistakes_in(table_of(["2026\u{a0},110000001,A1,200000001,Ann Lee,1,0"])) == []
}

test "any space may stand around any cell, and after a dollar sign" {
  space = each(" ", "\t", "\u{a0}", "\u{202f}", "\u{3000}")
  cell = each("2026", "Year", "Payee Name", "11-0000001", "A1", "Ann Lee", "$12", "0.50")
  text = "Year,payer_tin,account,payee_tin,Payee Name,paid,withheld\n"
    + "2026,11-0000001,A1,200000001,Ann Lee,$12,0.50"
  spaced = "{space}{cell.replace("$", "${space}")}{space}"
  expect parse(text.replace(cell, spaced))
    == ClientTable { year: 2026, wanted: Map.of_pairs([(ann(), figures(1200, 50))]) }
}

test "a table may have no rows, but it needs its header" {
  expect parse(table_of([])) == ClientTable { year: none, wanted: Map() }
  expect mistakes_in("year,payer_tin,account,payee_tin,payee_name\n")
    == ["1: the header lacks paid, withheld"]
  expect mistakes_in("")
    == ["1: the header lacks year, payer_tin, account, payee_tin, payee_name, paid, withheld"]
}

test "two payers may use one account number, and one payee may have two accounts" {
  rows = table_of([
    "2026,110000001,A1,200000001,Ann Lee,1,0",
    "2026,110000002,A1,200000001,Ann Lee,2,0",
    "2026,110000001,A2,200000001,Ann Lee,3,0",
  ])
  expect parse(rows).wanted.size == 3
}

test "every bad row is reported" {
  rows = table_of([
    "2026,110000001,A1,200000001,Ann Lee,1,0",
    "2026,110000001,a1,200000009,Amy Poe,1,0",
    "2025,110000001,B2,200000002,Bob Ray,1,0",
    "26,110000001,B3,200000002,Bob Ray,1,0",
    "2026,110000001,B4,20000002,Bob Ray,1,0",
    "2026,110000001,,200000002,Bob Ray,1,0",
    "2026,110000001,B5,200000002,李,1,0",
    "2026,110000001,B6,200000002,Bob Ray,,0",
    "2026,110000001,B7,200000002,Bob Ray,1,0.005",
    "2026,110000001,B8,200000002,Bob Ray,1,200.50,0",
  ])
  expect mistakes_in(rows) == [
    "3: this payer's account A1 is also on line 2",
    "4: this row is for 2025, but the first is for 2026",
    `5: year should be four digits, not "26"`,
    `6: payee_tin should be nine digits, not "20000002"`,
    `7: account should be 1 to 20 Latin letters, digits or punctuation marks, not ""`,
    `8: payee_name should be 1 to 80 Latin letters, digits or punctuation marks, not "李"`,
    `9: paid should be dollars and whole cents, from 0 to 9,999,999,999.99, not ""`,
    `10: withheld should be dollars and whole cents, from 0 to 9,999,999,999.99, not "0.005"`,
    "11: {csv.ErrorKind.wrong_cell_count.message()}",
  ]
}

test "a TIN with its dashes out of place is refused, the payer's or the payee's" {
  rows = table_of([
    "2026,11-0000001,A1,200-00-0001,Ann Lee,1200.50,",
    "2026,11-0000001,B2,12345-6789,Bob Ray,800,80",
    "2026,-110000001,C3,200-00-0003,Cy Day,700,",
  ])
  expected = "nine digits, as in 123456789, 123-45-6789 or 12-3456789"
  expect mistakes_in(rows) == [
    "3: payee_tin should be {expected}, not \"12345-6789\"",
    "4: payer_tin should be {expected}, not \"-110000001\"",
  ]
}

test "a spreadsheet's error is refused as a name or an account, however it's typed" {
  error = each("#N/A", "#REF!", "#VALUE!", "#NAME?", "#DIV/0!", "#NULL!", "#NUM!", "#SPILL!")
  cell = each(copy error, error.lower_ascii(), " {error}\u{a0}", error.replace("#", "＃\u{200b}"))
  rows = table_of([
    "2026,110000001,A1,200000001,{cell},1,0",
    "2026,110000001,{cell},200000002,Bob Ray,1,0",
  ])
  expect mistakes_in(rows) == [
    "2: payee_name should be free of spreadsheet errors, not \"{cell}\"",
    "3: account should be free of spreadsheet errors, not \"{cell}\"",
  ]
}

test "an exponent is refused as an account, but not as a name" {
  cell = each("1.23457E+11", "1e+15", " 0.0E+00\u{a0}", "９Ｅ＋９")
  rows = table_of([
    "2026,110000001,A1,200000001,{cell},1,0",
    "2026,110000001,{cell},200000002,Bob Ray,1,0",
  ])
  expect mistakes_in(rows)
    == ["3: account should be written in full, with no exponent, not \"{cell}\""]
}

test "a name or an account that only resembles an error or an exponent is accepted" {
  cell = each("#1 Plumbing", "N/A", "#N/A 2", "#REF", "12E45", "12E+45", "AE+1", "1E+5A", "1.AE+5")
  expect mistakes_in(table_of(["2026,110000001,{cell},200000001,{cell},1,0"])) == []
}

// What Windows-1252 gives to the bytes from hex 80 to 9F. For the others, it's the same as Latin-1.
const windows_chars = "€\u{81}‚ƒ„…†‡ˆ‰Š‹Œ\u{8d}Ž\u{8f}\u{90}‘’“”•–—˜™š›œ\u{9d}žŸ"

type Garbling = as_latin_1 | as_windows_1252 | question_marks

fn garble(text: Str, how: Garbling) -> Text {
  match how {
    :as_latin_1 => Text.from_latin1(text.bytes)
    :as_windows_1252 => text.bytes.map(byte => "{windows_char(byte)}").join("")
    :question_marks =>
      text.char_list().map(char => if Int(char) < 0x80 { "{char}" } else { "?" }).join("")
  }
}

fn windows_char(byte: u8) -> Char {
  if 0x80 <= byte < 0xa0 { windows_chars.char_list()[byte - 0x80] } else { Char(byte) }
}

// Tries the cell as a name on one row, and as an account on another.
fn refusals_of(cell: Str) -> Int {
  mistakes_in(table_of([
    "2026,110000001,A1,200000001,\"{cell}\",1,0",
    "2026,110000001,\"{cell}\",200000002,Bob Ray,1,0",
  ])).size
}

test "a cell is refused whichever of Europe's Latin letters or signs an export has garbled" {
  how = each(Garbling.all)
  for code in 0xa0..0x180 {
    char = Char.of(u32(code)) else panic("these are all characters")
    at_end: List<Text> = if how is :question_marks { [] } else { ["Lop{char}"] }
    for cell in at_end + ["{char}pez", "L{char}PEZ"] {
      expect (cell, refusals_of(garble(cell, how))) == (cell, 2)
    }
  }
}

test "of all the pairs of Latin-1 or Windows-1252 characters, just these are misdecoded" {
  for first in 0..256 {
    for second in 0..256 {
      is_garbled = 0xc2 <= first <= 0xc5 and 0x80 <= second <= 0xbf
      for char in [Char(u8(second)), windows_char(u8(second))] {
        cell = "{windows_char(u8(first))}{char}"
        expect (cell, cells.is_misdecoded(cell)) == (cell, is_garbled)
      }
    }
  }
}

test "a question mark is judged as it would be filed" {
  expect refusals_of(each("Nguy？n", "Nguy?\u{200b}n", "Nguy?ñ", "?Øre")) == 2
}

test "a name or an account that only resembles a garbled one is accepted" {
  expect refusals_of(each("JOÃO PÄÄKKÖNEN", "Guess?, Inc.", "Jos?", "Jos? Lee", "A?1", "Å ³")) == 0
}

test "three digits after the point are refused, and other amounts aren't" {
  row = "2026,110000001,A1,200000001,Ann Lee"
  damaged = each("12.400", "0.000", ".400", `" $1,234.500 "`)
  expect mistakes_in(table_of(["{row},{damaged},0", "{row},9999,{damaged}"])).size == 2

  (sound, cents) = each(("12.4", 1240), ("12.40", 1240), ("12.4000", 1240), (`"12,400"`, 1_240_000))
  expect parse(table_of(["{row},{sound},{sound}"])).wanted[ann()] == figures(cents, cents)
}

// The amount is chosen first and then written, so this doesn't rely on any rule for reading one.
test "an amount is read as what the client meant, or refused, whichever marks it's written with" (
  amount: Cents,
) {
  for (thousands, point) in [(",", "."), (".", ","), (" ", ","), ("'", "."), ("", "."), ("", ",")] {
    for shift in 0..12 {
      dollars = amount / 100 / 10.pow(shift)
      whole = dollars.with_commas().replace(",", thousands)
      expect_exact_or_refused(whole, dollars * 100)
      cents = amount % 100
      expect_exact_or_refused("{whole}{point}{cents.zero_pad(2)}", dollars * 100 + cents)
    }
  }
}

fn expect_exact_or_refused(written: Str, meant: Cents) {
  for cell in ["\"{written}\"", "\" $ {written}\u{a0}\""] {
    client = parse(table_of(["2026,110000001,A1,200000001,Ann Lee,{cell},{cell}"])) catch _ {
      continue
    }

    expect (written, client.wanted[ann()]) == (written, figures(meant, meant))
  }
}

test "as much may be withheld as was paid, but not a cent more" {
  rows = table_of([
    "2026,110000001,A1,200000001,Ann Lee,50.00,50",
    "2026,110000001,B2,200000002,Bob Ray,80.00,80.01",
    "2026,110000001,C3,200000003,Cy Day,0,$.01",
  ])
  expect mistakes_in(rows) == [
    `3: withheld should be no more than was paid, not "80.01"`,
    `4: withheld should be no more than was paid, not "$.01"`,
  ]
}

test "a name that's too long for its columns is refused, and not cut short" {
  expect mistakes_in(table_of(["2026,110000001,A1,200000001,{"x".repeat(80)},1,0"])).is_empty()
  expect mistakes_in(table_of(["2026,110000001,A1,200000001,{"x".repeat(81)},1,0"])).size == 1
}

test "a blank row is skipped, however many cells it has" {
  rows = table_of([each(" ", ",,", ",,,,,,,,,,"), "2026,110000001,A1,200000001,Ann Lee,1,0"])
  expect parse(rows).wanted == Map.of_pairs([(ann(), figures(100))])
}

test "a blank row above the header is skipped too" {
  rows = each(" ", ",,,,,,") + "\n" + table_of(["2026,110000001,A1,200000001,Ann Lee,1,0"])
  expect parse(rows).wanted == Map.of_pairs([(ann(), figures(100))])
}

test "the rows after one with too few or too many cells are still checked" {
  rows = table_of([
    "2026,110000001,A1,200000001,Ann Lee,1",
    "2026,110000001,B2,200000002,Bob Ray,1,200.50,0",
    "2026,110000001,C3,20000003,Cy Day,1,0",
  ])
  expect mistakes_in(rows) == [
    "2: {csv.ErrorKind.wrong_cell_count.message()}",
    "3: {csv.ErrorKind.wrong_cell_count.message()}",
    `4: payee_tin should be nine digits, not "20000003"`,
  ]
}

test "a quote that isn't closed is refused, and doesn't swallow the rows after it" {
  rows = table_of([
    "2026,110000001,A1,200000001,Ann Lee,1,0",
    `2026,110000001,B2,200000002,Bob Ray,1,"0`,
    "2026,110000001,C3,200000003,Cy Day,1,0",
  ])
  expect mistakes_in(rows) == ["3: {csv.ErrorKind.unclosed_quote.message()}"]
}

test "a column that's read can't appear twice, but one that's ignored can" {
  header = table_of([]).trim_end()
  expect mistakes_in("{header}, Paid") == ["1: {csv.ErrorKind.duplicate_column.message()}"]
  expect mistakes_in("{header},note,note").is_empty()
}

// The claims would let `parse` refuse a good table, and don't say which lines it reports.
type Pick = Int where 0 <= it <= 2
type Flaw = other_year | no_amount | short | zip_code | failed_lookup | exponent

type Typed = blank(Pick) | filled(account: Pick, paid: Cents, withheld: Cents) | flawed(Flaw)

const blank_rows: List<Text> = ["", " ,", ",,,,,,"]

test "a table is accepted, or its bad lines are reported, as a model says" (
  above_header: List<Pick>,
  typed: List<Typed>,
) {
  var rows: List<Text> = ["2026,110000001,A1,200000001,Ann Lee,1,0"]
  var wanted: Returns = Map.of_pairs([(ann(), figures(100))])
  var bad_lines = List<Int>()
  for index, row in typed {
    line = above_header.size + index + 3
    match row {
      :blank(kind) => rows.push(blank_rows[kind])
      :filled(account, paid, withheld) => {
        rows.push(
          "2026,110000001,{account},200000002,Bob Ray,{in_dollars(paid)},{in_dollars(withheld)}"
        )
        identity = samples.payee("{account}", "200000002", "BOB RAY")
        if withheld > paid or wanted.put(identity, figures(paid, withheld)) is not none {
          bad_lines.push(line)
        }
      }
      :flawed(flaw) => {
        rows.push(match flaw {
          :other_year => "2025,110000001,X{index},200000003,Cy Day,1,0"
          :no_amount => "2026,110000001,X{index},200000003,Cy Day,,0"
          :short => "2026,110000001,X{index},200000003,Cy Day,1"
          :zip_code => "2026,110000001,X{index},20000-0003,Cy Day,1,0"
          :failed_lookup => "2026,110000001,X{index},200000003,#N/A,1,0"
          :exponent => "2026,110000001,1E+{index},200000003,Cy Day,1,0"
        })

        bad_lines.push(line)
      }
    }
  }

  text = above_header.map(kind => "{blank_rows[kind]}\n").join("") + table_of(rows)
  if bad_lines.is_empty() {
    expect parse(text) == ClientTable { year: 2026, wanted }
  } else {
    expect mistakes_in(text).map(mistake => mistake.cut(':').0.to_int())
      == bad_lines.map(line => some(line))
  }
}

fn in_dollars(cents: Cents) -> Text { "{cents / 100}.{(cents % 100).zero_pad(2)}" }
