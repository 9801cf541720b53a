// The client's current figures, as a CSV file with a row for each payee.
import csv
import ./cells
import ./records { Account, Cents, Figures, Identity, Mistake, Name, Returns, Tin }
import ./submission { Year }

// Only a table with no rows has no year.
pub data ClientTable { year: Year?, wanted: Returns }

// Every mistake is reported at once, so that the client only has to be asked once.
pub data BadTable { mistakes: List<Mistake> }

const columns: List<Text> = [
  "year", "payer_tin", "account", "payee_tin", "payee_name", "paid", "withheld",
]

data Row { year: Year, identity: Identity, figures: Figures }

pub fn parse(text: Str) -> ClientTable {
  var mistakes = List<Mistake>()
  client = parse_rows(text, edit mistakes) catch e {
    mistakes.push(Mistake { line: e.line, message: "{e.kind.message()}" })
    fail BadTable { mistakes }
  }

  if not mistakes.is_empty() { fail BadTable { mistakes } }
  client
}

// Returns the good rows, and adds a mistake for each of the others.
fn parse_rows(text: Str, edit mistakes: List<Mistake>) -> ClientTable {
  var client = ClientTable { year: none, wanted: Map() }
  var reader = csv.named_reader(text, ',')
  reader.rename_columns(name => name.trim().lower_ascii().replace(" ", "_"))
  missing = columns.filter(column => not reader.names.has(column))
  if not missing.is_empty() {
    mistakes.push(Mistake { line: 1, message: "the header lacks {missing.join(", ")}" })
    return client
  }

  var account_lines = Map<(Tin, Account), Int>()
  while reader.next() {
    if reader.row.all(cell => cell.is_blank()) { continue }
    row = parse_row(reader) catch mistake {
      mistakes.push(mistake)
      continue
    }

    year = client.year else row.year
    first_line =
      account_lines.get_or_insert((row.identity.payer, row.identity.account), reader.line)
    if row.year != year {
      message = "this row is for {row.year}, but the first is for {year}"
      mistakes.push(Mistake { line: reader.line, message })
    } else if first_line != reader.line {
      message = "this payer's account {row.identity.account} is also on line {first_line}"
      mistakes.push(Mistake { line: reader.line, message })
    } else {
      client.year = year
      client.wanted[row.identity] = row.figures
    }
  }

  client
}

fn parse_row(reader: csv.Reader) -> Row {
  year = read_year(reader)
  identity = Identity {
    payer: read_tin(reader, "payer_tin"),
    account: Account.of(cells.agency_spelling(cell_in(reader, "account")))
      else fail bad_text(reader, "account", records.account_width),
    tin: read_tin(reader, "payee_tin"),
    name: Name.of(cells.agency_spelling(cell_in(reader, "payee_name")))
      else fail bad_text(reader, "payee_name", records.name_width),
  }

  paid = read_cents(reader, "paid")
  withheld = if cell_in(reader, "withheld").is_blank() { 0 } else { read_cents(reader, "withheld") }
  Row { year, identity, figures: Figures { paid, withheld } }
}

fn read_year(reader: csv.Reader) -> Year {
  if cell_in(reader, "year").trim().to_int() is some(number) and Year.of(number) is some(year) {
    return year
  }

  fail bad_cell(reader, "year", "four digits")
}

fn read_tin(reader: csv.Reader, column: Str) -> Tin {
  cells.tin(cell_in(reader, column)) else fail bad_cell(reader, column, "nine digits")
}

fn read_cents(reader: csv.Reader, column: Str) -> Cents {
  cells.cents(cell_in(reader, column))
    else fail bad_cell(reader, column, "dollars and whole cents, from 0 to 9,999,999,999.99")
}

fn cell_in(reader: csv.Reader, column: Str) -> Str {
  reader.get(column) else panic("the header has every column")
}

fn bad_text(reader: csv.Reader, column: Str, width: Int) -> Mistake {
  bad_cell(reader, column, "1 to {width} Latin letters, digits or punctuation marks")
}

fn bad_cell(reader: csv.Reader, column: Str, expected: Str) -> Mistake {
  message = "{column} should be {expected}, not \"{cell_in(reader, column)}\""
  Mistake { line: reader.line, message }
}
