// The client's current figures, as a CSV file with a row for each payee.
import csv
import ./cells
import ./records { Account, Cents, Figures, Identity, Mistake, Name, Returns, Tin }
import ./submission { Year }

// Only a table with no rows has no year.
pub data ClientTable { year: Year?, wanted: Returns }

// Every mistake is reported at once, so that the client only has to be asked once.
pub data BadTable { mistakes: List<Mistake> }

const columns: List<Text> = [
  "year", "payer_tin", "account", "payee_tin", "payee_name", "paid", "withheld",
]

data Row { year: Year, identity: Identity, figures: Figures }
data Cell { column: Str, text: Str }
data BadRow { message: Text }

pub fn parse(text: Str) -> ClientTable {
  var mistakes = List<Mistake>()
  client = parse_rows(text, edit mistakes) catch e {
    mistakes.push(Mistake { line: e.line, message: "{e.kind.message()}" })
    fail BadTable { mistakes }
  }

  if not mistakes.is_empty() { fail BadTable { mistakes } }
  client
}

// Returns the good rows, and adds a mistake for each of the others.
fn parse_rows(text: Str, edit mistakes: List<Mistake>) -> ClientTable {
  var client = ClientTable { year: none, wanted: Map() }

  // A `named_reader` would stop at the first row of another length, even a blank one.
  var reader = csv.reader(text, ',')
  names = if reader.next() { column_names(reader.row) } else { [] }
  if header_mistake(names) is some(message) {
    mistakes.push(Mistake { line: reader.line, message })
    return client
  }

  var account_lines = Map<(Tin, Account), Int>()
  while reader.next() {
    if is_blank(reader.row) { continue }
    row = parse_row(names, reader.row) catch bad {
      mistakes.push(Mistake { line: reader.line, message: bad.message })
      continue
    }

    year = client.year else row.year
    account = (row.identity.payer, row.identity.account)
    first_line = account_lines.get(account)
    if row.year != year {
      message = "this row is for {row.year}, but the first is for {year}"
      mistakes.push(Mistake { line: reader.line, message })
    } else if first_line is some(line) {
      message = "this payer's account {row.identity.account} is also on line {line}"
      mistakes.push(Mistake { line: reader.line, message })
    } else {
      client.year = year
      client.wanted[row.identity] = row.figures
    }

    _ = account_lines.get_or_insert(account, reader.line)
  }

  client
}

fn column_names(header: [Text]) -> List<Text> {
  header.map(name => name.trim().lower_ascii().replace(" ", "_"))
}

fn header_mistake(names: [Text]) -> Text? {
  missing = columns.filter(column => not names.has(column))
  if not missing.is_empty() { return "the header lacks {missing.join(", ")}" }
  if columns.any(column => names.count(name => name == column) > 1) {
    return "{csv.ErrorKind.duplicate_column.message()}"
  }

  none
}

fn is_blank(row: [Text]) -> Bool { row.all(cell => cell.is_blank()) }

fn parse_row(names: [Text], row: [Text]) -> Row {
  if row.size != names.size {
    fail BadRow { message: "{csv.ErrorKind.wrong_cell_count.message()}" }
  }

  year = read_year(cell_in(names, row, "year"))
  identity = Identity {
    payer: read_tin(cell_in(names, row, "payer_tin")),
    account: read_account(cell_in(names, row, "account")),
    tin: read_tin(cell_in(names, row, "payee_tin")),
    name: read_name(cell_in(names, row, "payee_name")),
  }

  paid = read_cents(cell_in(names, row, "paid"))
  withheld_cell = cell_in(names, row, "withheld")
  withheld = if withheld_cell.text.is_blank() { 0 } else { read_cents(withheld_cell) }
  Row { year, identity, figures: Figures { paid, withheld } }
}

fn cell_in(names: [Text], row: [Text], column: Str) -> Cell {
  at = names.find_where(name => name == column) else panic("the header has every column")
  Cell { column, text: row[at] }
}

fn read_year(cell: Cell) -> Year {
  cells.year(cell.text) else fail bad_cell(cell, "four digits")
}

fn read_tin(cell: Cell) -> Tin { cells.tin(cell.text) else fail bad_cell(cell, "nine digits") }

fn read_account(cell: Cell) -> Account {
  cells.account(cell.text) else fail bad_text(cell, records.account_width)
}

fn read_name(cell: Cell) -> Name {
  cells.name(cell.text) else fail bad_text(cell, records.name_width)
}

fn read_cents(cell: Cell) -> Cents {
  cells.cents(cell.text)
    else fail bad_cell(cell, "dollars and whole cents, from 0 to 9,999,999,999.99")
}

fn bad_text(cell: Cell, width: Int) -> BadRow {
  bad_cell(cell, "1 to {width} Latin letters, digits or punctuation marks")
}

fn bad_cell(cell: Cell, expected: Str) -> BadRow {
  BadRow { message: "{cell.column} should be {expected}, not \"{cell.text}\"" }
}
