// The client's current figures, as a CSV file with a row for each payee.
import csv
import ./cells { Column }
import ./records { AccountKey, Figures, Identity, Mistake, Returns, Tin }
import ./submission { Year }

// Only a table with no rows has no year.
pub data ClientTable { year: Year?, wanted: Returns }

// Every mistake is reported at once, so that the client only has to be asked once.
pub data BadTable { mistakes: List<Mistake> }

data Row { year: Year, identity: Identity, figures: Figures }
data Cell { column: Column, text: Str }
data BadRow { message: Text }

pub fn parse(text: Str) -> ClientTable {
  // A table is only accepted if each row that isn't blank became one return, and nothing else did.
  claim if succeeds {
    has_each_column_once(header_of(text))
      and is_read_from(result, header_of(text), rows_of(text), 0)
      and has_every_row(result, header_of(text), rows_of(text))
  }

  claim if succeeds { has_distinct_accounts(result.wanted) }
  claim if succeeds {
    every identity, figures in result.wanted { is_undamaged(identity, figures) }
  }

  claim if fails BadTable(bad) { not bad.mistakes.is_empty() }

  var mistakes = List<Mistake>()
  client = parse_rows(text, edit mistakes) catch e {
    mistakes.push(Mistake { line: e.line, message: "{e.kind.message()}" })
    fail BadTable { mistakes }
  }

  if not mistakes.is_empty() { fail BadTable { mistakes } }
  client
}

// Returns the good rows, and adds a mistake for each of the others.
fn parse_rows(text: Str, edit mistakes: List<Mistake>) -> ClientTable {
  proved require mistakes.is_empty()
  claim if succeeds { has_distinct_accounts(result.wanted) }
  claim if succeeds {
    every identity, figures in result.wanted { is_undamaged(identity, figures) }
  }

  claim if succeeds and has_each_column_once(header_of(text)) {
    is_read_from(result, header_of(text), rows_of(text), mistakes.size)
  }

  claim if succeeds and mistakes.is_empty() {
    has_each_column_once(header_of(text)) and has_every_row(result, header_of(text), rows_of(text))
  }

  var client = ClientTable { year: none, wanted: Map() }

  // A `named_reader` would stop at the first row of another length, even a blank one.
  var reader = csv.reader(text, ',')
  header = if next_filled_row(edit reader) {
    reader.row.map(cell => cells.column(cell))
  } else {
    []
  }

  if header_mistake(header) is some(message) {
    mistakes.push(Mistake { line: reader.line, message })
    return client
  }

  var account_lines = Map<AccountKey, Int>()
  prove header == header_of(text)
  spec rows = rows_of(text)
  spec var done = 0
  while reader.next() {
    invariant reader.separator_byte() == ',' and not reader.is_exact()
    invariant 0 <= done <= rows.size and csv.table_of(reader.remaining(), ',') == rows[done..]
    invariant every identity, _ in client.wanted { account_lines.has(identity.account_key()) }

    invariant client.year is not none or client.wanted.is_empty()
    invariant has_distinct_accounts(client.wanted)
    invariant every identity, figures in client.wanted { is_undamaged(identity, figures) }
    invariant is_read_from(client, header, rows[..done], mistakes.size)
    invariant if mistakes.is_empty() { has_every_row(client, header, rows[..done]) }

    prove reader.row.map(cell => cell.bytes) == rows[done]
    prove rows[..done + 1] == rows[..done] + [rows[done]]
    spec done += 1
    if is_blank(reader.row) { continue }
    row = parse_row(header, reader.row) catch bad {
      mistakes.push(Mistake { line: reader.line, message: bad.message })
      continue
    }

    prove says(header, rows[done - 1], row.year, row.identity, row.figures)
    year = client.year else row.year
    account = row.identity.account_key()
    first_line = account_lines.get(account)
    if row.year != year {
      message = "this row is for {row.year}, but the first is for {year}"
      mistakes.push(Mistake { line: reader.line, message })
    } else if first_line is some(line) {
      message = "this payer's account {row.identity.account} is also on line {line}"
      mistakes.push(Mistake { line: reader.line, message })
    } else {
      client.year = year
      client.wanted[row.identity] = row.figures
    }

    _ = account_lines.get_or_insert(account, reader.line)
  }

  client
}

// Reads on to the next row that isn't blank, and returns false if there's none.
fn next_filled_row(edit reader: csv.Reader) -> Bool {
  proved require reader.separator_byte() == ',', not reader.is_exact()
  claim reader.separator_byte() == ',' and not reader.is_exact()
  claim if succeeds {
    rows = without_leading_blanks(csv.table_of((old reader).remaining(), ','))
    if result {
      rows == [reader.row.map(cell => cell.bytes)] + csv.table_of(reader.remaining(), ',')
    } else {
      rows.is_empty()
    }
  }

  while reader.next() {
    invariant reader.separator_byte() == ',' and not reader.is_exact()
    invariant without_leading_blanks(csv.table_of(reader.remaining(), ','))
      == without_leading_blanks(csv.table_of((old reader).remaining(), ','))

    if not is_blank(reader.row) { return true }
  }

  false
}

fn header_mistake(header: [Column?]) -> Text? {
  claim (result is none) == has_each_column_once(header)

  missing = Column.all.filter(column => not header.has(column)).map(column => column.name)
  if not missing.is_empty() { return "the header lacks {missing.join(", ")}" }
  if Column.all.any(column => header.count(found => found == column) > 1) {
    return "{csv.ErrorKind.duplicate_column.message()}"
  }

  none
}

fn is_blank(row: [Text]) -> Bool { row.all(cell => cell.is_blank()) }

fn parse_row(header: [Column?], row: [Text]) -> Row {
  claim if succeeds {
    says(header, row.map(cell => cell.bytes), result.year, result.identity, result.figures)
  }

  claim if succeeds { is_undamaged(result.identity, result.figures) }

  if row.size != header.size {
    fail BadRow { message: "{csv.ErrorKind.wrong_cell_count.message()}" }
  }

  year = read_year(cell_in(header, row, :year))
  identity = Identity {
    payer: read_tin(cell_in(header, row, :payer_tin)),
    account: read_cell(cell_in(header, row, :account), cells.account),
    tin: read_tin(cell_in(header, row, :payee_tin)),
    name: read_cell(cell_in(header, row, :payee_name), cells.name),
  }

  paid = read_cell(cell_in(header, row, :paid), cells.cents)
  withheld_cell = cell_in(header, row, :withheld)
  withheld = if withheld_cell.text.is_blank() { 0 } else { read_cell(withheld_cell, cells.cents) }
  if withheld > paid { fail bad_cell(withheld_cell, "no more than was paid") }
  Row { year, identity, figures: Figures { paid, withheld } }
}

fn cell_in(header: [Column?], row: [Text], column: Column) -> Cell {
  at = header.find(column) else panic("the header has every column")
  Cell { column, text: row[at] }
}

fn read_year(cell: Cell) -> Year {
  cells.year(cell.text) else fail bad_cell(cell, "four digits")
}

fn read_tin(cell: Cell) -> Tin {
  cells.tin(cell.text) else {
    has_nine = cell.text.bytes.count(byte => byte.is_digit()) == records.tin_width
    hint = if has_nine { ", as in {cells.tin_forms}" } else { "" }
    fail bad_cell(cell, "nine digits{hint}")
  }
}

fn read_cell<T>(cell: Cell, reader: fn(Str) -> T fails cells.Flaw) -> T {
  reader(cell.text) catch flaw { fail bad_cell(cell, flaw.expected()) }
}

fn bad_cell(cell: Cell, expected: Str) -> BadRow {
  BadRow { message: "{cell.column.name} should be {expected}, not \"{cell.text}\"" }
}

// The rest is for claims. It says what a table means, in terms of the csv package's own definition
// of its rows.
type RawRow = List<List<u8>>

// The header is the first row that isn't blank.
spec fn all_rows(text: Str) -> List<RawRow> {
  without_leading_blanks(csv.table_of(csv.without_bom(text, true), ','))
}

spec fn without_leading_blanks(rows: [RawRow]) -> List<RawRow> {
  if rows.size > 0 and is_blank_row(rows[0]) { without_leading_blanks(rows[1..]) } else { rows }
}

spec fn header_of(text: Str) -> List<Column?> {
  (all_rows(text).first() else []).map(cell => cells.column(as_text(cell)))
}

spec fn rows_of(text: Str) -> List<RawRow> { all_rows(text)[min(1, all_rows(text).size)..] }

spec fn is_blank_row(row: RawRow) -> Bool {
  every cell in row { as_text(cell).is_blank() }
}

// Every cell of a real table meets this condition.
spec fn as_text(cell: [u8]) -> Str {
  if cell.size <= 1 << 48 and is_utf8(cell) { cell } else { "" }
}

spec fn has_each_column_once(header: [Column?]) -> Bool {
  every column in Column.all { header.count(found => found == column) == 1 }
}

spec fn cell_under(header: [Column?], row: RawRow, column: Column) -> Str {
  at = header.find(column) else return ""
  as_text(row.get(at) else [])
}

spec fn says(
  header: [Column?],
  row: RawRow,
  year: Year?,
  identity: Identity,
  figures: Figures,
) -> Bool {
  opaque

  withheld_cell = cell_under(header, row, :withheld)
  row.size == header.size
    and year is not none
    and is_undamaged_as_written(header, row)
    and cells.year(cell_under(header, row, :year)) == year
    and cells.tin(cell_under(header, row, :payer_tin)) == identity.payer
    and cells.account(cell_under(header, row, :account)) returns account
    and cells.tin(cell_under(header, row, :payee_tin)) == identity.tin
    and cells.name(cell_under(header, row, :payee_name)) returns name
    and cells.cents(cell_under(header, row, :paid)) returns paid
    and account == identity.account
    and name == identity.name
    and paid == figures.paid
    and if withheld_cell.is_blank() {
      figures.withheld == 0
    } else {
      cells.cents(withheld_cell) returns withheld and withheld == figures.withheld
    }
}

// Each return is what some row says, and each row that isn't blank counts once: as a return, or as
// one of the `reported` mistakes.
spec fn is_read_from(
  client: ClientTable,
  header: [Column?],
  rows: [RawRow],
  reported: Int,
) -> Bool {
  client.wanted.size + reported == rows.count(row => not is_blank_row(row))
    and every identity, figures in client.wanted {
      any row in rows { says(header, row, client.year, identity, figures) }
    }
}

spec fn has_every_row(client: ClientTable, header: [Column?], rows: [RawRow]) -> Bool {
  every row in rows {
    is_blank_row(row) or any identity, figures in client.wanted {
      says(header, row, client.year, identity, figures)
    }
  }
}

// This is opaque because the loop in `parse_rows` only has to carry it from one row to the next.
// Letting the prover look into the damage rules there slows that loop's proof.
spec fn is_undamaged(identity: Identity, figures: Figures) -> Bool {
  opaque

  not cells.is_spreadsheet_error(identity.name)
    and not cells.is_spreadsheet_error(identity.account)
    and not cells.is_exponent(identity.account)
    and not cells.has_lost_letter(identity.name)
    and not cells.has_lost_letter(identity.account)
    and figures.withheld <= figures.paid
}

// This damage no longer shows once the cells have been read.
spec fn is_undamaged_as_written(header: [Column?], row: RawRow) -> Bool {
  not cells.is_misdecoded(cell_under(header, row, :payee_name))
    and not cells.is_misdecoded(cell_under(header, row, :account))
    and not cells.has_three_places(cell_under(header, row, :paid))
    and (cell_under(header, row, :withheld).is_blank()
      or not cells.has_three_places(cell_under(header, row, :withheld)))
}

spec fn has_distinct_accounts(wanted: Returns) -> Bool {
  every one, _ in wanted {
    every other, _ in wanted {
      one == other or one.payer != other.payer or one.account != other.account
    }
  }
}
