// Reads the cells of the client's table, as people and spreadsheets write them. Nothing is rounded,
// cut short or guessed.
import unicode
import ./records { Account, Cents, Name, Tin }
import ./submission { Year }

pub type Column = year | payer_tin | account | payee_tin | payee_name | paid | withheld

// Why a name, an account or an amount is refused.
pub type Flaw =
  | not_agency_text(width: Int)
  | garbled
  | spreadsheet_error
  | exponent
  | not_cents
  | three_places

// Returns what the cell should be instead.
pub fn Flaw.expected(self) -> Text {
  match self {
    :not_agency_text(width) => "1 to {width} Latin letters, digits or punctuation marks"
    :garbled => "free of garbled letters"
    :spreadsheet_error => "free of spreadsheet errors"
    :exponent => "written in full, with no exponent"
    :not_cents => "dollars and whole cents, from 0 to 9,999,999,999.99"
    :three_places => "written without three digits after the point, which may mean thousands"
  }
}

// Reads a cell of the header, such as "Payee Name".
pub fn column(cell: Str) -> Column? {
  Column.from_name(unicode.trim(cell).lower_ascii().replace(" ", "_"))
}

pub fn year(cell: Str) -> Year? { Year.of(try unicode.trim(cell).to_int()) }

pub const tin_forms = "123456789, 123-45-6789 or 12-3456789"

// Reads one of the `tin_forms`. With a dash anywhere else, it may be a ZIP code such as 12345-6789.
pub fn tin(cell: Str) -> Tin? {
  written = unicode.trim(cell)
  has_dashes_in_place = match written.size {
    9 => true
    10 => written[2] == '-'
    11 => written[3] == '-' and written[6] == '-'
    else => false
  }

  if has_dashes_in_place { Tin.of(written.replace("-", "")) } else { none }
}

pub fn name(cell: Str) -> Name { agency_text(cell, records.name_width) }

pub fn account(cell: Str) -> Account {
  spelled: Account = agency_text(cell, records.account_width)
  if is_exponent(spelled) { fail Flaw.exponent }
  spelled
}

// A name or an account, of any width.
type AgencyText = Text where records.is_agency_text(it)

// Reads a name or an account as it would be filed.
fn agency_text(cell: Str, width: Int) -> AgencyText {
  if is_misdecoded(cell) { fail Flaw.garbled }
  spelled = AgencyText.of(agency_spelling(cell)) else fail Flaw.not_agency_text(width)
  if spelled.size > width { fail Flaw.not_agency_text(width) }
  if has_lost_letter(spelled) { fail Flaw.garbled }
  if is_spreadsheet_error(spelled) { fail Flaw.spreadsheet_error }
  spelled
}

// What a spreadsheet shows in place of a value when a formula fails.
pub fn is_spreadsheet_error(spelled: Str) -> Bool {
  spelled is "#N/A" | "#REF!" | "#VALUE!" | "#NAME?" | "#DIV/0!" | "#NULL!" | "#NUM!" | "#SPILL!"
}

// UTF-8 that's read as Latin-1 or Windows-1252 has two characters for one letter, as in LÃ³pez.
// This needs the cell as it's written, since the second may be a space or invisible.
pub fn is_misdecoded(cell: Str) -> Bool {
  var previous: Char = ' '
  for char in cell.chars {
    if previous is 'Â' | 'Ã' | 'Ä' | 'Å' and is_from_continuation_byte(char) { return true }
    previous = char
  }

  false
}

// Latin-1 or Windows-1252 gives this character to a byte from hex 80 to BF.
fn is_from_continuation_byte(char: Char) -> Bool {
  char is '\u{80}'..='\u{bf}' or "€‚ƒ„…†‡ˆ‰Š‹ŒŽ‘’“”•–—˜™š›œžŸ".contains("{char}")
}

// An export writes ? for a letter that its encoding lacks, as in NGUY?N.
pub fn has_lost_letter(spelled: Str) -> Bool {
  for at in 1..spelled.size {
    if spelled[at - 1] == '?' and spelled[at].is_letter() { return true }
  }

  false
}

// A spreadsheet shortens a long number to one such as 1.23457E+11, and its last digits are lost.
pub fn is_exponent(account: Account) -> Bool {
  (mantissa, some(power)) = account.cut_text("E+") else return false
  (whole, fraction) = mantissa.cut('.')
  whole.size == 1 and is_digits(whole) and is_digits(fraction else "0") and is_digits(power)
}

fn is_digits(text: Str) -> Bool {
  not text.is_empty() and text.bytes.all(byte => byte.is_digit())
}

// Reads dollars, such as 1234, 1234.5 or $1,234.50. An exponent isn't allowed, since a spreadsheet
// that writes one has dropped digits.
pub fn cents(cell: Str) -> Cents {
  amount = parse_dollars(cell) else fail Flaw.not_cents
  if has_three_places(cell) { fail Flaw.three_places }
  amount
}

fn parse_dollars(cell: Str) -> Cents? {
  (whole, point) = unicode.trim(unicode.trim(cell).trim_prefix("$")).cut('.')
  fraction = point else "0"
  if fraction.is_empty() or (whole.is_empty() and point is none) { return none }
  if not has_only_thousands_commas(whole) { return none }

  places = fraction.trim_end_chars("0")
  if places.size > 2 { return none }
  digits = whole.replace(",", "") + places.pad_end(2, '0')
  Cents.of(try digits.bytes.parse_digits(10))
}

// The point in 12.400 may mark thousands, so there's no telling whether it's 12.40 or 12,400.
pub fn has_three_places(cell: Str) -> Bool {
  (_, some(fraction)) = unicode.trim(cell).cut('.') else return false
  fraction.size == 3 and is_digits(fraction)
}

// Refuses 12,50 and 0,125, whose commas are probably decimal marks.
fn has_only_thousands_commas(whole: Str) -> Bool {
  (first, some(rest)) = whole.cut(',') else return true
  1 <= first.size <= 3 and first[0] != '0' and rest.split(',').all(group => group.size == 3)
}

// Spells a name or an account number as the agency would, so that one that's only retyped with
// other capitals, spaces or accents is still the same. A character that has no such spelling is
// left for the caller to refuse.
fn agency_spelling(cell: Str) -> Text {
  var spelled = ""
  for char in unicode.upper(unicode.nfkd(cell.replace("´", "'"))).chars {
    if is_accent(char) or unicode.is_default_ignorable(char) { continue }
    if ascii_for(char) is some(ascii) { spelled.add(ascii) } else { spelled.push_char(char) }
  }

  unicode.words(spelled).join(" ")
}

fn is_accent(char: Char) -> Bool { char is '\u{300}'..='\u{36f}' }

// The Latin capitals and punctuation that aren't a plain character with an accent.
table ascii_for(char: Char) -> Str? {
  'Æ'                      => "AE"
  'Œ'                      => "OE"
  'Ø'                      => "O"
  'Ł'                      => "L"
  'Đ' or 'Ð'               => "D"
  'Ħ'                      => "H"
  'Þ'                      => "TH"
  'ẞ'                      => "SS"
  '‘' or '’' or 'ʻ' or 'ʼ' => "'"
  '“' or '”'               => "\""
  '‐' or '–' or '—'        => "-"
  else                     => none
}
