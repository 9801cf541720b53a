// Reads and writes a submission's lines by FORMAT.md's columns. It calls none of the program's
// code.

pub fn is_record(line: Str) -> Bool { line[0] is 'O' | 'A' | 'C' }

// A record is a letter, an identity and its amounts.
pub fn letter_of(record: Str) -> u8 { record[0] }
pub fn identity_of(record: Str) -> Str { record[1..119] }
pub fn amounts_of(record: Str) -> Str { record[119..] }

pub fn payer_of(identity: Str) -> Str { identity[..9] }
pub fn account_of(identity: Str) -> Str { identity[9..29].trim() }
pub fn tin_of(identity: Str) -> Str { identity[29..38] }
pub fn name_of(identity: Str) -> Str { identity[38..].trim() }

pub fn paid_in(amounts: Str) -> Int { number_in(amounts[..12]) }
pub fn withheld_in(amounts: Str) -> Int { number_in(amounts[12..]) }

// Returns the count, the sum paid and the sum withheld on a payer's totals line.
pub fn totals_in(line: Str) -> (Int, Int, Int) {
  (number_in(line[10..22]), number_in(line[22..46]), number_in(line[46..70]))
}

fn number_in(digits: Str) -> Int { digits.to_int() else panic("{digits} isn't a number") }

// Writes a record of the first payer, whatever its values are.
pub fn original(account: Str, tin: Str, name: Str, paid: Int, withheld: Int) -> Text {
  "O110000001{account.pad_end(20)}{tin}{name.pad_end(80)}{paid.zero_pad(12)}{withheld.zero_pad(12)}"
}
