// What FORMAT.md says that a line means, for claims to use. The column numbers are copied from
// there, and none of this is shared with the code that writes or reads the lines.
import ./records { Change, Changes, Identity }

// Columns count from 1, and a line may stop short of them.
pub spec fn columns(line: [u8], first: Int, last: Int) -> [u8] {
  require 1 <= first <= last

  line[min(first - 1, line.size)..min(last, line.size)]
}

pub spec fn text_in(line: [u8], first: Int, last: Int) -> [u8] {
  require 1 <= first <= last

  columns(line, first, last).trim_end_chars(" ")
}

// This is none unless every column has a digit.
pub spec fn number_in(line: [u8], first: Int, last: Int) -> Int? {
  require 1 <= first <= last

  if line.size < last { return none }
  digits = columns(line, first, last)
  if every byte in digits { '0' <= byte <= '9' } { value_of_digits(digits, 10) } else { none }
}

pub spec fn is_header(line: [u8], kind: [u8], year: Int, number: Int) -> Bool {
  text_in(line, 1, 1) == kind and number_in(line, 2, 5) == year and number_in(line, 6, 9) == number
}

pub spec fn has_record_kind(line: [u8]) -> Bool {
  kind = text_in(line, 1, 1)
  kind == "O" or kind == "A" or kind == "C"
}

pub spec fn is_for(line: [u8], identity: Identity) -> Bool {
  text_in(line, 2, 10) == identity.payer
    and text_in(line, 11, 30) == identity.account
    and text_in(line, 31, 39) == identity.tin
    and text_in(line, 40, 119) == identity.name
}

pub spec fn asks(line: [u8], change: Change) -> Bool {
  kind = text_in(line, 1, 1)
  paid = number_in(line, 120, 131)
  withheld = number_in(line, 132, 143)
  match change {
    :original(figures) => kind == "O" and paid == figures.paid and withheld == figures.withheld
    :amended(figures) => kind == "A" and paid == figures.paid and withheld == figures.withheld
    :canceled => kind == "C" and paid == 0 and withheld == 0
  }
}

pub spec fn is_record(line: [u8], identity: Identity, change: Change) -> Bool {
  opaque

  is_for(line, identity) and asks(line, change)
}

// A notice's line, with the verdict A or R, that quotes this record.
pub spec fn is_verdict(line: [u8], verdict: [u8], identity: Identity, change: Change) -> Bool {
  line.size > 0 and text_in(line, 1, 1) == verdict and is_record(line[1..], identity, change)
}

pub spec fn paid_in(change: Change) -> Int {
  match change {
    :original(figures) | :amended(figures) => figures.paid
    :canceled => 0
  }
}

pub spec fn withheld_in(change: Change) -> Int {
  match change {
    :original(figures) | :amended(figures) => figures.withheld
    :canceled => 0
  }
}

pub spec fn states_totals(line: [u8], payer: [u8], count: Int, paid: Int, withheld: Int) -> Bool {
  opaque

  text_in(line, 1, 1) == "T"
    and text_in(line, 2, 10) == payer
    and number_in(line, 11, 22) == count
    and number_in(line, 23, 46) == paid
    and number_in(line, 47, 70) == withheld
}

// A totals line that has the count and the sums of this payer's records.
pub spec fn is_totals(line: [u8], payer: [u8], changes: Changes) -> Bool {
  own = changes.entry_list().filter(entry => entry.key.payer == payer)
  states_totals(
    line,
    payer,
    own.size,
    own.sum(entry => paid_in(entry.value)),
    own.sum(entry => withheld_in(entry.value)),
  )
}

pub spec fn is_end(line: [u8], count: Int) -> Bool {
  text_in(line, 1, 1) == "Z" and number_in(line, 2, 13) == count
}

pub spec fn is_full_line(line: [u8]) -> Bool {
  line.size == 143 and every byte in line { ' ' <= byte <= '~' }
}
