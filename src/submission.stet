// The fixed-width file that's sent to the agency. FORMAT.md gives its columns.
import ./fixed_width { Line }
import ./layout
import ./padding { add_line, digits, filled, padded }
import ./records { Account, Cents, Change, Changes, Figures, Identity, Mistake, Name, Record, Tin }
import ./records { account_width, name_width, tin_width }
import ./totals { Entry, Totals }

const cents_width = 12
const count_width = 12
const sum_width = 24

pub type Year = Int where 1000 <= it <= 9999
pub type Number = Int where 1 <= it <= 9999

// Spells a submission's number as its folder, the sheet and messages do.
pub fn number_text(number: Int) -> Text { number.zero_pad(4) }

// Says which submission a file is, or answers.
pub data Header { year: Year, number: Number }

pub Header is Shown {
  fn text(self) -> Text { "submission {number_text(@number)} of tax year {@year}" }
}

pub data Submission { header: Header, changes: Changes }

pub fn write(submission: Submission) -> Text {
  // Every record is written, and so are the true totals of its payer.
  claim every identity, change in submission.changes {
    (any line in result.bytes.line_list() { layout.is_record(line, identity, change) })
      and any line in result.bytes.line_list() {
        layout.is_totals(line, identity.payer, submission.changes)
      }
  }

  // No record is written twice.
  claim result.bytes.line_list().count(line => layout.has_record_kind(line))
    == submission.changes.size

  // Nothing else is written, so there's no stray record and no wrong totals line.
  claim every line in result.bytes.line_list() { belongs_in(submission, line) }

  ordered = records.in_filing_order(submission.changes)
  payers = totals.of_changes(submission.changes)
  var text = ""
  add_line(edit text, header_line(submission.header))
  for at, record in ordered {
    invariant text.ends_with("\n")
    invariant text.bytes.line_list().count(line => layout.has_record_kind(line)) == at
    invariant every line in text.bytes.line_list() { belongs_in(submission, line) }
    invariant every done in ordered[..at] {
      any line in text.bytes.line_list() { layout.is_record(line, done.identity, done.change) }
    }

    invariant every done in ordered[..at] {
      (at < ordered.size and ordered[at].identity.payer == done.identity.payer)
        or any line in text.bytes.line_list() {
          layout.is_totals(line, done.identity.payer, submission.changes)
        }
    }

    add_line(edit text, record_line(record))
    payer = record.identity.payer
    if at + 1 == ordered.size or ordered[at + 1].identity.payer != payer {
      add_line(edit text, totals_line(payer, payers[payer]))
    }
  }

  add_line(edit text, end_line(ordered.size))
  text
}

spec fn belongs_in(submission: Submission, line: [u8]) -> Bool {
  layout.is_full_line(line)
    and (layout.is_header(line, "H", submission.header.year, submission.header.number)
      or layout.is_end(line, submission.changes.size)
      or any identity, change in submission.changes {
        layout.is_record(line, identity, change)
          or layout.is_totals(line, identity.payer, submission.changes)
      })
}

fn header_line(header: Header) -> Text {
  claim layout.is_full_line(result) and layout.is_header(result, "H", header.year, header.number)

  filled("H{digits(header.year, 4)}{digits(header.number, 4)}")
}

fn record_line(record: Record) -> Text {
  claim layout.is_full_line(result) and layout.is_record(result, record.identity, record.change)

  kind = match record.change {
    :original(_) => "O"
    :amended(_) => "A"
    :canceled => "C"
  }

  identity = record.identity
  figures = record.change.figures()
  "{kind}{identity.payer}{padded(identity.account, account_width)}{identity.tin}"
    + padded(identity.name, name_width)
    + digits(figures.paid, cents_width)
    + digits(figures.withheld, cents_width)
}

fn totals_line(payer: Tin, total: Totals) -> Text {
  proved require 0 <= total.count < 10.power(count_width)
  proved require 0 <= total.paid < 10.power(sum_width), 0 <= total.withheld < 10.power(sum_width)
  claim layout.is_full_line(result)
  claim layout.states_totals(result, payer, total.count, total.paid, total.withheld)

  line = "T{payer}"
    + digits(total.count, count_width)
    + digits(total.paid, sum_width)
    + digits(total.withheld, sum_width)
  filled(line)
}

fn end_line(record_count: Int) -> Text {
  proved require 0 <= record_count < 10.power(count_width)
  claim layout.is_full_line(result) and layout.is_end(result, record_count)

  filled("Z{digits(record_count, count_width)}")
}

// Reads a submission, and refuses one that's cut short or doesn't add up.
pub fn parse(text: Str) -> Submission {
  claim if succeeds {
    any line in text.lines() {
      layout.is_header(line, "H", result.header.year, result.header.number)
    }
  }

  // It gives the records that the text has, and no others.
  claim if succeeds {
    every identity: Identity {
      every change: Change {
        (result.changes.get(identity) == change)
          == any line in text.lines() { layout.is_record(line, identity, change) }
      }
    }
  }

  lines = fixed_width.lines(text)
  header = parse_header(lines, "H")
  var changes = Map<Identity, Change>(), untotaled = List<Entry>(), payers = Set<Tin>()
  for at in 1..lines.size {
    invariant every identity, change in changes {
      any i in 1..at { layout.is_record(lines[i].rest, identity, change) }
    }

    invariant every i in 0..at {
      every identity: Identity {
        every change: Change {
          if layout.is_record(lines[i].rest, identity, change) { changes.get(identity) == change }
        }
      }
    }

    var line = copy lines[at]
    if line.starts_with("T") {
      check_totals(line, untotaled)
      if not payers.add(untotaled[0].payer) { fail line.mistake("this payer has totals already") }
      untotaled.clear()
    } else if line.starts_with("Z") {
      if not untotaled.is_empty() { fail line.mistake("the last payer has no totals") }
      check_end(line, changes.size)
      if lines.get(at + 1) is some(extra) { fail extra.mistake("this comes after the end line") }
      return Submission { header, changes }
    } else {
      record = parse_record(edit line)
      line.finish()
      if changes.has(record.identity) { fail line.mistake("this identity has a record already") }
      changes[record.identity] = record.change
      untotaled.push(Entry { payer: record.identity.payer, figures: record.change.figures() })
    }
  }

  fail lines[lines.size - 1].mistake("the file stops here, with no end line")
}

// This reads the line's fields. Comparing it with `totals_line` would miss a mistake in that.
fn check_totals(take line: Line, entries: [Entry]) {
  if entries.is_empty() { fail line.mistake("these totals have no records above them") }
  payer = entries[0].payer
  payers = totals.by_payer(entries)
  is_right = payers.size == 1
    and line.text(1 + tin_width) == "T{payer}"
    and parse_totals(edit line) == payers[payer]
  if not is_right {
    fail line.mistake("these totals don't match the records above them")
  }

  line.finish()
}

fn parse_totals(edit line: Line) -> Totals? {
  count = try line.digits(count_width)
  paid = try parse_sum(edit line)
  withheld = try parse_sum(edit line)
  Totals { count, paid, withheld }
}

// A sum may not fit in an Int, so it's read in two halves.
fn parse_sum(edit line: Line) -> i128? {
  high = try line.digits(sum_width / 2)
  low = try line.digits(sum_width / 2)
  i128(high) * 10.pow(sum_width / 2) + low
}

fn check_end(take line: Line, record_count: Int) {
  if line.text(1) != "Z" or line.digits(count_width) != record_count {
    fail line.mistake("the end line should count {record_count.with_noun("record", "records")}")
  }

  line.finish()
}

// Reads a file's first line, which has to begin with `kind`.
pub fn parse_header(lines: [Line], kind: Str) -> Header {
  claim if succeeds {
    lines.size > 0 and layout.is_header(lines[0].rest, kind, result.year, result.number)
  }

  var line = lines.first() else fail Mistake { line: 1, message: "the file is empty" }
  mistake = line.mistake("expected a header: {kind}, the tax year and the submission's number")
  if line.text(1) != kind { fail mistake }
  year = Year.of(line.digits(4) else fail mistake) else fail mistake
  number = Number.of(line.digits(4) else fail mistake) else fail mistake
  line.finish()
  Header { year, number }
}

pub fn parse_record(edit line: Line) -> Record {
  claim if succeeds {
    layout.is_record(old line.rest, result.identity, result.change)
  }

  kind = line.text(1)
  payer = Tin.of(line.text(tin_width)) else fail bad_field(line, "payer's TIN")
  account = Account.of(line.text(account_width)) else fail bad_field(line, "account number")
  tin = Tin.of(line.text(tin_width)) else fail bad_field(line, "payee's TIN")
  name = Name.of(line.text(name_width)) else fail bad_field(line, "payee's name")
  paid = parse_cents(edit line) else fail bad_field(line, "amount paid")
  withheld = parse_cents(edit line) else fail bad_field(line, "tax withheld")
  change: Change = match kind {
    "O" => :original(Figures { paid, withheld })
    "A" => :amended(Figures { paid, withheld })
    "C" if paid == 0 and withheld == 0 => :canceled
    "C" => fail line.mistake("a cancellation's amounts have to be zeros")
    else => fail line.mistake("a record has to begin with O, A or C")
  }

  Record { identity: Identity { payer, account, tin, name }, change }
}

fn parse_cents(edit line: Line) -> Cents? { Cents.of(try line.digits(cents_width)) }

fn bad_field(line: Line, field: Str) -> Mistake { line.mistake("the {field} isn't valid") }
