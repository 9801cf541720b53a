// The fixed-width file that's sent to the agency. FORMAT.md gives its columns.
import ./records { Change, Changes, Record, Tin, account_width, name_width }
import ./totals { Entry, Totals }

pub const line_width = 143
const cents_width = 12
const count_width = 12
const sum_width = 24

pub type Year = Int where 1000 <= it <= 9999
pub type Number = Int where 1 <= it <= 9999

pub data Submission { year: Year, number: Number, changes: Changes }

pub fn write(submission: Submission) -> Text {
  ordered = records.in_filing_order(submission.changes)
  payers = totals.by_payer(ordered.map(record => {
    Entry { payer: record.identity.payer, figures: record.change.figures() }
  }))

  var text = ""
  add_line(edit text, "H{submission.year}{submission.number.zero_pad(4)}")
  for group in ordered.chunks_by(record => record.identity.payer[..]) {
    for record in group { add_line(edit text, record_line(record)) }
    payer = group[0].identity.payer
    add_line(edit text, totals_line(payer, payers[payer]))
  }

  add_line(edit text, end_line(ordered.size))
  text
}

fn add_line(edit text: Text, line: Str) {
  text.add(line.pad_end(line_width))
  text.push('\n')
}

fn record_line(record: Record) -> Text {
  kind = match record.change {
    :original(_) => "O"
    :amended(_) => "A"
    :canceled => "C"
  }

  identity = record.identity
  figures = record.change.figures()
  "{kind}{identity.payer}{identity.account.pad_end(account_width)}{identity.tin}"
    + identity.name.pad_end(name_width)
    + figures.paid.zero_pad(cents_width)
    + figures.withheld.zero_pad(cents_width)
}

fn totals_line(payer: Tin, total: Totals) -> Text {
  "T{payer}{total.count.zero_pad(count_width)}"
    + total.paid.text().pad_start(sum_width, '0')
    + total.withheld.text().pad_start(sum_width, '0')
}

fn end_line(record_count: Int) -> Text { "Z{record_count.zero_pad(count_width)}" }
