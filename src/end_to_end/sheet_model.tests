// What an explanation sheet has to say, worked out from FORMAT.md's columns. It calls none of the
// program's code.
import ./agency_model { Rejection, Sent, accepting, filing_order, hold_back, share_an_account }
import ./columns { account_of, amounts_of, identity_of, letter_of, name_of, paid_in, payer_of }
import ./columns { tin_of, withheld_in }

// `held` and `wanted` map a record's identity columns to its amount columns.
pub data Facts {
  number: Int,
  held: Map<Text, Text>,
  wanted: Map<Text, Text>,
  sent: List<Text>,           // the submission's records
  rejected: List<Rejection>,  // the rejected records whose identity hasn't been filed since
  waiting: List<Sent>,
  held_back: List<Text>,  // in the order in which they'd be filed
}

fn Facts.waiting_records(self) -> List<Text> { @waiting.map(sent => copy sent.record) }
fn Facts.expected(self) -> Map<Text, Text> { accepting(@held, @waiting_records()) }

fn who(identity: Str) -> Text { "{name_of(identity)}, TIN {tin_of(identity)}" }

fn money(cents: Int) -> Text {
  if cents < 0 { return "-{money(-cents)}" }
  "{(cents / 100).with_commas()}.{(cents % 100).zero_pad(2)}"
}

fn both(amounts: Str) -> Text {
  "{money(paid_in(amounts))} paid and {money(withheld_in(amounts))} withheld"
}

fn kind_of(record: Str) -> Str {
  match letter_of(record) {
    'O' => "Original"
    'A' => "Amendment"
    else => "Cancellation"
  }
}

fn Facts.is_from_last(self, rejection: Rejection) -> Bool { rejection.number == @number - 1 }

fn Facts.rejection_line(self, rejection: Rejection) -> Text {
  why = if rejection.reason.is_empty() { "no reason given" } else { rejection.reason }
  what = "rejected the {kind_of(rejection.record).lower_ascii()} ({why})."
  if @is_from_last(rejection) { return "The last notice {what}" }
  "The notice for submission {rejection.number.zero_pad(4)} {what}"
}

// The lines of a sheet that haven't been checked yet, without blank ones or runs of spaces.
type Unread { lines: Deque<Text> }

fn Unread.next(edit self) -> Text { @lines.pop_front() else "(the end of the sheet)" }

pub fn Facts.summary(self) -> Text {
  kinds = @sent.map(record => letter_of(record))
  unsettled = @waiting_records() + @held_back
  unchanged = @wanted.count(
    (identity, amounts) => @held.get(identity) == amounts
      and unsettled.all(record => identity_of(record) != identity)
  )
  counts = if @waiting.is_empty() {
    ""
  } else {
    "; {@waiting.size} waiting, {@held_back.size} held back"
  }

  "{kinds.count(kind => kind == 'O')} original, {kinds.count(kind => kind == 'A')} amended, "
    + "{kinds.count(kind => kind == 'C')} canceled; {unchanged} unchanged and left out{counts}"
}

fn lines_of(sheet: Str) -> Unread {
  var unread = Unread { lines: Deque() }
  for line in sheet.lines() {
    if not line.is_blank() { unread.lines.push_back(line.words().list().join(" ")) }
  }

  unread
}

pub fn Facts.nothing_to_file(self) -> Text {
  if @waiting.is_empty() {
    return "Nothing to file: the agency holds the table's figures."
  }

  "Nothing to file yet: {@waiting.size} waiting, {@held_back.size} held back."
}

// Checks what a dry run prints if there's no submission.
pub fn Facts.expect_empty_preview(self, preview: Str) {
  var unread = lines_of(preview)
  expect unread.next() == @nothing_to_file()
  @expect_outstanding(edit unread)
  expect unread.lines.is_empty()
}

// Checks every line of the sheet, in order.
pub fn Facts.expect_sheet(self, sheet: Str) {
  var unread = lines_of(sheet)
  expect unread.next() == "Explanation of submission {@number.zero_pad(4)} of tax year 2026"
  expect unread.next() == @summary()

  var payers = (@held.keys() + @expected().keys() + @wanted.keys())
    .map(identity => copy payer_of(identity))
    .sorted()
  payers.dedup()
  for payer in payers {
    expect unread.next() == "Payer {payer}"
    @expect_totals(payer, edit unread)
    for record in @sent {
      if payer_of(identity_of(record)) == payer { @expect_record(record, edit unread) }
    }
  }

  @expect_dropped_rejections(edit unread)
  @expect_outstanding(edit unread)
  expect unread.lines.is_empty()
}

fn totals_of(payer: Str, returns: Map<Text, Text>) -> (Int, Int, Int) {
  own = returns.filter((identity, _) => payer_of(identity) == payer).values()
  (own.size, own.sum(amounts => paid_in(amounts)), own.sum(amounts => withheld_in(amounts)))
}

fn totals_row(totals: (Int, Int, Int)) -> Text { "{totals.0} {money(totals.1)} {money(totals.2)}" }

// The net effect of accepting these records.
fn effect_of(payer: Str, held: Map<Text, Text>, records: [Text]) -> (Int, Int, Int) {
  before = totals_of(payer, held)
  after = totals_of(payer, accepting(held, records))
  (after.0 - before.0, after.1 - before.1, after.2 - before.2)
}

fn Facts.expect_totals(self, payer: Str, edit unread: Unread) {
  before = totals_of(payer, @held)
  after = totals_of(payer, @wanted)
  waiting = effect_of(payer, @held, @waiting_records())
  net = effect_of(payer, @held, @sent)
  held_back = effect_of(payer, @expected(), @held_back)
  parts = [before, waiting, net, held_back]
  expect (parts.sum(part => part.0), parts.sum(part => part.1), parts.sum(part => part.2)) == after
  filed =
    totals_of(payer, Map.of(@sent, record => (copy identity_of(record), copy amounts_of(record))))
  expect unread.next() == "Records Paid Withheld"
  expect unread.next() == "The agency holds {totals_row(before)}"
  if not @waiting.is_empty() { expect unread.next() == "Waiting {totals_row(waiting)}" }
  expect unread.next() == "Net change {totals_row(net)}"
  if not @waiting.is_empty() { expect unread.next() == "Held back {totals_row(held_back)}" }
  expect unread.next() == "The client's table {totals_row(after)}"
  expect unread.next() == "Filed in this submission {totals_row(filed)}"
}

fn Facts.expect_record(self, record: Str, edit unread: Unread) {
  identity = identity_of(record)
  amounts = amounts_of(record)
  expect unread.next() == "{kind_of(record)}: {who(identity)}, account {account_of(identity)}"
  match letter_of(record) {
    'O' => {
      @expect_why_original(identity, unread.next())
      expect unread.next() == "Files {both(amounts)}."
    }
    'A' => {
      expect_movement("Paid", paid_in(@held[identity]), paid_in(amounts), edit unread)
      expect_movement("Withheld", withheld_in(@held[identity]), withheld_in(amounts), edit unread)
    }
    else => {
      if @wanted.keys().first_where(other => share_an_account(identity, other)) is some(later) {
        expect unread.next() == "The identity has changed to {who(later)}."
      } else {
        expect unread.next() == "This account is no longer in the table."
      }

      expect unread.next() == "Removes {both(@held[identity])}."
    }
  }

  @expect_rejection(identity, edit unread)
}

fn Facts.expect_rejection(self, identity: Str, edit unread: Unread) {
  for earlier in @rejected {
    if identity_of(earlier.record) == identity { expect unread.next() == @rejection_line(earlier) }
  }
}

fn Facts.expect_why_original(self, identity: Str, line: Text) {
  held = @held.keys().filter(other => share_an_account(identity, other))
  rejected = @rejected.first_where(
    earlier => @is_from_last(earlier)
      and letter_of(earlier.record) == 'O'
      and share_an_account(identity, identity_of(earlier.record))
  )

  if not held.is_empty() {
    // After a rejected cancellation the agency may hold several, and the sheet names one.
    expect held.map(other => "Refiled with a changed identity. It was {who(other)}.").has(line)
  } else if @rejected.any(earlier => identity_of(earlier.record) == identity) {
    expect line == "Sent again as an original."
  } else if rejected is some(earlier) {
    expect line == "Sent in place of the rejected original for {who(identity_of(earlier.record))}."
  } else {
    expect line == "The agency has no return for this account."
  }
}

fn expect_movement(label: Str, from: Int, to: Int, edit unread: Unread) {
  start = "{label} goes from {money(from)} to {money(to)}"
  if from < to { expect unread.next() == "{start}, up {money(to - from)}." }
  if from > to { expect unread.next() == "{start}, down {money(from - to)}." }
}

fn Facts.expect_dropped_rejections(self, edit unread: Unread) {
  dropped = @rejected.filter(
    earlier => @is_from_last(earlier)
      and (@sent + @held_back).all(record => identity_of(record) != identity_of(earlier.record))
  )
  if dropped.is_empty() { return }
  expect unread.next() == "Rejected last time, and not sent again because the table has changed"
  for earlier in dropped.sorted_by(earlier => filing_order(earlier.record)) {
    identity = identity_of(earlier.record)
    expect unread.next()
      == "{name_of(identity)} (TIN {tin_of(identity)}, account {account_of(identity)}, "
        + "payer {payer_of(identity)})"
    expect unread.next() == @rejection_line(earlier)
  }
}

fn Facts.expect_outstanding(self, edit unread: Unread) {
  if @waiting.is_empty() { return }
  expect unread.next() == "Waiting for the agency's verdicts"
  for number in 1..@number {
    count = @waiting.count(sent => sent.number == number)
    noun = if count == 1 { "record" } else { "records" }
    if count > 0 {
      expect unread.next() == "Submission {number.zero_pad(4)}: {count} {noun}"
    }
  }

  if not @held_back.is_empty() { expect unread.next() == "Held back" }
  for record in @held_back {
    identity = identity_of(record)
    expect unread.next()
      == "{kind_of(record)}: {who(identity)}, account {account_of(identity)}, "
        + "payer {payer_of(identity)}"
    if letter_of(record) == 'C' {
      expect unread.next() == "Would remove {both(@expected()[identity])}."
    } else {
      expect unread.next() == "Would file {both(amounts_of(record))}."
    }

    in_the_way = @waiting.filter(sent => hold_back(@held_back, [sent]).has(record))
    expect in_the_way
      .map(sent => "Waits for submission {sent.number.zero_pad(4)}.")
      .has(unread.next())
    @expect_rejection(identity, edit unread)
  }
}
