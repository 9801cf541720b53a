// What an explanation sheet has to say, worked out from FORMAT.md's columns. It calls none of the
// program's code.

pub data Rejection { record: Text, reason: Text, number: Int }

pub data Sent { record: Text, number: Int }

// `held` and `wanted` map a record's identity columns to its amount columns.
pub data Facts {
  number: Int,
  held: Map<Text, Text>,
  wanted: Map<Text, Text>,
  sent: List<Text>,           // the submission's records
  rejected: List<Rejection>,  // the rejected records whose identity hasn't been filed since
  waiting: List<Sent>,
  held_back: List<Text>,  // in the order in which they'd be filed
}

fn payer_of(identity: Str) -> Str { identity[..9] }
fn account_of(identity: Str) -> Str { identity[9..29].trim() }
fn tin_of(identity: Str) -> Str { identity[29..38] }
fn name_of(identity: Str) -> Str { identity[38..].trim() }
fn who(identity: Str) -> Text { "{name_of(identity)}, TIN {tin_of(identity)}" }
fn share_an_account(one: Str, other: Str) -> Bool { one[..29] == other[..29] }

pub fn filing_order(record: Str) -> (Str, Bool, Str) {
  (record[1..30], record[0] != 'C', record[30..119])
}

fn are_related(one: Str, other: Str) -> Bool {
  tin_of(one) == tin_of(other) or share_an_account(one, other)
}

// Returns the needed records that are related to a waiting one, or to another that's held back.
pub fn hold_back(needed: [Text], waiting: [Sent]) -> List<Text> {
  var held_back = List<Text>()
  for _ in needed {
    in_the_way = waiting.map(sent => copy sent.record) + held_back
    held_back =
      needed.filter(one => in_the_way.any(other => are_related(one[1..119], other[1..119])))
  }

  held_back
}

// Returns what the agency would hold after accepting these records, which it has to be able to.
pub fn accepting(take held: Map<Text, Text>, records: [Text]) -> Map<Text, Text> {
  for record in records {
    identity = record[1..119]
    expect held.has(identity) == (record[0] != 'O')
    if record[0] == 'C' { _ = held.swap_remove(identity) } else { held[identity] = record[119..] }
  }

  held
}

fn Facts.waiting_records(self) -> List<Text> { @waiting.map(sent => copy sent.record) }
fn Facts.expected(self) -> Map<Text, Text> { accepting(@held, @waiting_records()) }

fn paid_in(amounts: Str) -> Int {
  amounts[..12].to_int() else panic("{amounts} isn't a number")
}

fn withheld_in(amounts: Str) -> Int { paid_in(amounts[12..]) }

fn money(cents: Int) -> Text {
  if cents < 0 { return "-{money(-cents)}" }
  "{(cents / 100).with_commas()}.{(cents % 100).zero_pad(2)}"
}

fn both(amounts: Str) -> Text {
  "{money(paid_in(amounts))} paid and {money(withheld_in(amounts))} withheld"
}

fn kind_of(record: Str) -> Str {
  match record[0] {
    'O' => "Original"
    'A' => "Amendment"
    else => "Cancellation"
  }
}

fn Facts.is_from_last(self, rejection: Rejection) -> Bool { rejection.number == @number - 1 }

fn Facts.rejection_line(self, rejection: Rejection) -> Text {
  why = if rejection.reason.is_empty() { "no reason given" } else { rejection.reason }
  what = "rejected the {kind_of(rejection.record).lower_ascii()} ({why})."
  if @is_from_last(rejection) { return "The last notice {what}" }
  "The notice for submission {rejection.number.zero_pad(4)} {what}"
}

// The lines of a sheet that haven't been checked yet, without blank ones or runs of spaces.
type Unread { lines: Deque<Text> }

fn Unread.next(edit self) -> Text { @lines.pop_front() else "(the end of the sheet)" }

pub fn Facts.summary(self) -> Text {
  kinds = @sent.map(record => record[0])
  unsettled = @waiting_records() + @held_back
  unchanged = @wanted.count(
    (identity, amounts) => @held.get(identity) == amounts
      and unsettled.all(record => record[1..119] != identity)
  )
  counts = if @waiting.is_empty() {
    ""
  } else {
    "; {@waiting.size} waiting, {@held_back.size} held back"
  }

  "{kinds.count(kind => kind == 'O')} original, {kinds.count(kind => kind == 'A')} amended, "
    + "{kinds.count(kind => kind == 'C')} canceled; {unchanged} unchanged and left out{counts}"
}

fn lines_of(sheet: Str) -> Unread {
  var unread = Unread { lines: Deque() }
  for line in sheet.lines() {
    if not line.is_blank() { unread.lines.push_back(line.words().list().join(" ")) }
  }

  unread
}

pub fn Facts.nothing_to_file(self) -> Text {
  if @waiting.is_empty() {
    return "Nothing to file: the agency holds the table's figures."
  }

  "Nothing to file yet: {@waiting.size} waiting, {@held_back.size} held back."
}

// Checks what a dry run prints if there's no submission.
pub fn Facts.expect_empty_preview(self, preview: Str) {
  var unread = lines_of(preview)
  expect unread.next() == @nothing_to_file()
  @expect_outstanding(edit unread)
  expect unread.lines.is_empty()
}

// Checks every line of the sheet, in order.
pub fn Facts.expect_sheet(self, sheet: Str) {
  var unread = lines_of(sheet)
  expect unread.next() == "Explanation of submission {@number.zero_pad(4)} of tax year 2026"
  expect unread.next() == @summary()

  var payers = (@held.keys() + @expected().keys() + @wanted.keys())
    .map(identity => copy payer_of(identity))
    .sorted()
  payers.dedup()
  for payer in payers {
    expect unread.next() == "Payer {payer}"
    @expect_totals(payer, edit unread)
    for record in @sent {
      if payer_of(record[1..]) == payer { @expect_record(record, edit unread) }
    }
  }

  @expect_dropped_rejections(edit unread)
  @expect_outstanding(edit unread)
  expect unread.lines.is_empty()
}

fn totals_of(payer: Str, returns: Map<Text, Text>) -> (Int, Int, Int) {
  own = returns.filter((identity, _) => payer_of(identity) == payer).values()
  (own.size, own.sum(amounts => paid_in(amounts)), own.sum(amounts => withheld_in(amounts)))
}

fn columns(totals: (Int, Int, Int)) -> Text { "{totals.0} {money(totals.1)} {money(totals.2)}" }

// The net effect of accepting these records.
fn effect_of(payer: Str, held: Map<Text, Text>, records: [Text]) -> (Int, Int, Int) {
  before = totals_of(payer, held)
  after = totals_of(payer, accepting(held, records))
  (after.0 - before.0, after.1 - before.1, after.2 - before.2)
}

fn Facts.expect_totals(self, payer: Str, edit unread: Unread) {
  before = totals_of(payer, @held)
  after = totals_of(payer, @wanted)
  waiting = effect_of(payer, @held, @waiting_records())
  net = effect_of(payer, @held, @sent)
  held_back = effect_of(payer, @expected(), @held_back)
  parts = [before, waiting, net, held_back]
  expect (parts.sum(part => part.0), parts.sum(part => part.1), parts.sum(part => part.2)) == after
  filed = totals_of(payer, Map.of(@sent, record => (copy record[1..119], copy record[119..])))
  expect unread.next() == "Records Paid Withheld"
  expect unread.next() == "The agency holds {columns(before)}"
  if not @waiting.is_empty() { expect unread.next() == "Waiting {columns(waiting)}" }
  expect unread.next() == "Net change {columns(net)}"
  if not @waiting.is_empty() { expect unread.next() == "Held back {columns(held_back)}" }
  expect unread.next() == "The client's table {columns(after)}"
  expect unread.next() == "Filed in this submission {columns(filed)}"
}

fn Facts.expect_record(self, record: Str, edit unread: Unread) {
  identity = record[1..119]
  amounts = record[119..]
  expect unread.next() == "{kind_of(record)}: {who(identity)}, account {account_of(identity)}"
  match record[0] {
    'O' => {
      @expect_why_original(identity, unread.next())
      expect unread.next() == "Files {both(amounts)}."
    }
    'A' => {
      expect_movement("Paid", paid_in(@held[identity]), paid_in(amounts), edit unread)
      expect_movement("Withheld", withheld_in(@held[identity]), withheld_in(amounts), edit unread)
    }
    else => {
      if @wanted.keys().first_where(other => share_an_account(identity, other)) is some(later) {
        expect unread.next() == "The identity has changed to {who(later)}."
      } else {
        expect unread.next() == "This account is no longer in the table."
      }

      expect unread.next() == "Removes {both(@held[identity])}."
    }
  }

  @expect_rejection(identity, edit unread)
}

fn Facts.expect_rejection(self, identity: Str, edit unread: Unread) {
  for earlier in @rejected {
    if earlier.record[1..119] == identity { expect unread.next() == @rejection_line(earlier) }
  }
}

fn Facts.expect_why_original(self, identity: Str, line: Text) {
  held = @held.keys().filter(other => share_an_account(identity, other))
  rejected = @rejected.first_where(
    earlier => @is_from_last(earlier)
      and earlier.record[0] == 'O'
      and share_an_account(identity, earlier.record[1..])
  )

  if not held.is_empty() {
    // After a rejected cancellation the agency may hold several, and the sheet names one.
    expect held.map(other => "Refiled with a changed identity. It was {who(other)}.").has(line)
  } else if @rejected.any(earlier => earlier.record[1..119] == identity) {
    expect line == "Sent again as an original."
  } else if rejected is some(earlier) {
    expect line == "Sent in place of the rejected original for {who(earlier.record[1..119])}."
  } else {
    expect line == "The agency has no return for this account."
  }
}

fn expect_movement(label: Str, from: Int, to: Int, edit unread: Unread) {
  start = "{label} goes from {money(from)} to {money(to)}"
  if from < to { expect unread.next() == "{start}, up {money(to - from)}." }
  if from > to { expect unread.next() == "{start}, down {money(from - to)}." }
}

fn Facts.expect_dropped_rejections(self, edit unread: Unread) {
  dropped = @rejected.filter(
    earlier => @is_from_last(earlier)
      and (@sent + @held_back).all(record => record[1..119] != earlier.record[1..119])
  )
  if dropped.is_empty() { return }
  expect unread.next() == "Rejected last time, and not sent again because the table has changed"
  for earlier in dropped.sorted_by(earlier => filing_order(earlier.record)) {
    identity = earlier.record[1..119]
    expect unread.next()
      == "{name_of(identity)} (TIN {tin_of(identity)}, account {account_of(identity)}, "
        + "payer {payer_of(identity)})"
    expect unread.next() == @rejection_line(earlier)
  }
}

fn Facts.expect_outstanding(self, edit unread: Unread) {
  if @waiting.is_empty() { return }
  expect unread.next() == "Waiting for the agency's verdicts"
  for number in 1..@number {
    count = @waiting.count(sent => sent.number == number)
    noun = if count == 1 { "record" } else { "records" }
    if count > 0 {
      expect unread.next() == "Submission {number.zero_pad(4)}: {count} {noun}"
    }
  }

  if not @held_back.is_empty() { expect unread.next() == "Held back" }
  for record in @held_back {
    identity = record[1..119]
    expect unread.next()
      == "{kind_of(record)}: {who(identity)}, account {account_of(identity)}, "
        + "payer {payer_of(identity)}"
    if record[0] == 'C' {
      expect unread.next() == "Would remove {both(@expected()[identity])}."
    } else {
      expect unread.next() == "Would file {both(record[119..])}."
    }

    in_the_way = @waiting.filter(sent => hold_back(@held_back, [sent]).has(record))
    expect in_the_way
      .map(sent => "Waits for submission {sent.number.zero_pad(4)}.")
      .has(unread.next())
    @expect_rejection(identity, edit unread)
  }
}
