// The sheet that tells the accountant why each record is in a submission.
import unicode
import ./agency { Agency, Rejected }
import ./corrections
import ./held_back { HeldBack }
import ./records { AccountKey, Change, Changes, Figures, Identity, Record, Returns, Tin }
import ./submission { Submission, number_text }
import ./totals { Totals }

// The account is what links the old and new records of a changed identity.
type Context {
  agency: read Agency,
  wanted: Map<AccountKey, Identity>,
  canceled: Map<AccountKey, Identity>,
  rejected_originals: Map<AccountKey, Identity>,
}

fn by_account(identities: [Identity]) -> Map<AccountKey, Identity> {
  Map.of(identities, identity => (identity.account_key(), identity))
}

pub fn write(
  agency: Agency,
  wanted: Returns,
  next: Submission,
  held_back: Map<Identity, HeldBack>,
) -> Text {
  context = Context {
    agency,
    wanted: by_account(wanted.keys()),
    canceled: by_account(next.changes.filter((_, change) => change is :canceled).keys()),
    rejected_originals: by_account(
      agency.rejected
        .filter((_, rejected) => rejected.change is :original(_) and is_recent(agency, rejected))
        .keys()
    ),
  }

  ordered = records.in_filing_order(next.changes)
  var reasons = Map<Tin, Text>()
  for record in ordered {
    reasons.get_or_insert(record.identity.payer, "").add("\n" + context.explain(record))
  }

  payers = payer_totals(agency, wanted, next.changes)
  var sheet = "Explanation of {next.header}\n{summary(agency, wanted, next.changes, held_back)}\n"
  for payer in payers.all() {
    sheet.add("\nPayer {payer}\n")
    sheet.add(payers.table_for(payer, is_waiting: not agency.waiting.is_empty()))
    if reasons.get(payer) is some(text) { sheet.add(text) }
  }

  sheet + not_resent(agency, next.changes, held_back) + outstanding(agency, held_back)
}

pub fn summary(
  agency: Agency,
  wanted: Returns,
  changes: Changes,
  held_back: Map<Identity, HeldBack>,
) -> Text {
  originals = changes.count((_, change) => change is :original(_))
  amended = changes.count((_, change) => change is :amended(_))
  canceled = changes.count((_, change) => change is :canceled)
  unchanged = wanted.count(
    (identity, _) => not (changes.has(identity)
      or agency.waiting.has(identity)
      or held_back.has(identity))
  )
  filed = "{originals} original, {amended} amended, {canceled} canceled; "
    + "{unchanged} unchanged and left out"
  if agency.waiting.is_empty() { filed } else { "{filed}; {outstanding_counts(agency, held_back)}" }
}

// What's said in place of a summary if there's no submission.
pub fn nothing_to_file(agency: Agency, held_back: Map<Identity, HeldBack>) -> Text {
  claim agency.waiting.is_empty() or result.starts_with("Nothing to file yet")

  if agency.waiting.is_empty() {
    return "Nothing to file: the agency holds the table's figures."
  }

  "Nothing to file yet: {outstanding_counts(agency, held_back)}."
}

fn outstanding_counts(agency: Agency, held_back: Map<Identity, HeldBack>) -> Text {
  "{agency.waiting.size} waiting, {held_back.size} held back"
}

// Each payer's totals at each stage from what the agency holds to the client's table.
type PayerTotals {
  held: Map<Tin, Totals>,
  expected: Map<Tin, Totals>,  // once the waiting records are accepted
  reached: Map<Tin, Totals>,   // once this submission is accepted too
  wanted: Map<Tin, Totals>,
  filed: Map<Tin, Totals>,  // the sums of this submission's own records
}

fn payer_totals(agency: Agency, returns: Returns, changes: Changes) -> PayerTotals {
  held = totals.of_returns(agency.held)
  wanted = totals.of_returns(returns)
  filed = totals.of_changes(changes)
  if agency.waiting.is_empty() {
    return PayerTotals { held, expected: held, reached: wanted, wanted, filed }
  }

  var future = agency.expected()
  expected = totals.of_returns(future)
  for identity, change in changes { corrections.accept(edit future, identity, change) }

  PayerTotals { held, expected, reached: totals.of_returns(future), wanted, filed }
}

fn PayerTotals.all(self) -> List<Tin> {
  Set.of(@held.keys() + @expected.keys() + @wanted.keys()).keys().sorted()
}

fn PayerTotals.table_for(self, payer: Tin, is_waiting: Bool) -> Text {
  held = @held.get(payer) else Totals {}
  expected = @expected.get(payer) else Totals {}
  reached = @reached.get(payer) else Totals {}
  wanted = @wanted.get(payer) else Totals {}
  var rows: List<List<Text>> = [["", "Records", "Paid", "Withheld"]]
  rows.push(totals_row("The agency holds", held))
  if is_waiting { rows.push(totals_row("Waiting", net(held, expected))) }
  rows.push(totals_row("Net change", net(expected, reached)))
  if is_waiting { rows.push(totals_row("Held back", net(reached, wanted))) }
  rows.push(totals_row("The client's table", wanted))
  rows.push(totals_row("Filed in this submission", @filed.get(payer) else Totals {}))
  unicode.format_table(rows, [:left, :right, :right, :right])
}

fn net(before: Totals, after: Totals) -> Totals {
  Totals {
    count: after.count - before.count,
    paid: after.paid - before.paid,
    withheld: after.withheld - before.withheld,
  }
}

fn totals_row(label: Str, total: Totals) -> List<Text> {
  ["  {label}", "{total.count}", dollars(total.paid), dollars(total.withheld)]
}

fn Context.explain(self, record: Record) -> Text {
  identity = record.identity
  lines: List<Text> = match record.change {
    :original(figures) => [@why_original(identity), "Files {amounts(figures)}."]
    :amended(figures) => amendments(@agency.held[identity], figures)
    :canceled => [@why_canceled(identity), "Removes {amounts(@agency.held[identity])}."]
  }

  var text = "  {kind(record.change)}: {payee(identity)}\n"
  for line in lines { text.add("    {line}\n") }
  if @agency.rejected.get(identity) is some(rejected) {
    text.add("    {rejection(@agency, rejected)}\n")
  }

  text
}

fn Context.why_original(self, identity: Identity) -> Text {
  account = identity.account_key()
  if @canceled.get(account) is some(earlier) {
    "Refiled with a changed identity. It was {earlier.name}, TIN {earlier.tin}."
  } else if @agency.rejected.has(identity) {
    "Sent again as an original."
  } else if @rejected_originals.get(account) is some(earlier) {
    "Sent in place of the rejected original for {earlier.name}, TIN {earlier.tin}."
  } else {
    "The agency has no return for this account."
  }
}

fn Context.why_canceled(self, identity: Identity) -> Text {
  later = @wanted.get(identity.account_key()) else return "This account is no longer in the table."
  "The identity has changed to {later.name}, TIN {later.tin}."
}

fn amendments(before: Figures, after: Figures) -> List<Text> {
  var lines = List<Text>()
  if before.paid != after.paid { lines.push("Paid {movement(before.paid, after.paid)}.") }
  if before.withheld != after.withheld {
    lines.push("Withheld {movement(before.withheld, after.withheld)}.")
  }

  lines
}

fn movement(before: Int, after: Int) -> Text {
  direction = if after > before { "up" } else { "down" }
  "goes from {dollars(before)} to {dollars(after)}, {direction} {dollars((after - before).abs())}"
}

// Accounts for the last submission's rejections that this one doesn't answer. Older ones aren't
// listed, as they'd then be on every sheet.
fn not_resent(agency: Agency, changes: Changes, held_back: Map<Identity, HeldBack>) -> Text {
  var text = ""
  for identity, rejected in agency.rejected {
    if is_recent(agency, rejected) and not changes.has(identity) and not held_back.has(identity) {
      text.add("  {identity}\n    {rejection(agency, rejected)}\n")
    }
  }

  if text.is_empty() { return "" }
  "\nRejected last time, and not sent again because the table has changed\n{text}"
}

// Lists the submissions that have waiting records, and then the records that are held back.
pub fn outstanding(agency: Agency, held_back: Map<Identity, HeldBack>) -> Text {
  var counts = Map<Int, Int>()
  for _, waiting in agency.waiting { counts.increment(waiting.sent_in) }

  var text = ""
  if not counts.is_empty() { text.add("\nWaiting for the agency's verdicts\n") }
  for number in counts.keys().sorted() {
    text.add("  Submission {number_text(number)}: {counts[number].with_noun("record")}\n")
  }

  if not held_back.is_empty() { text.add("\nHeld back\n") }
  changes = Map.of_pairs(held_back.map((identity, record) => (identity, record.change)))
  for record in records.in_filing_order(changes) {
    text.add(explain_held_back(agency, record, held_back[record.identity].waits_for))
  }

  text
}

fn explain_held_back(agency: Agency, record: Record, waits_for: Int) -> Text {
  identity = record.identity
  effect = match record.change {
    :original(figures) | :amended(figures) => "file {amounts(figures)}"
    :canceled => {
      expected = agency.waiting.get(identity)?.change.figures() else agency.held[identity]
      "remove {amounts(expected)}"
    }
  }

  var text = "  {kind(record.change)}: {payee(identity)}, payer {identity.payer}\n"
  text.add("    Would {effect}.\n    Waits for submission {number_text(waits_for)}.\n")
  if agency.rejected.get(identity) is some(rejected) {
    text.add("    {rejection(agency, rejected)}\n")
  }

  text
}

fn is_recent(agency: Agency, rejected: Rejected) -> Bool {
  agency.latest?.number == rejected.sent_in
}

fn rejection(agency: Agency, rejected: Rejected) -> Text {
  notice = if is_recent(agency, rejected) {
    "last notice"
  } else {
    "notice for submission {number_text(rejected.sent_in)}"
  }

  reason = if rejected.reason.is_empty() { "no reason given" } else { rejected.reason }
  "The {notice} rejected the {kind(rejected.change).lower_ascii()} ({reason})."
}

table kind(change: Change) -> Str {
  :original(_) => "Original"
  :amended(_)  => "Amendment"
  :canceled    => "Cancellation"
}

fn payee(identity: Identity) -> Text {
  "{identity.name}, TIN {identity.tin}, account {identity.account}"
}

fn amounts(figures: Figures) -> Text {
  "{dollars(figures.paid)} paid and {dollars(figures.withheld)} withheld"
}

fn dollars(cents: i128) -> Text {
  sign = if cents < 0 { "-" } else { "" }
  "{sign}{(cents.abs() / 100).text().with_commas()}.{Int(cents.abs() % 100).zero_pad(2)}"
}
