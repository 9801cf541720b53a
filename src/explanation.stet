// The sheet that tells the accountant why each record is in a submission.
import unicode
import ./agency { Agency, Rejected }
import ./records { Account, Change, Changes, Figures, Identity, Record, Returns, Tin }
import ./submission { Submission }
import ./totals { Entry, Totals }

type AccountKey = (Tin, Account)

fn account_of(identity: Identity) -> AccountKey { (identity.payer, identity.account) }

// A payee keeps an account when their TIN or name changes, so it links the old and new records.
type Context {
  agency: read Agency,
  wanted: Map<AccountKey, Identity>,
  canceled: Map<AccountKey, Identity>,
  rejected_originals: Map<AccountKey, Identity>,
}

fn by_account(identities: [Identity]) -> Map<AccountKey, Identity> {
  Map.of(identities, identity => (account_of(identity), identity))
}

pub fn write(agency: Agency, wanted: Returns, next: Submission) -> Text {
  context = Context {
    agency,
    wanted: by_account(wanted.keys()),
    canceled: by_account(next.changes.filter((_, change) => change is :canceled).keys()),
    rejected_originals: by_account(
      agency.rejected
        .filter((_, rejected) => rejected.change is :original(_) and is_recent(agency, rejected))
        .keys()
    ),
  }

  ordered = records.in_filing_order(next.changes)
  var reasons = Map<Tin, Text>()
  for record in ordered {
    reasons.get_or_insert(record.identity.payer, "").add("\n" + context.explain(record))
  }

  before = totals.of_returns(agency.held)
  filed = totals.of_changes(next.changes)
  after = totals.of_returns(wanted)
  var sheet = "Explanation of {next.header}\n{summary(wanted, next.changes)}\n"
  for payer in Set.of(before.keys() + after.keys()).keys().sorted() {
    sheet.add("\nPayer {payer}\n")
    sheet.add(
      totals_table(
        before.get(payer) else Totals {},
        filed.get(payer) else Totals {},
        after.get(payer) else Totals {},
      )
    )
    if reasons.get(payer) is some(text) { sheet.add(text) }
  }

  sheet + not_resent(agency, next.changes)
}

pub fn summary(wanted: Returns, changes: Changes) -> Text {
  originals = changes.count((_, change) => change is :original(_))
  amended = changes.count((_, change) => change is :amended(_))
  canceled = changes.count((_, change) => change is :canceled)
  unchanged = wanted.count((identity, _) => not changes.has(identity))
  "{originals} original, {amended} amended, {canceled} canceled; {unchanged} unchanged and left out"
}

fn totals_table(before: Totals, filed: Totals, after: Totals) -> Text {
  net = Totals {
    count: after.count - before.count,
    paid: after.paid - before.paid,
    withheld: after.withheld - before.withheld,
  }

  rows: List<List<Text>> = [
    ["", "Records", "Paid", "Withheld"],
    totals_row("The agency holds", before),
    totals_row("Net change", net),
    totals_row("The client's table", after),
    totals_row("Filed in this submission", filed),
  ]
  unicode.format_table(rows, [:left, :right, :right, :right])
}

fn totals_row(label: Str, total: Totals) -> List<Text> {
  ["  {label}", "{total.count}", dollars(total.paid), dollars(total.withheld)]
}

fn Context.explain(self, record: Record) -> Text {
  identity = record.identity
  lines: List<Text> = match record.change {
    :original(figures) => [@why_original(identity), "Files {amounts(figures)}."]
    :amended(figures) => amendments(@agency.held[identity], figures)
    :canceled => [@why_canceled(identity), "Removes {amounts(@agency.held[identity])}."]
  }

  var text = "  {kind(record.change)}: {payee(identity)}\n"
  for line in lines { text.add("    {line}\n") }
  if @agency.rejected.get(identity) is some(rejected) {
    text.add("    {rejection(@agency, rejected)}\n")
  }

  text
}

fn Context.why_original(self, identity: Identity) -> Text {
  account = account_of(identity)
  if @canceled.get(account) is some(earlier) {
    "Refiled with a changed identity. It was {earlier.name}, TIN {earlier.tin}."
  } else if @agency.rejected.has(identity) {
    "Sent again as an original."
  } else if @rejected_originals.get(account) is some(earlier) {
    "Sent in place of the rejected original for {earlier.name}, TIN {earlier.tin}."
  } else {
    "The agency has no return for this account."
  }
}

fn Context.why_canceled(self, identity: Identity) -> Text {
  later = @wanted.get(account_of(identity)) else return "This account is no longer in the table."
  "The identity has changed to {later.name}, TIN {later.tin}."
}

fn amendments(before: Figures, after: Figures) -> List<Text> {
  var lines = List<Text>()
  if before.paid != after.paid { lines.push("Paid {movement(before.paid, after.paid)}.") }
  if before.withheld != after.withheld {
    lines.push("Withheld {movement(before.withheld, after.withheld)}.")
  }

  lines
}

fn movement(before: Int, after: Int) -> Text {
  direction = if after > before { "up" } else { "down" }
  "goes from {dollars(before)} to {dollars(after)}, {direction} {dollars((after - before).abs())}"
}

// Accounts for the last submission's rejections that this one doesn't answer. Older ones aren't
// listed, as they'd then be on every sheet.
fn not_resent(agency: Agency, changes: Changes) -> Text {
  var text = ""
  for identity, rejected in agency.rejected {
    if is_recent(agency, rejected) and not changes.has(identity) {
      text.add("  {identity}\n    {rejection(agency, rejected)}\n")
    }
  }

  if text.is_empty() { return "" }
  "\nRejected last time, and not sent again because the table has changed\n{text}"
}

fn is_recent(agency: Agency, rejected: Rejected) -> Bool {
  agency.latest?.number == rejected.sent_in
}

fn rejection(agency: Agency, rejected: Rejected) -> Text {
  notice = if is_recent(agency, rejected) {
    "last notice"
  } else {
    "notice for submission {rejected.sent_in.zero_pad(4)}"
  }

  reason = if rejected.reason.is_empty() { "no reason given" } else { rejected.reason }
  "The {notice} rejected the {kind(rejected.change).lower_ascii()} ({reason})."
}

table kind(change: Change) -> Str {
  :original(_) => "Original"
  :amended(_)  => "Amendment"
  :canceled    => "Cancellation"
}

fn payee(identity: Identity) -> Text {
  "{identity.name}, TIN {identity.tin}, account {identity.account}"
}

fn amounts(figures: Figures) -> Text {
  "{dollars(figures.paid)} paid and {dollars(figures.withheld)} withheld"
}

fn dollars(cents: i128) -> Text {
  sign = if cents < 0 { "-" } else { "" }
  "{sign}{(cents.abs() / 100).text().with_commas()}.{Int(cents.abs() % 100).zero_pad(2)}"
}
