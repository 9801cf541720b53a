// Plays generated seasons of edits and verdicts, and checks all that the command writes and prints
// against the models of the agency and the sheet.
import server/scenarios { CommandResult, read_file, run_command, write_file }
import ../samples { table_of }
import ./agency_model { Rejection, Sent, accepting, hold_back, needed_records }
import ./columns { amounts_of, identity_of, is_record, paid_in, payer_of, totals_in, withheld_in }
import ./helpers { contents, every_file, left_out, refused_with, with_tool }
import ./sheet_model { Facts }

// There are few values of each kind, so that edits often meet earlier ones.
type Pick = Int where 0 <= it <= 1
type Amount = Int where 0 <= it <= 2
type TinPick = Int where 0 <= it <= 3
data Slot { payer: Pick, account: Pick }
data Row { tin: TinPick, name: Pick, paid: Amount, withheld: Amount }

// The client sets or removes some rows. Then the agency rejects the records whose bits are set.
data Round { edits: List<(Slot, Row?)>, rejected: u8 }
type Season = List<Round> where it.size <= 6

const model_dollars: List<Text> = ["0", "0.01", "9999999999.99"]
const model_cents: List<Text> = ["000000000000", "000000000001", "999999999999"]

fn model_table(rows: Map<Slot, Row>) -> Text {
  table_of(rows.map((slot, row) => {
    "2026,11000000{slot.payer},a{slot.account},20000000{row.tin},Payee {row.name},"
      + "{model_dollars[row.paid]},{model_dollars[row.withheld]}"
  }))
}

// Maps the identity columns of each row's record to its amount columns.
fn model_returns(rows: Map<Slot, Row>) -> Map<Text, Text> {
  Map.of_pairs(rows.map((slot, row) => {
    identity = "11000000{slot.payer}A{slot.account}".pad_end(29)
      + "20000000{row.tin}PAYEE {row.name}".pad_end(89)
    (identity, model_cents[row.paid] + model_cents[row.withheld])
  }))
}

fn expect_totals(sent: Str) {
  for payer in ["110000000", "110000001"] {
    own = sent.lines()
      .filter(line => is_record(line) and payer_of(identity_of(line)) == payer)
      .map(record => amounts_of(record))
    stated = sent.lines().filter(line => line.starts_with("T{payer}"))
    expect stated.size == min(own.size, 1)
    for line in stated {
      expect totals_in(line) == (own.size, own.sum(paid_in), own.sum(withheld_in))
    }
  }
}

// Rows with more withheld than paid are refused. The client then swaps those two amounts.
fn mend_overwithheld(edit rows: Map<Slot, Row>, command: Str) {
  write_file("table.csv", model_table(rows))
  var expected = ""
  for at, slot in rows.keys() {
    edit row = rows[slot]
    if row.withheld <= row.paid { continue }
    expected.add("refile: table.csv:{at + 2}: withheld should be no more than was paid, ")
    expected.add("not \"{model_dollars[row.withheld]}\"\n")
    swap(edit row.paid, edit row.withheld)
  }

  if not expected.is_empty() { expect refused_with(command) == expected }
}

// The command is refused until it names each payer that's left out. Returns the one that does.
fn name_left_out_payers(
  held: Map<Text, Text>,
  wanted: Map<Text, Text>,
  command: Str,
  unsaved: Str,
) -> Text {
  var expected = "", options = ""
  for payer in ["110000000", "110000001"] {
    count = held.count((identity, _) => identity.starts_with(payer))
    if count == 0 or wanted.any((identity, _) => identity.starts_with(payer)) { continue }
    expected.add(left_out(payer, if count == 1 { "1 return" } else { "{count} returns" }))
    options.add("--drop-payer {payer} ")
  }

  if not expected.is_empty() { expect refused_with(command) == expected + unsaved }
  options + command
}

type Model {
  rows: Map<Slot, Row> = Map(),
  held: Map<Text, Text> = Map(),
  filed: Int = 0,
  waiting: List<Sent> = [],
  rejected: List<Rejection> = [],
  saved: Map<Text, Text> = Map(),      // the files that must never change
  uses_option: Bool = false,           // notices are given by --notice, and not put in place
  downloads: Map<Text, Text> = Map(),  // the next run's notices, and where each belongs
}

// Runs the command on the table as it stands, and checks all that it writes and prints.
fn Model.refile(edit self, is_ahead: Bool) {
  plain = if @filed == 0 { "--first acme table.csv" } else { "acme table.csv" }
  mend_overwithheld(edit @rows, plain)
  downloads = replace(edit @downloads, Map())
  given = downloads.map((file, _) => "--notice {file} ").join("") + plain
  saved = downloads.map((_, path) => "Saved {path}\n").join("")
  unsaved = downloads.map((file, _) => "refile: {file} wasn't saved\n").join("")
  wanted = model_returns(@rows)
  write_file("table.csv", model_table(@rows))
  if @waiting.first() is some(earliest) {
    expect refused_with(given) == @waiting_refusal(earliest.number) + unsaved
  }

  expected = accepting(@held, @waiting.map(sent => copy sent.record))
  needed = needed_records(expected, wanted)
  held_back = hold_back(needed, @waiting)
  sent = needed.filter(record => not held_back.has(record))
  expect accepting(accepting(expected, sent), held_back) == wanted

  number = @filed + 1
  facts = Facts {
    number,
    held: @held,
    wanted,
    sent,
    rejected: @rejected,
    waiting: @waiting,
    held_back,
  }

  allowed = if is_ahead { "--file-ahead {given}" } else { given }
  command = name_left_out_payers(expected, wanted, allowed, unsaved)
  outcome = run_command(command)
  place = "acme/{number.zero_pad(4)}"
  if sent.is_empty() {
    expect outcome == CommandResult { stdout: "{saved}{facts.nothing_to_file()}\n" }
    expect read_file("{place}/submission.txt") is none
    facts.expect_empty_preview(run_command("--dry-run {command}").stdout)
    return
  }

  expect outcome == CommandResult { stdout: "{saved}Wrote {place}: {facts.summary()}\n" }
  text = contents("{place}/submission.txt")
  expect text.lines().filter(is_record).map(record => copy record) == sent
  expect_totals(text)
  facts.expect_sheet(contents("{place}/explanation.txt"))
  for name in ["submission.txt", "explanation.txt"] {
    @saved["{place}/{name}"] = contents("{place}/{name}")
  }

  @filed = number
  for record in sent {
    identity = identity_of(record)
    expect @held.get(identity) != wanted.get(identity)
    expect @waiting.all(earlier => identity_of(earlier.record) != identity)
    @rejected.retain(earlier => identity_of(earlier.record) != identity)
    @waiting.push(Sent { record, number })
  }
}

fn Model.waiting_refusal(self, number: Int) -> Text {
  place = "acme/{number.zero_pad(4)}"
  count = @waiting.count(sent => sent.number == number)
  total = contents("{place}/submission.txt").lines().count(is_record)
  stored = every_file().count((path, _) => path.starts_with("{place}/notice"))
  free_name = if stored == 0 { "notice.txt" } else { "notice-{stored + 1}.txt" }
  "refile: submission {number.zero_pad(4)} of tax year 2026 is waiting, "
    + "with no verdict yet on {count} of {total} records; "
    + "save its next notice as {place}/{free_name}, or add --file-ahead to file what's safe now\n"
}

fn has_bit(bits: u8, at: Size) -> Bool { ((bits >> (at % 8)) & 1) == 1 }

// The agency answers the waiting records, apart from those whose bits are set in `late`.
fn Model.answer(edit self, rejected: u8, late: u8) {
  var notices = Map<Int, Text>()
  for at, sent in replace(edit @waiting, []) {
    if has_bit(late, at) {
      @waiting.push(sent)
      continue
    }

    edit notice = notices.get_or_insert(sent.number, "N2026{sent.number.zero_pad(4)}\n")
    if has_bit(rejected, at) {
      reason = if at % 3 == 2 { "" } else { "REASON {sent.number}-{at}" }
      @rejected.push(Rejection { record: sent.record, reason, number: sent.number })
      notice.add("R{sent.record}{reason}\n")
    } else {
      @held = accepting(@held, [sent.record])
      notice.add("A{sent.record}\n")
    }
  }

  for number, notice in notices {
    start = "acme/{number.zero_pad(4)}/notice"
    earlier = @saved.count((path, _) => path.starts_with(start))
    path = if earlier == 0 { "{start}.txt" } else { "{start}-{earlier + 1}.txt" }
    @saved[path] = notice
    file = if @uses_option { "ack-{@saved.size}" } else { path }
    if @uses_option { @downloads[file] = path }
    write_file(file, notice)
    @saved[file] = notice
  }
}

// `late` has the verdicts that the agency puts off in each round. With none, it's never filed
// ahead.
fn play(season: [Round], late: [u8] = [], uses_option: Bool = false) {
  var model = Model { uses_option }
  for at, round in season {
    for (slot, edited) in round.edits {
      if edited is some(row) { model.rows[slot] = row } else { _ = model.rows.swap_remove(slot) }
    }

    model.refile(is_ahead: not late.is_empty())
    model.answer(round.rejected, late.get(at) else 0)
  }

  // Once every verdict is in, one more submission is enough.
  model.answer(season.last()?.rejected else 0, late: 0)
  model.refile(is_ahead: false)
  model.answer(rejected: 0, late: 0)
  expect model.held == model_returns(model.rows)
  if uses_option { model.refile(is_ahead: false) }  // This puts the last notice away.
  for path, text in model.saved { expect contents(path) == text }
}

fn folder_after(season: [Round], late: [u8], uses_option: Bool) -> Map<Text, List<u8>> {
  var files = Map<Text, List<u8>>()
  with_tool(() => {
    play(season, late, uses_option)
    files = every_file().filter((path, _) => path.starts_with("acme/"))
  })

  files
}

fn one_edit(row: Row?, rejected: u8) -> Round {
  Round { edits: [(Slot { payer: 0, account: 0 }, row)], rejected }
}

test "every submission of a season agrees with a model of the agency" (season: Season)
    with scenarios {
  with_tool(() => play(season))
}

test "a season of filing ahead agrees with the model, whenever the verdicts come" (
  season: Season,
  late: [u8; 6],
) with scenarios {
  with_tool(() => play(season, late))
}

test "a season with --notice leaves the very same folder as one by hand" (
  season: Season,
  late: [u8; 6],
) with scenarios {
  expect folder_after(season, late, uses_option: true)
    == folder_after(season, late, uses_option: false)
}

// Generated seasons seldom take one account through all of these.
test "a season with every kind of reason agrees with the model" with scenarios {
  with_tool(() => play([
    one_edit(Row { tin: 0, name: 0, paid: 1, withheld: 1 }, rejected: 1),
    one_edit(Row { tin: 0, name: 0, paid: 2, withheld: 1 }, rejected: 1),  // sent again
    one_edit(Row { tin: 1, name: 0, paid: 2, withheld: 0 }, rejected: 0),  // sent in its place
    one_edit(Row { tin: 1, name: 0, paid: 1, withheld: 1 }, rejected: 1),  // amended
    one_edit(Row { tin: 1, name: 1, paid: 1, withheld: 1 }, rejected: 1),  // both are now held
    one_edit(Row { tin: 0, name: 1, paid: 0, withheld: 0 }, rejected: 5),  // a third identity
    one_edit(none, rejected: 0),
  ]))
}
