import system { FakeDisk }
import unix { FakeProcess }
import ./bad_history { BadHistory }
import ./client_table { ClientTable }
import ./records { Cents, Returns }
import ./samples { ann, figures, notice_for }

with Fs, Disk, FileInfo, FileControl = FakeDisk.new(), Process = FakeProcess.new()

fn paying_ann(paid: Cents) -> Returns { Map.of_pairs([(ann(), figures(paid))]) }

fn filing_for(agency: Agency, paid: Cents) -> Filing {
  filing.prepare(agency, ClientTable { year: 2026, wanted: paying_ann(paid) }).filing
    else panic("the amount has changed")
}

// Files a new amount for Ann this many times, and has each one accepted.
fn file_amounts(count: Cents) {
  io.make_folders("acme")
  for paid in 1..=count {
    next = filing_for(load("acme", is_first: paid == 1).agency, paid)
    add("acme", next, "sheet")
    io.save(file_of("acme", paid, notice_file), notice_for(next.text, _ => false))
  }
}

test "the tenth submission is replayed after the ninth" {
  file_amounts(11)
  expect load("acme", is_first: false).agency.held == paying_ann(11)
}

// In these two, the damage only shows in a listing with details, which `load` mustn't rely on.
test "a submission isn't overlooked when a damaged disk can't look up its folder" {
  file_amounts(1)
  Fs.list_with_stat.answer_next(:ok([]))
  expect load("acme", is_first: false).agency.held == paying_ann(1)
}

test "a renamed submission isn't overlooked on a damaged disk either" {
  file_amounts(2)
  io.rename("acme/0002", "acme/0002 sent")
  Fs.list_with_stat.answer_next(:ok([]))
  expect load("acme", is_first: false) fails BadHistory { .. }
}

test "a name that's listed, but can't be looked up, isn't passed over" {
  file_amounts(1)
  FileInfo.stat.answer_next(:failed(:missing))
  expect load("acme", is_first: false) fails io.Error { reason: :missing, .. }
}

test "a link to other papers, or back to the folder, does no harm" {
  file_amounts(1)
  file_details.make_symlink(each("../letters", "nowhere", "."), "acme/link")
  io.make_folders("letters")
  expect load("acme", is_first: false).agency.held == paying_ann(1)
}

test "notices are read in order of number, despite gaps, and other names are ignored" {
  io.make_folders("acme/0001")
  notices: List<Text> = ["notice.txt", "notice-2.txt", "notice-9.txt", "notice-10.txt"]
  others: List<Text> = ["notice-.txt", "notice-2.txt.bak", "notice-b.txt", "old-notice-2.txt"]
  for name in notices + others { io.save("acme/0001/{name}", "") }
  expect notice_names("acme/0001") == notices
  expect free_notice_name(notices) == "notice-3.txt"

  io.remove("acme/0001/notice.txt")
  expect notice_names("acme/0001") == notices[1..]
}

// Files Ann, and gives no verdict.
fn leave_waiting() {
  file_amounts(1)
  io.remove("acme/0001/notice.txt")
}

fn acceptance() -> Text {
  notice_for(io.read_text("acme/0001/submission.txt"), _ => false)
}

fn rejection(reason: Str) -> Text {
  notice_for(io.read_text("acme/0001/submission.txt"), _ => true).replace("NO MATCH", reason)
}

// A further notice's number is `lead` times ten to the `power`, written after some zeros.
type Few = Int where 0 <= it <= 2
type Power = Int where 0 <= it <= 25
data Numbering { zeros: Few, lead: Few, power: Power }
type Numberings = List<Numbering> where it.size <= 6

fn Numbering.value(self) -> i128 {
  var value = i128(@lead)
  for _ in 0..@power { value *= 10 }
  value
}

fn Numbering.name(self) -> Text { "notice-{"0".repeat(@zeros)}{@value()}.txt" }

test "the first reason stands, by the value of each notice's number" (further: Numberings) {
  leave_waiting()
  var names: List<Text> = ["notice.txt"]
  for one in further.sorted_by(one => (one.value(), one.name())) { names.push_unique(one.name()) }
  for name in names { io.save("acme/0001/{name}", rejection(name)) }
  for name in names {
    expect load("acme", is_first: false).agency.rejected[ann()].reason == name
    io.remove("acme/0001/{name}")
  }
}

fn download(texts: [Text]) -> List<Given> {
  var given = List<Given>()
  for at, text in texts {
    io.save("./ack-{at}", text)
    given.push(given_notices.download("./ack-{at}").to_given())
  }

  given
}

fn load_given(texts: [Text]) -> History { load("acme", is_first: false, given: download(texts)) }

test "a given notice counts without being saved" {
  leave_waiting()
  history = load_given([acceptance()])
  expect history.agency.held == paying_ann(1) and history.agency.waiting.is_empty()
  expect history.slots.given.keys() == [Slot { number: 1, name: "notice.txt" }]
  expect notice_names("acme/0001").is_empty()
}

test "given notices take the free names, and are read in those names' turns" {
  (stored, names, reason) = each(
    ("notice.txt", ["notice-2.txt", "notice-3.txt"], "STORED"),
    ("notice-2.txt", ["notice.txt", "notice-3.txt"], "FIRST"),
    ("notice-10.txt", ["notice.txt", "notice-2.txt"], "FIRST"),
  )
  leave_waiting()
  io.save("acme/0001/{stored}", rejection("STORED"))
  history = load_given([rejection("FIRST"), rejection("SECOND")])
  expect history.slots.given.keys().map(slot => slot.name[..]) == names
  expect history.agency.rejected[ann()].reason == reason
}

test "a given notice isn't dropped if another is put in its slot by hand during the run" {
  file_amounts(1)
  texts = ["{acceptance()}\n", "{acceptance()}\n\n"]
  given = download(texts)

  // The second appears once the first has been given its name, which takes two listings.
  io.save("acme/0001/notice-2.txt", texts[1])
  for _ in 0..2 { Fs.list.answer_next(:ok([])) }
  slots = given_notices.find_slots("acme", given)
  expect slots.given.map((_, one) => copy one.text.value) == texts

  taken = Slot { number: 1, name: "notice-2.txt" }
  expect given_notices.save(
    "acme",
    taken,
    slots.given[taken],
    slots.stored.has(taken),
  ) fails io.Error { reason: :exists, .. }
  expect io.read_text("acme/0001/notice-2.txt") == texts[1]
}

test "a given notice is the one that's named for an opposite verdict, even in a gap" {
  leave_waiting()
  io.save("acme/0001/{each("notice.txt", "notice-2.txt")}", acceptance())
  expect load_given([rejection("")]) fails BadHistory {
    message: "./ack-0: an earlier notice has the opposite verdict on {ann()}",
  }
}

test "a given notice is named if it accepts what the agency couldn't" {
  file_amounts(1)
  io.make_folders("acme/0002")
  again = io.read_text("acme/0001/submission.txt").replace("H20260001", "H20260002")
  io.save("acme/0002/submission.txt", again)
  expect load_given([notice_for(again, _ => false)]) fails BadHistory {
    message: "./ack-0: the earlier filings rule out accepting the record for {ann()}",
  }
}

test "a submission never replaces the one that has its number" {
  file_amounts(1)
  sent = io.read_text("acme/0001/submission.txt")
  expect add("acme", filing_for(Agency {}, 2), "other sheet") fails
  expect io.read_text("acme/0001/submission.txt") == sent
  expect io.read_text("acme/0001/explanation.txt") == "sheet"
  expect io.list_names("acme") == ["0001"]
}

// A file that someone has left anywhere in the folder, some levels down or at its top.
table Subfolder | spelling: Str {
  first         | "0001"
  second        | "0002"
  renamed       | "0002 sent"
  archive       | "archive"
  hidden        | ".trash"
}

type Subfolders = List<Subfolder> where it.size <= 4
data Extra { below: Subfolders, is_submission: Bool }
type Extras = List<Extra> where it.size <= 4

test "a history is only accepted if every submission in sight was replayed" (extras: Extras) {
  file_amounts(2)
  var is_any_left_out = false
  for extra in extras {
    names = extra.below.map(subfolder => copy subfolder.spelling)
    path =
      (["acme"] + names + [if extra.is_submission { "submission.txt" } else { "a.txt" }]).join("/")
    if Fs.files.has(path) { continue }
    Fs.files[path] = Fs.files["acme/0002/submission.txt"]
    if extra.is_submission and not extra.below.has(:hidden) { is_any_left_out = true }
  }

  if is_any_left_out {
    expect load("acme", is_first: false) fails BadHistory { .. }
  } else {
    expect load("acme", is_first: false).agency.held == paying_ann(2)
  }
}

// Something that's named with digits, beside two submissions.
table Digits | spelling: Str {
  zeros      | "0000"
  between    | "00010"
  next       | "0003"
  later      | "0004"
  form       | "1099"
  short      | "3"
  long       | "99999999999999999999"
}

type Entry = plain_file | empty_folder | link_to_file | broken_link
type Entries = List<(Digits, Entry)> where it.size <= 3

test "a name of digits is passed over just if it's a plain file that isn't in the way" (
  entries: Entries,
) {
  file_amounts(2)
  by_name = Map.of_pairs(entries)
  for name, entry in by_name {
    path: Path = "acme/{name.spelling}"
    match entry {
      :plain_file => io.save(path, "mine")
      :empty_folder => io.make_folders(path)
      :link_to_file => file_details.make_symlink("0001/notice.txt", path)
      :broken_link => file_details.make_symlink("nowhere", path)
    }
  }

  if by_name.all((name, entry) => entry is :plain_file and name is not :next) {
    expect load("acme", is_first: false).agency.held == paying_ann(2)
  } else {
    expect load("acme", is_first: false) fails
  }
}

test "a submission whose numbered folder is a link is replayed" {
  file_amounts(2)
  io.rename("acme/0002", "acme/.kept")
  file_details.make_symlink(".kept", "acme/0002")
  expect load("acme", is_first: false).agency.held == paying_ann(2)
}
