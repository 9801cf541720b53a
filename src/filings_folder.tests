import system { FakeDisk }
import unix { FakeProcess }
import ./agency { Agency }
import ./bad_history { BadHistory }
import ./folder_names { free_notice_name }
import ./history { load }
import ./sample_folder { file_amounts, filing_for, paying_ann }

with Fs, Disk, FileInfo, FileControl = FakeDisk.new(), Process = FakeProcess.new()

// In these two, the damage only shows in a listing with details, which `load` mustn't rely on.
test "a submission isn't overlooked when a damaged disk can't look up its folder" {
  file_amounts(1)
  Fs.list_with_stat.answer_next(:ok([]))
  expect load("acme", is_first: false).agency.held == paying_ann(1)
}

test "a renamed submission isn't overlooked on a damaged disk either" {
  file_amounts(2)
  io.rename("acme/0002", "acme/0002 sent")
  Fs.list_with_stat.answer_next(:ok([]))
  expect load("acme", is_first: false) fails BadHistory { .. }
}

test "a name that's listed, but can't be looked up, isn't passed over" {
  file_amounts(1)
  FileInfo.stat.answer_next(:failed(:missing))
  expect load("acme", is_first: false) fails io.Error { reason: :missing, .. }
}

test "a link to other papers, or back to the folder, does no harm" {
  file_amounts(1)
  file_details.make_symlink(each("../letters", "nowhere", "."), "acme/link")
  io.make_folders("letters")
  expect load("acme", is_first: false).agency.held == paying_ann(1)
}

test "notices are read in order of number, despite gaps, and other names are ignored" {
  io.make_folders("acme/0001")
  notices: List<Text> = ["notice.txt", "notice-2.txt", "notice-9.txt", "notice-10.txt"]
  others: List<Text> = ["notice-.txt", "notice-2.txt.bak", "notice-b.txt", "old-notice-2.txt"]
  for name in notices + others { io.save("acme/0001/{name}", "") }
  expect notice_names("acme/0001") == notices
  expect free_notice_name(notices) == "notice-3.txt"

  io.remove("acme/0001/notice.txt")
  expect notice_names("acme/0001") == notices[1..]
}

test "a submission never replaces the one that has its number" {
  file_amounts(1)
  sent = io.read_text("acme/0001/submission.txt")
  expect add("acme", filing_for(Agency {}, 2), "other sheet") fails
  expect io.read_text("acme/0001/submission.txt") == sent
  expect io.read_text("acme/0001/explanation.txt") == "sheet"
  expect io.list_names("acme") == ["0001"]
}

// A file that someone has left anywhere in the folder, some levels down or at its top.
table Subfolder | spelling: Str {
  first         | "0001"
  second        | "0002"
  renamed       | "0002 sent"
  archive       | "archive"
  hidden        | ".trash"
}

type Subfolders = List<Subfolder> where it.size <= 4
data Extra { below: Subfolders, is_submission: Bool }
type Extras = List<Extra> where it.size <= 4

test "a history is only accepted if every submission in sight was replayed" (extras: Extras) {
  file_amounts(2)
  var is_any_left_out = false
  for extra in extras {
    names = extra.below.map(subfolder => copy subfolder.spelling)
    path =
      (["acme"] + names + [if extra.is_submission { "submission.txt" } else { "a.txt" }]).join("/")
    if Fs.files.has(path) { continue }
    Fs.files[path] = Fs.files["acme/0002/submission.txt"]
    if extra.is_submission and not extra.below.has(:hidden) { is_any_left_out = true }
  }

  if is_any_left_out {
    expect load("acme", is_first: false) fails BadHistory { .. }
  } else {
    expect load("acme", is_first: false).agency.held == paying_ann(2)
  }
}

// Something that's named with digits, beside two submissions.
table Digits | spelling: Str {
  zeros      | "0000"
  between    | "00010"
  next       | "0003"
  later      | "0004"
  form       | "1099"
  short      | "3"
  long       | "99999999999999999999"
}

type Entry = plain_file | empty_folder | link_to_file | broken_link
type Entries = List<(Digits, Entry)> where it.size <= 3

test "a name of digits is passed over just if it's a plain file that isn't in the way" (
  entries: Entries,
) {
  file_amounts(2)
  by_name = Map.of_pairs(entries)
  for name, entry in by_name {
    path: Path = "acme/{name.spelling}"
    match entry {
      :plain_file => io.save(path, "mine")
      :empty_folder => io.make_folders(path)
      :link_to_file => file_details.make_symlink("0001/notice.txt", path)
      :broken_link => file_details.make_symlink("nowhere", path)
    }
  }

  if by_name.all((name, entry) => entry is :plain_file and name is not :next) {
    expect load("acme", is_first: false).agency.held == paying_ann(2)
  } else {
    expect load("acme", is_first: false) fails
  }
}

test "a submission whose numbered folder is a link is replayed" {
  file_amounts(2)
  io.rename("acme/0002", "acme/.kept")
  file_details.make_symlink(".kept", "acme/0002")
  expect load("acme", is_first: false).agency.held == paying_ann(2)
}
