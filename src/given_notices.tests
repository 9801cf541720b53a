import system { FakeDisk }
import unix { FakeProcess }
import ./history { History, load }
import ./sample_folder { acceptance, file_amounts, leave_waiting, paying_ann, rejection }
import ./samples { ann, notice_for }

with Fs, Disk, FileInfo, FileControl = FakeDisk.new(), Process = FakeProcess.new()

fn give(texts: [Text]) -> List<Given> {
  var given = List<Given>()
  for at, text in texts {
    io.save("./ack-{at}", text)
    given.push(download("./ack-{at}").to_given())
  }

  given
}

fn load_given(texts: [Text]) -> History { load("acme", is_first: false, given: give(texts)) }

test "a given notice counts without being saved" {
  leave_waiting()
  history = load_given([acceptance()])
  expect history.agency.held == paying_ann(1) and history.agency.waiting.is_empty()
  expect history.slots.given.keys() == [Slot { number: 1, name: "notice.txt" }]
  expect filings_folder.notice_names("acme/0001").is_empty()
}

test "given notices take the free names, and are read in those names' turns" {
  (stored, names, reason) = each(
    ("notice.txt", ["notice-2.txt", "notice-3.txt"], "STORED"),
    ("notice-2.txt", ["notice.txt", "notice-3.txt"], "FIRST"),
    ("notice-10.txt", ["notice.txt", "notice-2.txt"], "FIRST"),
  )
  leave_waiting()
  io.save("acme/0001/{stored}", rejection("STORED"))
  history = load_given([rejection("FIRST"), rejection("SECOND")])
  expect history.slots.given.keys().map(slot => slot.name[..]) == names
  expect history.agency.rejected[ann()].reason == reason
}

test "a given notice isn't dropped if another is put in its slot by hand during the run" {
  file_amounts(1)
  texts = ["{acceptance()}\n", "{acceptance()}\n\n"]
  given = give(texts)

  // The second appears once the first has been given its name, which takes two listings.
  io.save("acme/0001/notice-2.txt", texts[1])
  for _ in 0..2 { Fs.list.answer_next(:ok([])) }
  slots = find_slots("acme", given)
  expect slots.given.map((_, one) => copy one.text.value) == texts

  taken = Slot { number: 1, name: "notice-2.txt" }
  expect save("acme", taken, slots.given[taken], slots.stored.has(taken)) fails io.Error {
    reason: :exists,
    ..,
  }

  expect io.read_text("acme/0001/notice-2.txt") == texts[1]
}

test "a given notice is the one that's named for an opposite verdict, even in a gap" {
  leave_waiting()
  io.save("acme/0001/{each("notice.txt", "notice-2.txt")}", acceptance())
  expect load_given([rejection("")]) fails BadHistory {
    message: "./ack-0: an earlier notice has the opposite verdict on {ann()}",
  }
}

test "a given notice is named if it accepts what the agency couldn't" {
  file_amounts(1)
  io.make_folders("acme/0002")
  again = io.read_text("acme/0001/submission.txt").replace("H20260001", "H20260002")
  io.save("acme/0002/submission.txt", again)
  expect load_given([notice_for(again, _ => false)]) fails BadHistory {
    message: "./ack-0: the earlier filings rule out accepting the record for {ann()}",
  }
}
