// The folder that keeps one client's filings for one tax year. Each submission has a numbered
// folder in it, which also holds its explanation and, once the agency answers, its notices.
import file_details
import file_trees
import io
import system
import ./agency { Agency, LostNotice }
import ./bad_history
import ./corrections { Conflict }
import ./filing { Filing }
import ./folder_names { Slot, explanation_file, file_in, file_of, free_notice_name }
import ./folder_names { in_reading_order, is_further_notice, is_submission_name, notice_file }
import ./folder_names { place_of, submission_file }
import ./given_notices { Given, Slots }
import ./notice { Verdicts }
import ./records { Mistake }
import ./submission { Header, number_text }

pub data History { agency: Agency = Agency {}, slots: Slots = Slots {} }

// Works out what the agency holds, from every submission and its notices, as if the given ones were
// in place. An empty history has to be asked for, because naming the wrong folder would otherwise
// file every payee again.
pub fn load(folder: Path, is_first: Bool, take given: List<Given> = []) -> History {
  // The submissions are replayed from 0001 on, once each, and each starts where the last one ended.
  claim before replay(start, from, number, _) {
    from == folder and number == replay.calls.size + 1 and is_replayed_so_far(start)
  }

  // The given notices are the ones that were counted, and each answers the submission of its slot.
  claim if succeeds {
    result.slots.has_just(old given)
      and (every replay(_, _, _, counted) returned _ { identical(counted, result.slots) })
      and every slot, one in result.slots.given { one.answers(folder, slot.number) }
  }

  claim if succeeds { replay never failed and is_replayed_so_far(result.agency) }

  // Those are all of the submissions in the folder.
  claim if succeeds {
    any submission_names(listed) returned found {
      listed == folder
        and found.size == replay.calls.size
        and every index, name in found { name == zero_padded(index + 1, 4) }
    }
  }

  claim if succeeds { result.agency.can_accept_waiting() }
  claim if succeeds { is_first == (replay never called) }

  refuse_out_of_place(folder, folder, :top)

  numbered = submission_names(folder)
  given_notices.refuse_strays(folder, numbered, given)
  if numbered.is_empty() and not is_first { fail bad_history.no_submissions(folder) }

  if is_first and not numbered.is_empty() { fail bad_history.not_first(folder) }

  slots = given_notices.find_slots(folder, given)
  var agency = Agency {}
  for index, name in numbered {
    invariant replay.calls.size == index and replay never failed and is_replayed_so_far(agency)
    invariant agency.can_accept_waiting()
    invariant every replay(_, _, _, counted) returned _ { identical(counted, slots) }
    invariant every slot, one in slots.given {
      slot.number > index or one.answers(folder, slot.number)
    }

    invariant every i in 0..index { numbered[i] == zero_padded(i + 1, 4) }

    expected = number_text(index + 1)
    if name != expected { fail bad_history.out_of_sequence(folder, expected, name) }

    agency = replay(agency, folder, index + 1, slots)
  }

  History { agency, slots }
}

// Returns the folder's numbered names, apart from its plain files. Fails if one of those has the
// name that the next submission needs.
fn submission_names(folder: Path) -> List<Text> {
  claim if succeeds {
    any io.list_names(listed) returned names {
      listed == folder and are_submissions_among(result, folder, names)
    }
  }

  var numbered = List<Text>()
  names = io.list_names(folder)
  for at, name in names {
    invariant are_submissions_among(numbered, folder, names[..at])

    if not is_submission_name(name) { continue }
    path = file_in(folder, name)
    if kind_of(path) is not :file {
      numbered.push(name)
    } else if name == number_text(numbered.size + 1) {
      fail io.error(path, :not_folder)
    }
  }

  numbered
}

spec fn are_submissions_among(numbered: [Text], folder: Path, names: [Text]) -> Bool {
  (every name in numbered { names.has(name) }) and every name in names {
    numbered.has(name) or not is_submission_name(name) or was_plain_file(file_in(folder, name))
  }
}

spec fn was_plain_file(path: Path) -> Bool {
  any file_details.metadata(asked, follow) returned found {
    asked == path and not follow and found?.kind == :file
  }
}

// This doesn't follow a link. A name that was listed, but can't be looked up, isn't passed over.
fn kind_of(path: Path) -> system.FileKind {
  file_details.metadata(path, follow: false)?.kind else fail io.error(path, :missing)
}

// This is what the latest `replay` gave, or before the first, an agency that holds nothing.
spec fn is_replayed_so_far(agency: Agency) -> Bool {
  if replay called {
    last replay returned latest and identical(latest, agency)
  } else {
    agency.held.is_empty()
      and agency.latest is none
      and agency.rejected.is_empty()
      and agency.waiting.is_empty()
  }
}

// The client's folder itself, one of its numbered folders, or any other folder below it.
type Level = top | numbered | other

// A submission that was moved or renamed may still have been sent, so it can't just be skipped. One
// in a hidden folder can, since that's what a save leaves if it's killed.
fn refuse_out_of_place(folder: Path, place: Path, level: Level) {
  for name in io.list_names(place) {
    if name.starts_with(".") { continue }
    path: Path = "{place}/{name}"
    if name == submission_file and level is not :numbered {
      fail bad_history.out_of_place(path, folder)
    }

    if kind_of(path) is :folder {
      is_in_place = level is :top and is_submission_name(name)
      refuse_out_of_place(folder, path, if is_in_place { :numbered } else { :other })
    }
  }
}

fn replay(take agency: Agency, folder: Path, number: Int, slots: Slots) -> Agency {
  // The submission is the one in this numbered folder, and the verdicts are those of its notices.
  claim before Agency.answering(earlier, sent, _) {
    identical(earlier, old agency)
      and sent.header.number == number
      and last submission.parse(text) returned parsed
      and identical(parsed, sent)
      and io.read_text(file_of(folder, number, submission_file)) returned text
  }

  claim before Agency.answering(_, sent, verdicts) {
    last read_verdicts(from, names, extra, answered) returned given
      and from == folder
      and last Slots.stored_then_given_names(slots, folder, number) returned found
      and names == in_reading_order(found)
      and identical((extra, answered, given), (slots, sent, verdicts))
  }

  claim if succeeds {
    last Agency.answering returned answered and identical(result, answered)
  }

  claim if succeeds {
    every slot, one in slots.given { slot.number != number or one.answers(folder, number) }
  }

  claim if succeeds and (old agency).can_accept_waiting() { result.can_accept_waiting() }

  sent_path = file_of(folder, number, submission_file)
  sent = submission.parse(io.read_text(sent_path)) catch Mistake(mistake) {
    fail bad_history.bad_line(sent_path, mistake)
  }

  if sent.header.number != number { fail bad_history.other_number(sent_path, sent.header) }

  if agency.latest is some(latest) and latest.year != sent.header.year {
    fail bad_history.other_year(sent_path, sent.header, latest)
  }

  as_they_came = slots.stored_then_given_names(folder, number)
  notices = in_reading_order(as_they_came)

  // A given notice that fills a gap is read early, but it's the one to blame for a contradiction.
  if notices != as_they_came { _ = read_verdicts(folder, as_they_came, slots, sent) }
  verdicts = read_verdicts(folder, notices, slots, sent)
  agency.answering(sent, verdicts) catch e {
    fail match e {
      LostNotice(lost) => bad_history.lost_notice(folder, lost)
      Conflict(conflict) => {
        is_one_notice = notices.size == 1 and verdicts.has(conflict.identity)
        path = if is_one_notice {
          slots.source_of(folder, Slot { number, name: notices[0] })
        } else {
          sent_path
        }

        bad_history.ruled_out(path, conflict.identity)
      }
    }
  }
}

// Returns the names of a submission's notices, in order of number. A gap is allowed, since it only
// leaves some records waiting.
pub fn notice_names(place: Path) -> List<Text> {
  claim if succeeds {
    any io.list_names(listed) returned names {
      listed == place and every name in names { result.has(name) or not is_further_notice(name) }
    }
  }

  claim if succeeds {
    result.has(notice_file) or io.exists(file_in(place, notice_file)) returned false
  }

  further = io.list_names(place).filter(name => is_further_notice(name))
  in_order = in_reading_order(further)
  if io.exists(file_in(place, notice_file)) { [notice_file] + in_order } else { in_order }
}

fn read_verdicts(
  folder: Path,
  names: [Text],
  slots: Slots,
  sent: submission.Submission,
) -> Verdicts {
  // Each of these is read in turn, as a notice for this submission. It's the given one that will
  // have that name, or else the file that does.
  claim before notice.parse(text, answered) {
    notice.parse.calls.size < names.size
      and identical(answered, sent)
      and is_text_of(
        folder,
        Slot { number: sent.header.number, name: names[notice.parse.calls.size] },
        slots,
        text,
      )
  }

  claim if succeeds {
    notice.parse.calls.size == names.size and notice.parse never failed
  }

  claim if succeeds { were_parsed(names, slots, sent) }

  // The result has all of their verdicts, and no others.
  claim if succeeds { are_verdicts_so_far(result) }

  var verdicts: Verdicts = Map()
  for at, name in names {
    invariant notice.parse.calls.size == at and notice.parse never failed
    invariant are_verdicts_so_far(verdicts) and were_parsed(names[..at], slots, sent)

    slot = Slot { number: sent.header.number, name }
    path = slots.source_of(folder, slot)
    further = (if slots.given.get(slot) is some(given) {
      notice.parse(given.text, sent)
    } else {
      notice.parse(io.read_text(path), sent)
    }) catch Mistake(mistake) {
      fail bad_history.bad_line(path, mistake)
    }

    verdicts = notice.combine(verdicts, further) catch opposite {
      fail bad_history.opposite_verdict(path, opposite.identity)
    }
  }

  verdicts
}

spec fn is_text_of(folder: Path, slot: Slot, slots: Slots, text: Str) -> Bool {
  if slots.given.get(slot) is some(given) {
    text == given.text.value
  } else {
    last io.read_text(file_of(folder, slot.number, slot.name)) returned text
  }
}

spec fn were_parsed(names: [Text], slots: Slots, sent: submission.Submission) -> Bool {
  every slot, one in slots.given {
    slot.number != sent.header.number
      or not names.has(slot.name)
      or any notice.parse(text, answered) returned _ {
        text == one.text.value and identical(answered, sent)
      }
  }
}

spec fn are_verdicts_so_far(verdicts: Verdicts) -> Bool {
  (every notice.parse returned given { notice.includes(verdicts, given) })
    and every identity, verdict in verdicts {
      any notice.parse returned given { given.get(identity) == verdict }
    }
}

// Fails if any record is waiting, and names the earliest submission that has one.
pub fn refuse_waiting(folder: Path, agency: Agency) {
  claim succeeds == agency.waiting.is_empty()

  number = agency.waiting.map((_, waiting) => waiting.sent_in).min() else return
  latest = agency.latest else panic("a waiting record was sent")
  count = agency.waiting.count((_, waiting) => waiting.sent_in == number)
  path = file_of(folder, number, free_notice_name(notice_names(place_of(folder, number))))
  fail bad_history.waiting(Header { ..latest, number }, count, agency.record_counts[number], path)
}

// Both files appear at once, in a new folder. This fails if the number is taken.
pub fn add(folder: Path, next: Filing, sheet: Str) {
  claim before file_trees.save_tree_with(place, options, _) {
    place == place_of(folder, next.submission.header.number)
      and options.durable
      and not options.replace_target
  }

  claim succeeds == file_trees.save_tree_with returned _
  claim never uses files except [file_trees.save_tree_with, file_trees.TreeWriter.add_file]

  options = system.TreeOptions { max_total_bytes: next.text.size + sheet.size, mode: 0o666 }
  file_trees.save_tree_with(
    place_of(folder, next.submission.header.number),
    options,
    (edit tree) => {
      tree.add_file(submission_file, fill: write => write(next.text))
      tree.add_file(explanation_file, fill: write => write(sheet))
    },
  )
}
