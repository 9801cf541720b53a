// Works out what the agency holds, by replaying the submissions and notices in a client's folder.
import io
import ./agency { Agency, LostNotice }
import ./bad_history
import ./corrections { Conflict }
import ./filings_folder
import ./folder_names { Slot, file_of, free_notice_name, in_reading_order, place_of }
import ./folder_names { submission_file }
import ./given_notices { Given, Slots }
import ./notice { Verdicts }
import ./records { Mistake }
import ./submission { Header, Submission, number_text }

pub data History { agency: Agency = Agency {}, slots: Slots = Slots {} }

// Replays every submission and its notices, as if the given ones were in place. An empty history
// has to be asked for, because naming the wrong folder would otherwise file every payee again.
pub fn load(folder: Path, is_first: Bool, take given: List<Given> = []) -> History {
  // The submissions are replayed from 0001 on, once each, and each starts where the last one ended.
  claim before replay(start, from, number, _) {
    from == folder and number == replay.calls.size + 1 and is_replayed_so_far(start)
  }

  // The given notices are the ones that were counted, and each answers the submission of its slot.
  claim if succeeds {
    result.slots.has_just(old given)
      and (every replay(_, _, _, counted) returned _ { identical(counted, result.slots) })
      and every slot, one in result.slots.given { one.answers(folder, slot.number) }
  }

  claim if succeeds { replay never failed and is_replayed_so_far(result.agency) }

  // Those are all of the submissions in the folder.
  claim if succeeds {
    any filings_folder.submission_names(listed) returned found {
      listed == folder
        and found.size == replay.calls.size
        and every index, name in found { name == zero_padded(index + 1, 4) }
    }
  }

  claim if succeeds { result.agency.can_accept_waiting() }
  claim if succeeds { is_first == (replay never called) }

  filings_folder.refuse_out_of_place(folder)
  numbered = filings_folder.submission_names(folder)
  given_notices.refuse_strays(folder, numbered, given)
  if numbered.is_empty() and not is_first { fail bad_history.no_submissions(folder) }
  if is_first and not numbered.is_empty() { fail bad_history.not_first(folder) }

  slots = given_notices.find_slots(folder, given)
  var agency = Agency {}
  for index, name in numbered {
    invariant replay.calls.size == index and replay never failed and is_replayed_so_far(agency)
    invariant agency.can_accept_waiting()
    invariant every replay(_, _, _, counted) returned _ { identical(counted, slots) }
    invariant every slot, one in slots.given {
      slot.number > index or one.answers(folder, slot.number)
    }

    invariant every i in 0..index { numbered[i] == zero_padded(i + 1, 4) }

    expected = number_text(index + 1)
    if name != expected { fail bad_history.out_of_sequence(folder, expected, name) }

    agency = replay(agency, folder, index + 1, slots)
  }

  History { agency, slots }
}

fn replay(take agency: Agency, folder: Path, number: Int, slots: Slots) -> Agency {
  // The submission is the one in this numbered folder, and the verdicts are those of its notices.
  claim before Agency.answering(earlier, sent, _) {
    identical(earlier, old agency)
      and sent.header.number == number
      and last submission.parse(text) returned parsed
      and identical(parsed, sent)
      and io.read_text(file_of(folder, number, submission_file)) returned text
  }

  claim before Agency.answering(_, sent, verdicts) {
    last read_verdicts(from, names, extra, answered) returned given
      and from == folder
      and last Slots.stored_then_given_names(slots, folder, number) returned found
      and names == in_reading_order(found)
      and identical((extra, answered, given), (slots, sent, verdicts))
  }

  claim if succeeds {
    last Agency.answering returned answered and identical(result, answered)
  }

  claim if succeeds {
    every slot, one in slots.given { slot.number != number or one.answers(folder, number) }
  }

  claim if succeeds and (old agency).can_accept_waiting() { result.can_accept_waiting() }

  sent = read_submission(folder, number, agency.latest)
  as_they_came = slots.stored_then_given_names(folder, number)
  names = in_reading_order(as_they_came)
  if names != as_they_came { refuse_contradictions(folder, as_they_came, slots, sent) }
  verdicts = read_verdicts(folder, names, slots, sent)
  agency.answering(sent, verdicts) catch e {
    fail match e {
      LostNotice(lost) => bad_history.lost_notice(folder, lost)
      Conflict(conflict) => {
        is_one_notice = names.size == 1 and verdicts.has(conflict.identity)
        to_blame = if is_one_notice {
          slots.source_of(folder, Slot { number, name: names[0] })
        } else {
          file_of(folder, number, submission_file)
        }

        bad_history.ruled_out(to_blame, conflict.identity)
      }
    }
  }
}

// Fails unless it has this number, and the year of the one before it.
fn read_submission(folder: Path, number: Int, previous: Header?) -> Submission {
  path = file_of(folder, number, submission_file)
  sent = submission.parse(io.read_text(path)) catch Mistake(mistake) {
    fail bad_history.bad_line(path, mistake)
  }

  if sent.header.number != number { fail bad_history.other_number(path, sent.header) }
  if previous is some(header) and header.year != sent.header.year {
    fail bad_history.other_year(path, sent.header, header)
  }

  sent
}

// A given notice that fills a gap is read ahead of some stored ones, but it's the one to blame if
// they disagree. So this checks each notice against those that came before it.
fn refuse_contradictions(folder: Path, as_they_came: [Text], slots: Slots, sent: Submission) {
  var earlier: Verdicts = Map()
  for name in as_they_came { earlier = add_notice(earlier, folder, name, slots, sent) }
}

fn read_verdicts(folder: Path, names: [Text], slots: Slots, sent: Submission) -> Verdicts {
  // Each of these is read in turn, as a notice for this submission. It's the given one that will
  // have that name, or else the file that does.
  claim before notice.parse(text, answered) {
    notice.parse.calls.size < names.size
      and identical(answered, sent)
      and is_text_of(
        folder,
        Slot { number: sent.header.number, name: names[notice.parse.calls.size] },
        slots,
        text,
      )
  }

  claim if succeeds {
    notice.parse.calls.size == names.size and notice.parse never failed
  }

  claim if succeeds { were_parsed(names, slots, sent) }

  // The result has all of their verdicts, and no others.
  claim if succeeds { are_verdicts_so_far(result) }

  var verdicts: Verdicts = Map()
  for at, name in names {
    invariant notice.parse.calls.size == at and notice.parse never failed
    invariant are_verdicts_so_far(verdicts) and were_parsed(names[..at], slots, sent)

    verdicts = add_notice(verdicts, folder, name, slots, sent)
  }

  verdicts
}

// Adds the verdicts of the notice that has this name, or will have it once it's saved.
fn add_notice(
  take earlier: Verdicts,
  folder: Path,
  name: Text,
  slots: Slots,
  sent: Submission,
) -> Verdicts {
  slot = Slot { number: sent.header.number, name }
  path = slots.source_of(folder, slot)
  further = (if slots.given.get(slot) is some(given) {
    notice.parse(given.text, sent)
  } else {
    notice.parse(io.read_text(path), sent)
  }) catch Mistake(mistake) {
    fail bad_history.bad_line(path, mistake)
  }

  notice.combine(earlier, further) catch opposite {
    fail bad_history.opposite_verdict(path, opposite.identity)
  }
}

// Fails if any record is waiting, and names the earliest submission that has one.
pub fn refuse_waiting(folder: Path, agency: Agency) {
  claim succeeds == agency.waiting.is_empty()

  number = agency.waiting.map((_, waiting) => waiting.sent_in).min() else return
  latest = agency.latest else panic("a waiting record was sent")
  count = agency.waiting.count((_, waiting) => waiting.sent_in == number)
  stored = filings_folder.notice_names(place_of(folder, number))
  path = file_of(folder, number, free_notice_name(stored))
  fail bad_history.waiting(Header { ..latest, number }, count, agency.record_counts[number], path)
}

// The rest is for claims.

// This is what the latest `replay` gave, or before the first, an agency that holds nothing.
spec fn is_replayed_so_far(agency: Agency) -> Bool {
  if replay called {
    last replay returned latest and identical(latest, agency)
  } else {
    agency.held.is_empty()
      and agency.latest is none
      and agency.rejected.is_empty()
      and agency.waiting.is_empty()
  }
}

spec fn is_text_of(folder: Path, slot: Slot, slots: Slots, text: Str) -> Bool {
  if slots.given.get(slot) is some(given) {
    text == given.text.value
  } else {
    last io.read_text(file_of(folder, slot.number, slot.name)) returned text
  }
}

spec fn were_parsed(names: [Text], slots: Slots, sent: Submission) -> Bool {
  every slot, one in slots.given {
    slot.number != sent.header.number
      or not names.has(slot.name)
      or any notice.parse(text, answered) returned _ {
        text == one.text.value and identical(answered, sent)
      }
  }
}

spec fn are_verdicts_so_far(verdicts: Verdicts) -> Bool {
  (every notice.parse returned given { notice.includes(verdicts, given) })
    and every identity, verdict in verdicts {
      any notice.parse returned given { given.get(identity) == verdict }
    }
}
