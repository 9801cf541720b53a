// The agency's answer to a submission. FORMAT.md gives its columns.
import ./fixed_width
import ./layout
import ./records { Change, Identity }
import ./submission { Header, Submission }

pub type Verdict = accepted | rejected(reason: Text)

// A record that has no verdict is waiting.
pub type Verdicts = Map<Identity, Verdict>

// Returns the submission that a notice says it answers.
pub fn header_of(text: Str) -> Header { submission.parse_header(fixed_width.lines(text), "N") }

// Reads a notice for `sent`. It may quote each of those records once, and no others, so that a
// line that's cut short, or that answers another submission, can't pass for an acceptance.
pub fn parse(text: Str, sent: Submission) -> Verdicts {
  claim if succeeds {
    any line in text.lines() {
      layout.is_header(line, "N", sent.header.year, sent.header.number)
    }
  }

  // A record counts as accepted only if the notice says A for that very record, figures and all,
  // and as rejected only if it says R.
  claim if succeeds {
    every identity, verdict in result {
      sent.changes.get(identity) is some(change) and any line in text.lines() {
        layout.is_verdict(line, letter_of(verdict), identity, change)
      }
    }
  }

  // No verdict is overlooked or overruled, whatever the other lines say.
  claim if succeeds {
    every line in text.lines() {
      every identity: Identity {
        every change: Change {
          (not layout.is_verdict(line, "R", identity, change)
              or result.get(identity) is some(:rejected(_)))
            and (not layout.is_verdict(line, "A", identity, change)
              or (result.get(identity) is some(:accepted) and sent.changes.get(identity) == change))
        }
      }
    }
  }

  lines = fixed_width.lines(text)
  header = submission.parse_header(lines, "N")
  if header != sent.header {
    fail lines[0].mistake("this notice is for {header}, not {sent.header}")
  }

  var verdicts = Map<Identity, Verdict>()
  for at in 1..lines.size {
    invariant every identity, verdict in verdicts {
      sent.changes.get(identity) is some(change) and any i in 1..at {
        layout.is_verdict(lines[i].rest, letter_of(verdict), identity, change)
      }
    }

    invariant every i in 0..at {
      every identity: Identity {
        every change: Change {
          (not layout.is_verdict(lines[i].rest, "R", identity, change)
              or verdicts.get(identity) is some(:rejected(_)))
            and (not layout.is_verdict(lines[i].rest, "A", identity, change)
              or (verdicts.get(identity) is some(:accepted)
                and sent.changes.get(identity) == change))
        }
      }
    }

    var line = copy lines[at]
    letter = line.text(1)
    if letter is not "A" | "R" { fail line.mistake("a verdict has to begin with A or R") }
    record = submission.parse_record(edit line)
    if sent.changes.get(record.identity) != record.change {
      fail line.mistake("this record isn't in the submission")
    }

    reason = line.remaining_text()
    verdict: Verdict = if letter == "R" { :rejected(reason.trim()) } else { :accepted }
    if verdicts.put(record.identity, verdict) is not none {
      fail line.mistake("this record has a verdict already")
    }

    if letter == "A" and not reason.is_empty() {
      fail line.mistake("an accepted record can't have a reason for rejection")
    }
  }

  verdicts
}

spec fn letter_of(verdict: Verdict) -> [u8] {
  if verdict is :accepted { "A" } else { "R" }
}

// One notice accepts the record for this identity, and another rejects it.
pub data Contradiction { identity: Identity }

// Adds a further notice's verdicts to those given so far. The first reason for a rejection stands.
pub fn combine(take given: Verdicts, take further: Verdicts) -> Verdicts {
  claim succeeds == every identity, verdict in old further {
    (old given).get(identity) is none or agrees(old given, identity, verdict)
  }

  // No verdict is lost, and none is made up.
  claim if succeeds {
    includes(result, old given) and includes(result, old further)
  }

  claim if succeeds {
    every identity, verdict in result {
      (old given).get(identity) == verdict or (old further).get(identity) == verdict
    }
  }

  if given.is_empty() { return further }
  for identity, verdict in further {
    invariant includes(given, old given)
    invariant every done, answer in further { _rest.has(done) or agrees(given, done, answer) }
    invariant every other: Identity {
      given.get(other) == (old given).get(other)
        or (further.has(other) and not _rest.has(other) and given.get(other) == further.get(other))
    }

    edit earlier = given.get_or_insert(identity, verdict)
    if (earlier is :accepted) != (verdict is :accepted) { fail Contradiction { identity } }
    if earlier is :rejected("") { earlier = copy verdict }
  }

  given
}

spec fn agrees(verdicts: Verdicts, identity: Identity, verdict: Verdict) -> Bool {
  verdicts.get(identity) is some(own) and (own is :accepted) == (verdict is :accepted)
}

pub spec fn includes(all: Verdicts, part: Verdicts) -> Bool {
  every identity, verdict in part { agrees(all, identity, verdict) }
}
