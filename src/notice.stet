// The agency's answer to a submission. FORMAT.md gives its columns.
import ./fixed_width
import ./layout
import ./records { Change, Identity, Mistake }
import ./submission { Submission }

// The agency's reason for each record that it rejected. It accepted all the others.
pub type Rejections = Map<Identity, Text>

// Reads the notice for `sent`. It has to quote each of those records once, and no others, so that
// a notice that's cut short, or that answers another submission, can't pass for an acceptance.
pub fn parse(text: Str, sent: Submission) -> Rejections {
  claim if succeeds {
    any line in text.lines() {
      layout.is_header(line, "N", sent.header.year, sent.header.number)
    }
  }

  // A record counts as accepted only if the notice says A for that very record, figures and all,
  // and as rejected only if it says R.
  claim if succeeds {
    every identity, change in sent.changes {
      verdict = if result.has(identity) { "R" } else { "A" }
      any line in text.lines() { layout.is_verdict(line, verdict, identity, change) }
    }
  }

  // No verdict is overlooked or overruled, whatever the other lines say.
  claim if succeeds {
    every line in text.lines() {
      every identity: Identity {
        every change: Change {
          (not layout.is_verdict(line, "R", identity, change) or result.has(identity))
            and (not layout.is_verdict(line, "A", identity, change)
              or (not result.has(identity) and sent.changes.get(identity) == change))
        }
      }
    }
  }

  lines = fixed_width.lines(text)
  header = submission.parse_header(lines, "N")
  if header != sent.header {
    fail lines[0].mistake("this notice is for {header}, not {sent.header}")
  }

  var answered = Set<Identity>(), rejections = Map<Identity, Text>()
  for at in 1..lines.size {
    invariant every identity, _ in rejections { answered.has(identity) }
    invariant every identity in answered {
      sent.changes.get(identity) is some(change) and any i in 1..at {
        layout.is_verdict(
          lines[i].rest,
          if rejections.has(identity) { "R" } else { "A" },
          identity,
          change,
        )
      }
    }

    invariant every i in 1..at {
      any identity in answered {
        sent.changes.get(identity) is some(change)
          and layout.is_verdict(
            lines[i].rest,
            if rejections.has(identity) { "R" } else { "A" },
            identity,
            change,
          )
      }
    }

    var line = copy lines[at]
    verdict = line.text(1)
    if verdict is not "A" | "R" { fail line.mistake("a verdict has to begin with A or R") }
    record = submission.parse_record(edit line)
    if sent.changes.get(record.identity) != record.change {
      fail line.mistake("this record isn't in the submission")
    }

    if not answered.add(record.identity) { fail line.mistake("this record has a verdict already") }
    reason = line.remaining_text()
    if verdict == "R" {
      rejections[record.identity] = reason.trim()
    } else if not reason.is_empty() {
      fail line.mistake("an accepted record can't have a reason for rejection")
    }
  }

  for identity, _ in sent.changes {
    if not answered.has(identity) {
      fail lines[lines.size - 1].mistake("the notice ends with no verdict on {identity}")
    }
  }

  rejections
}
