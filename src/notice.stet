// The agency's answer to a submission. FORMAT.md gives its columns.
import ./fixed_width
import ./records { Identity, Mistake }
import ./submission { Submission }

// The agency's reason for each record that it rejected. It accepted all the others.
pub type Rejections = Map<Identity, Text>

// Reads the notice for `sent`. It has to quote each of those records once, and no others, so that
// a notice that's cut short, or that answers another submission, can't pass for an acceptance.
pub fn parse(text: Str, sent: Submission) -> Rejections {
  lines = fixed_width.lines(text)
  header = submission.parse_header(lines, "N")
  if header != sent.header {
    fail lines[0].mistake("this notice is for {header}, not {sent.header}")
  }

  var answered = Set<Identity>(), rejections = Map<Identity, Text>()
  for at in 1..lines.size {
    var line = copy lines[at]
    verdict = line.text(1)
    if verdict is not "A" | "R" { fail line.mistake("a verdict has to begin with A or R") }
    record = submission.parse_record(edit line)
    if sent.changes.get(record.identity) != record.change {
      fail line.mistake("this record isn't in the submission")
    }

    if not answered.add(record.identity) { fail line.mistake("this record has a verdict already") }
    reason = line.remaining_text()
    if verdict == "R" {
      rejections[record.identity] = reason.trim()
    } else if not reason.is_empty() {
      fail line.mistake("an accepted record can't have a reason for rejection")
    }
  }

  for identity, _ in sent.changes {
    if not answered.has(identity) {
      fail lines[lines.size - 1].mistake("the notice ends with no verdict on {identity}")
    }
  }

  rejections
}
