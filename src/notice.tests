import ./records { Change, Changes, Mistake }
import ./samples { ann, bob, figures, notice_for }

fn sent() -> Submission {
  changes: Changes =
    Map.of_pairs([(ann(), Change.original(figures(100))), (bob(), Change.canceled)])
  Submission { header: submission.Header { year: 2026, number: 3 }, changes }
}

// A header, an acceptance for Ann and a rejection for Bob.
fn sample_lines() -> List<Text> {
  notice = notice_for(submission.write(sent()), line => line.contains("BOB"))
  notice.lines().map(line => copy line)
}

fn mistake_in(lines: [Text]) -> Text {
  _ = parse(lines.join("\n"), sent()) catch e { return "{e.line}: {e.message}" }
  "no mistake"
}

fn verdicts_with(reason: Str) -> Verdicts {
  Map.of_pairs([(ann(), Verdict.accepted), (bob(), Verdict.rejected(reason))])
}

test "a notice gives its verdicts and their reasons, in any order" {
  var lines = sample_lines()
  if each(false, true) { lines.swap(1, 2) }
  expect parse(lines.join("\n"), sent()) == verdicts_with("NO MATCH")
}

test "a rejection needs no reason" {
  expect parse(sample_lines().join("\n").replace("NO MATCH", ""), sent()) == verdicts_with("")
}

test "a notice may leave a record out, but can't answer one twice" {
  lines = sample_lines()
  expect parse(lines[..2].join("\n"), sent()) == Map.of_pairs([(ann(), Verdict.accepted)])
  expect mistake_in(lines + [lines[1]]) == "4: this record has a verdict already"
}

fn mistake_after(line: Int, from: Str, to: Str) -> Text {
  var lines = sample_lines()
  lines[line - 1] = lines[line - 1].replace(from, to)
  mistake_in(lines)
}

test "a notice for something else is refused" {
  expect mistake_after(1, "0003", "0002")
    == "1: this notice is for submission 0002 of tax year 2026, not submission 0003 of tax year 2026"
  expect mistake_after(1, "2026", "2025").starts_with("1: this notice is for")
  expect mistake_after(2, "000000000100", "000000000101")
    == "2: this record isn't in the submission"
  expect mistake_after(2, "ANN", "AMY") == "2: this record isn't in the submission"
  expect mistake_after(2, "AO", "?O") == "2: a verdict has to begin with A or R"
  expect mistake_after(3, "RC", "AC") == "3: an accepted record can't have a reason for rejection"
}

test "a notice that's cut short is refused, or answers just the records that it quotes whole" {
  lines = sample_lines()
  notice = lines.join("\n").trim_suffix("NO MATCH")
  ann_ends = lines[0].size + 1 + lines[1].size
  for size in 0..notice.size {
    if "N20260003".size <= size <= lines[0].size + 1 {
      expect parse(notice[..size], sent()).is_empty()
    } else if ann_ends <= size <= ann_ends + 1 {
      expect parse(notice[..size], sent()) == Map.of_pairs([(ann(), Verdict.accepted)])
    } else {
      expect parse(notice[..size], sent()) fails Mistake { .. }
    }
  }
}

test "a record can't be both accepted and rejected" {
  lines = sample_lines()
  reversed = each("R{lines[1][1..]}", "A{lines[2][1..144]}")
  expect mistake_in(lines + [reversed]) == "4: this record has a verdict already"
}

test "a further notice may repeat a verdict, and the first reason that's given stands" {
  only_ann = Map.of_pairs([(ann(), Verdict.accepted)])
  expect combine(only_ann, verdicts_with("LATE")) == verdicts_with("LATE")
  expect combine(verdicts_with("FIRST"), only_ann) == verdicts_with("FIRST")
  expect combine(verdicts_with("FIRST"), verdicts_with(each("", "LATE"))) == verdicts_with("FIRST")
  expect combine(verdicts_with(""), verdicts_with("LATE")) == verdicts_with("LATE")
}

test "a further notice can't give the opposite verdict" {
  opposite = each((ann(), Verdict.rejected("")), (bob(), Verdict.accepted))
  expect combine(verdicts_with(""), Map.of_pairs([opposite])) fails Contradiction { .. }
}
