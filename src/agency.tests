import ./samples { ann, ann_married, bob, figures }

// Files what the table calls for, and has the agency reject the records for these identities.
fn after_filing(agency: Agency, wanted: Returns, rejected: [Identity] = []) -> Agency {
  changes = corrections.plan(agency.held, wanted)
  sent = Submission { header: Header { year: 2026, number: 1 }, changes }
  var verdicts: Verdicts = Map.of(changes.keys(), identity => (identity, notice.Verdict.accepted))
  for identity in rejected { verdicts[identity] = :rejected("NO MATCH") }
  agency.answering(sent, verdicts)
}

test "a rejected original is sent again as an original, with its latest figures" {
  first: Returns = Map.of_pairs([(ann(), figures(100)), (bob(), figures(200))])
  agency = after_filing(Agency {}, first, rejected: [bob()])
  expect agency.rejected[bob()]
    == Rejected { change: :original(figures(200)), reason: "NO MATCH", sent_in: 1 }

  second: Returns = Map.of_pairs([(ann(), figures(100)), (bob(), figures(250))])
  expect corrections.plan(agency.held, second)
    == Map.of_pairs([(bob(), Change.original(figures(250)))])
  expect after_filing(agency, second).rejected.is_empty()
}

test "a rejected amendment leaves the old figures, so it's sent again as an amendment" {
  filed = after_filing(Agency {}, Map.of_pairs([(ann(), figures(100))]))
  wanted: Returns = Map.of_pairs([(ann(), figures(150))])
  agency = after_filing(filed, wanted, rejected: [ann()])
  expect agency.held == filed.held
  expect corrections.plan(agency.held, wanted)
    == Map.of_pairs([(ann(), Change.amended(figures(150)))])
}

test "if half of a change of identity is rejected, only that half is sent again" {
  filed = after_filing(Agency {}, Map.of_pairs([(ann(), figures(100))]))
  wanted: Returns = Map.of_pairs([(ann_married(), figures(100))])
  expect corrections.plan(after_filing(filed, wanted, rejected: [ann()]).held, wanted)
    == Map.of_pairs([(ann(), Change.canceled)])
  expect corrections.plan(after_filing(filed, wanted, rejected: [ann_married()]).held, wanted)
    == Map.of_pairs([(ann_married(), Change.original(figures(100)))])
}

fn one_record(number: Number, identity: Identity, change: Change) -> Submission {
  Submission { header: Header { year: 2026, number }, changes: Map.of_pairs([(identity, change)]) }
}

test "a record with no verdict goes on waiting while a later submission is answered" {
  first = Agency {}.answering(one_record(1, ann(), :original(figures(100))), Map())
  accepted = Map.of_pairs([(bob(), notice.Verdict.accepted)])
  agency = first.answering(one_record(2, bob(), :original(figures(200))), accepted)
  expect agency.held == Map.of_pairs([(bob(), figures(200))])
  expect agency.waiting
    == Map.of_pairs([(ann(), Waiting { change: :original(figures(100)), sent_in: 1 })])
}

test "a second record for a waiting identity shows a lost notice, whatever its own verdict" {
  first = Agency {}.answering(one_record(1, ann(), :original(figures(100))), Map())
  var verdicts: Verdicts = Map()
  verdict: notice.Verdict? = each(none, notice.Verdict.accepted, notice.Verdict.rejected(""))
  if verdict is some(given) { verdicts[ann()] = given }
  second = one_record(2, ann(), each(Change.original(figures(100)), Change.canceled))
  expect first.answering(second, verdicts) fails LostNotice { sent_in: 1, .. }
}

test "a waiting record has to be one that the agency could accept" {
  expect Agency {}.answering(one_record(1, ann(), :canceled), Map()) fails Conflict { .. }
}
