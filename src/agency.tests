import ./samples { ann, ann_married, bob, figures }

// Files what the table calls for, and has the agency reject the records for these identities.
fn after_filing(agency: Agency, wanted: Returns, rejected: [Identity] = []) -> Agency {
  changes = corrections.plan(agency.held, wanted)
  sent = Submission { header: Header { year: 2026, number: 1 }, changes }
  rejections: Rejections = Map.of(rejected, identity => (identity, "NO MATCH"))
  agency.answering(sent, rejections)
}

test "a rejected original is sent again as an original, with its latest figures" {
  first: Returns = Map.of_pairs([(ann(), figures(100)), (bob(), figures(200))])
  agency = after_filing(Agency {}, first, rejected: [bob()])
  expect agency.rejected[bob()] == Rejected { change: :original(figures(200)), reason: "NO MATCH" }

  second: Returns = Map.of_pairs([(ann(), figures(100)), (bob(), figures(250))])
  expect corrections.plan(agency.held, second)
    == Map.of_pairs([(bob(), Change.original(figures(250)))])
  expect after_filing(agency, second).rejected.is_empty()
}

test "a rejected amendment leaves the old figures, so it's sent again as an amendment" {
  filed = after_filing(Agency {}, Map.of_pairs([(ann(), figures(100))]))
  wanted: Returns = Map.of_pairs([(ann(), figures(150))])
  agency = after_filing(filed, wanted, rejected: [ann()])
  expect agency.held == filed.held
  expect corrections.plan(agency.held, wanted)
    == Map.of_pairs([(ann(), Change.amended(figures(150)))])
}

test "if half of a change of identity is rejected, only that half is sent again" {
  filed = after_filing(Agency {}, Map.of_pairs([(ann(), figures(100))]))
  wanted: Returns = Map.of_pairs([(ann_married(), figures(100))])
  expect corrections.plan(after_filing(filed, wanted, rejected: [ann()]).held, wanted)
    == Map.of_pairs([(ann(), Change.canceled)])
  expect corrections.plan(after_filing(filed, wanted, rejected: [ann_married()]).held, wanted)
    == Map.of_pairs([(ann_married(), Change.original(figures(100)))])
}
