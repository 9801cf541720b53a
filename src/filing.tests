import ./agency { Waiting }
import ./dropped_payers { WrongPayers }
import ./held_back { HeldBack }
import ./samples { ann, bob, figures }

fn only_ann() -> Returns { Map.of_pairs([(ann(), figures(100))]) }

fn holding_ann(number: Number) -> Agency {
  Agency { held: only_ann(), latest: Header { year: 2026, number } }
}

test "the first submission takes its year from the table" {
  filing = prepare(Agency {}, ClientTable { year: 2025, wanted: only_ann() }).filing
  expect filing?.submission.header == Header { year: 2025, number: 1 }
}

test "an empty table cancels the named payers, in the next submission of the same year" {
  filing = prepare(holding_ann(7), ClientTable { year: none, wanted: Map() }, [ann().payer]).filing
  changes = Map.of_pairs([(ann(), Change.canceled)])
  expect filing?.submission == Submission { header: Header { year: 2026, number: 8 }, changes }
}

test "there's no submission if the agency agrees with the table" {
  expect prepare(holding_ann(9999), ClientTable { year: 2026, wanted: only_ann() }).filing is none
  expect prepare(Agency {}, ClientTable { year: none, wanted: Map() }).filing is none
}

test "another year's table is refused, even if its figures are the same" {
  expect prepare(holding_ann(1), ClientTable { year: 2027, wanted: only_ann() }) fails :other_year(
    2026,
    2027,
  )
}

test "a submission's number never wraps" {
  empty = ClientTable { year: none, wanted: Map() }
  expect prepare(holding_ann(9999), empty, [ann().payer]) fails :out_of_numbers
}

fn waiting_on_ann(change: Change, number: Number = 2) -> Agency {
  Agency { ..holding_ann(number), waiting: Map.of_pairs([(ann(), Waiting { change, sent_in: 2 })]) }
}

test "what's needed is worked out as if the waiting record will be accepted" {
  wanted: Returns = Map.of_pairs([(ann(), figures(100)), (bob(), figures(5))])
  prepared = prepare(waiting_on_ann(:canceled), ClientTable { year: 2026, wanted })
  expect prepared.filing?.submission.changes == Map.of_pairs([(bob(), Change.original(figures(5)))])
  expect prepared.held_back
    == Map.of_pairs([(ann(), HeldBack { change: :original(figures(100)), waits_for: 2 })])
}

test "a payer whose last cancellation is waiting isn't left out" {
  expect prepare(waiting_on_ann(:canceled), ClientTable { year: none, wanted: Map() })
    == Prepared { filing: none, held_back: Map() }
}

test "a payer has to be named, though its cancellation is held back and needs no number" {
  agency = waiting_on_ann(:amended(figures(7)), number: 9999)
  empty = ClientTable { year: none, wanted: Map() }
  expect prepare(agency, empty) fails WrongPayers { .. }
  canceled: Map<Identity, HeldBack> =
    Map.of_pairs([(ann(), HeldBack { change: :canceled, waits_for: 2 })])
  expect prepare(agency, empty, [ann().payer]) == Prepared { filing: none, held_back: canceled }
}
