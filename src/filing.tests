import ./records { Change, Returns }
import ./samples { ann, figures }

fn only_ann() -> Returns { Map.of_pairs([(ann(), figures(100))]) }

fn holding_ann(number: Number) -> Agency {
  Agency { held: only_ann(), latest: Header { year: 2026, number } }
}

test "the first submission takes its year from the table" {
  filing = prepare(Agency {}, ClientTable { year: 2025, wanted: only_ann() })
  expect filing?.submission.header == Header { year: 2025, number: 1 }
}

test "an empty table cancels the named payers, in the next submission of the same year" {
  filing = prepare(holding_ann(7), ClientTable { year: none, wanted: Map() }, [ann().payer])
  changes = Map.of_pairs([(ann(), Change.canceled)])
  expect filing?.submission == Submission { header: Header { year: 2026, number: 8 }, changes }
}

test "there's no submission if the agency agrees with the table" {
  expect prepare(holding_ann(9999), ClientTable { year: 2026, wanted: only_ann() }) is none
  expect prepare(Agency {}, ClientTable { year: none, wanted: Map() }) is none
}

test "another year's table is refused, even if its figures are the same" {
  expect prepare(holding_ann(1), ClientTable { year: 2027, wanted: only_ann() }) fails :other_year(
    2026,
    2027,
  )
}

test "a submission's number never wraps" {
  empty = ClientTable { year: none, wanted: Map() }
  expect prepare(holding_ann(9999), empty, [ann().payer]) fails :out_of_numbers
}
