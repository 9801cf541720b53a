import ./samples { ann, ann_married, bob, eve, figures }

fn sample() -> Submission {
  changes: Changes = Map.of_pairs([
    (eve(), Change.original(figures(999_999_999_999, 1))),
    (bob(), Change.amended(figures(120_050, 30_000))),
    (ann_married(), Change.original(figures(99))),
    (ann(), Change.canceled),
  ])
  Submission { header: Header { year: 2026, number: 2 }, changes }
}

fn sample_lines() -> List<Text> {
  lines: List<Text> = [
    "H20260002",
    "C110000001A1                  200000001{"ANN LEE".pad_end(80)}000000000000000000000000",
    "O110000001A1                  200000001{"ANN MOSS".pad_end(80)}000000000099000000000000",
    "A110000001B2                  200000002{"BOB RAY".pad_end(80)}000000120050000000030000",
    "T110000001000000000003000000000000000000120149000000000000000000030000",
    "O110000002E5                  200000005{"EVE O'HARA".pad_end(80)}999999999999000000000001",
    "T110000002000000000001000000000000999999999999000000000000000000000001",
    "Z000000000004",
  ]
  lines.map(line => line.pad_end(143))
}

test "records are written in their columns, with totals after each payer's" {
  expect write(sample()) == sample_lines().join("\n") + "\n"
}

test "a submission reads back, even with CR LF and trimmed lines" {
  expect parse(write(sample())) == sample()
  expect parse(sample_lines().map(line => "{line.trim_end()}\r\n").join("")) == sample()
}

test "names and accounts that fill their columns read back" (paid: Cents, withheld: Cents) {
  identity = samples.payee("9".repeat(20), "000000000", "0 ~".repeat(26) + "11")
  changes: Changes = Map.of_pairs([(identity, Change.amended(figures(paid, withheld)))])
  written = Submission { header: Header { year: 9999, number: 9999 }, changes }
  expect parse(write(written)) == written
}

test "a submission that has lost or repeated any line is refused" {
  at = each(0..8)
  var lines = sample_lines()
  if each(true, false) { _ = lines.remove(at) } else { lines.insert(at, lines[at]) }
  expect parse(lines.join("\n")) fails Mistake { .. }
}

// Returns what's wrong with the sample once `from` is replaced with `to` in one line.
fn mistake_after(line: Int, from: Str, to: Str) -> Text {
  var lines = sample_lines()
  lines[line - 1] = lines[line - 1].replace(from, to)
  _ = parse(lines.join("\n")) catch e { return "{e.line}: {e.message}" }
  "no mistake"
}

test "a damaged submission is refused, with the line and the reason" {
  expect mistake_after(1, "0002", "0000").starts_with("1: expected a header")
  expect mistake_after(1, "2026", each("0999", "20X6")).starts_with("1: expected a header")
  expect mistake_after(2, "A1", " A") == "2: the account number isn't valid"
  expect mistake_after(2, "200000001", "20000001 ") == "2: the payee's TIN isn't valid"
  expect mistake_after(2, "0000000000000000000", "0000000000000000001")
    == "2: a cancellation's amounts have to be zeros"
  expect mistake_after(3, "O110", "X110") == "3: a record has to begin with O, A or C"
  expect mistake_after(3, "MOSS", "Moss") == "3: the payee's name isn't valid"
  expect mistake_after(3, "MOSS", "MÖS") == "3: this line isn't printable ASCII"
  expect mistake_after(3, "MOSS", "LEE ") == "3: this identity has a record already"
  expect mistake_after(4, "30000", "3000") == "4: the tax withheld isn't valid"
  expect mistake_after(4, "30000", "300000") == "4: there's text after the last field"
  expect mistake_after(4, "120050", "120051")
    == "5: these totals don't match the records above them"
  expect mistake_after(4, "A110000001", "A110000009")
    == "5: these totals don't match the records above them"
  expect mistake_after(8, "4", "5") == "8: the end line should count 4 records"
  expect parse("") fails Mistake { line: 1, message: "the file is empty" }
}

test "a change to any column of a totals or end line is refused" {
  at = each(4, 6, 7)
  for column in 0..143 {
    var lines = sample_lines()
    line = copy lines[at]
    lines[at] = line[..column] + (if line[column] == '1' { "2" } else { "1" }) + line[column + 1..]
    expect parse(lines.join("\n")) fails Mistake { .. }
  }
}

test "a payer's records can't be split between two totals" {
  lines = sample_lines()
  moved = [lines[5].replace("E5", "E6"), lines[6], "Z000000000005"]
  expect parse((lines[..7] + moved).join("\n")) fails Mistake {
    line: 9,
    message: "this payer has totals already",
  }
}

test "sums of more than twelve digits read back" {
  most = Change.original(figures(records.max_cents, records.max_cents - 1))
  changes: Changes = Map.of([ann(), ann_married(), bob()], identity => (identity, most))
  written = Submission { header: Header { year: 2026, number: 1 }, changes }
  expect write(written)
    .contains("T110000001000000000003000000000002999999999997000000000002999999999994 ")
  expect parse(write(written)) == written
}
