import ./samples { ann, ann_married, bob, cy, figures }

fn sample() -> Submission {
  changes: Changes = Map.of_pairs([
    (cy(), Change.original(figures(999_999_999_999, 1))),
    (bob(), Change.amended(figures(120_050, 30_000))),
    (ann_married(), Change.original(figures(99))),
    (ann(), Change.canceled),
  ])
  Submission { year: 2026, number: 2, changes }
}

fn sample_lines() -> List<Text> {
  lines: List<Text> = [
    "H20260002",
    "C110000001A1                  200000001{"ANN LEE".pad_end(80)}000000000000000000000000",
    "O110000001A1                  200000001{"ANN MOSS".pad_end(80)}000000000099000000000000",
    "A110000001B2                  200000002{"BOB RAY".pad_end(80)}000000120050000000030000",
    "T110000001000000000003000000000000000000120149000000000000000000030000",
    "O110000002C3                  200000003{"CY O'HARA".pad_end(80)}999999999999000000000001",
    "T110000002000000000001000000000000999999999999000000000000000000000001",
    "Z000000000004",
  ]
  lines.map(line => line.pad_end(143))
}

test "records are written in their columns, with totals after each payer's" {
  expect write(sample()) == sample_lines().join("\n") + "\n"
}
