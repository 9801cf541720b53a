import ./agency { Waiting }
import ./samples { ann, ann_married, bob, eve, figures }
import ./submission { Header }

fn sheet(agency: Agency, wanted: Returns) -> Text {
  needed = corrections.plan(agency.expected(), wanted)
  held_back = held_back.find(needed, agency.waiting)
  changes = needed.filter((identity, _) => not held_back.has(identity))
  number = (agency.latest?.number else 1) + 1
  write(agency, wanted, Submission { header: Header { year: 2026, number }, changes }, held_back)
}

test "the sheet gives each payer's totals, and the reason for each record" {
  dee = samples.payee("D4", "200000004", "DEE FOX")
  held: Returns = Map.of_pairs([
    (eve(), figures(500)),
    (ann(), figures(100_000)),
    (bob(), figures(250_000, 10_000)),
    (dee, figures(7)),
  ])
  wanted: Returns = Map.of_pairs([
    (ann_married(), figures(100_000)),
    (bob(), figures(250_001, 9_995)),
    (dee, figures(7)),
  ])
  expect sheet(Agency { held }, wanted) == """
    Explanation of submission 0002 of tax year 2026
    1 original, 1 amended, 2 canceled; 1 unchanged and left out

    Payer 110000001
                                Records      Paid  Withheld
      The agency holds                3  3,500.07    100.00
      Net change                      0      0.01     -0.05
      The client's table              3  3,500.08     99.95
      Filed in this submission        3  3,500.01     99.95

      Cancellation: ANN LEE, TIN 200000001, account A1
        The identity has changed to ANN MOSS, TIN 200000001.
        Removes 1,000.00 paid and 0.00 withheld.

      Original: ANN MOSS, TIN 200000001, account A1
        Refiled with a changed identity. It was ANN LEE, TIN 200000001.
        Files 1,000.00 paid and 0.00 withheld.

      Amendment: BOB RAY, TIN 200000002, account B2
        Paid goes from 2,500.00 to 2,500.01, up 0.01.
        Withheld goes from 100.00 to 99.95, down 0.05.

    Payer 110000002
                                Records   Paid  Withheld
      The agency holds                1   5.00      0.00
      Net change                     -1  -5.00      0.00
      The client's table              0   0.00      0.00
      Filed in this submission        1   0.00      0.00

      Cancellation: EVE O'HARA, TIN 200000005, account E5
        This account is no longer in the table.
        Removes 5.00 paid and 0.00 withheld.

    """
}

test "every rejection is accounted for" {
  rejected = Map.of_pairs([
    (ann(), Rejected { change: :original(figures(100)), reason: "NO MATCH", sent_in: 1 }),
    (bob(), Rejected { change: :original(figures(200)), reason: "", sent_in: 1 }),
  ])
  wanted: Returns =
    Map.of_pairs([(ann_married(), figures(100)), (bob(), figures(200)), (eve(), figures(300))])
  text = sheet(Agency { rejected, latest: Header { year: 2026, number: 1 } }, wanted)
  expect text.contains("""
      Original: ANN MOSS, TIN 200000001, account A1
        Sent in place of the rejected original for ANN LEE, TIN 200000001.
        Files 1.00 paid and 0.00 withheld.

      Original: BOB RAY, TIN 200000002, account B2
        Sent again as an original.
        Files 2.00 paid and 0.00 withheld.
        The last notice rejected the original (no reason given).
    """)
  expect text.ends_with("""
      Original: EVE O'HARA, TIN 200000005, account E5
        The agency has no return for this account.
        Files 3.00 paid and 0.00 withheld.

    Rejected last time, and not sent again because the table has changed
      ANN LEE (TIN 200000001, account A1, payer 110000001)
        The last notice rejected the original (NO MATCH).

    """)
}

test "an older rejection is given with its resent record, but isn't listed again" {
  rejected = Map.of_pairs([
    (ann(), Rejected { change: :original(figures(100)), reason: "NO MATCH", sent_in: 1 }),
    (bob(), Rejected { change: :original(figures(200)), reason: "BAD NAME", sent_in: 1 }),
  ])
  agency = Agency { rejected, latest: Header { year: 2026, number: 2 } }
  expect sheet(agency, Map.of_pairs([(bob(), figures(200))])).ends_with("""
      Original: BOB RAY, TIN 200000002, account B2
        Sent again as an original.
        Files 2.00 paid and 0.00 withheld.
        The notice for submission 0001 rejected the original (BAD NAME).

    """)
}

test "while records are waiting, the sheet accounts for them and for what's held back" {
  dee = samples.payee("D4", "200000004", "DEE FOX")
  agency = Agency {
    held: Map.of_pairs([(ann(), figures(100_000)), (bob(), figures(250_000, 10_000))]),
    latest: Header { year: 2026, number: 3 },
    rejected: Map.of_pairs([
      (ann_married(), Rejected { change: :original(figures(1)), reason: "NO MATCH", sent_in: 3 }),
    ]),
    waiting: Map.of_pairs([
      (eve(), Waiting { change: :original(figures(500)), sent_in: 2 }),
      (ann(), Waiting { change: :amended(figures(110_000)), sent_in: 3 }),
    ]),
  }

  wanted: Returns = Map.of_pairs([
    (ann_married(), figures(120_000)),
    (bob(), figures(250_000, 10_000)),
    (dee, figures(7)),
  ])
  expect sheet(agency, wanted) == """
    Explanation of submission 0004 of tax year 2026
    1 original, 0 amended, 0 canceled; 1 unchanged and left out; 2 waiting, 3 held back

    Payer 110000001
                                Records      Paid  Withheld
      The agency holds                2  3,500.00    100.00
      Waiting                         0    100.00      0.00
      Net change                      1      0.07      0.00
      Held back                       0    100.00      0.00
      The client's table              3  3,700.07    100.00
      Filed in this submission        1      0.07      0.00

      Original: DEE FOX, TIN 200000004, account D4
        The agency has no return for this account.
        Files 0.07 paid and 0.00 withheld.

    Payer 110000002
                                Records   Paid  Withheld
      The agency holds                0   0.00      0.00
      Waiting                         1   5.00      0.00
      Net change                      0   0.00      0.00
      Held back                      -1  -5.00      0.00
      The client's table              0   0.00      0.00
      Filed in this submission        0   0.00      0.00

    Waiting for the agency's verdicts
      Submission 0002: 1 record
      Submission 0003: 1 record

    Held back
      Cancellation: ANN LEE, TIN 200000001, account A1, payer 110000001
        Would remove 1,100.00 paid and 0.00 withheld.
        Waits for submission 0003.
      Original: ANN MOSS, TIN 200000001, account A1, payer 110000001
        Would file 1,200.00 paid and 0.00 withheld.
        Waits for submission 0003.
        The last notice rejected the original (NO MATCH).
      Cancellation: EVE O'HARA, TIN 200000005, account E5, payer 110000002
        Would remove 5.00 paid and 0.00 withheld.
        Waits for submission 0002.

    """
}

test "totals beyond an Int are still exact" {
  expect dollars(i128(records.max_cents) * 100_000_000 + 5) == "999,999,999,999,000,000.05"
}
