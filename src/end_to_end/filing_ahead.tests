// Filing with --file-ahead, while some records are waiting.
import server/scenarios { CommandResult, check_all_or_nothing, check_concurrent, run_command }
import server/scenarios { write_file }
import ../samples { ann_row, bob_row, cy_row, dee_row, eve_row, table_of }
import ./helpers { agreed, answer, answer_part, contents, every_file, file_ahead, file_first }
import ./helpers { left_out, previewed, refile, refused_with, with_tool }

// Has the agency accept the first rows, and leaves it to answer the submission for the second.
fn with_waiting(accepted: [Text], sent: [Text], scene: fn()) {
  with_tool(() => {
    write_file("table.csv", table_of(accepted))
    expect file_first().exit_code == 0
    answer("0001")
    write_file("table.csv", table_of(sent))
    expect refile().exit_code == 0
    scene()
  })
}

// Bob's amendment is waiting. Then his amount changes again, Cy's does too, and Dee is new.
fn with_bob_waiting(scene: fn()) {
  with_waiting(
    [ann_row, bob_row, cy_row],
    [ann_row, bob_row.replace("2500", "2750"), cy_row],
    () => {
      rows: List<Text> = [
        ann_row,
        bob_row.replace("2500", "2900"),
        cy_row.replace("800", "850"),
        dee_row,
      ]
      write_file("table.csv", table_of(rows))
      scene()
    },
  )
}

test "filing ahead sends what's safe, and the rest follows once the verdicts are in"
    with scenarios {
  with_bob_waiting(() => {
    expect refused_with("acme table.csv").contains("--file-ahead")
    expect file_ahead() == CommandResult {
      stdout: "Wrote acme/0003: 1 original, 1 amended, 0 canceled; 1 unchanged and left out; "
        + "1 waiting, 1 held back\n",
    }

    before = every_file()
    expect file_ahead()
      == CommandResult { stdout: "Nothing to file yet: 3 waiting, 1 held back.\n" }
    expect every_file() == before

    answer("0002")
    answer("0003", rejected: "DEE")
    expect refile().stdout
      == "Wrote acme/0004: 1 original, 1 amended, 0 canceled; 2 unchanged and left out\n"
    expect file_ahead().stdout == "Nothing to file yet: 2 waiting, 0 held back.\n"
    answer("0004")
    expect file_ahead().stdout == agreed
  })
}

test "a dry run lists what's waiting and held back, even with nothing to file yet" with scenarios {
  with_bob_waiting(() => {
    preview = run_command("--dry-run --file-ahead acme table.csv")
    expect file_ahead().exit_code == 0
    expect preview == CommandResult { stdout: contents("acme/0003/explanation.txt") }
    expect run_command("--dry-run --file-ahead acme table.csv").stdout == """
      Nothing to file yet: 3 waiting, 1 held back.

      Waiting for the agency's verdicts
        Submission 0002: 1 record
        Submission 0003: 2 records

      Held back
        Amendment: BOB RAY, TIN 200000002, account B2, payer 110000001
          Would file 2,900.00 paid and 100.00 withheld.
          Waits for submission 0002.

      """
  })
}

test "a dry run's sheet accounts for what's sent, waiting and held back" with scenarios {
  with_tool(() => {
    expect file_first().exit_code == 0
    answer_part("notice.txt", "ANN", "A")
    raised = bob_row.replace("2500.00,100.00", "2750,110")
    write_file("table.csv", table_of([ann_row, raised, cy_row.replace("800", "700")]))
    expect previewed("--file-ahead acme table.csv") == """
      Explanation of submission 0002 of tax year 2026
      1 original, 0 amended, 0 canceled; 1 unchanged and left out; 1 waiting, 1 held back

      Payer 110000001
                                  Records      Paid  Withheld
        The agency holds                1  1,000.00      0.00
        Waiting                         1  2,500.00    100.00
        Net change                      1    700.00      0.00
        Held back                       0    250.00     10.00
        The client's table              3  4,450.00    110.00
        Filed in this submission        1    700.00      0.00

        Original: CY DAY, TIN 200000003, account C3
          The agency has no return for this account.
          Files 700.00 paid and 0.00 withheld.

      Waiting for the agency's verdicts
        Submission 0001: 1 record

      Held back
        Amendment: BOB RAY, TIN 200000002, account B2, payer 110000001
          Would file 2,750.00 paid and 110.00 withheld.
          Waits for submission 0001.

      """
  })
}

test "a rejection that comes after a later submission is resent with its reason" with scenarios {
  mode = each("", "--file-ahead")
  with_bob_waiting(() => {
    expect file_ahead().exit_code == 0
    answer("0003")
    answer("0002", rejected: "BOB")
    expect run_command("{mode} acme table.csv").stdout
      == "Wrote acme/0004: 0 original, 1 amended, 0 canceled; 3 unchanged and left out\n"
    expect contents("acme/0004/explanation.txt").ends_with("""
          Paid goes from 2,500.00 to 2,900.00, up 400.00.
          The notice for submission 0002 rejected the amendment (NO MATCH).

      """)
  })
}

test "a cancellation and its refiling are held back together" with scenarios {
  second = ann_row.replace("A1", "A5")
  amended = ann_row.replace("1000.00", "1100.00")
  with_waiting([ann_row, second, bob_row, cy_row], [amended, second, bob_row, cy_row], () => {
    company = "2026,110000001,A5,300000009,Lee Design Llc,400.00,0.00"
    write_file("table.csv", table_of([amended, company, bob_row.replace("2500", "2750"), cy_row]))
    expect file_ahead().stdout
      == "Wrote acme/0003: 0 original, 1 amended, 0 canceled; "
        + "1 unchanged and left out; 1 waiting, 2 held back\n"
  })
}

test "a rejection is resent while the rest of its submission is waiting" with scenarios {
  with_tool(() => {
    write_file("table.csv", table_of([ann_row, bob_row, cy_row]))
    expect file_first().exit_code == 0
    answer_part("notice.txt", "ANN", "A")
    answer_part("notice-2.txt", "BOB", "RTIN NOT ON FILE")
    expect file_ahead().stdout
      == "Wrote acme/0002: 1 original, 0 amended, 0 canceled; "
        + "1 unchanged and left out; 1 waiting, 0 held back\n"
    expect contents("acme/0002/explanation.txt").contains("rejected the original (TIN NOT ON FILE)")
  })
}

test "a payer that's only waiting has to be named, which releases nothing" with scenarios {
  with_waiting([ann_row], [ann_row, eve_row], () => {
    write_file("table.csv", table_of([ann_row]))
    expect refused_with("--file-ahead acme table.csv") == left_out("110000002", "1 return")
    expect run_command("--file-ahead --drop-payer 110000002 acme table.csv")
      == CommandResult { stdout: "Nothing to file yet: 1 waiting, 1 held back.\n" }
  })
}

test "whatever fails, a submission that's filed ahead appears whole or not at all" with scenarios {
  with_bob_waiting(() => check_all_or_nothing("--file-ahead acme table.csv"))
}

test "two runs that file ahead at once don't send a record twice" with scenarios {
  with_bob_waiting(() => {
    write_file("other.csv", table_of([ann_row, bob_row, dee_row]))
    check_concurrent("--file-ahead acme table.csv", "--file-ahead acme other.csv")
  })
}
