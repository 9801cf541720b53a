// The command's main job, its arguments, and saving despite faults. The other tests that run the
// real main are in end_to_end/.
import server/scenarios { CommandResult, check_all_or_nothing, check_concurrent, read_file }
import server/scenarios { run_command, write_file }
import ./samples { ann_row, bob_row, cy_row, dee_row, table_of }
import ./end_to_end/helpers { agreed, answer, answer_to, contents, file_first, previewed, refile }
import ./end_to_end/helpers { refusal, with_history, with_tool }

test "a season of filing, rejection and correction ends in agreement" with scenarios {
  with_tool(() => {
    expect file_first().stdout
      == "Wrote acme/0001: 2 original, 0 amended, 0 canceled; 0 unchanged and left out\n"
    answer("0001", rejected: "BOB")

    expect refile().stdout
      == "Wrote acme/0002: 1 original, 0 amended, 0 canceled; 1 unchanged and left out\n"
    expect contents("acme/0002/explanation.txt").contains("rejected the original (NO MATCH)")
    answer("0002")

    rows = [ann_row.replace("Lee", "Moss"), bob_row.replace("100.00", "99.99")]
    write_file("table.csv", table_of(rows))
    expect refile().stdout
      == "Wrote acme/0003: 1 original, 1 amended, 1 canceled; 0 unchanged and left out\n"
    answer("0003")

    expect refile() == CommandResult { stdout: agreed }
    expect read_file("acme/0004/submission.txt") is none
  })
}

test "a folder with no history needs --first, and one with a history refuses it" with scenarios {
  with_tool(() => {
    expect refile() == refusal("acme has no submissions; if nothing was filed yet, use --first")
    expect file_first().exit_code == 0
    expect file_first() == refusal("acme has submissions already, so leave out --first")
    expect run_command("--first clients/new table.csv").stdout.starts_with("Wrote clients/new/0001")
  })
}

test "a dry run prints the sheet that a real run then saves" with scenarios {
  with_history(() => {
    preview = run_command("--dry-run acme table.csv")
    expect read_file("acme/0002/submission.txt") is none
    expect refile().exit_code == 0
    expect preview == CommandResult { stdout: contents("acme/0002/explanation.txt") }

    answer("0002")
    expect run_command("-n acme table.csv").stdout.starts_with("Nothing to file")
    expect run_command("-n --first new table.csv").stdout.contains("2 original")
    expect run_command("new table.csv").stderr.contains("no such file or folder")
  })
}

test "a dry run explains a new name, a new amount, a dropped row and a mended rejection"
    with scenarios {
  with_tool(() => {
    write_file("table.csv", table_of([ann_row, bob_row, cy_row.replace("800", "700"), dee_row]))
    expect file_first().exit_code == 0
    notice = answer_to("0001", rejected: "DEE").replace("NO MATCH", "TIN NOT ON FILE")
    write_file("acme/0001/notice.txt", notice)
    write_file("table.csv", table_of([
      ann_row.replace("Lee", "Moss"),
      bob_row.replace("2500", "2400"),
      dee_row.replace("200000004", "200000044"),
    ]))
    expect previewed("acme table.csv") == """
      Explanation of submission 0002 of tax year 2026
      2 original, 1 amended, 2 canceled; 0 unchanged and left out

      Payer 110000001
                                  Records      Paid  Withheld
        The agency holds                3  4,200.00    100.00
        Net change                      0    175.00      0.00
        The client's table              3  4,375.00    100.00
        Filed in this submission        5  4,375.00    100.00

        Cancellation: ANN LEE, TIN 200000001, account A1
          The identity has changed to ANN MOSS, TIN 200000001.
          Removes 1,000.00 paid and 0.00 withheld.

        Original: ANN MOSS, TIN 200000001, account A1
          Refiled with a changed identity. It was ANN LEE, TIN 200000001.
          Files 1,000.00 paid and 0.00 withheld.

        Amendment: BOB RAY, TIN 200000002, account B2
          Paid goes from 2,500.00 to 2,400.00, down 100.00.

        Cancellation: CY DAY, TIN 200000003, account C3
          This account is no longer in the table.
          Removes 700.00 paid and 0.00 withheld.

        Original: DEE FOX, TIN 200000044, account D4
          Sent in place of the rejected original for DEE FOX, TIN 200000004.
          Files 975.00 paid and 0.00 withheld.

      Rejected last time, and not sent again because the table has changed
        DEE FOX (TIN 200000004, account D4, payer 110000001)
          The last notice rejected the original (TIN NOT ON FILE).

      """
  })
}

test "missing files and bad arguments exit with 2" with scenarios {
  with_tool(() => {
    expect run_command("acme nope.csv")
      == CommandResult { exit_code: 2, stderr: "refile: nope.csv: no such file or folder\n" }
    missing = run_command("nope table.csv")
    expect missing.exit_code == 2 and missing.stdout == ""
    expect missing.stderr.contains("no such file or folder")
    expect run_command("acme").exit_code == 2
    expect run_command("--help").stdout.contains("usage")
  })
}

test "whatever fails, a submission appears whole or not at all" with scenarios {
  with_history(() => check_all_or_nothing("acme table.csv"))
}

test "two runs at once act as if one ran after the other" with scenarios {
  with_history(() => {
    write_file("other.csv", table_of([ann_row]))
    check_concurrent("acme table.csv", "acme other.csv")
  })
}

test "whatever fails, a new folder's first submission appears whole or not at all" with scenarios {
  with_tool(() => check_all_or_nothing("--first clients/new table.csv"))
}

test "two runs that both start a folder don't both file" with scenarios {
  with_tool(() => {
    write_file("other.csv", table_of([ann_row]))
    check_concurrent("--first new table.csv", "--first new other.csv")
  })
}
