// The command's main job, its arguments, and saving despite faults. The other tests that run the
// real main are in end_to_end/.
import server/scenarios { CommandResult, check_all_or_nothing, check_concurrent, read_file }
import server/scenarios { run_command, write_file }
import ./samples { ann_row, bob_row, table_of }
import ./end_to_end/helpers { agreed, answer, contents, file_first, refile, refusal, with_history }
import ./end_to_end/helpers { with_tool }

test "a season of filing, rejection and correction ends in agreement" with scenarios {
  with_tool(() => {
    expect file_first().stdout
      == "Wrote acme/0001: 2 original, 0 amended, 0 canceled; 0 unchanged and left out\n"
    answer("0001", rejected: "BOB")

    expect refile().stdout
      == "Wrote acme/0002: 1 original, 0 amended, 0 canceled; 1 unchanged and left out\n"
    expect contents("acme/0002/explanation.txt").contains("rejected the original (NO MATCH)")
    answer("0002")

    rows = [ann_row.replace("Lee", "Moss"), bob_row.replace("100.00", "99.99")]
    write_file("table.csv", table_of(rows))
    expect refile().stdout
      == "Wrote acme/0003: 1 original, 1 amended, 1 canceled; 0 unchanged and left out\n"
    answer("0003")

    expect refile() == CommandResult { stdout: agreed }
    expect read_file("acme/0004/submission.txt") is none
  })
}

test "a folder with no history needs --first, and one with a history refuses it" with scenarios {
  with_tool(() => {
    expect refile() == refusal("acme has no submissions; if nothing was filed yet, use --first")
    expect file_first().exit_code == 0
    expect file_first() == refusal("acme has submissions already, so leave out --first")
    expect run_command("--first clients/new table.csv").stdout.starts_with("Wrote clients/new/0001")
  })
}

test "a dry run prints the sheet that a real run then saves" with scenarios {
  with_history(() => {
    preview = run_command("--dry-run acme table.csv")
    expect read_file("acme/0002/submission.txt") is none
    expect refile().exit_code == 0
    expect preview == CommandResult { stdout: contents("acme/0002/explanation.txt") }

    answer("0002")
    expect run_command("-n acme table.csv").stdout.starts_with("Nothing to file")
    expect run_command("-n --first new table.csv").stdout.contains("2 original")
    expect run_command("new table.csv").stderr.contains("no such file or folder")
  })
}

test "missing files and bad arguments exit with 2" with scenarios {
  with_tool(() => {
    expect run_command("acme nope.csv")
      == CommandResult { exit_code: 2, stderr: "refile: nope.csv: no such file or folder\n" }
    expect run_command("nope table.csv").exit_code == 2
    expect run_command("acme").exit_code == 2
    expect run_command("--help").stdout.contains("usage")
  })
}

test "whatever fails, a submission appears whole or not at all" with scenarios {
  with_history(() => check_all_or_nothing("acme table.csv"))
}

test "two runs at once act as if one ran after the other" with scenarios {
  with_history(() => {
    write_file("other.csv", table_of([ann_row]))
    check_concurrent("acme table.csv", "acme other.csv")
  })
}

test "whatever fails, a new folder's first submission appears whole or not at all" with scenarios {
  with_tool(() => check_all_or_nothing("--first clients/new table.csv"))
}

test "two runs that both start a folder don't both file" with scenarios {
  with_tool(() => {
    write_file("other.csv", table_of([ann_row]))
    check_concurrent("--first new table.csv", "--first new other.csv")
  })
}
