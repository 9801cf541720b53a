// Payers that the table leaves out, and --drop-payer.
import server/scenarios { CommandResult, run_command, write_file }
import ../samples { ann_row, eve_row, table_of }
import ./helpers { answer, contents, file_first, left_out, refusal, refused_with, with_history }
import ./helpers { with_tool }

// Has the agency accept Ann, two returns of a second payer and one of a third. Then leaves only Ann
// in the table.
fn with_two_payers_left_out(scene: fn()) {
  with_tool(() => {
    others: List<Text> = [
      "2026,110000003,D4,200000004,Dee Fox,975,",
      "2026,110000002,B2,200000002,Bob Ray,800,80",
      eve_row,
    ]
    write_file("table.csv", table_of(others + [ann_row]))
    expect file_first().exit_code == 0
    answer("0001")
    write_file("table.csv", table_of([ann_row]))
    scene()
  })
}

fn still_has_rows(payer: Str) -> Text {
  "refile: payer {payer} still has rows, so it can't be dropped\n"
}

test "a table that leaves out a payer is refused until each one is named" with scenarios {
  mode = each("", "--dry-run")
  with_two_payers_left_out(() => {
    both = left_out("110000002", "2 returns") + left_out("110000003", "1 return")
    expect refused_with("{mode} acme table.csv") == both
    expect refused_with("{mode} --drop-payer 11-0000002 acme table.csv")
      == left_out("110000003", "1 return")

    write_file("empty.csv", table_of([]))
    expect refused_with("{mode} acme empty.csv") == left_out("110000001", "1 return") + both
  })
}

test "the named payers are canceled, and an unknown or repeated one has no effect" with scenarios {
  extra = each("", "--drop-payer 110000009", "--drop-payer 110-00-0003")
  with_two_payers_left_out(() => {
    command = "--drop-payer 11-0000002 --drop-payer 110000003 {extra} acme table.csv"
    preview = run_command("--dry-run {command}")
    expect run_command(command) == CommandResult {
      stdout: "Wrote acme/0002: 0 original, 0 amended, 3 canceled; 1 unchanged and left out\n",
    }

    expect preview == CommandResult { stdout: contents("acme/0002/explanation.txt") }

    answer("0002")
    expect run_command(command).stdout.starts_with("Nothing to file")
  })
}

test "a payer has to be named again if a cancellation is rejected" with scenarios {
  with_two_payers_left_out(() => {
    expect run_command("--drop-payer 110000002 --drop-payer 110000003 acme table.csv").exit_code
      == 0
    answer("0002", rejected: "BOB")
    expect refused_with("acme table.csv") == left_out("110000002", "1 return")
    expect run_command("--drop-payer 110000002 acme table.csv").stdout.contains("1 canceled")
  })
}

test "leaving out only some of a payer's rows needs no option" with scenarios {
  with_two_payers_left_out(() => {
    write_file("table.csv", table_of([ann_row, eve_row]))
    expect run_command("--drop-payer 110000003 acme table.csv").stdout.contains("2 canceled")
  })
}

test "a payer that still has rows can't be named, even with nothing to file" with scenarios {
  mode = each("", "--dry-run")
  with_two_payers_left_out(() => {
    command = "{mode} --drop-payer 11-0000001 --drop-payer 110000002 acme table.csv"
    expect refused_with(command) == left_out("110000003", "1 return") + still_has_rows("110000001")

    expect run_command("--drop-payer 110000002 --drop-payer 110000003 acme table.csv").exit_code
      == 0
    answer("0002")
    expect refused_with(command) == still_has_rows("110000001")
  })
}

test "a first run that names a payer with rows makes no folder" with scenarios {
  with_tool(() => {
    expect refused_with("--first --drop-payer 110000001 new table.csv")
      == still_has_rows("110000001")
    expect run_command("new table.csv").stderr.contains("no such file or folder")
  })
}

test "a bad table, a bad history or another year is reported instead of the payers" with scenarios {
  options = each("--drop-payer 110000001", "--dry-run --drop-payer 110000001")
  with_two_payers_left_out(() => {
    expect run_command("{options} --first acme table.csv")
      == refusal("acme has submissions already, so leave out --first")
    write_file("table.csv", table_of([ann_row.replace("2026", "2027")]))
    expect run_command("{options} acme table.csv")
      == refusal("the table is for 2027, but the submissions are for 2026")
    write_file("table.csv", table_of([ann_row, ann_row]))
    expect run_command("{options} acme table.csv")
      == refusal("table.csv:3: this payer's account A1 is also on line 2")
  })
}

test "a malformed TIN is a wrong argument" with scenarios {
  tin = each("11000000", "11000-0002", "ACME", "''")
  with_history(() => {
    outcome = run_command("--drop-payer {tin} acme table.csv")
    expect outcome.exit_code == 2
    expect outcome.stderr.contains("--drop-payer") and outcome.stderr.contains("nine digits")
  })
}
