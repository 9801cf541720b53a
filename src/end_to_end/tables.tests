// What the command does with a table that has mistakes or damaged cells.
import server/scenarios { CommandResult, read_file, write_file }
import ../samples { ann_row, bob_row, table_of }
import ./columns { original }
import ./helpers { answer, file_first, refile, refusal, refused_with, with_history, with_tool }

test "a bad table is refused, and nothing is written" with scenarios {
  with_history(() => {
    write_file("table.csv", table_of([ann_row, ann_row, bob_row.replace("200000002", "2\u{1b}")]))
    expect refile() == refusal(
      "table.csv:3: this payer's account A1 is also on line 2\n"
        + `refile: table.csv:4: payee_tin should be nine digits, not "2\x1b"`
    )
    write_file("table.csv", table_of([ann_row.replace("2026", "2027")]))
    expect refile() == refusal("the table is for 2027, but the submissions are for 2026")
    expect read_file("acme/0002/submission.txt") is none
  })
}

test "a table with damaged cells files nothing, and each one is reported" with scenarios {
  mode = each("", "--dry-run")
  with_history(() => {
    write_file("table.csv", table_of([
      "2026,11-0000001,A1,200-00-0001,#N/A,1200.50,",
      "2026,11-0000001,1.23457E+11,200-00-0002,Bob Ray,800,80",
      "2026,11-0000001,C3,12345-6789,Cy Day,800,80",
      "2026,11-0000001,D4,200-00-0004,Dee Fox,80.00,80.01",
    ]))
    expect refused_with("{mode} acme table.csv").lines() == [
      `refile: table.csv:2: payee_name should be free of spreadsheet errors, not "#N/A"`,
      `refile: table.csv:3: account should be written in full, with no exponent, not "1.23457E+11"`,
      "refile: table.csv:4: payee_tin should be nine digits, "
        + `as in 123456789, 123-45-6789 or 12-3456789, not "12345-6789"`,
      `refile: table.csv:5: withheld should be no more than was paid, not "80.01"`,
    ]
  })
}

test "12.400 isn't filed as 12.40" with scenarios {
  with_tool(() => {
    write_file("table.csv", table_of([
      "2026,110000001,A1,200000001,Ann,12.400,",
      "2026,110000001,B2,200000002,Bob,2000,1.000",
    ]))
    expected = "written without three digits after the point, which may mean thousands"
    expect refused_with("--first new table.csv").lines() == [
      "refile: table.csv:2: paid should be {expected}, not \"12.400\"",
      "refile: table.csv:3: withheld should be {expected}, not \"1.000\"",
    ]
  })
}

test "a garbled name doesn't cancel a good return" with scenarios {
  (name, garbled) = each(("López", "LÃ³pez"), ("Nguyễn", "Nguy?n"))
  with_tool(() => {
    write_file("table.csv", table_of([ann_row.replace("Ann Lee", name)]))
    expect file_first().exit_code == 0
    answer("0001")
    write_file("table.csv", table_of([ann_row.replace("Ann Lee", garbled)]))
    expect refused_with("acme table.csv")
      == "refile: table.csv:2: payee_name should be free of garbled letters, not \"{garbled}\"\n"
  })
}

test "cells that only look damaged are filed" with scenarios {
  with_tool(() => {
    write_file("table.csv", table_of([
      "2026\u{a0},11-0000001,12E45,20-0000001,#1 Plumbing,50.00,50",
      "2026,110000001,A1,200000001,JOÃO PÄÄKKÖNEN,12.4000,",
      `2026,110000001,B2,200000002,"Guess?, Inc.","12,400",12.40`,
    ]))
    expect file_first() == CommandResult {
      stdout: "Wrote acme/0001: 3 original, 0 amended, 0 canceled; 0 unchanged and left out\n",
    }
  })
}

test "damaged values that were filed earlier are corrected by a mended table" with scenarios {
  (account, name) = each(("1.23457E+11", "#N/A"), ("#REF!", "ANN LEE"), ("?A1", "NGUY?N"))
  with_tool(() => {
    lines: List<Text> = [
      "H20260001",
      original(account, "200000001", name, 120_050, 0),
      original("B2", "200000002", "BOB RAY", 8000, 80_000),
      original("C3", "200000003", "CY DAY", 70_000, 0),
      "T110000001{3.zero_pad(12)}{198_050.zero_pad(24)}{80_000.zero_pad(24)}",
      "Z{3.zero_pad(12)}",
    ]
    write_file("acme/0001/submission.txt", lines.join("\n"))
    answer("0001")
    write_file("table.csv", table_of([
      "2026,11-0000001,123456789012,200-00-0001,Ann Lee,1200.50,",
      "2026,11-0000001,B2,200-00-0002,Bob Ray,800,80",
      "2026,11-0000001,C3,200-00-0003,Cy Day,700,",
    ]))
    expect refile() == CommandResult {
      stdout: "Wrote acme/0002: 1 original, 1 amended, 1 canceled; 1 unchanged and left out\n",
    }

    answer("0002")
    expect refile().stdout.starts_with("Nothing to file")
  })
}
