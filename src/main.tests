// These tests run the real main on a simulated machine.
import server/scenarios { CommandResult, check_all_or_nothing, check_concurrent, run_command }
import server/scenarios { read_file, write_file }
import ./samples { ann_row, bob_row, cy_row, dee_row, eve_row, table_of }
import ./end_to_end/columns { original }
import ./end_to_end/helpers { agreed, answer, answer_part, answer_to, contents, every_file }
import ./end_to_end/helpers { file_ahead, file_first, left_out, partial_answer, refile, refusal }
import ./end_to_end/helpers { refused_with, with_history, with_tool }

test "a season of filing, rejection and correction ends in agreement" with scenarios {
  with_tool(() => {
    expect file_first().stdout
      == "Wrote acme/0001: 2 original, 0 amended, 0 canceled; 0 unchanged and left out\n"
    answer("0001", rejected: "BOB")

    expect refile().stdout
      == "Wrote acme/0002: 1 original, 0 amended, 0 canceled; 1 unchanged and left out\n"
    expect contents("acme/0002/explanation.txt").contains("rejected the original (NO MATCH)")
    answer("0002")

    rows = [ann_row.replace("Lee", "Moss"), bob_row.replace("100.00", "99.99")]
    write_file("table.csv", table_of(rows))
    expect refile().stdout
      == "Wrote acme/0003: 1 original, 1 amended, 1 canceled; 0 unchanged and left out\n"
    answer("0003")

    expect refile() == CommandResult { stdout: agreed }
    expect read_file("acme/0004/submission.txt") is none
  })
}

test "a folder with no history needs --first, and one with a history refuses it" with scenarios {
  with_tool(() => {
    expect refile() == refusal("acme has no submissions; if nothing was filed yet, use --first")
    expect file_first().exit_code == 0
    expect file_first() == refusal("acme has submissions already, so leave out --first")
    expect run_command("--first clients/new table.csv").stdout.starts_with("Wrote clients/new/0001")
  })
}

test "a dry run prints the sheet that a real run then saves" with scenarios {
  with_history(() => {
    preview = run_command("--dry-run acme table.csv")
    expect read_file("acme/0002/submission.txt") is none
    expect refile().exit_code == 0
    expect preview == CommandResult { stdout: contents("acme/0002/explanation.txt") }

    answer("0002")
    expect run_command("-n acme table.csv").stdout.starts_with("Nothing to file")
    expect run_command("-n --first new table.csv").stdout.contains("2 original")
    expect run_command("new table.csv").stderr.contains("no such file or folder")
  })
}

test "without --file-ahead, nothing more is filed until the notice arrives" with scenarios {
  mode = each("", "--dry-run")
  with_history(() => {
    expect refile().exit_code == 0
    expect run_command("{mode} acme table.csv") == refusal(
      "submission 0002 of tax year 2026 is waiting, with no verdict yet on 1 of 1 records; "
        + "save its next notice as acme/0002/notice.txt, "
        + "or add --file-ahead to file what's safe now"
    )
    expect read_file("acme/0003/submission.txt") is none
  })
}

test "a submission may be answered in parts, which may repeat a verdict" with scenarios {
  with_tool(() => {
    expect file_first().exit_code == 0
    answer_part("notice.txt", "ANN", "A")
    answer_part("notice-2.txt", "ANN", "A")
    expect refused_with("acme table.csv")
      .contains("1 of 2 records; save its next notice as acme/0001/notice-3.txt")

    answer_part("notice-3.txt", "BOB", "RNO MATCH")
    expect refile().stdout
      == "Wrote acme/0002: 1 original, 0 amended, 0 canceled; 1 unchanged and left out\n"
    expect contents("acme/0002/explanation.txt").contains("rejected the original (NO MATCH)")
  })
}

test "notice-02.txt is read before notice-3.txt" with scenarios {
  with_tool(() => {
    expect file_first().exit_code == 0
    answer_part("notice.txt", "ANN", "A")
    answer_part("notice-02.txt", "BOB", "RBAD TIN")
    answer_part("notice-3.txt", "BOB", "RSEE EARLIER NOTICE")
    expect run_command("--dry-run acme table.csv").stdout.lines().last()
      == "    The last notice rejected the original (BAD TIN)."

    answer_part("notice-3.txt", "BOB", "A")
    expect refused_with("acme table.csv")
      .starts_with("refile: acme/0001/notice-3.txt: an earlier notice has the opposite verdict")
  })
}

test "a further notice is read even if it isn't needed, and has to be sound" with scenarios {
  mode = each("", "--file-ahead")
  with_history(() => {
    answer_part("notice-2.txt", "BOB", "R")
    expect refused_with("{mode} acme table.csv")
      == "refile: acme/0001/notice-2.txt: an earlier notice "
        + "has the opposite verdict on BOB RAY (TIN 200000002, account B2, payer 110000001)\n"

    answer_part("notice-2.txt", "BOB", "?")
    expect refused_with("{mode} acme table.csv")
      == "refile: acme/0001/notice-2.txt:2: a verdict has to begin with A or R\n"
  })
}

test "a submission that was corrected, but has lost its notice, is named" with scenarios {
  mode = each("", "--file-ahead")
  with_history(() => {
    expect refile().exit_code == 0
    answer("0002")
    scenarios.main_host().edit_disk(disk => _ = disk.files.swap_remove("acme/0001/notice.txt"))
    expect refused_with("{mode} acme table.csv")
      == "refile: acme/0001: a notice was lost, since "
        + "BOB RAY (TIN 200000002, account B2, payer 110000001) has no verdict there but was filed "
        + "again; nothing can be filed without it, even with --file-ahead\n"
  })
}

fn out_of_place(place: Str, folder: Str) -> Text {
  "{place}/submission.txt is out of place: its folder was moved, renamed or copied, "
    + "or {folder} is the wrong folder"
}

// Stores a copy of the first submission and its notice in another folder, with another header.
fn copy_first(folder: Str, header: Str) {
  for name in ["submission.txt", "notice.txt"] {
    write_file("acme/{folder}/{name}", contents("acme/0001/{name}").replace("20260001", header))
  }
}

type Muddle =
  | gap
  | misnamed
  | renamed
  | misplaced
  | other_year
  | filed_twice
  | cut_submission
  | cut_notice

test "a history that doesn't hold together is refused" with scenarios {
  muddle = each(Muddle.all)
  with_history(() => {
    message = match muddle {
      :gap => {
        copy_first("0003", "20260003")
        "acme: expected submission 0002 next, but found 0003"
      }
      :misnamed => {
        copy_first("2", "20260002")
        "acme: expected submission 0002 next, but found 2"
      }
      :renamed => {
        copy_first("0002 sent", "20260002")
        out_of_place("acme/0002 sent", "acme")
      }
      :misplaced => {
        copy_first("0002", "20260001")
        "acme/0002/submission.txt: this is submission 0001 of tax year 2026, in the wrong folder"
      }
      :other_year => {
        copy_first("0002", "20250002")
        "acme/0002/submission.txt: this is submission 0002 of tax year 2025, "
          + "but it follows submission 0001 of tax year 2026"
      }
      :filed_twice => {
        copy_first("0002", "20260002")
        "acme/0002/notice.txt: the earlier filings rule out accepting the record for "
          + "ANN LEE (TIN 200000001, account A1, payer 110000001)"
      }
      :cut_submission => {
        write_file("acme/0001/submission.txt", contents("acme/0001/submission.txt")[..3 * 144])
        "acme/0001/submission.txt:3: the file stops here, with no end line"
      }
      :cut_notice => {
        write_file("acme/0001/notice.txt", contents("acme/0001/notice.txt")[..200])
        "acme/0001/notice.txt:2: the amount paid isn't valid"
      }
    }

    before = every_file()
    expect before.has("acme/0001/notice.txt")
    expect run_command("--dry-run acme table.csv") == refusal(message)
    expect refile() == refusal(message)
    expect file_ahead() == refusal(message)
    expect every_file() == before
  })
}

// Moves a submission's files to another folder, and removes the one that they were in.
fn move_submission(from: Str, to: Str) {
  scenarios.main_host().edit_disk(disk => {
    for name in ["submission.txt", "explanation.txt", "notice.txt"] {
      disk.files["{to}/{name}"] = disk.files.swap_remove("{from}/{name}") else panic("no {name}")
    }

    _ = disk.folders.swap_remove(from)
  })
}

test "a submission that was moved into another folder isn't filed again" with scenarios {
  place = each("acme/sent/0002", "acme/0001/0002")
  with_history(() => {
    expect refile().exit_code == 0
    answer("0002")
    move_submission("acme/0002", place)
    expect refile() == refusal(out_of_place(place, "acme"))
  })
}

test "--first doesn't start again in a submission's own folder, or above a client's"
    with scenarios {
  folder = each("acme/0001", ".")
  with_history(() => {
    place = if folder == "." { "./acme/0001" } else { folder }
    expect run_command("--first {folder} table.csv") == refusal(out_of_place(place, folder))
  })
}

test "a bad table is refused, and nothing is written" with scenarios {
  with_history(() => {
    write_file("table.csv", table_of([ann_row, ann_row, bob_row.replace("200000002", "2\u{1b}")]))
    expect refile() == refusal(
      "table.csv:3: this payer's account A1 is also on line 2\n"
        + `refile: table.csv:4: payee_tin should be nine digits, not "2\x1b"`
    )
    write_file("table.csv", table_of([ann_row.replace("2026", "2027")]))
    expect refile() == refusal("the table is for 2027, but the submissions are for 2026")
    expect read_file("acme/0002/submission.txt") is none
  })
}

test "a table with damaged cells files nothing, and each one is reported" with scenarios {
  mode = each("", "--dry-run")
  with_history(() => {
    write_file("table.csv", table_of([
      "2026,11-0000001,A1,200-00-0001,#N/A,1200.50,",
      "2026,11-0000001,1.23457E+11,200-00-0002,Bob Ray,800,80",
      "2026,11-0000001,C3,12345-6789,Cy Day,800,80",
      "2026,11-0000001,D4,200-00-0004,Dee Fox,80.00,80.01",
    ]))
    expect refused_with("{mode} acme table.csv").lines() == [
      `refile: table.csv:2: payee_name should be free of spreadsheet errors, not "#N/A"`,
      `refile: table.csv:3: account should be written in full, with no exponent, not "1.23457E+11"`,
      "refile: table.csv:4: payee_tin should be nine digits, "
        + `as in 123456789, 123-45-6789 or 12-3456789, not "12345-6789"`,
      `refile: table.csv:5: withheld should be no more than was paid, not "80.01"`,
    ]
  })
}

test "12.400 isn't filed as 12.40" with scenarios {
  with_tool(() => {
    write_file("table.csv", table_of([
      "2026,110000001,A1,200000001,Ann,12.400,",
      "2026,110000001,B2,200000002,Bob,2000,1.000",
    ]))
    expected = "written without three digits after the point, which may mean thousands"
    expect refused_with("--first new table.csv").lines() == [
      "refile: table.csv:2: paid should be {expected}, not \"12.400\"",
      "refile: table.csv:3: withheld should be {expected}, not \"1.000\"",
    ]
  })
}

test "a garbled name doesn't cancel a good return" with scenarios {
  (name, garbled) = each(("López", "LÃ³pez"), ("Nguyễn", "Nguy?n"))
  with_tool(() => {
    write_file("table.csv", table_of([ann_row.replace("Ann Lee", name)]))
    expect file_first().exit_code == 0
    answer("0001")
    write_file("table.csv", table_of([ann_row.replace("Ann Lee", garbled)]))
    expect refused_with("acme table.csv")
      == "refile: table.csv:2: payee_name should be free of garbled letters, not \"{garbled}\"\n"
  })
}

test "cells that only look damaged are filed" with scenarios {
  with_tool(() => {
    write_file("table.csv", table_of([
      "2026\u{a0},11-0000001,12E45,20-0000001,#1 Plumbing,50.00,50",
      "2026,110000001,A1,200000001,JOÃO PÄÄKKÖNEN,12.4000,",
      `2026,110000001,B2,200000002,"Guess?, Inc.","12,400",12.40`,
    ]))
    expect file_first() == CommandResult {
      stdout: "Wrote acme/0001: 3 original, 0 amended, 0 canceled; 0 unchanged and left out\n",
    }
  })
}

test "damaged values that were filed earlier are corrected by a mended table" with scenarios {
  (account, name) = each(("1.23457E+11", "#N/A"), ("#REF!", "ANN LEE"), ("?A1", "NGUY?N"))
  with_tool(() => {
    lines: List<Text> = [
      "H20260001",
      original(account, "200000001", name, 120_050, 0),
      original("B2", "200000002", "BOB RAY", 8000, 80_000),
      original("C3", "200000003", "CY DAY", 70_000, 0),
      "T110000001{3.zero_pad(12)}{198_050.zero_pad(24)}{80_000.zero_pad(24)}",
      "Z{3.zero_pad(12)}",
    ]
    write_file("acme/0001/submission.txt", lines.join("\n"))
    answer("0001")
    write_file("table.csv", table_of([
      "2026,11-0000001,123456789012,200-00-0001,Ann Lee,1200.50,",
      "2026,11-0000001,B2,200-00-0002,Bob Ray,800,80",
      "2026,11-0000001,C3,200-00-0003,Cy Day,700,",
    ]))
    expect refile() == CommandResult {
      stdout: "Wrote acme/0002: 1 original, 1 amended, 1 canceled; 1 unchanged and left out\n",
    }

    answer("0002")
    expect refile().stdout.starts_with("Nothing to file")
  })
}

// Has the agency accept Ann, two returns of a second payer and one of a third. Then leaves only Ann
// in the table.
fn with_two_payers_left_out(scene: fn()) {
  with_tool(() => {
    others: List<Text> = [
      "2026,110000003,D4,200000004,Dee Fox,975,",
      "2026,110000002,B2,200000002,Bob Ray,800,80",
      eve_row,
    ]
    write_file("table.csv", table_of(others + [ann_row]))
    expect file_first().exit_code == 0
    answer("0001")
    write_file("table.csv", table_of([ann_row]))
    scene()
  })
}

fn still_has_rows(payer: Str) -> Text {
  "refile: payer {payer} still has rows, so it can't be dropped\n"
}

test "a table that leaves out a payer is refused until each one is named" with scenarios {
  mode = each("", "--dry-run")
  with_two_payers_left_out(() => {
    both = left_out("110000002", "2 returns") + left_out("110000003", "1 return")
    expect refused_with("{mode} acme table.csv") == both
    expect refused_with("{mode} --drop-payer 11-0000002 acme table.csv")
      == left_out("110000003", "1 return")

    write_file("empty.csv", table_of([]))
    expect refused_with("{mode} acme empty.csv") == left_out("110000001", "1 return") + both
  })
}

test "the named payers are canceled, and an unknown or repeated one has no effect" with scenarios {
  extra = each("", "--drop-payer 110000009", "--drop-payer 110-00-0003")
  with_two_payers_left_out(() => {
    command = "--drop-payer 11-0000002 --drop-payer 110000003 {extra} acme table.csv"
    preview = run_command("--dry-run {command}")
    expect run_command(command) == CommandResult {
      stdout: "Wrote acme/0002: 0 original, 0 amended, 3 canceled; 1 unchanged and left out\n",
    }

    expect preview == CommandResult { stdout: contents("acme/0002/explanation.txt") }

    answer("0002")
    expect run_command(command).stdout.starts_with("Nothing to file")
  })
}

test "a payer has to be named again if a cancellation is rejected" with scenarios {
  with_two_payers_left_out(() => {
    expect run_command("--drop-payer 110000002 --drop-payer 110000003 acme table.csv").exit_code
      == 0
    answer("0002", rejected: "BOB")
    expect refused_with("acme table.csv") == left_out("110000002", "1 return")
    expect run_command("--drop-payer 110000002 acme table.csv").stdout.contains("1 canceled")
  })
}

test "leaving out only some of a payer's rows needs no option" with scenarios {
  with_two_payers_left_out(() => {
    write_file("table.csv", table_of([ann_row, eve_row]))
    expect run_command("--drop-payer 110000003 acme table.csv").stdout.contains("2 canceled")
  })
}

test "a payer that still has rows can't be named, even with nothing to file" with scenarios {
  mode = each("", "--dry-run")
  with_two_payers_left_out(() => {
    command = "{mode} --drop-payer 11-0000001 --drop-payer 110000002 acme table.csv"
    expect refused_with(command) == left_out("110000003", "1 return") + still_has_rows("110000001")

    expect run_command("--drop-payer 110000002 --drop-payer 110000003 acme table.csv").exit_code
      == 0
    answer("0002")
    expect refused_with(command) == still_has_rows("110000001")
  })
}

test "a first run that names a payer with rows makes no folder" with scenarios {
  with_tool(() => {
    expect refused_with("--first --drop-payer 110000001 new table.csv")
      == still_has_rows("110000001")
    expect run_command("new table.csv").stderr.contains("no such file or folder")
  })
}

test "a bad table, a bad history or another year is reported instead of the payers" with scenarios {
  options = each("--drop-payer 110000001", "--dry-run --drop-payer 110000001")
  with_two_payers_left_out(() => {
    expect run_command("{options} --first acme table.csv")
      == refusal("acme has submissions already, so leave out --first")
    write_file("table.csv", table_of([ann_row.replace("2026", "2027")]))
    expect run_command("{options} acme table.csv")
      == refusal("the table is for 2027, but the submissions are for 2026")
    write_file("table.csv", table_of([ann_row, ann_row]))
    expect run_command("{options} acme table.csv")
      == refusal("table.csv:3: this payer's account A1 is also on line 2")
  })
}

// Has the agency accept the first rows, and leaves it to answer the submission for the second.
fn with_waiting(accepted: [Text], sent: [Text], scene: fn()) {
  with_tool(() => {
    write_file("table.csv", table_of(accepted))
    expect file_first().exit_code == 0
    answer("0001")
    write_file("table.csv", table_of(sent))
    expect refile().exit_code == 0
    scene()
  })
}

// Bob's amendment is waiting. Then his amount changes again, Cy's does too, and Dee is new.
fn with_bob_waiting(scene: fn()) {
  with_waiting(
    [ann_row, bob_row, cy_row],
    [ann_row, bob_row.replace("2500", "2750"), cy_row],
    () => {
      rows: List<Text> = [
        ann_row,
        bob_row.replace("2500", "2900"),
        cy_row.replace("800", "850"),
        dee_row,
      ]
      write_file("table.csv", table_of(rows))
      scene()
    },
  )
}

test "filing ahead sends what's safe, and the rest follows once the verdicts are in"
    with scenarios {
  with_bob_waiting(() => {
    expect refused_with("acme table.csv").contains("--file-ahead")
    expect file_ahead() == CommandResult {
      stdout: "Wrote acme/0003: 1 original, 1 amended, 0 canceled; 1 unchanged and left out; "
        + "1 waiting, 1 held back\n",
    }

    before = every_file()
    expect file_ahead()
      == CommandResult { stdout: "Nothing to file yet: 3 waiting, 1 held back.\n" }
    expect every_file() == before

    answer("0002")
    answer("0003", rejected: "DEE")
    expect refile().stdout
      == "Wrote acme/0004: 1 original, 1 amended, 0 canceled; 2 unchanged and left out\n"
    expect file_ahead().stdout == "Nothing to file yet: 2 waiting, 0 held back.\n"
    answer("0004")
    expect file_ahead().stdout == agreed
  })
}

test "a dry run lists what's waiting and held back, even with nothing to file yet" with scenarios {
  with_bob_waiting(() => {
    preview = run_command("--dry-run --file-ahead acme table.csv")
    expect file_ahead().exit_code == 0
    expect preview == CommandResult { stdout: contents("acme/0003/explanation.txt") }
    expect run_command("--dry-run --file-ahead acme table.csv").stdout == """
      Nothing to file yet: 3 waiting, 1 held back.

      Waiting for the agency's verdicts
        Submission 0002: 1 record
        Submission 0003: 2 records

      Held back
        Amendment: BOB RAY, TIN 200000002, account B2, payer 110000001
          Would file 2,900.00 paid and 100.00 withheld.
          Waits for submission 0002.

      """
  })
}

test "a rejection that comes after a later submission is resent with its reason" with scenarios {
  mode = each("", "--file-ahead")
  with_bob_waiting(() => {
    expect file_ahead().exit_code == 0
    answer("0003")
    answer("0002", rejected: "BOB")
    expect run_command("{mode} acme table.csv").stdout
      == "Wrote acme/0004: 0 original, 1 amended, 0 canceled; 3 unchanged and left out\n"
    expect contents("acme/0004/explanation.txt").ends_with("""
          Paid goes from 2,500.00 to 2,900.00, up 400.00.
          The notice for submission 0002 rejected the amendment (NO MATCH).

      """)
  })
}

test "a cancellation and its refiling are held back together" with scenarios {
  second = ann_row.replace("A1", "A5")
  amended = ann_row.replace("1000.00", "1100.00")
  with_waiting([ann_row, second, bob_row, cy_row], [amended, second, bob_row, cy_row], () => {
    company = "2026,110000001,A5,300000009,Lee Design Llc,400.00,0.00"
    write_file("table.csv", table_of([amended, company, bob_row.replace("2500", "2750"), cy_row]))
    expect file_ahead().stdout
      == "Wrote acme/0003: 0 original, 1 amended, 0 canceled; "
        + "1 unchanged and left out; 1 waiting, 2 held back\n"
  })
}

test "a rejection is resent while the rest of its submission is waiting" with scenarios {
  with_tool(() => {
    write_file("table.csv", table_of([ann_row, bob_row, cy_row]))
    expect file_first().exit_code == 0
    answer_part("notice.txt", "ANN", "A")
    answer_part("notice-2.txt", "BOB", "RTIN NOT ON FILE")
    expect file_ahead().stdout
      == "Wrote acme/0002: 1 original, 0 amended, 0 canceled; "
        + "1 unchanged and left out; 1 waiting, 0 held back\n"
    expect contents("acme/0002/explanation.txt").contains("rejected the original (TIN NOT ON FILE)")
  })
}

test "a payer that's only waiting has to be named, which releases nothing" with scenarios {
  with_waiting([ann_row], [ann_row, eve_row], () => {
    write_file("table.csv", table_of([ann_row]))
    expect refused_with("--file-ahead acme table.csv") == left_out("110000002", "1 return")
    expect run_command("--file-ahead --drop-payer 110000002 acme table.csv")
      == CommandResult { stdout: "Nothing to file yet: 1 waiting, 1 held back.\n" }
  })
}

test "whatever fails, a submission that's filed ahead appears whole or not at all" with scenarios {
  with_bob_waiting(() => check_all_or_nothing("--file-ahead acme table.csv"))
}

test "two runs that file ahead at once don't send a record twice" with scenarios {
  with_bob_waiting(() => {
    write_file("other.csv", table_of([ann_row, bob_row, dee_row]))
    check_concurrent("--file-ahead acme table.csv", "--file-ahead acme other.csv")
  })
}

// Files Ann, Bob and Cy, and downloads their acceptance as ack.txt.
fn with_download(scene: fn()) {
  with_tool(() => {
    write_file("table.csv", table_of([ann_row, bob_row, cy_row]))
    expect file_first().exit_code == 0
    write_file("ack.txt", answer_to("0001"))
    scene()
  })
}

// Files Dee too, with 0001 still waiting. Downloads a.txt, which rejects Cy, and b.txt, for Dee.
fn with_two_downloads(scene: fn()) {
  with_download(() => {
    write_file("table.csv", table_of([ann_row, bob_row, cy_row, dee_row]))
    expect file_ahead().exit_code == 0
    write_file("a.txt", answer_to("0001", rejected: "CY").replace("\n", "\r\n"))
    write_file("b.txt", answer_to("0002"))
    scene()
  })
}

test "a given notice is saved and counted, whether or not there's anything to file" with scenarios {
  with_download(() => {
    write_file("ack (3).txt", answer_to("0001"))
    write_file("table.csv", table_of([ann_row, bob_row.replace("2500.00", "2500.50"), cy_row]))
    expect run_command("--notice 'ack (3).txt' acme table.csv") == CommandResult {
      stdout: "Saved acme/0001/notice.txt\n"
        + "Wrote acme/0002: 0 original, 1 amended, 0 canceled; 2 unchanged and left out\n",
    }

    expect contents("acme/0001/notice.txt") == answer_to("0001")
    expect contents("ack (3).txt") == answer_to("0001")

    write_file("downloads/reply", answer_to("0002"))
    expect run_command("--notice downloads/reply acme table.csv")
      == CommandResult { stdout: "Saved acme/0002/notice.txt\n{agreed}" }
    expect refile() == CommandResult { stdout: agreed }
  })
}

test "several notices are saved byte for byte, in the order given" with scenarios {
  with_two_downloads(() => {
    expect run_command("--notice b.txt --notice a.txt acme table.csv") == CommandResult {
      stdout: "Saved acme/0002/notice.txt\nSaved acme/0001/notice.txt\n"
        + "Wrote acme/0003: 1 original, 0 amended, 0 canceled; 3 unchanged and left out\n",
    }

    expect contents("acme/0001/notice.txt") == contents("a.txt")
    expect contents("acme/0002/notice.txt") == contents("b.txt")
  })
}

test "a dry run counts a given notice, and saves nothing" with scenarios {
  with_download(() => {
    before = every_file()
    expect run_command("--dry-run --notice ack.txt acme table.csv")
      == CommandResult { stdout: agreed }
    expect every_file() == before
    expect file_ahead().stdout == "Nothing to file yet: 3 waiting, 0 held back.\n"
  })
}

test "a further part is saved beside the first, and never over it" with scenarios {
  with_download(() => {
    answer_part("notice.txt", "ANN", "A")
    first = contents("acme/0001/notice.txt")
    expect run_command("--notice ack.txt acme table.csv").stdout
      == "Saved acme/0001/notice-2.txt\n{agreed}"
    expect contents("acme/0001/notice.txt") == first
  })
}

test "a notice that was lost can be put back" with scenarios {
  with_history(() => {
    expect refile().exit_code == 0
    answer("0002")
    scenarios.main_host().edit_disk(disk => _ = disk.files.swap_remove("acme/0001/notice.txt"))
    write_file("ack.txt", answer_to("0001"))
    expect run_command("--notice ack.txt acme table.csv").stdout
      == "Saved acme/0001/notice.txt\n{agreed}"
  })
}

table Flaw      | message: Str {
  other_client  | ":2: this record isn't in the submission"
  other_figures | ":3: this record isn't in the submission"
  other_year    | ":1: this notice is for submission 0001 of tax year 2025, not submission 0001 of"
  unsent        | ": this notice is for submission 0007 of tax year 2026, which acme doesn't have"
  opposite      | ": an earlier notice has the opposite verdict on BOB RAY"
  cut_short     | ":2: the amount paid isn't valid"
  submission    | ":1: expected a header: N,"
  empty         | ":1: the file is empty"
  binary        | ": this isn't plain text"
}

fn flawed_notice(flaw: Flaw) -> List<u8> {
  sound = answer_to("0001")
  text: Text = match flaw {
    :other_client => "N20260001\nA{original("Z1", "200000077", "ZED ORR", 90_000, 0)}\n"
    :other_figures => sound.replace("250000", "250001")
    :other_year => sound.replace("N2026", "N2025")
    :unsent => sound.replace("N20260001", "N20260007")
    :opposite => answer_to("0001", rejected: "BOB")
    :cut_short => sound[..200]
    :submission => contents("acme/0001/submission.txt")
    :empty => ""
    :binary => return concat([sound.bytes, [0xff]])
  }

  text.into_bytes()
}

test "a notice that doesn't fit is named, and not even a good one is saved" with scenarios {
  flaw = each(Flaw.all)
  with_download(() => {
    write_file("bad.txt", flawed_notice(flaw))
    command = "--file-ahead --notice ack.txt --notice bad.txt acme table.csv"
    complaint = refused_with("--dry-run {command}")
    expect complaint.starts_with("refile: bad.txt{flaw.message}") and complaint.lines().size == 1
    expect refused_with(command)
      == "{complaint}refile: ack.txt wasn't saved\nrefile: bad.txt wasn't saved\n"
    expect file_ahead().stdout == "Nothing to file yet: 3 waiting, 0 held back.\n"
  })
}

test "a folder with no submissions takes no notice, and isn't made for one" with scenarios {
  mode = each("", "--dry-run")
  (option, folder) = each(("--first", "new"), ("--first", "acme/letters"), ("", "acme/letters"))
  with_download(() => {
    expect refused_with("{mode} {option} --notice ack.txt {folder} table.csv").starts_with(
      "refile: ack.txt: this notice is for submission 0001 of tax year 2026, "
        + "which {folder} doesn't have\n"
    )
    expect run_command("new table.csv").stderr.contains("no such file or folder")
  })
}

test "a notice that can't be read exits with 2, and nothing is saved" with scenarios {
  file = each("nope.txt", "acme/letters")
  with_download(() => {
    before = every_file()
    outcome = run_command("--notice ack.txt --notice {file} acme table.csv")
    expect outcome.exit_code == 2 and outcome.stderr.starts_with("refile: {file}: ")
    expect every_file() == before
  })
}

test "a run that's refused for its table saves no notice" with scenarios {
  table_text = each(
    table_of([ann_row.replace("Ann Lee", "#N/A")]),
    table_of([ann_row.replace("2026", "2027")]),
    table_of([]),
  )
  with_download(() => {
    write_file("table.csv", table_text)
    expect refused_with("--notice ack.txt acme table.csv").ends_with("ack.txt wasn't saved\n")
  })
}

test "a notice that leaves records waiting is only saved with --file-ahead" with scenarios {
  with_two_downloads(() => {
    expect refused_with("--notice b.txt acme table.csv")
      .ends_with("add --file-ahead to file what's safe now\nrefile: b.txt wasn't saved\n")
    expect run_command("--file-ahead --notice b.txt acme table.csv").stdout
      == "Saved acme/0002/notice.txt\nNothing to file yet: 3 waiting, 0 held back.\n"
  })
}

test "a notice that's given again is only saved once" with scenarios {
  again = each("ack.txt", "copy.txt", "acme/0001/notice.txt")
  with_download(() => {
    write_file("copy.txt", contents("ack.txt"))
    expect run_command("--notice ack.txt --notice copy.txt --notice ack.txt acme table.csv")
      == CommandResult { stdout: "Saved acme/0001/notice.txt\n{agreed}" }

    before = every_file()
    expect not before.has("acme/0001/notice-2.txt")
    expect run_command("--notice {again} acme table.csv") == CommandResult { stdout: agreed }
    expect every_file() == before
  })
}

test "a repeated run says that its notice is already saved" with scenarios {
  with_download(() => {
    write_file("table.csv", table_of([ann_row, bob_row, cy_row, dee_row]))
    expect run_command("--notice ack.txt acme table.csv").exit_code == 0
    expect refused_with("--notice ack.txt acme table.csv").lines()[1..]
      == ["refile: ack.txt is already saved as acme/0001/notice.txt"]
  })
}

test "a refusal counts the records that a given notice leaves waiting" with scenarios {
  with_tool(() => {
    expect file_first().exit_code == 0
    write_file("part.txt", partial_answer("ANN", "A"))
    expect refused_with("--notice part.txt acme table.csv").lines() == [
      "refile: submission 0001 of tax year 2026 is waiting, with no verdict yet on 1 of 2 records; "
        + "save its next notice as acme/0001/notice.txt, "
        + "or add --file-ahead to file what's safe now",
      "refile: part.txt wasn't saved",
    ]
  })
}

// Each stage at which a run can be refused.
table Cause         | arguments: Str {
  bad_table         | "acme bad.txt"
  table_and_no_file | "--notice nope.txt acme bad.txt"
  bad_notice        | "--notice bad.txt acme table.csv"
  stray_notice      | "--notice stray.txt acme table.csv"
  needless_first    | "--first acme table.csv"
  opposite_verdict  | "--notice opposite.txt acme table.csv"
  waiting           | "acme table.csv"
  other_year        | "--file-ahead acme 2027.csv"
  payer_left_out    | "--file-ahead acme empty.csv"
}

// Where a copy of a given notice has been put, if anywhere.
type Placing = nowhere | first | further | misnamed | altered | with_other_submission

// Returns the line that a refusal should have for this notice.
fn place_copy(file: Str, own: Str, other: Str, placing: Placing) -> Text {
  unsaved = "refile: {file} wasn't saved\n"
  path = match placing {
    :nowhere => return unsaved
    :first | :altered => "acme/{own}/notice.txt"
    :further => "acme/{own}/notice-07.txt"
    :misnamed => "acme/{own}/{file}"
    :with_other_submission => "acme/{other}/notice-3.txt"
  }

  write_file(path, contents(file) + if placing is :altered { "\n" } else { "" })
  if placing is :first | :further { "refile: {file} is already saved as {path}\n" } else { unsaved }
}

test "whatever the refusal, it says truly whether each given notice is in place" with scenarios {
  (one, other) = (each(Placing.all), each(Placing.all))
  with_two_downloads(() => {
    write_file("part.txt", partial_answer("ANN", "A"))
    write_file("bad.txt", "neither a table nor a notice")
    write_file("stray.txt", "N20260007")
    write_file("opposite.txt", answer_to("0001", rejected: "ANN"))
    write_file("2027.csv", table_of([ann_row.replace("2026", "2027")]))
    write_file("empty.csv", table_of([]))
    expected =
      place_copy("part.txt", "0001", "0002", one) + place_copy("b.txt", "0002", "0001", other)
    for cause in Cause.all {
      complaint = refused_with("{cause.arguments} --notice part.txt --notice b.txt")
      expect (cause, complaint.last_bytes(expected.size)) == (cause, expected)
    }
  })
}

test "a saved notice is found behind one that isn't text, or can't be read" with scenarios {
  damaged = each("acme/0001/notice.txt", "acme/0001/notice.txt/a")
  with_download(() => {
    write_file(damaged, flawed_notice(:binary))
    write_file("acme/0001/notice-2.txt", contents("ack.txt"))
    write_file("table.csv", "")
    expect refused_with("--notice ack.txt acme table.csv")
      .ends_with("refile: ack.txt is already saved as acme/0001/notice-2.txt\n")
  })
}

test "a run that's refused after waiting for another knows what that one saved" with scenarios {
  command = "--notice ack.txt acme table.csv"
  with_download(() => {
    write_file("table.csv", table_of([ann_row, bob_row, cy_row, dee_row]))
    check_concurrent(command, command)
  })
}

test "a plain file that's named with digits is ignored" with scenarios {
  with_tool(() => {
    write_file("acme/1099", "Ask about the missing forms.\n")
    expect file_first().stderr == ""
    write_file("acme/20260001", answer_to("0001"))
    write_file("table.csv", table_of([ann_row, bob_row, cy_row]))
    expect run_command("--notice acme/20260001 acme table.csv") == CommandResult {
      stdout: "Saved acme/0001/notice.txt\n"
        + "Wrote acme/0002: 1 original, 0 amended, 0 canceled; 2 unchanged and left out\n",
    }
  })
}

test "a plain file with the next submission's name stops the run, and is named" with scenarios {
  mode = each("", "--dry-run")
  (path, arguments) = each(("acme/0002", "--notice ack.txt acme"), ("new/0001", "--first new"))
  with_download(() => {
    write_file(path, "mine")
    before = every_file()
    expect run_command("{mode} {arguments} table.csv")
      == CommandResult { exit_code: 2, stderr: "refile: {path}: it isn't a folder\n" }
    expect every_file() == before
  })
}

test "whatever fails, a notice is saved whole or not at all" with scenarios {
  with_download(() => check_all_or_nothing("--notice ack.txt acme table.csv"))
}

// Some notices may be saved without the submission. A dry run that's given them can't tell.
test "a run with notices that's cut short is finished by the same command" with scenarios {
  command = "--file-ahead --notice b.txt --notice a.txt acme table.csv"
  with_two_downloads(() => check_all_or_nothing(command, reads: ["--dry-run {command}"]))
}

test "two runs that give notices at once don't overwrite or contradict each other" with scenarios {
  other = each("ack.txt", "a.txt", "part.txt")
  with_two_downloads(() => {
    write_file("part.txt", partial_answer("ANN", "A"))
    check_concurrent(
      "--file-ahead --notice ack.txt acme table.csv",
      "--file-ahead --notice {other} acme table.csv",
    )
  })
}

test "a malformed TIN is a wrong argument" with scenarios {
  tin = each("11000000", "11000-0002", "ACME", "''")
  with_history(() => {
    outcome = run_command("--drop-payer {tin} acme table.csv")
    expect outcome.exit_code == 2
    expect outcome.stderr.contains("--drop-payer") and outcome.stderr.contains("nine digits")
  })
}

test "missing files and bad arguments exit with 2" with scenarios {
  with_tool(() => {
    expect run_command("acme nope.csv")
      == CommandResult { exit_code: 2, stderr: "refile: nope.csv: no such file or folder\n" }
    expect run_command("nope table.csv").exit_code == 2
    expect run_command("acme").exit_code == 2
    expect run_command("--help").stdout.contains("usage")
  })
}

test "whatever fails, a submission appears whole or not at all" with scenarios {
  with_history(() => check_all_or_nothing("acme table.csv"))
}

test "two runs at once act as if one ran after the other" with scenarios {
  with_history(() => {
    write_file("other.csv", table_of([ann_row]))
    check_concurrent("acme table.csv", "acme other.csv")
  })
}

test "whatever fails, a new folder's first submission appears whole or not at all" with scenarios {
  with_tool(() => check_all_or_nothing("--first clients/new table.csv"))
}

test "two runs that both start a folder don't both file" with scenarios {
  with_tool(() => {
    write_file("other.csv", table_of([ann_row]))
    check_concurrent("--first new table.csv", "--first new other.csv")
  })
}
