// How the command reads the submissions and notices in a folder, and which histories it refuses.
import server/scenarios { CommandResult, read_file, run_command, write_file }
import ../samples { ann_row, bob_row, cy_row, table_of }
import ./helpers { answer, answer_part, answer_to, contents, every_file, file_ahead, file_first }
import ./helpers { refile, refusal, refused_with, with_download, with_history, with_tool }

fn out_of_place(place: Str, folder: Str) -> Text {
  "{place}/submission.txt is out of place: its folder was moved, renamed or copied, "
    + "or {folder} is the wrong folder"
}

// Stores a copy of the first submission and its notice in another folder, with another header.
fn copy_first(folder: Str, header: Str) {
  for name in ["submission.txt", "notice.txt"] {
    write_file("acme/{folder}/{name}", contents("acme/0001/{name}").replace("20260001", header))
  }
}

type Muddle =
  | gap
  | misnamed
  | renamed
  | misplaced
  | other_year
  | filed_twice
  | cut_submission
  | cut_notice

// Moves a submission's files to another folder, and removes the one that they were in.
fn move_submission(from: Str, to: Str) {
  scenarios.main_host().edit_disk(disk => {
    for name in ["submission.txt", "explanation.txt", "notice.txt"] {
      disk.files["{to}/{name}"] = disk.files.swap_remove("{from}/{name}") else panic("no {name}")
    }

    _ = disk.folders.swap_remove(from)
  })
}

test "without --file-ahead, nothing more is filed until the notice arrives" with scenarios {
  mode = each("", "--dry-run")
  with_history(() => {
    expect refile().exit_code == 0
    expect run_command("{mode} acme table.csv") == refusal(
      "submission 0002 of tax year 2026 is waiting, with no verdict yet on 1 of 1 records; "
        + "save its next notice as acme/0002/notice.txt, "
        + "or add --file-ahead to file what's safe now"
    )
    expect read_file("acme/0003/submission.txt") is none
  })
}

test "a submission may be answered in parts, which may repeat a verdict" with scenarios {
  with_tool(() => {
    expect file_first().exit_code == 0
    answer_part("notice.txt", "ANN", "A")
    answer_part("notice-2.txt", "ANN", "A")
    expect refused_with("acme table.csv")
      .contains("1 of 2 records; save its next notice as acme/0001/notice-3.txt")

    answer_part("notice-3.txt", "BOB", "RNO MATCH")
    expect refile().stdout
      == "Wrote acme/0002: 1 original, 0 amended, 0 canceled; 1 unchanged and left out\n"
    expect contents("acme/0002/explanation.txt").contains("rejected the original (NO MATCH)")
  })
}

test "notice-02.txt is read before notice-3.txt" with scenarios {
  with_tool(() => {
    expect file_first().exit_code == 0
    answer_part("notice.txt", "ANN", "A")
    answer_part("notice-02.txt", "BOB", "RBAD TIN")
    answer_part("notice-3.txt", "BOB", "RSEE EARLIER NOTICE")
    expect run_command("--dry-run acme table.csv").stdout.lines().last()
      == "    The last notice rejected the original (BAD TIN)."

    answer_part("notice-3.txt", "BOB", "A")
    expect refused_with("acme table.csv")
      .starts_with("refile: acme/0001/notice-3.txt: an earlier notice has the opposite verdict")
  })
}

test "a further notice is read even if it isn't needed, and has to be sound" with scenarios {
  mode = each("", "--file-ahead")
  with_history(() => {
    answer_part("notice-2.txt", "BOB", "R")
    expect refused_with("{mode} acme table.csv")
      == "refile: acme/0001/notice-2.txt: an earlier notice "
        + "has the opposite verdict on BOB RAY (TIN 200000002, account B2, payer 110000001)\n"

    answer_part("notice-2.txt", "BOB", "?")
    expect refused_with("{mode} acme table.csv")
      == "refile: acme/0001/notice-2.txt:2: a verdict has to begin with A or R\n"
  })
}

test "a submission that was corrected, but has lost its notice, is named" with scenarios {
  mode = each("", "--file-ahead")
  with_history(() => {
    expect refile().exit_code == 0
    answer("0002")
    scenarios.main_host().edit_disk(disk => _ = disk.files.swap_remove("acme/0001/notice.txt"))
    expect refused_with("{mode} acme table.csv")
      == "refile: acme/0001: a notice was lost, since "
        + "BOB RAY (TIN 200000002, account B2, payer 110000001) has no verdict there but was filed "
        + "again; nothing can be filed without it, even with --file-ahead\n"
  })
}

test "a history that doesn't hold together is refused" with scenarios {
  muddle = each(Muddle.all)
  with_history(() => {
    message = match muddle {
      :gap => {
        copy_first("0003", "20260003")
        "acme: expected submission 0002 next, but found 0003"
      }
      :misnamed => {
        copy_first("2", "20260002")
        "acme: expected submission 0002 next, but found 2"
      }
      :renamed => {
        copy_first("0002 sent", "20260002")
        out_of_place("acme/0002 sent", "acme")
      }
      :misplaced => {
        copy_first("0002", "20260001")
        "acme/0002/submission.txt: this is submission 0001 of tax year 2026, in the wrong folder"
      }
      :other_year => {
        copy_first("0002", "20250002")
        "acme/0002/submission.txt: this is submission 0002 of tax year 2025, "
          + "but it follows submission 0001 of tax year 2026"
      }
      :filed_twice => {
        copy_first("0002", "20260002")
        "acme/0002/notice.txt: the earlier filings rule out accepting the record for "
          + "ANN LEE (TIN 200000001, account A1, payer 110000001)"
      }
      :cut_submission => {
        write_file("acme/0001/submission.txt", contents("acme/0001/submission.txt")[..3 * 144])
        "acme/0001/submission.txt:3: the file stops here, with no end line"
      }
      :cut_notice => {
        write_file("acme/0001/notice.txt", contents("acme/0001/notice.txt")[..200])
        "acme/0001/notice.txt:2: the amount paid isn't valid"
      }
    }

    before = every_file()
    expect before.has("acme/0001/notice.txt")
    expect run_command("--dry-run acme table.csv") == refusal(message)
    expect refile() == refusal(message)
    expect file_ahead() == refusal(message)
    expect every_file() == before
  })
}

test "a submission that was moved into another folder isn't filed again" with scenarios {
  place = each("acme/sent/0002", "acme/0001/0002")
  with_history(() => {
    expect refile().exit_code == 0
    answer("0002")
    move_submission("acme/0002", place)
    expect refile() == refusal(out_of_place(place, "acme"))
  })
}

test "--first doesn't start again in a submission's own folder, or above a client's"
    with scenarios {
  folder = each("acme/0001", ".")
  with_history(() => {
    place = if folder == "." { "./acme/0001" } else { folder }
    expect run_command("--first {folder} table.csv") == refusal(out_of_place(place, folder))
  })
}

test "a plain file that's named with digits is ignored" with scenarios {
  with_tool(() => {
    write_file("acme/1099", "Ask about the missing forms.\n")
    expect file_first().stderr == ""
    write_file("acme/20260001", answer_to("0001"))
    write_file("table.csv", table_of([ann_row, bob_row, cy_row]))
    expect run_command("--notice acme/20260001 acme table.csv") == CommandResult {
      stdout: "Saved acme/0001/notice.txt\n"
        + "Wrote acme/0002: 1 original, 0 amended, 0 canceled; 2 unchanged and left out\n",
    }
  })
}

test "a plain file with the next submission's name stops the run, and is named" with scenarios {
  mode = each("", "--dry-run")
  (path, arguments) = each(("acme/0002", "--notice ack.txt acme"), ("new/0001", "--first new"))
  with_download(() => {
    write_file(path, "mine")
    before = every_file()
    expect run_command("{mode} {arguments} table.csv")
      == CommandResult { exit_code: 2, stderr: "refile: {path}: it isn't a folder\n" }
    expect every_file() == before
  })
}

test "a plain file with the next submission's name stops a run with nothing to file"
    with scenarios {
  with_tool(() => {
    expect file_first().exit_code == 0
    answer("0001")
    write_file("acme/0002", "My own notes.\n")
    expect run_command("--dry-run acme table.csv")
      == CommandResult { exit_code: 2, stderr: "refile: acme/0002: it isn't a folder\n" }
  })
}
