// Notices that are given by --notice.
import server/scenarios { CommandResult, check_all_or_nothing, check_concurrent, run_command }
import server/scenarios { write_file }
import ../samples { ann_row, bob_row, cy_row, dee_row, table_of }
import ./columns { original }
import ./helpers { agreed, answer, answer_part, answer_to, contents, every_file, file_ahead }
import ./helpers { file_first, partial_answer, refile, refused_with, with_download, with_history }
import ./helpers { with_tool }

// Files Dee too, with 0001 still waiting. Downloads a.txt, which rejects Cy, and b.txt, for Dee.
fn with_two_downloads(scene: fn()) {
  with_download(() => {
    write_file("table.csv", table_of([ann_row, bob_row, cy_row, dee_row]))
    expect file_ahead().exit_code == 0
    write_file("a.txt", answer_to("0001", rejected: "CY").replace("\n", "\r\n"))
    write_file("b.txt", answer_to("0002"))
    scene()
  })
}

table Flaw      | message: Str {
  other_client  | ":2: this record isn't in the submission"
  other_figures | ":3: this record isn't in the submission"
  other_year    | ":1: this notice is for submission 0001 of tax year 2025, not submission 0001 of"
  unsent        | ": this notice is for submission 0007 of tax year 2026, which acme doesn't have"
  opposite      | ": an earlier notice has the opposite verdict on BOB RAY"
  cut_short     | ":2: the amount paid isn't valid"
  submission    | ":1: expected a header: N,"
  empty         | ":1: the file is empty"
  binary        | ": this isn't plain text"
}

fn flawed_notice(flaw: Flaw) -> List<u8> {
  sound = answer_to("0001")
  text: Text = match flaw {
    :other_client => "N20260001\nA{original("Z1", "200000077", "ZED ORR", 90_000, 0)}\n"
    :other_figures => sound.replace("250000", "250001")
    :other_year => sound.replace("N2026", "N2025")
    :unsent => sound.replace("N20260001", "N20260007")
    :opposite => answer_to("0001", rejected: "BOB")
    :cut_short => sound[..200]
    :submission => contents("acme/0001/submission.txt")
    :empty => ""
    :binary => return concat([sound.bytes, [0xff]])
  }

  text.into_bytes()
}

// Each stage at which a run can be refused.
table Cause         | arguments: Str {
  bad_table         | "acme bad.txt"
  table_and_no_file | "--notice nope.txt acme bad.txt"
  bad_notice        | "--notice bad.txt acme table.csv"
  stray_notice      | "--notice stray.txt acme table.csv"
  needless_first    | "--first acme table.csv"
  opposite_verdict  | "--notice opposite.txt acme table.csv"
  waiting           | "acme table.csv"
  other_year        | "--file-ahead acme 2027.csv"
  payer_left_out    | "--file-ahead acme empty.csv"
}

// Where a copy of a given notice has been put, if anywhere.
type Placing = nowhere | first | further | misnamed | altered | with_other_submission

// Returns the line that a refusal should have for this notice.
fn place_copy(file: Str, own: Str, other: Str, placing: Placing) -> Text {
  unsaved = "refile: {file} wasn't saved\n"
  path = match placing {
    :nowhere => return unsaved
    :first | :altered => "acme/{own}/notice.txt"
    :further => "acme/{own}/notice-07.txt"
    :misnamed => "acme/{own}/{file}"
    :with_other_submission => "acme/{other}/notice-3.txt"
  }

  write_file(path, contents(file) + if placing is :altered { "\n" } else { "" })
  if placing is :first | :further { "refile: {file} is already saved as {path}\n" } else { unsaved }
}

test "a given notice is saved and counted, whether or not there's anything to file" with scenarios {
  with_download(() => {
    write_file("ack (3).txt", answer_to("0001"))
    write_file("table.csv", table_of([ann_row, bob_row.replace("2500.00", "2500.50"), cy_row]))
    expect run_command("--notice 'ack (3).txt' acme table.csv") == CommandResult {
      stdout: "Saved acme/0001/notice.txt\n"
        + "Wrote acme/0002: 0 original, 1 amended, 0 canceled; 2 unchanged and left out\n",
    }

    expect contents("acme/0001/notice.txt") == answer_to("0001")
    expect contents("ack (3).txt") == answer_to("0001")

    write_file("downloads/reply", answer_to("0002"))
    expect run_command("--notice downloads/reply acme table.csv")
      == CommandResult { stdout: "Saved acme/0002/notice.txt\n{agreed}" }
    expect refile() == CommandResult { stdout: agreed }
  })
}

test "several notices are saved byte for byte, in the order given" with scenarios {
  with_two_downloads(() => {
    expect run_command("--notice b.txt --notice a.txt acme table.csv") == CommandResult {
      stdout: "Saved acme/0002/notice.txt\nSaved acme/0001/notice.txt\n"
        + "Wrote acme/0003: 1 original, 0 amended, 0 canceled; 3 unchanged and left out\n",
    }

    expect contents("acme/0001/notice.txt") == contents("a.txt")
    expect contents("acme/0002/notice.txt") == contents("b.txt")
  })
}

test "a dry run counts a given notice, and saves nothing" with scenarios {
  with_download(() => {
    before = every_file()
    expect run_command("--dry-run --notice ack.txt acme table.csv")
      == CommandResult { stdout: agreed }
    expect every_file() == before
    expect file_ahead().stdout == "Nothing to file yet: 3 waiting, 0 held back.\n"
  })
}

test "a further part is saved beside the first, and never over it" with scenarios {
  with_download(() => {
    answer_part("notice.txt", "ANN", "A")
    first = contents("acme/0001/notice.txt")
    expect run_command("--notice ack.txt acme table.csv").stdout
      == "Saved acme/0001/notice-2.txt\n{agreed}"
    expect contents("acme/0001/notice.txt") == first
  })
}

test "a notice that was lost can be put back" with scenarios {
  with_history(() => {
    expect refile().exit_code == 0
    answer("0002")
    scenarios.main_host().edit_disk(disk => _ = disk.files.swap_remove("acme/0001/notice.txt"))
    write_file("ack.txt", answer_to("0001"))
    expect run_command("--notice ack.txt acme table.csv").stdout
      == "Saved acme/0001/notice.txt\n{agreed}"
  })
}

test "a notice that doesn't fit is named, and not even a good one is saved" with scenarios {
  flaw = each(Flaw.all)
  with_download(() => {
    write_file("bad.txt", flawed_notice(flaw))
    command = "--file-ahead --notice ack.txt --notice bad.txt acme table.csv"
    complaint = refused_with("--dry-run {command}")
    expect complaint.starts_with("refile: bad.txt{flaw.message}") and complaint.lines().size == 1
    expect refused_with(command)
      == "{complaint}refile: ack.txt wasn't saved\nrefile: bad.txt wasn't saved\n"
    expect file_ahead().stdout == "Nothing to file yet: 3 waiting, 0 held back.\n"
  })
}

test "a given notice that fills a gap is the one that's blamed for a contradiction" with scenarios {
  with_tool(() => {
    expect file_first().exit_code == 0
    write_file("acme/0001/notice-2.txt", answer_to("0001"))
    write_file("ack.txt", partial_answer("BOB", "RBAD TIN"))
    expect refused_with("--notice ack.txt acme table.csv")
      .starts_with("refile: ack.txt: an earlier notice has the opposite verdict on BOB RAY")
  })
}

test "a folder with no submissions takes no notice, and isn't made for one" with scenarios {
  mode = each("", "--dry-run")
  (option, folder) = each(("--first", "new"), ("--first", "acme/letters"), ("", "acme/letters"))
  with_download(() => {
    expect refused_with("{mode} {option} --notice ack.txt {folder} table.csv").starts_with(
      "refile: ack.txt: this notice is for submission 0001 of tax year 2026, "
        + "which {folder} doesn't have\n"
    )
    expect run_command("new table.csv").stderr.contains("no such file or folder")
  })
}

test "a notice that can't be read exits with 2, and nothing is saved" with scenarios {
  file = each("nope.txt", "acme/letters")
  with_download(() => {
    before = every_file()
    outcome = run_command("--notice ack.txt --notice {file} acme table.csv")
    expect outcome.exit_code == 2 and outcome.stderr.starts_with("refile: {file}: ")
    expect every_file() == before
  })
}

test "a run that's refused for its table saves no notice" with scenarios {
  table_text = each(
    table_of([ann_row.replace("Ann Lee", "#N/A")]),
    table_of([ann_row.replace("2026", "2027")]),
    table_of([]),
  )
  with_download(() => {
    write_file("table.csv", table_text)
    expect refused_with("--notice ack.txt acme table.csv").ends_with("ack.txt wasn't saved\n")
  })
}

test "a bad table is reported instead of a notice that can't be read" with scenarios {
  with_download(() => {
    write_file("table.csv", table_of([ann_row, bob_row.replace("2500.00", "-2500")]))
    expect refused_with("--notice missing.txt acme table.csv")
      .starts_with("refile: table.csv:3: paid")
  })
}

test "a notice that leaves records waiting is only saved with --file-ahead" with scenarios {
  with_two_downloads(() => {
    expect refused_with("--notice b.txt acme table.csv")
      .ends_with("add --file-ahead to file what's safe now\nrefile: b.txt wasn't saved\n")
    expect run_command("--file-ahead --notice b.txt acme table.csv").stdout
      == "Saved acme/0002/notice.txt\nNothing to file yet: 3 waiting, 0 held back.\n"
  })
}

test "a notice that's given again is only saved once" with scenarios {
  again = each("ack.txt", "copy.txt", "acme/0001/notice.txt")
  with_download(() => {
    write_file("copy.txt", contents("ack.txt"))
    expect run_command("--notice ack.txt --notice copy.txt --notice ack.txt acme table.csv")
      == CommandResult { stdout: "Saved acme/0001/notice.txt\n{agreed}" }

    before = every_file()
    expect not before.has("acme/0001/notice-2.txt")
    expect run_command("--notice {again} acme table.csv") == CommandResult { stdout: agreed }
    expect every_file() == before
  })
}

test "of a stored notice and a new one that's given twice, just the new one is saved"
    with scenarios {
  with_tool(() => {
    expect file_first().exit_code == 0
    answer_part("notice.txt", "ANN", "A")
    write_file("a.txt", contents("acme/0001/notice.txt"))
    write_file("b.txt", partial_answer("BOB", "A"))
    var expected = every_file()
    expected["acme/0001/notice-2.txt"] = expected["b.txt"]
    expect run_command("--notice a.txt --notice b.txt --notice b.txt acme table.csv")
      == CommandResult { stdout: "Saved acme/0001/notice-2.txt\n{agreed}" }
    expect every_file() == expected
  })
}

test "a repeated run says that its notice is already saved" with scenarios {
  with_download(() => {
    write_file("table.csv", table_of([ann_row, bob_row, cy_row, dee_row]))
    expect run_command("--notice ack.txt acme table.csv").exit_code == 0
    expect refused_with("--notice ack.txt acme table.csv").lines()[1..]
      == ["refile: ack.txt is already saved as acme/0001/notice.txt"]
  })
}

test "a refusal counts the records that a given notice leaves waiting" with scenarios {
  with_tool(() => {
    expect file_first().exit_code == 0
    write_file("part.txt", partial_answer("ANN", "A"))
    expect refused_with("--notice part.txt acme table.csv").lines() == [
      "refile: submission 0001 of tax year 2026 is waiting, with no verdict yet on 1 of 2 records; "
        + "save its next notice as acme/0001/notice.txt, "
        + "or add --file-ahead to file what's safe now",
      "refile: part.txt wasn't saved",
    ]
  })
}

test "whatever the refusal, it says truly whether each given notice is in place" with scenarios {
  (one, other) = (each(Placing.all), each(Placing.all))
  with_two_downloads(() => {
    write_file("part.txt", partial_answer("ANN", "A"))
    write_file("bad.txt", "neither a table nor a notice")
    write_file("stray.txt", "N20260007")
    write_file("opposite.txt", answer_to("0001", rejected: "ANN"))
    write_file("2027.csv", table_of([ann_row.replace("2026", "2027")]))
    write_file("empty.csv", table_of([]))
    expected =
      place_copy("part.txt", "0001", "0002", one) + place_copy("b.txt", "0002", "0001", other)
    for cause in Cause.all {
      complaint = refused_with("{cause.arguments} --notice part.txt --notice b.txt")
      expect (cause, complaint.last_bytes(expected.size)) == (cause, expected)
    }
  })
}

test "a saved notice is found behind one that isn't text, or can't be read" with scenarios {
  damaged = each("acme/0001/notice.txt", "acme/0001/notice.txt/a")
  with_download(() => {
    write_file(damaged, flawed_notice(:binary))
    write_file("acme/0001/notice-2.txt", contents("ack.txt"))
    write_file("table.csv", "")
    expect refused_with("--notice ack.txt acme table.csv")
      .ends_with("refile: ack.txt is already saved as acme/0001/notice-2.txt\n")
  })
}

test "a stored notice that can't be compared stops the run, before any replay" with scenarios {
  with_two_downloads(() => {
    write_file("acme/0001/submission.txt", "")
    write_file("acme/0002/notice.txt", concat(["N", [0xff]]))
    outcome = run_command("--notice b.txt acme table.csv")
    expect outcome.exit_code == 2 and outcome.stderr.starts_with("refile: acme/0002/notice.txt: ")
  })
}

test "a run that's refused after waiting for another knows what that one saved" with scenarios {
  command = "--notice ack.txt acme table.csv"
  with_download(() => {
    write_file("table.csv", table_of([ann_row, bob_row, cy_row, dee_row]))
    check_concurrent(command, command)
  })
}

test "whatever fails, a notice is saved whole or not at all" with scenarios {
  with_download(() => check_all_or_nothing("--notice ack.txt acme table.csv"))
}

// Some notices may be saved without the submission. A dry run that's given them can't tell.
test "a run with notices that's cut short is finished by the same command" with scenarios {
  command = "--file-ahead --notice b.txt --notice a.txt acme table.csv"
  with_two_downloads(() => check_all_or_nothing(command, reads: ["--dry-run {command}"]))
}

test "two runs that give notices at once don't overwrite or contradict each other" with scenarios {
  other = each("ack.txt", "a.txt", "part.txt")
  with_two_downloads(() => {
    write_file("part.txt", partial_answer("ANN", "A"))
    check_concurrent(
      "--file-ahead --notice ack.txt acme table.csv",
      "--file-ahead --notice {other} acme table.csv",
    )
  })
}
