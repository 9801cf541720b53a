// What the end-to-end tests share. They run the real main on a simulated machine.
import server/scenarios { CommandResult, read_file, run_command, write_file }
import ../main
import ../samples { ann_row, bob_row, cy_row, notice_for, table_of }

// Starts a machine whose table.csv has Ann and Bob, and whose folder acme has no submissions.
pub fn with_tool(scene: fn()) {
  rows = table_of([ann_row, bob_row])
  files: List<(Str, [u8])> = [("table.csv", rows.bytes), ("acme/letters/a.txt", "ignored".bytes)]
  scenarios.run(main.main, autostart: false, files: files, scene)
}

// Files Ann and Bob, has them accepted, and then changes Bob's amount in the table.
pub fn with_history(scene: fn()) {
  with_tool(() => {
    expect file_first().exit_code == 0
    answer("0001")
    write_file("table.csv", table_of([ann_row, bob_row.replace("2500.00", "2500.01")]))
    scene()
  })
}

// Files Ann, Bob and Cy, and downloads their acceptance as ack.txt.
pub fn with_download(scene: fn()) {
  with_tool(() => {
    write_file("table.csv", table_of([ann_row, bob_row, cy_row]))
    expect file_first().exit_code == 0
    write_file("ack.txt", answer_to("0001"))
    scene()
  })
}

pub fn refile() -> CommandResult { run_command("acme table.csv") }
pub fn file_ahead() -> CommandResult { run_command("--file-ahead acme table.csv") }
pub fn file_first() -> CommandResult { run_command("--first acme table.csv") }

// Runs a command that has to be refused and to write nothing, and returns its standard error.
pub fn refused_with(arguments: Str) -> Text {
  before = every_file()
  outcome = run_command(arguments)
  expect outcome.exit_code == 1 and outcome.stdout == ""
  expect every_file() == before
  outcome.stderr
}

// Makes a dry run that has to succeed and to write nothing, and returns what it prints.
pub fn previewed(arguments: Str) -> Text {
  before = every_file()
  outcome = run_command("--dry-run {arguments}")
  expect outcome.exit_code == 0 and outcome.stderr == ""
  expect every_file() == before
  outcome.stdout
}

pub fn contents(path: Str) -> Text { read_file(path) else panic("there's no {path}") }

pub fn every_file() -> Map<Text, List<u8>> {
  var files = Map<Text, List<u8>>()
  scenarios.main_host().edit_disk(disk => files = copy disk.files)
  files
}

// The agency's answer to a submission, which rejects the records that contain `rejected`.
pub fn answer_to(number: Str, rejected: Str? = none) -> Text {
  sent = contents("acme/{number}/submission.txt")
  notice_for(sent, line => rejected is some(text) and line.contains(text))
}

pub fn answer(number: Str, rejected: Str? = none) {
  write_file("acme/{number}/notice.txt", answer_to(number, rejected))
}

// A notice for the first submission with just one verdict, on the named payee. That's "A", or "R"
// and a reason. Its last line has no line end.
pub fn partial_answer(name: Str, verdict: Str) -> Text {
  record = contents("acme/0001/submission.txt").lines().filter(line => line.contains(name)).join("")
  "N20260001\n{verdict[..1]}{record}{verdict[1..]}"
}

pub fn answer_part(file: Str, name: Str, verdict: Str) {
  write_file("acme/0001/{file}", "{partial_answer(name, verdict)}\n")
}

// What the command prints.
pub const agreed = "Nothing to file: the agency holds the table's figures.\n"

pub fn refusal(message: Str) -> CommandResult {
  CommandResult { exit_code: 1, stderr: "refile: {message}\n" }
}

pub fn left_out(payer: Str, returns: Str) -> Text {
  "refile: the table leaves out payer {payer}; to cancel its {returns}, add --drop-payer {payer}\n"
}
