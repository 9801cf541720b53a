// refile [--first] [--dry-run] [--file-ahead] [--drop-payer TIN]... [--notice FILE]... FOLDER TABLE
//
// Compares a client's table with the filings in a folder, and adds the next submission to it.
import cli
import error
import file_details
import io
import system
import ./agency { Agency }
import ./bad_history { BadHistory }
import ./cells
import ./client_table { BadTable, ClientTable }
import ./dropped_payers { WrongPayers }
import ./explanation
import ./filing { CannotFile, Prepared }
import ./filings_folder
import ./folder_names
import ./given_notices { Download, Given, Slots }
import ./held_back { HeldBack }
import ./history { History }
import ./records { Identity, Tin }

// Writes the correction records that bring the agency into agreement with a client's table.
data Options {
  folder: cli.File,         // the client's submissions and notices for one tax year
  table_file: cli.File,     // the client's current figures, as CSV
  first: Bool,              // start a folder: nothing has been filed for this client and year
  dry_run: Bool,            // print the explanation sheet, and write nothing
  file_ahead: Bool,         // file what's safe now, though some records have no verdict yet
  dropped: List<Payer>,     // cancel all of this payer's returns, as the table has no row for it
  notices: List<cli.File>,  // save this notice with the submission that it answers, and count it
}

Options is cli.Cli {
  folder as "FOLDER",
  table_file as "TABLE",
  dry_run as "-n --dry-run",
  dropped as "--drop-payer TIN",
  notices as "--notice FILE"
}

fn Options.dropped_tins(self) -> List<Tin> { @dropped.map(payer => payer.tin) }

// A payer on the command line, whose TIN is written as in the table.
data Payer { tin: Tin }

Payer is Shown {
  fn text(self) -> Text { @tin }
}

Payer is FromText {
  misfit = "must be nine digits, as in {cells.tin_forms}"
  fn read(text: Str) -> Payer? { Payer { tin: try cells.tin(text) } }
}

// The program reads, locks, syncs and makes folders. Its only ways to write a file are `add` and
// `given_notices.save`, which never replace one. It never uses `io.list` or `io.walk`, which leave
// out a name that a damaged disk can't look up.
claim never uses files except [
  io.read,
  io.read_text,
  io.list_names,
  io.exists,
  file_details.metadata,
  io.lock,
  io.sync,
  io.make_folders,
  filings_folder.add,
  given_notices.save,
]

claim never uses filings_folder.add except [run]
claim never uses given_notices.save except [run]

const refused: u8 = 1
const file_error: u8 = 2

fn run(options: Options, take table_text: Text, downloads: [Download]) {
  claim if options.dry_run {
    filings_folder.add never called
      and given_notices.save never called
      and io.make_folders never called
  }

  // What's prepared, in a dry run too, comes from the table and the folder that were named.
  claim before filing.prepare(_, client, _) {
    last client_table.parse(old table_text) returned parsed and identical(parsed, client)
  }

  claim before filing.prepare(agency, _, _) {
    if history.load called {
      last history.load(options.folder.path(), options.first) returned loaded
        and identical(loaded.agency, agency)
    } else {
      options.dry_run
        and options.first
        and io.exists(options.folder.path()) returned false
        and downloads.is_empty()
        and agency.held.is_empty()
        and agency.waiting.is_empty()
    }
  }

  claim before filing.prepare(agency, _, _) {
    (options.file_ahead or agency.waiting.is_empty()) and agency.can_accept_waiting()
  }

  // The payers that may be dropped are the ones on this run's command line.
  claim before filing.prepare(_, _, named) { named == options.dropped.map(payer => payer.tin) }

  // Only that is saved: once, in the same folder, and with its own sheet.
  claim before filings_folder.add(folder, saved, sheet) {
    folder == options.folder.path()
      and filings_folder.add never called
      and last filing.prepare(known, client, _) returned prepared
      and prepared.filing is some(next)
      and identical(next, saved)
      and explanation.write(
        known, client.wanted, saved.submission, prepared.held_back,
      ) returned sheet
  }

  // The notices that are given are the ones that were downloaded.
  claim before history.load(_, _, given) {
    given.size == downloads.size and every at, one in given { downloads[at].gave(one) }
  }

  // One is only saved with the submission that it answers, once nothing can refuse the run.
  claim before given_notices.save(folder, slot, notice, is_stored) {
    folder == options.folder.path()
      and notice.answers(folder, slot.number)
      and filing.prepare returned _
      and last history.load returned loaded
      and identical(loaded.slots.given.get(slot), some(notice))
      and is_stored == loaded.slots.stored.has(slot)
  }

  // Each one that was counted is put away, and before any submission that relies on it.
  claim before filings_folder.add(_, _, _) { are_notices_put_away() }
  claim if succeeds and not options.dry_run { are_notices_put_away() }

  // A real run only succeeds without saving a submission if the agency already agrees, or if it's
  // filing ahead and nothing can be filed yet.
  claim if succeeds and not options.dry_run {
    filings_folder.add returned _ or any filing.prepare(agency, client, _) returned prepared {
      if agency.waiting.is_empty() {
        agency.held == client.wanted
      } else {
        options.file_ahead and prepared.filing is none
      }
    }
  }

  // A bad table doesn't even get a folder made.
  claim before io.make_folders(_, _) { client_table.parse returned _ }

  folder = options.folder.path()
  client = client_table.parse(table_text)
  _ = take table_text  // This frees it, as it may be large.
  given = downloads.map(download => download.to_given())
  (History { agency, slots }, _lock) = open_folder(options, client, given)
  if not options.file_ahead { history.refuse_waiting(folder, agency) }
  Prepared { filing: to_file, held_back } = filing.prepare(agency, client, options.dropped_tins())

  // Nothing is refused from here on. The notices go first, since the submission relies on them.
  if not options.dry_run { put_away(folder, slots) }
  next = to_file else {
    report_nothing_to_file(options, agency, held_back)
    return
  }

  sheet = explanation.write(agency, client.wanted, next.submission, held_back)
  if options.dry_run {
    Console.print(sheet.trim_end())
    return
  }

  filings_folder.add(folder, next, sheet)
  place = folder_names.place_of(folder, next.submission.header.number)
  summary = explanation.summary(agency, client.wanted, next.submission.changes, held_back)
  Console.print("Wrote {place}: {summary}")
}

// Returns the folder's history and, for a real run, the lock that keeps other runs out.
fn open_folder(
  options: Options,
  client: ClientTable,
  take given: List<Given>,
) -> (History, io.Lock?) {
  folder = options.folder.path()
  if options.first and not io.exists(folder) {
    // There's no history to load, and a run that will be refused mustn't leave an empty folder.
    given_notices.refuse_any(folder, given)
    if options.dry_run { return (History {}, none) }
    dropped_payers.refuse_with_rows(client.wanted, options.dropped_tins())
  }

  lock = if options.dry_run {
    none
  } else {
    if options.first { io.make_folders(folder) }
    some(io.lock("{folder}/"))
  }

  (history.load(folder, options.first, given), lock)
}

fn put_away(folder: Path, slots: Slots) {
  claim if succeeds {
    every slot, _ in slots.given { given_notices.save(slot: slot) returned _ }
  }

  for slot, notice in slots.given {
    saved = given_notices.save(folder, slot, notice, is_stored: slots.stored.has(slot))
    if saved is some(path) { Console.print("Saved {path}") }
  }
}

spec fn are_notices_put_away() -> Bool {
  last history.load returned loaded
    and every slot, _ in loaded.slots.given { given_notices.save(slot: slot) returned _ }
}

fn report_nothing_to_file(options: Options, agency: Agency, held_back: Map<Identity, HeldBack>) {
  message = explanation.nothing_to_file(agency, held_back)
  if options.dry_run {
    Console.print("{message}\n{explanation.outstanding(agency, held_back)}".trim_end())
    return
  }

  // A run that was cut short may have saved a submission without syncing it. Once it's said to be
  // waiting it may be sent, so it has to outlast a power cut.
  if not agency.waiting.is_empty() { io.sync(options.folder.path()) }
  Console.print(message)
}

// Prints the message on standard error, with any control characters escaped, and returns the code.
fn report(exit_code: u8, message: Str) -> u8 {
  io.report(exit_code, "refile: {system.unquoted_line(message)}")
}

// A run that's refused saves no notice, but some may be in place already.
fn report_notices(folder: Path, downloads: [Download]) {
  for download in downloads {
    _ = report(refused, match download.find_saved(folder) {
      some(path) => "{download.file} is already saved as {path}"
      none => "{download.file} wasn't saved"
    })
  }
}

fn main() -> u8 {
  claim before run(options, _, _) {
    run never called and last cli.read<Options> returned given and identical(given, options)
  }

  // The table and the notices are the files that were named, byte for byte.
  claim before run(options, table_text, downloads) {
    io.read_text(options.table_file.path()) returned table_text
      and downloads.size == options.notices.size
      and every at, download in downloads { download.is_from(options.notices[at].path()) }
  }

  claim run called or cli.read<Options> failed _ or io.read_text failed _
  claim cli.read<Options> failed _ or (result == 0) == (run returned _)

  options = cli.read<Options>("refile") catch e { return cli.report(e) }
  table_text = io.read_text(options.table_file.path()) catch e {
    return report(file_error, e.unquoted())
  }

  // A refusal needs these too, and one may be a pipe, which can't be read again.
  downloads = options.notices.map(file => given_notices.download(file.path()))
  run(options, table_text, downloads) catch failure {
    exit_code = match failure {
      BadTable(bad) => {
        for mistake in bad.mistakes {
          _ = report(refused, "{options.table_file.path()}:{mistake.line}: {mistake.message}")
        }

        refused
      }
      WrongPayers(wrong) => {
        for message in wrong.messages() { _ = report(refused, message) }
        refused
      }
      BadHistory(bad) => report(refused, bad.message)
      CannotFile(reason) => report(refused, "{reason}")
      io.Error(e) => report(file_error, e.unquoted())
      error.Error(e) => report(file_error, "couldn't save the submission: {e.detail()}")
    }

    if exit_code == refused and not options.dry_run {
      report_notices(options.folder.path(), downloads)
    }

    return exit_code
  }

  0
}
