// Fills a folder named acme with filings for Ann, for the tests that provide a fake disk.
import io
import ./agency { Agency }
import ./client_table { ClientTable }
import ./filing { Filing }
import ./filings_folder
import ./folder_names { file_of, notice_file }
import ./history
import ./records { Cents, Returns }
import ./samples { ann, figures, notice_for }

pub fn paying_ann(paid: Cents) -> Returns { Map.of_pairs([(ann(), figures(paid))]) }

pub fn filing_for(agency: Agency, paid: Cents) -> Filing {
  filing.prepare(agency, ClientTable { year: 2026, wanted: paying_ann(paid) }).filing
    else panic("the amount has changed")
}

// Files a new amount for Ann this many times, and has each one accepted.
pub fn file_amounts(count: Cents) {
  io.make_folders("acme")
  for paid in 1..=count {
    next = filing_for(history.load("acme", is_first: paid == 1).agency, paid)
    filings_folder.add("acme", next, "sheet")
    io.save(file_of("acme", paid, notice_file), notice_for(next.text, _ => false))
  }
}

// Files Ann, and gives no verdict.
pub fn leave_waiting() {
  file_amounts(1)
  io.remove("acme/0001/notice.txt")
}

pub fn acceptance() -> Text {
  notice_for(io.read_text("acme/0001/submission.txt"), _ => false)
}

pub fn rejection(reason: Str) -> Text {
  notice_for(io.read_text("acme/0001/submission.txt"), _ => true).replace("NO MATCH", reason)
}
