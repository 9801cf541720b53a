// Prepares the next submission.
import ./agency { Agency }
import ./client_table { ClientTable }
import ./corrections
import ./dropped_payers
import ./held_back { HeldBack }
import ./records { Changes, Returns, Tin }
import ./submission { Header, Number, Submission, Year }

// Only `prepare` makes one, so its text has always been checked.
pub type Filing { pub readonly submission: Submission, pub readonly text: Text }

// There's no filing if nothing is needed, or if all that's needed is held back.
pub data Prepared { filing: Filing?, held_back: HeldBack }

pub type CannotFile = other_year(filed: Year, given: Year) | out_of_numbers

pub CannotFile is Shown {
  fn text(self) -> Text {
    match self {
      :other_year(filed, given) => "the table is for {given}, but the submissions are for {filed}"
      :out_of_numbers => "submission numbers end at 9999"
    }
  }
}

// `dropped` names the payers that may be canceled whole.
pub fn prepare(agency: Agency, client: ClientTable, dropped: [Tin] = []) -> Prepared {
  claim if succeeds and agency.waiting.is_empty() {
    (result.filing is none) == (agency.held == client.wanted) and result.held_back.is_empty()
  }

  // With nothing waiting, the text holds just the needed records, and applying them gives the
  // client's figures.
  claim if succeeds and agency.waiting.is_empty() and result.filing is some(filing) {
    submission.parse(filing.text).changes == corrections.plan(agency.held, client.wanted)
      and corrections.apply(agency.held, submission.parse(filing.text).changes) == client.wanted
  }

  // So what's proved of `write`, such as each payer's totals, is true of that text.
  claim if succeeds and result.filing is some(filing) {
    filing.text == submission.write(filing.submission)
  }

  // It has the next number and the table's year, and so does its text.
  claim if succeeds and result.filing is some(filing) {
    header = filing.submission.header
    submission.parse(filing.text) == filing.submission
      and header.number == (agency.latest?.number else 0) + 1
      and header.year == (agency.latest?.year else header.year)
      and header.year == (client.year else header.year)
  }

  // With nothing waiting, once the agency accepts that text, no payer has lost all of its returns
  // without being named.
  claim if succeeds and agency.waiting.is_empty() and result.filing is some(filing) {
    after = corrections.apply(agency.held, submission.parse(filing.text).changes)
    every identity, _ in agency.held {
      dropped_payers.has_payer(after, identity.payer) or dropped.has(identity.payer)
    }
  }

  // It's only refused for the wrong payers, for another year, or for a change after submission
  // 9999. So no value that the agency holds, however damaged, stands in the way of correcting it.
  claim fails
    == (not dropped_payers.are_rightly_named(agency.expected(), client.wanted, dropped)
      or (agency.latest is some(latest)
        and ((client.year is some(year) and year != latest.year)
          or (latest.number == 9999 and can_file_any(agency, client.wanted)))))

  if agency.latest is some(latest) and client.year is some(year) and year != latest.year {
    fail CannotFile.other_year(latest.year, year)
  }

  // `expected` copies every return, so it's only called if it would change some.
  var changes = if agency.waiting.is_empty() {
    needed_records(agency.held, client.wanted, dropped)
  } else {
    needed_records(agency.expected(), client.wanted, dropped)
  }

  delayed = held_back.find(changes, agency.waiting)
  changes.retain((identity, _) => not delayed.has(identity))
  if changes.is_empty() { return Prepared { filing: none, held_back: delayed } }
  next = Submission { header: next_header(agency, client), changes }
  text = submission.write(next)

  // The next run will rely on reading this text, so it's read back before anyone can send it.
  read_back = submission.parse(text) catch e { panic("a new submission is invalid: {e.message}") }
  if read_back != next {
    panic("a new submission doesn't read back as it was planned")
  }

  Prepared { filing: Filing { submission: next, text }, held_back: delayed }
}

fn can_file_any(agency: Agency, wanted: Returns) -> Bool {
  needed = corrections.plan(agency.expected(), wanted)
  delayed = held_back.find(needed, agency.waiting)
  needed.any((identity, _) => not delayed.has(identity))
}

fn needed_records(expected: Returns, wanted: Returns, dropped: [Tin]) -> Changes {
  dropped_payers.check(expected, wanted, dropped)
  if expected == wanted { Map() } else { corrections.plan(expected, wanted) }
}

fn next_header(agency: Agency, client: ClientTable) -> Header {
  latest = agency.latest
    else return Header { year: client.year else panic("a table with rows has a year"), number: 1 }

  number = Number.of(latest.number + 1) else fail CannotFile.out_of_numbers
  Header { year: latest.year, number }
}
