// Prepares the next submission.
import ./agency { Agency }
import ./client_table { ClientTable }
import ./corrections
import ./dropped_payers
import ./records { Tin }
import ./submission { Header, Number, Submission, Year }

// Only `prepare` makes one, so its text has always been checked.
pub type Filing { pub readonly submission: Submission, pub readonly text: Text }

pub type CannotFile = other_year(filed: Year, given: Year) | out_of_numbers

pub CannotFile is Shown {
  fn text(self) -> Text {
    match self {
      :other_year(filed, given) => "the table is for {given}, but the submissions are for {filed}"
      :out_of_numbers => "submission numbers end at 9999"
    }
  }
}

// Returns none if there's nothing to file. `dropped` names the payers that may be canceled whole.
pub fn prepare(agency: Agency, client: ClientTable, dropped: [Tin] = []) -> Filing? {
  claim if succeeds { (result is none) == (agency.held == client.wanted) }

  // The text holds just the needed records, and applying them gives the client's figures.
  claim if succeeds and result is some(filing) {
    submission.parse(filing.text).changes == corrections.plan(agency.held, client.wanted)
      and corrections.apply(agency.held, submission.parse(filing.text).changes) == client.wanted
  }

  // So what's proved of `write`, such as each payer's totals, is true of that text.
  claim if succeeds and result is some(filing) {
    filing.text == submission.write(filing.submission)
  }

  // It has the next number and the table's year, and so does its text.
  claim if succeeds and result is some(filing) {
    header = filing.submission.header
    submission.parse(filing.text) == filing.submission
      and header.number == (agency.latest?.number else 0) + 1
      and header.year == (agency.latest?.year else header.year)
      and header.year == (client.year else header.year)
  }

  // Once the agency accepts that text, no payer has lost all of its returns without being named.
  claim if succeeds and result is some(filing) {
    after = corrections.apply(agency.held, submission.parse(filing.text).changes)
    every identity, _ in agency.held {
      dropped_payers.has_payer(after, identity.payer) or dropped.has(identity.payer)
    }
  }

  // It's only refused for the wrong payers, for another year, or for a change after submission
  // 9999. So no value that the agency holds, however damaged, stands in the way of correcting it.
  claim fails
    == (not dropped_payers.are_rightly_named(agency.held, client.wanted, dropped)
      or (agency.latest is some(latest)
        and ((client.year is some(year) and year != latest.year)
          or (latest.number == 9999 and agency.held != client.wanted))))

  if agency.latest is some(latest) and client.year is some(year) and year != latest.year {
    fail CannotFile.other_year(latest.year, year)
  }

  dropped_payers.check(agency.held, client.wanted, dropped)
  if agency.held == client.wanted { return none }
  changes = corrections.plan(agency.held, client.wanted)
  next = Submission { header: next_header(agency, client), changes }
  text = submission.write(next)

  // The next run will rely on reading this text, so it's read back before anyone can send it.
  read_back = submission.parse(text) catch e { panic("a new submission is invalid: {e.message}") }
  if read_back != next {
    panic("a new submission doesn't read back as it was planned")
  }

  proof corrections.plan_gives_the_clients_figures(agency.held, client.wanted, read_back.changes)
  Filing { submission: next, text }
}

fn next_header(agency: Agency, client: ClientTable) -> Header {
  latest = agency.latest
    else return Header { year: client.year else panic("a table with rows has a year"), number: 1 }

  number = Number.of(latest.number + 1) else fail CannotFile.out_of_numbers
  Header { year: latest.year, number }
}
