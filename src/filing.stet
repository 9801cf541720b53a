// Prepares the next submission.
import ./agency { Agency }
import ./client_table { ClientTable }
import ./corrections
import ./dropped_payers
import ./held_back { HeldBack }
import ./records { Change, Changes, Identity, Returns, Tin }
import ./submission { Header, Number, Submission, Year }

// Only `prepare` makes one, so its text has always been checked.
pub type Filing { pub readonly submission: Submission, pub readonly text: Text }

// There's no filing if nothing is needed, or if all that's needed is held back.
pub data Prepared { filing: Filing?, held_back: Map<Identity, HeldBack> }

pub type CannotFile = other_year(filed: Year, given: Year) | out_of_numbers

pub CannotFile is Shown {
  fn text(self) -> Text {
    match self {
      :other_year(filed, given) => "the table is for {given}, but the submissions are for {filed}"
      :out_of_numbers => "submission numbers end at 9999"
    }
  }
}

// `dropped` names the payers that may be canceled whole.
pub fn prepare(agency: Agency, client: ClientTable, dropped: [Tin] = []) -> Prepared {
  claim if succeeds and agency.waiting.is_empty() {
    (result.filing is none) == (agency.held == client.wanted) and result.held_back.is_empty()
  }

  // With nothing waiting, the text holds just the needed records, and applying them gives the
  // client's figures.
  claim if succeeds and agency.waiting.is_empty() and result.filing is some(filing) {
    submission.parse(filing.text).changes == corrections.plan(agency.held, client.wanted)
      and corrections.apply(agency.held, submission.parse(filing.text).changes) == client.wanted
  }

  // So what's proved of `write`, such as each payer's totals, is true of that text.
  claim if succeeds and result.filing is some(filing) {
    filing.text == submission.write(filing.submission)
  }

  // It has the next number and the table's year, and so does its text.
  claim if succeeds and result.filing is some(filing) {
    header = filing.submission.header
    submission.parse(filing.text) == filing.submission
      and header.number == (agency.latest?.number else 0) + 1
      and header.year == (agency.latest?.year else header.year)
      and header.year == (client.year else header.year)
  }

  // With nothing waiting, once the agency accepts that text, no payer has lost all of its returns
  // without being named.
  claim if succeeds and agency.waiting.is_empty() and result.filing is some(filing) {
    after = corrections.apply(agency.held, submission.parse(filing.text).changes)
    every identity, _ in agency.held {
      dropped_payers.has_payer(after, identity.payer) or dropped.has(identity.payer)
    }
  }

  // Whatever would still be needed once the waiting records are accepted is either filed or held
  // back, and nothing else is.
  claim if succeeds {
    every identity: Identity {
      filed = result.filing?.submission.changes.get(identity)
      held_back = result.held_back.get(identity)?.change
      (filed is none or held_back is none)
        and (filed else held_back)
          == corrections.needed(agency.expects(identity), client.wanted.get(identity))
    }
  }

  // A record is held back if it's related to one that's waiting or held back, and only then.
  claim if succeeds { held_back.has_reasons(result.held_back, agency.waiting) }
  claim if succeeds and result.filing is some(filing) {
    not filing.submission.changes.is_empty() and every identity, _ in filing.submission.changes {
      held_back.is_clear(identity, agency.waiting, result.held_back)
    }
  }

  // No waiting identity is sent again, the agency can accept each record as things stand, and none
  // is for a payer that the table leaves out, unless it's named.
  claim if succeeds and result.filing is some(filing) {
    every identity, change in filing.submission.changes {
      not agency.waiting.has(identity)
        and corrections.can_accept(agency.held, identity, change)
        and (dropped_payers.has_payer(client.wanted, identity.payer) or dropped.has(identity.payer))
    }
  }

  // It's refused for the wrong payers or for another year, and otherwise only for a change after
  // submission 9999. So no value that the agency holds, however damaged, stops its correction.
  spec is_wrong = not are_rightly_named_once_accepted(agency, client.wanted, dropped)
    or (agency.latest is some(latest) and client.year is some(year) and year != latest.year)
  claim if is_wrong { fails }
  claim if fails {
    is_wrong
      or (agency.latest?.number == 9999
        and any identity: Identity { agency.expects(identity) != client.wanted.get(identity) })
  }

  if agency.latest is some(latest) and client.year is some(year) and year != latest.year {
    fail CannotFile.other_year(latest.year, year)
  }

  // `expected` copies every return, so it's only called if it would change some.
  var changes = if agency.waiting.is_empty() {
    needed_records(agency.held, client.wanted, dropped)
  } else {
    needed_records(agency.expected(), client.wanted, dropped)
  }

  held_back = held_back.find(changes, agency.waiting)
  changes.retain((identity, _) => not held_back.has(identity))
  if changes.is_empty() { return Prepared { filing: none, held_back } }
  next = Submission { header: next_header(agency, client), changes }
  text = submission.write(next)

  // The next run will rely on reading this text, so it's read back before anyone can send it.
  read_back = submission.parse(text) catch e { panic("a new submission is invalid: {e.message}") }
  if read_back != next {
    panic("a new submission doesn't read back as it was planned")
  }

  prove if agency.waiting.is_empty() {
    corrections.apply(agency.held, read_back.changes) == client.wanted
  } by {
    corrections.plan_gives_the_clients_figures(agency.held, client.wanted, read_back.changes)
  }

  Prepared { filing: Filing { submission: next, text }, held_back }
}

// The payers that are left out are judged as if the waiting records will be accepted.
spec fn are_rightly_named_once_accepted(agency: Agency, wanted: Returns, named: [Tin]) -> Bool {
  (every identity: Identity {
    agency.expects(identity) is none
      or dropped_payers.has_payer(wanted, identity.payer)
      or named.has(identity.payer)
  }) and every payer in named { not dropped_payers.has_payer(wanted, payer) }
}

// Whichever of the waiting and new records the agency accepts, it can, and it can then still accept
// each of the others. So it may take them in any order.
pub proof fn any_order_is_safe(
  agency: Agency,
  client: ClientTable,
  dropped: [Tin],
  next: Filing,
  accepted: Changes,
  identity: Identity,
  change: Change,
) {
  require agency.can_accept_waiting()
  require prepare(agency, client, dropped).filing is some(filing) and identical(filing, next)
  require every taken, record in accepted { is_out(agency, next, taken, record) }
  require is_out(agency, next, identity, change), not accepted.has(identity)

  claim corrections.can_accept(corrections.apply(agency.held, accepted), identity, change)
}

spec fn is_out(agency: Agency, next: Filing, identity: Identity, change: Change) -> Bool {
  agency.waiting.get(identity)?.change == change or next.submission.changes.get(identity) == change
}

fn needed_records(expected: Returns, wanted: Returns, dropped: [Tin]) -> Changes {
  claim succeeds == dropped_payers.are_rightly_named(expected, wanted, dropped)
  claim if succeeds {
    every identity: Identity {
      result.get(identity) == corrections.needed(expected.get(identity), wanted.get(identity))
    }
  }

  dropped_payers.check(expected, wanted, dropped)
  if expected == wanted { Map() } else { corrections.plan(expected, wanted) }
}

fn next_header(agency: Agency, client: ClientTable) -> Header {
  latest = agency.latest
    else return Header { year: client.year else panic("a table with rows has a year"), number: 1 }

  number = Number.of(latest.number + 1) else fail CannotFile.out_of_numbers
  Header { year: latest.year, number }
}
