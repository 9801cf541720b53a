// How a run is refused when the files don't show for sure what the agency holds.
import ./agency { LostNotice }
import ./folder_names { place_of }
import ./records { Identity, Mistake }
import ./submission { Header }

pub data BadHistory { message: Text }

pub fn no_submissions(folder: Path) -> BadHistory {
  BadHistory { message: "{folder} has no submissions; if nothing was filed yet, use --first" }
}

pub fn not_first(folder: Path) -> BadHistory {
  BadHistory { message: "{folder} has submissions already, so leave out --first" }
}

pub fn out_of_sequence(folder: Path, expected: Str, found: Str) -> BadHistory {
  BadHistory { message: "{folder}: expected submission {expected} next, but found {found}" }
}

pub fn out_of_place(file: Path, folder: Path) -> BadHistory {
  BadHistory {
    message: "{file} is out of place: its folder was moved, renamed or copied, "
      + "or {folder} is the wrong folder",
  }
}

pub fn other_number(file: Path, header: Header) -> BadHistory {
  BadHistory { message: "{file}: this is {header}, in the wrong folder" }
}

pub fn other_year(file: Path, header: Header, previous: Header) -> BadHistory {
  BadHistory { message: "{file}: this is {header}, but it follows {previous}" }
}

pub fn not_text(file: Path) -> BadHistory {
  BadHistory { message: "{file}: this isn't plain text" }
}

pub fn bad_line(file: Path, mistake: Mistake) -> BadHistory {
  BadHistory { message: "{file}:{mistake.line}: {mistake.message}" }
}

pub fn stray_notice(file: Path, header: Header, folder: Path) -> BadHistory {
  BadHistory { message: "{file}: this notice is for {header}, which {folder} doesn't have" }
}

pub fn opposite_verdict(file: Path, identity: Identity) -> BadHistory {
  BadHistory { message: "{file}: an earlier notice has the opposite verdict on {identity}" }
}

pub fn ruled_out(file: Path, identity: Identity) -> BadHistory {
  BadHistory { message: "{file}: the earlier filings rule out accepting the record for {identity}" }
}

pub fn lost_notice(folder: Path, lost: LostNotice) -> BadHistory {
  BadHistory {
    message: "{place_of(folder, lost.sent_in)}: a notice was lost, since "
      + "{lost.identity} has no verdict there but was filed again; "
      + "nothing can be filed without it, even with --file-ahead",
  }
}

pub fn waiting(header: Header, count: Int, sent_count: Int, next_notice: Path) -> BadHistory {
  BadHistory {
    message: "{header} is waiting, with no verdict yet on {count} of {sent_count} records; "
      + "save its next notice as {next_notice}, or add --file-ahead to file what's safe now",
  }
}
