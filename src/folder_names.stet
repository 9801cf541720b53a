// The names in the folder that keeps one client's filings for one tax year. Each submission has a
// numbered folder there, its place, which also holds its explanation and its notices.
import ./submission { Number, number_text }

pub const submission_file = "submission.txt"
pub const explanation_file = "explanation.txt"
pub const notice_file = "notice.txt"

// The submission whose folder a notice goes in, and its name there.
pub data Slot { number: Number, name: Text }

pub fn place_of(folder: Path, number: Int) -> Path { "{folder}/{number_text(number)}" }
pub fn file_in(place: Path, name: Str) -> Path { "{place}/{name}" }

pub fn file_of(folder: Path, number: Int, name: Str) -> Path {
  file_in(place_of(folder, number), name)
}

// Any digits will do, so that a folder such as 2 is refused as misnamed, and not overlooked.
pub fn is_submission_name(name: Str) -> Bool { is_digits(name) }

// Tests for a name such as notice-2.txt.
pub fn is_further_notice(name: Str) -> Bool {
  number = name.strip_prefix("notice-")?.strip_suffix(".txt") else return false
  is_digits(number)
}

fn is_digits(text: Str) -> Bool {
  claim result == (not text.is_empty() and every byte in text.bytes { '0' <= byte <= '9' })

  not text.is_empty() and text.bytes.all(byte => byte.is_digit())
}

// Sorts the names of notices. A number may be too long for an Int, so it's compared by its digits.
pub fn in_reading_order(names: [Text]) -> List<Text> {
  names.sorted_by(name => {
    digits = name.trim_prefix("notice-").trim_suffix(".txt").trim_start_chars("0")
    (name != notice_file, digits.size, digits, name[..])
  })
}

// Saving a notice over an earlier one would lose that one's verdicts.
pub fn free_notice_name(names: [Text]) -> Text {
  claim not names.has(result)

  taken = Set.of(names)
  var name: Text = notice_file, number = 1
  while taken.has(name) {
    number += 1
    name = "notice-{number}.txt"
  }

  name
}
