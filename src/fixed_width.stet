// Reads the lines of a fixed-width file, a field at a time.
import ./layout
import ./records { Mistake }

// The part of a line that hasn't been read yet.
pub type Line { pub readonly number: Int, pub readonly rest: Str }
  claim every byte in @rest.bytes { ' ' <= byte <= '~' }

pub fn lines(text: Str) -> List<Line> {
  // Only blank lines are left out.
  claim if succeeds {
    result.map(line => line.rest) == text.lines().filter(line => not line.is_blank())
  }

  var found = List<Line>()
  for index, line in text.lines() {
    if not line.bytes.all(byte => byte is ' '..='~') {
      fail Mistake { line: index + 1, message: "this line isn't printable ASCII" }
    }

    if not line.is_blank() { found.push(Line { number: index + 1, rest: line }) }
  }

  found
}

pub fn Line.mistake(self, take message: Text) -> Mistake { Mistake { line: @number, message } }

pub fn Line.starts_with(self, prefix: Str) -> Bool { @rest.starts_with(prefix) }

// Reads a field, without the spaces that pad it. An editor may have trimmed those at the line's
// end.
pub fn Line.text(edit self, width: Size) -> Text {
  claim result == (old @rest).bytes[..min(width, old @rest.size)].trim_end_chars(" ")
  claim @rest == (old @rest).bytes[min(width, old @rest.size)..]

  field = @rest.first_bytes(width)
  @rest = @rest[field.size..]
  field.trim_end()
}

pub fn Line.remaining_text(edit self) -> Text { @text(@rest.size) }

// Reads a field that has a digit in every column.
pub fn Line.digits(edit self, width: Size) -> Int? {
  claim if result is some(number) {
    width >= 1 and layout.number_in(old @rest, 1, width) == number
  }

  claim @rest == (old @rest).bytes[min(width, old @rest.size)..]

  field = @text(width)
  if field.size == width { field.bytes.parse_digits(10) } else { none }
}

pub fn Line.finish(self) {
  if not @rest.is_blank() { fail @mistake("there's text after the last field") }
}
