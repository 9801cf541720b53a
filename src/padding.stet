// Writes the fields and lines of a fixed-width file. Each caller has to prove that its value fits.
import ./layout
import ./records

const line_width = 143

pub fn digits(number: i128, width: Size) -> Text {
  proved require width >= 1, 0 <= number < 10.power(width)
  claim result.size == width and value_of_digits(result, 10) == number
  claim every byte in result.bytes { '0' <= byte <= '9' }

  proof zeros_add_nothing(width - decimal(number).size, decimal(number))
  proof decimal_fits(number, width)
  proof ascii_has_a_char_per_byte(decimal(number))
  number.text().pad_start(width, '0')
}

pub fn padded(text: Str, width: Size) -> Text {
  proved require text.size <= width, records.is_agency_text(text)
  claim result.size == width and result.bytes.trim_end_chars(" ") == text
  claim every byte in result.bytes { ' ' <= byte <= '~' }

  proof ascii_has_a_char_per_byte(text)
  text.pad_end(width)
}

// Pads a line that ends before the last column.
pub fn filled(line: Str) -> Text {
  proved require line.size <= line_width, every byte in line.bytes { ' ' <= byte <= '~' }
  claim layout.is_full_line(result) and result.bytes[..line.size] == line

  proof ascii_has_a_char_per_byte(line)
  line.pad_end(line_width)
}

pub fn add_line(edit text: Text, line: Str) {
  proved require layout.is_full_line(line), text.is_empty() or text.ends_with("\n")
  claim text.ends_with("\n")
    and text.bytes.line_list() == (old text).bytes.line_list() + [line.bytes]

  text.add(line)
  text.push('\n')
}

proof fn ascii_has_a_char_per_byte(text: [u8]) {
  require every byte in text { byte < 128 }
  claim text.char_count() == text.size
}

proof fn zeros_add_nothing(count: Int, number: [u8]) {
  claim value_of_digits(repeated_byte('0', count) + number, 10) == value_of_digits(number, 10)
}

proof fn decimal_fits(number: Int, width: Int) {
  require width >= 1, 0 <= number < 10.power(width)
  claim decimal(number).size <= width
}
