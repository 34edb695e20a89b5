// The lines, comments and mistakes of a file that a weaver writes.
import unicode

// Something in the file that the weaver has to correct. Lines are counted from 1.
pub data Mistake { line: Int?, message: Text }

// A line of the file, without its comment or the spaces around it.
pub data Line { number: Int, text: Str }

pub fn Line.mistake(self, message: Str) -> Mistake { Mistake { line: @number, message } }

pub fn decode(bytes: [u8]) -> Str fails Mistake {
  bytes.utf8() else {
    at = bytes.find_invalid_utf8() else panic("text that isn't UTF-8 has a first bad byte")
    line = split_lines(bytes[..=at].utf8_lossy()).size
    fail Mistake { line, message: "save this file as UTF-8 text" }
  }
}

fn split_lines(source: Str) -> List<Str> {
  source.lines().flat_map(line => unicode.split_where(line, is_line_break))
}

pub fn lines_of(source: Str) -> List<Line> {
  var lines = List<Line>()
  for index, line in split_lines(source) {
    text = unicode.trim(line.cut_text("//").0)
    if not text.is_empty() { lines.push(Line { number: index + 1, text }) }
  }

  lines
}

// The line breaks that `Str.lines` leaves in. Each has to end a comment, or a row could be lost.
fn is_line_break(c: Char) -> Bool {
  c is '\r' | '\u{b}' | '\u{c}' | '\u{85}' | '\u{2028}' | '\u{2029}'
}
