// The lines, comments and mistakes of a file that a weaver writes.
import unicode

// Something in the file that the weaver has to correct. Lines are counted from 1.
pub data Mistake { line: Int?, message: Text }

// A line of the file, without its comment or the spaces around it. Only the last can lack a break.
pub data Line { number: Int, text: Str, has_break: Bool }

pub fn Line.mistake(self, message: Str) -> Mistake { Mistake { line: @number, message } }

pub fn decode(bytes: [u8]) -> Str fails Mistake {
  bytes.utf8() else {
    at = bytes.find_invalid_utf8() else panic("text that isn't UTF-8 has a first bad byte")
    line = split_lines(bytes[..=at].utf8_lossy()).size
    fail Mistake { line, message: "save this file as UTF-8 text" }
  }
}

fn split_lines(source: Str) -> List<Str> {
  source.lines().flat_map(line => unicode.split_where(line, is_line_break))
}

pub fn lines_of(source: Str) -> List<Line> {
  var lines = List<Line>()
  all = split_lines(source)
  for index, line in all {
    text = unicode.trim(line.cut_text("//").0)

    // Any other break at the end of the file is followed by an empty line.
    has_break = index + 1 < all.size or source.ends_with("\n")
    if not text.is_empty() { lines.push(Line { number: index + 1, text, has_break }) }
  }

  lines
}

// The line breaks that `Str.lines` leaves in. Each has to end a comment, or a row could be lost.
fn is_line_break(c: Char) -> Bool {
  c is '\r' | '\u{b}' | '\u{c}' | '\u{85}' | '\u{2028}' | '\u{2029}'
}
