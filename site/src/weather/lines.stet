// Splits pasted text into its lines that aren't blank, each with the number that a person would
// see.

pub data Line { number: Int, text: Text }

// Old spreadsheets on a Mac end a line with a carriage return alone.
fn with_plain_line_ends(text: Str) -> Text { text.replace("\r\n", "\n").replace("\r", "\n") }

pub fn filled_lines(text: Str) -> List<Line> {
  spec written = with_plain_line_ends(text).lines()
  claim result.size == written.count(line => not line.is_blank())
  claim every at, line in written {
    line.is_blank() or any kept in result { kept.number == at + 1 and kept.text == line }
  }

  var lines = List<Line>()
  for at, line in with_plain_line_ends(text).lines() {
    if not line.is_blank() { lines.push(Line { number: at + 1, text: line }) }
  }

  lines
}
