// Each export in a joined file may start with a byte order mark, which is no part of its first row.

const mark = "\u{feff}"
const blanks = ascii_set(" \t")

// Returns a line as it's read at the start of a row. A mark before a quote would keep that from
// opening a cell. One just inside the quote was put there by a program that took it for text.
pub fn without_marks(line: Str) -> Text {
  unmarked = after_marks(line)
  quote = unmarked.skip(0, blanks)
  if unmarked.get(quote) != '"' { return unmarked }
  unmarked[..quote + 1] + after_marks(unmarked[quote + 1..])
}

fn after_marks(text: Str) -> Str {
  var rest = text
  while rest.strip_prefix(mark) is some(after) { rest = after }
  rest
}
