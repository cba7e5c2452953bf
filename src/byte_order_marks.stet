// Each export in a joined file may start with a byte order mark, which is no part of a row.

const mark = "\u{feff}"
const blanks = ascii_set(" \t")

// Gives `add` the pieces of a line, as it's read at the start of a row. A mark before a quote would
// keep that from opening a cell. One just inside comes from a program that took it for text.
pub fn add_without_marks(line: Str, add: fn(Str)) {
  var rest = after_marks(line)
  quote = rest.skip(0, blanks)
  if rest.get(quote) == '"' {
    add(rest[..quote + 1])
    rest = after_marks(rest[quote + 1..])
  }

  add(rest)
}

fn after_marks(text: Str) -> Str {
  var rest = text
  while rest.strip_prefix(mark) is some(after) { rest = after }
  rest
}
