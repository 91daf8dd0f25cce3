// Shows a text in a cell of the review, with ⟦ and ⟧ around a part of it, and reads it back once
// the reviewer has moved them.
import csv
import ./ranges { Range }

const opening = "⟦"
const closing = "⟧"

// `part` is what was in brackets, and is none if there were none.
pub data Contents { text: Text, part: Range? }

// Returns where csv.unescape_formula would remove a ', from last to first.
fn escapes_in(cell: Str) -> List<Size> {
  bare = csv.unescape_formula(cell)
  var escapes = List<Size>(), left = bare.size
  for at, byte in reverse cell.bytes {
    if left > 0 and bare[left - 1] == byte { left -= 1 } else { escapes.push(at) }
  }

  escapes
}

// Returns true if the review would put a ' before this text.
fn needs_guard(text: Str) -> Bool {
  var writer = csv.Writer.for_people(',', [:words])
  writer.write_row([text])
  writer.take_text().trim_prefix("\"").starts_with("'")
}

// Returns where a ' guards the cell for a spreadsheet, from last to first.
fn guards_in(cell: Str) -> List<Size> {
  if not cell.has('\'') { return [] }

  // The answer mustn't depend on where the brackets were. After a comma or a line break, the
  // library guards "-⟦5⟧" and not "-5", but it always guards an =.
  var guards = escapes_in(cell.replace("-", "=").replace("+", "=")).filter(at => at > 0)

  // At the start, unescape_formula would also take the quotation mark of "'Call 000'".
  if cell.starts_with("'") {
    rest = without(cell, guards + [0])
    if needs_guard(rest) or needs_guard(rest + closing) { guards.push(0) }
  }

  guards
}

fn without(cell: Str, guards: [Size]) -> Text {
  var text = "", start: Size = 0
  for guard in reverse guards {
    text.add(cell[start..guard])
    start = guard + 1
  }

  text + cell[start..]
}

pub fn unguarded(cell: Str) -> Text { without(cell, guards_in(cell)) }

// Moves a part by `step` for each guard that's before it.
fn shifted(part: Range, guards: [Size], step: Int) -> Range {
  Range {
    start: part.start + step * guards.count(guard => guard < part.start),
    end: part.end + step * guards.count(guard => guard < part.end),
  }
}

fn with_brackets(text: Str, part: Range?) -> Text {
  Range { start, end } = part else return text
  "{text[..start]}{opening}{text[start..end]}{closing}{text[end..]}"
}

// Returns the cell, for a Sheet to guard. A text's own ' has to be doubled where it would pass for
// a guard. A Sheet does most of that, and the rest is done here.
pub fn show(text: Str, part: Range?) -> Text {
  own_quotes = guards_in(text)
  if own_quotes.is_empty() { return with_brackets(text, part) }
  var doubled: Text = text
  for at in own_quotes { doubled.insert(at, "'") }
  cell = with_brackets(doubled, part.map(each => shifted(each, own_quotes, 1)))
  without(cell, escapes_in(cell).filter(at => at > 0 or own_quotes.has(0)))
}

// Returns none if the cell has brackets, but not exactly one ⟦ and one later ⟧.
pub fn read(cell: Str) -> Contents? {
  if not cell.contains(opening) and not cell.contains(closing) {
    return Contents { text: unguarded(cell), part: none }
  }

  if cell.count(opening) != 1 or cell.count(closing) != 1 { return none }
  (before, rest) = cell.cut_text(opening)
  (inside, after) = (try rest).cut_text(closing)

  // The brackets go first, since the reviewer may have put one on either side of a guard.
  guarded = "{before}{inside}{try after}"
  guards = guards_in(guarded)
  part = Range { start: before.size, end: before.size + inside.size }
  Contents { text: without(guarded, guards), part: shifted(part, guards, -1) }
}
