// Reads the CSV files that a run starts from.
import csv
import unicode
import ./decisions { Action, Decision, Spot }
import ./glossary { Glossary }
import ./glyphs
import ./marks { Marked, PlainText }
import ./ranges { Range }
import ./review_cells { Contents }

pub data Notice { id: Text, original: Marked, translation: PlainText }

pub data InputError { line: Size, message: Text }

// A notice whose tags would have refused the run.
pub data SetAside {
  id: Text,
  original: Text,     // without its tags, if they could be read
  spans: List<Spot>,  // If they couldn't, each span's place is that of its opening tag.
  translation: Text,  // as it was given
  error: InputError,
}

pub type NoticeRow = usable(Notice) | set_aside(SetAside)

fn column_name(heading: Str) -> Text { heading.trim().lower_ascii() }

// A strict reading refuses a column that's named twice, and a row that's longer or shorter than the
// header. A lenient one allows them, and takes a missing cell to be empty.
type Strictness = strict | lenient

// Returns a reader that's past the header, and the names of the columns.
fn read_header(text: Str, strictness: Strictness) -> (csv.Reader, List<Text>) {
  if strictness == :strict {
    var reader = csv.named_reader(text, ',')
    reader.rename_columns(name => column_name(name))
    return (reader, reader.names)
  }

  var reader = csv.reader(text, ',')
  names = if reader.next() { reader.row.map(name => column_name(name)) } else { [] }
  (reader, names)
}

// Passes `handle` the cells of the named columns in each row, and the line on which the row starts.
fn each_row<n>(
  text: Str,
  columns: [Str; n],
  strictness: Strictness,
  handle: fn([Str; n], Size) fails InputError,
) {
  {
    var (reader, names) = read_header(text, strictness)
    positions = columns.map(column => {
      names.find_where(name => name == column)
        else fail InputError { line: 1, message: "there's no column called {column}" }
    })

    while reader.next() {
      var cells: [Str; n] = [""; n]
      for column, at in positions {
        if at < reader.row.size { cells[column] = reader.row[at] }
      }

      handle(cells, reader.line)
    }
  } catch csv.ParseError(error) {
    fail InputError { line: error.line, message: "{error.kind.message()}" }
  }
}

pub fn read_glossary(text: Str) -> Glossary {
  var glossary = Glossary()
  each_row(text, ["original", "translation"], :strict, ([original, translation], line) => {
    glossary.add(original, translation) catch _ {
      fail InputError { line, message: "an entry needs a word in each language" }
    }
  })

  glossary
}

fn read_notice(id: Str, marked: Str, translation: Str, line: Size) -> NoticeRow {
  original = marks.parse(marked) catch mistake {
    error = InputError { line, message: "in the original, {mistake.message()}" }
    spans = marks.find_openings(marked).map(tag => Spot { mark: tag.of_text(marked), place: tag })
    return :set_aside(SetAside { id, original: marked, spans, translation, error })
  }

  plain = PlainText.of(translation) else {
    error = InputError { line, message: "the translation has a < that starts a tag" }
    spans = original.spans.map(span => decisions.spot_of(span))
    return :set_aside(SetAside { id, original: original.text, spans, translation, error })
  }

  :usable(Notice { id, original, translation: plain })
}

pub fn read_notices(text: Str, keep_going: Bool = false) -> List<NoticeRow> {
  claim if succeeds and not keep_going { result.all(row => row is :usable(_)) }

  var rows = List<NoticeRow>()
  each_row(
    text,
    ["id", "original", "translation"],
    :strict,
    ([id, original, translation], line) => {
      row = read_notice(id, original, translation, line)
      if not keep_going and row is :set_aside(notice) { fail notice.error }
      rows.push(row)
    },
  )

  rows
}

fn read_bracketed(cell: Str, column: Str, line: Size) -> (Text, Range) {
  some(Contents { text, part: some(part) }) = review_cells.read(cell)
    else fail InputError { line, message: "the {column} needs exactly one ⟦ and one later ⟧" }
  (text, part)
}

// Returns the translation without its brackets, and what the reviewer chose.
fn read_action(word: Str, cell: Str, line: Size) -> (Text, Action) {
  match word.lower_ascii() {
    "ok" => {
      (text, stretch) = read_bracketed(cell, "translation", line)
      if unicode.trim(stretch.of_text(text)).is_empty() {
        fail InputError { line, message: "the brackets hold nothing but white space" }
      }

      if glyphs.parts_accent(text, stretch.start) or glyphs.parts_accent(text, stretch.end) {
        fail InputError { line, message: "a bracket parts a letter from its accent" }
      }

      (text, :ok(stretch))
    }
    "drop" => {
      shown = review_cells.read(cell)
        else fail InputError { line, message: "the translation has brackets, but not one pair" }
      (shown.text, :drop)
    }
    else => fail InputError { line, message: "a decision has to be ok, drop or empty" }
  }
}

// The cells of a review's row that a decision is read from.
data ReviewCells { line: Size, mark: Str, original: Str, translation: Str, decision: Str }

// Skips the rows that the reviewer left empty.
fn each_filled_row(text: Str, strictness: Strictness, handle: fn(ReviewCells) fails InputError) {
  each_row(text, ["mark", "original", "translation", "decision"], strictness, (cells, line) => {
    [mark, original, translation, written] = cells
    decision = unicode.trim(written)
    if not decision.is_empty() {
      handle(ReviewCells { line, mark, original, translation, decision })
    }
  })
}

fn read_decision(row: ReviewCells) -> Decision {
  (translation, action) = read_action(row.decision, row.translation, row.line)
  (original, place) = read_bracketed(row.original, "original", row.line)
  spot = Spot { mark: review_cells.unguarded(row.mark), place }
  Decision { original, spot, translation, action }
}

// Reads a review that's to be followed, so any mistake in it fails.
pub fn read_decisions(text: Str) -> List<Decision> {
  var rows = List<Decision>()
  each_filled_row(text, :strict, row => rows.push(read_decision(row)))
  rows
}

// A row with something in its `decision` column. `decision` is none if it can't be understood.
pub data FilledRow { line: Size, decision: Decision? }

// Finds the reviewer's work in a file that's about to be replaced, so a mistake in one row mustn't
// cost the others.
pub fn read_filled_rows(text: Str) -> List<FilledRow> {
  var rows = List<FilledRow>()
  each_filled_row(text, :lenient, row => {
    decision = some(read_decision(row)) catch _ { none }
    rows.push(FilledRow { line: row.line, decision })
  }) catch _ {
    // The file lacks a review's columns, or stops being CSV here. The rows so far still count.
  }

  rows
}
