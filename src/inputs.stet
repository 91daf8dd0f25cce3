// Reads the CSV files that a run starts from.
import csv
import unicode
import ./decisions { Choice, Decision, Spot }
import ./glossary { Glossary }
import ./glyphs
import ./marks { Marked, PlainText }
import ./ranges { Range }
import ./review_cells { Contents }

pub data Notice { id: Text, original: Marked, translation: PlainText }

pub data InputError { line: Size, message: Text }

// A notice whose tags would have refused the run.
pub data SetAside {
  id: Text,
  original: Text,     // without its tags, if they could be read
  spans: List<Spot>,  // If they couldn't, each span's place is that of its opening tag.
  translation: Text,  // as it was given
  error: InputError,
}

pub type NoticeRow = usable(Notice) | set_aside(SetAside)

fn column_name(heading: Str) -> Text { heading.trim().lower_ascii() }

// Passes `handle` the cells of the named columns in each row, and the line on which the row starts.
fn each_row(text: Str, columns: [Str], handle: fn([Str], Size) fails InputError) {
  {
    var reader = csv.named_reader(text, ',')
    reader.rename_columns(name => column_name(name))
    var positions = List<Size>()
    for column in columns {
      position = reader.names.find_where(name => name == column)
        else fail InputError { line: 1, message: "there's no column called {column}" }
      positions.push(position)
    }

    while reader.next() { handle(positions.map(at => reader.row[at][..]), reader.line) }
  } catch csv.ParseError(error) {
    fail InputError { line: error.line, message: "{error.kind.message()}" }
  }
}

pub fn read_glossary(text: Str) -> Glossary {
  var glossary = Glossary()
  each_row(text, ["original", "translation"], (cells, line) => {
    glossary.add(cells[0], cells[1]) catch _ {
      fail InputError { line, message: "an entry needs a word in each language" }
    }
  })

  glossary
}

fn read_notice(id: Str, marked: Str, translation: Str, line: Size) -> NoticeRow {
  original = marks.parse(marked) catch mistake {
    error = InputError { line, message: "in the original, {mistake.message()}" }
    spans = marks.find_openings(marked).map(tag => Spot { mark: tag.of_text(marked), place: tag })
    return :set_aside(SetAside { id, original: marked, spans, translation, error })
  }

  plain = PlainText.of(translation) else {
    error = InputError { line, message: "the translation has a < that starts a tag" }
    spans = original.spans.map(span => decisions.spot_of(span))
    return :set_aside(SetAside { id, original: original.text, spans, translation, error })
  }

  :usable(Notice { id, original, translation: plain })
}

pub fn read_notices(text: Str, keep_going: Bool = false) -> List<NoticeRow> {
  claim if succeeds and not keep_going { result.all(row => row is :usable(_)) }

  var rows = List<NoticeRow>()
  each_row(text, ["id", "original", "translation"], (cells, line) => {
    row = read_notice(cells[0], cells[1], cells[2], line)
    if not keep_going and row is :set_aside(notice) { fail notice.error }
    rows.push(row)
  })

  rows
}

fn read_bracketed(cell: Str, column: Str, line: Size) -> (Text, Range) {
  some(Contents { text, part: some(part) }) = review_cells.read(cell)
    else fail InputError { line, message: "the {column} needs exactly one ⟦ and one later ⟧" }
  (text, part)
}

// Returns the translation without its brackets, and what the reviewer chose.
fn read_choice(word: Str, cell: Str, line: Size) -> (Text, Choice) {
  match word.lower_ascii() {
    "ok" => {
      (text, stretch) = read_bracketed(cell, "translation", line)
      if unicode.trim(stretch.of_text(text)).is_empty() {
        fail InputError { line, message: "the brackets hold nothing but white space" }
      }

      if glyphs.parts_accent(text, stretch.start) or glyphs.parts_accent(text, stretch.end) {
        fail InputError { line, message: "a bracket parts a letter from its accent" }
      }

      (text, :ok(stretch))
    }
    "drop" => {
      shown = review_cells.read(cell)
        else fail InputError { line, message: "the translation has brackets, but not one pair" }
      (shown.text, :drop)
    }
    else => fail InputError { line, message: "a decision has to be ok, drop or empty" }
  }
}

const decision_columns: List<Text> = ["mark", "original", "translation", "decision"]

// Takes the cells of those columns. Returns none if the row has no decision.
fn read_decision(cells: [Str], line: Size) -> Decision? {
  word = unicode.trim(cells[3])
  if word.is_empty() { return none }
  (translation, choice) = read_choice(word, cells[2], line)
  (original, place) = read_bracketed(cells[1], "original", line)
  Decision { mark: review_cells.unguarded(cells[0]), original, place, translation, choice }
}

// Reads a review, and skips the rows that have no decision.
pub fn read_decisions(text: Str) -> List<Decision> {
  var rows = List<Decision>()
  each_row(text, decision_columns.map(name => name[..]), (cells, line) => {
    if read_decision(cells, line) is some(row) { rows.push(row) }
  })

  rows
}

// A row with something in its `decision` column. `decision` is none if it can't be understood.
pub data Answer { line: Size, decision: Decision? }

// Finds the reviewer's work in a file, which has none if it lacks a review's columns. A mistake in
// one row mustn't cost the others, so this reads rows of any length, as far as the text is CSV.
pub fn read_answers(text: Str) -> List<Answer> {
  var reader = csv.reader(text, ','), answers = List<Answer>()
  if not (reader.next() catch _ { false }) { return [] }
  names = reader.row.map(name => column_name(name))
  positions = decision_columns.filter_map(column => names.find(column))
  if positions.size < decision_columns.size { return [] }
  while reader.next() catch _ { false } {
    cells = positions.map(at => if at < reader.row.size { reader.row[at][..] } else { "" })
    decision = (read_decision(cells, reader.line) else continue) catch _ {
      answers.push(Answer { line: reader.line, decision: none })
      continue
    }

    answers.push(Answer { line: reader.line, decision })
  }

  answers
}
