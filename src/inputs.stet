// Reads the two CSV files that a run starts from.
import csv
import ./glossary { Glossary }
import ./marks { Marked, PlainText }

pub data Notice { id: Text, original: Marked, translation: PlainText }

pub data InputError { line: Size, message: Text }

// Passes `handle` the cells of the named columns in each row, and the line on which the row starts.
fn each_row(text: Str, columns: [Str], handle: fn([Str], Size) fails InputError) {
  {
    var reader = csv.named_reader(text, ',')
    reader.rename_columns(name => name.trim().lower_ascii())
    var positions = List<Size>()
    for column in columns {
      position = reader.names.find_where(name => name == column)
        else fail InputError { line: 1, message: "there's no column called {column}" }
      positions.push(position)
    }

    while reader.next() { handle(positions.map(at => reader.row[at][..]), reader.line) }
  } catch csv.ParseError(error) {
    fail InputError { line: error.line, message: "{error.kind.message()}" }
  }
}

pub fn read_glossary(text: Str) -> Glossary {
  var glossary = Glossary()
  each_row(text, ["original", "translation"], (cells, line) => {
    glossary.add(cells[0], cells[1]) catch _ {
      fail InputError { line, message: "an entry needs a word in each language" }
    }
  })

  glossary
}

pub fn read_notices(text: Str) -> List<Notice> {
  var notices = List<Notice>()
  each_row(text, ["id", "original", "translation"], (cells, line) => {
    original = marks.parse(cells[1]) catch error {
      fail InputError { line, message: "in the original, {error.message()}" }
    }

    translation = PlainText.of(cells[2])
      else fail InputError { line, message: "the translation has a < that starts a tag" }
    notices.push(Notice { id: cells[0], original, translation })
  })

  notices
}
