import ./sheets { Sheet }

fn parts_of(cell: Str) -> (Text, Text) {
  Contents { text, part } = read(cell) else panic("the cell has one pair of brackets")
  (text, (part else panic("the cell has brackets")).of_text(text))
}

test "a cell has one pair of brackets, or none" {
  expect read("Salga ⟦ya⟧.") == Contents { text: "Salga ya.", part: Range { start: 6, end: 8 } }
  expect read("Salga ya.") == Contents { text: "Salga ya.", part: none }
  expect read(each("⟦a", "a⟧", "⟧a⟦", "⟦a⟧⟧", "⟦⟦a⟧", "⟦a⟧ ⟦b⟧", "⟦⟦a⟧⟧")) is none
}

test "a guard is no part of the text, on either side of a bracket" {
  expect parts_of("'- ⟦Salga⟧ ya") == ("- Salga ya", "Salga")
  expect parts_of(each("'⟦-5⟧ hoy", "⟦'-5⟧ hoy", "⟦-5⟧ hoy")) == ("-5 hoy", "-5")
  expect parts_of("'⟦132 500⟧") == ("132 500", "132 500")
  expect parts_of("Lleve:\n'- agua\n'- ⟦ropa⟧") == ("Lleve:\n- agua\n- ropa", "ropa")
  expect parts_of("⟦Llame⟧ al\n'+61 2 4251 6111") == ("Llame al\n+61 2 4251 6111", "Llame")
}

test "a text keeps its own quotation marks" {
  expect parts_of("'⟦Salga⟧' ya") == ("'Salga' ya", "Salga")
  expect parts_of(each("'Llame al ⟦000⟧'", "''Llame al ⟦000⟧'")) == ("'Llame al 000'", "000")
  expect parts_of("''- ⟦Salga⟧") == ("'- Salga", "Salga")
  expect show("'Llame al 000'", Range { start: 0, end: 14 }) == "⟦'Llame al 000'⟧"
}

// Returns the cell as the reviewer finds it.
fn saved(cell: Text) -> Text {
  var sheet = Sheet.for_people([:words, :words])
  sheet.add([cell, "x"])
  csv.rows(sheet.into_text(), ',')[0][0]
}

fn expect_read_back(text: Str) {
  expect read(saved(show(text, none))) == Contents { text, part: none }
  for start in 0..=text.size {
    for end in start..=text.size {
      part = Range { start, end }
      cell = saved(show(text, part))
      expect read(cell) == Contents { text, part }

      // The reviewer moves the brackets.
      bare = cell.replace("⟦", "").replace("⟧", "")
      for at in 0..=bare.size { expect read("{bare[..at]}⟦{bare[at..]}⟧")?.text == text }
    }
  }
}

test "every short text is read back exactly, wherever its brackets are put" {
  pieces = ["", "'", "-", "=", ",", "\n", "\"", "5", "a"]
  start = "{each(pieces)}{each(pieces)}"
  for third in pieces {
    for fourth in pieces { expect_read_back("{start}{third}{fourth}") }
  }
}

test "so is a text that a spreadsheet would take for a value" {
  expect_read_back(
    each("", "'", "''") + each("true", "007", "3-4", "+61 2", "$5", "a,-5", "5,'-5", "1E5")
  )
}
