const header = "id,original,translation\n"

test "columns are found by name, as a spreadsheet writes them" {
  notices =
    read_notices("\u{feff}Translation,notes, ID,original\r\n\" a,\r\n\"\"b\",x,n1,<b>Go</b>\r\n")
  expect notices.map(notice => (notice.id, notice.original.text, notice.translation))
    == [("n1", "Go", " a,\r\n\"b")]
}

test "a mistake in a notice is reported with its line" {
  expect read_notices("{header}1,\"a\nb\",c\n2,<b>Go,Vaya\n") fails InputError {
    line: 4,
    message: "in the original, <b> is never closed",
  }

  expect read_notices("{header}1,Go,<b>Vaya</b>\n") fails InputError {
    line: 2,
    message: "the translation has a < that starts a tag",
  }

  expect read_notices("{header}1,Go,Vaya,ya\n") fails InputError { line: 2, .. }
}

test "a file needs its header, even if it has no rows" {
  expect read_notices(header).is_empty()
  expect read_notices("") fails InputError { line: 1, message: "there's no column called id" }
  expect read_glossary("water,agua\n") fails InputError {
    line: 1,
    message: "there's no column called original",
  }
}

test "a glossary entry needs both sides" {
  expect read_glossary("original,translation\nwater,agua\nfire,\n") fails InputError {
    line: 3,
    message: "an entry needs a word in each language",
  }
}
