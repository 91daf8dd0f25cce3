// Glossaries and checks that the tests share.
import ./carry { Verdict }
import ./glossary { Glossary }
import ./marks

// Reads entries written as "water=agua; leave now=salga ahora".
pub fn glossary_of(entries: Str) -> Glossary {
  var glossary = Glossary()
  for entry in entries.split(';') {
    (original, some(translation)) = entry.cut('=') else continue
    glossary.add(original, translation)
  }

  glossary
}

// Strips the marks from `expected`, and checks that they're put back.
fn restore_marks(original: Str, expected: Str, entries: Str) -> List<Verdict> {
  carried = carry.carry(marks.parse(original), marks.parse(expected).text, glossary_of(entries))
  expect carried.marked == expected
  carried.verdicts
}

pub fn expect_sure(original: Str, expected: Str, entries: Str = "") {
  expect not restore_marks(original, expected, entries).any(verdict => verdict.needs_review())
}

pub fn expect_weak(original: Str, expected: Str, entries: Str = "") {
  expect restore_marks(original, expected, entries).all(verdict => not verdict.doubts.is_empty())
}

pub fn bold_if(is_bold: Bool, text: Str) -> Text {
  if is_bold { "<b>{text}</b>" } else { text }
}
