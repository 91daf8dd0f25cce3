// Glossaries and checks that the tests share.
import ./carry { Carried, Verdict }
import ./decisions { Decision, Decisions }
import ./glossary { Glossary }
import ./marks

// Reads entries written as "water=agua; leave now=salga ahora".
pub fn glossary_of(entries: Str) -> Glossary {
  var glossary = Glossary()
  for entry in entries.split(';') {
    (original, some(translation)) = entry.cut('=') else continue
    glossary.add(original, translation)
  }

  glossary
}

// Every test carries its notices through here. `entries` are as for `glossary_of`.
pub fn carried(
  original: Str,
  translation: Str,
  entries: Str = "",
  decided: List<Decision> = [],
) -> Carried {
  result = carry.carry(marks.parse(original), translation, glossary_of(entries), Decisions(decided))
  expect result.verdicts.all(verdict => verdict.outcome is :placed(_) or verdict.doubts.is_empty())
  result
}

// Returns what became of the original's first span.
pub fn verdict_on(original: Str, translation: Str, entries: Str = "") -> Verdict {
  carried(original, translation, entries).verdicts[0]
}

// What a test asks of every span, apart from its place.
pub type Confidence = either | sure | weak

// Strips the marks from `expected`, and checks that they're put back.
pub fn expect_marks(
  original: Str,
  expected: Str,
  entries: Str = "",
  confidence: Confidence = :either,
) {
  Carried { marked, verdicts } = carried(original, marks.parse(expected).text, entries)
  expect marked == expected
  match confidence {
    :either => {}
    :sure => expect not verdicts.any(verdict => verdict.needs_review())
    :weak => expect verdicts.all(verdict => not verdict.doubts.is_empty())
  }
}

pub fn expect_sure(original: Str, expected: Str, entries: Str = "") {
  expect_marks(original, expected, entries, :sure)
}

pub fn expect_weak(original: Str, expected: Str, entries: Str = "") {
  expect_marks(original, expected, entries, :weak)
}

pub fn bold_if(is_bold: Bool, text: Str) -> Text {
  if is_bold { "<b>{text}</b>" } else { text }
}
