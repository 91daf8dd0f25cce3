import ./helpers { glossary_of }

// Lists every two mentions of one term.
fn shared(original_text: Str, translation_text: Str, entries: Str = "") -> List<Text> {
  original = Passage(original_text)
  translation = Passage(translation_text)
  found = find_shared(original, translation, glossary_of(entries))
  found.original.flat_map(left => {
    found.translation
      .filter(right => right.term == left.term)
      .map(right => "{original.text_of(left.words)}={translation.text_of(right.words)}")
  })
}

test "glossary entries, numbers, names and addresses are shared" {
  expect shared(
    "Lismore flood: call 132 500 or see ses.nsw.gov.au",
    "فيضان Lismore: ١٣٢٥٠٠ www.ses.nsw.gov.au",
    "flood=فيضان; call=اتصل",
  ) == ["Lismore=Lismore", "flood=فيضان", "132 500=١٣٢٥٠٠", "ses.nsw.gov.au=www.ses.nsw.gov.au"]
}

test "a word that only looks the same in both languages isn't shared" {
  expect shared("Do not come", "Do bão, come") == []
  expect shared("A pie", "A pie") == []
}

test "a mistyped phone number isn't shared" { expect shared("1800 226 226", "1800 226 262") == [] }
