fn hit_texts(hits: [Hit], text: Str) -> List<Text> {
  passage = words.Passage(text)
  hits.map(hit => "{passage.text_of(hit.words)}")
}

// Searches for the phrase as each side of an entry, since both sides follow the same rules.
fn found(phrase: Str, text: Str) -> List<Text> {
  var glossary = Glossary()
  glossary.add(phrase, phrase)
  originals = glossary.find_originals(words.split(text))
  expect glossary.find_translations(words.split(text), originals) == originals
  hit_texts(originals, text)
}

test "a word matches whole, in any case" {
  expect found("flood", "Flood, floods or FLOOD") == ["Flood", "FLOOD"]
}

test "a star allows a prefix or an ending" {
  expect found("evacu*", "Evacuate to the evacuation centre") == ["Evacuate", "evacuation"]
  expect found("*fire", "fire, bushfire, fires") == ["fire", "bushfire"]
  expect found("*فيضان*", "والفيضانات") == ["والفيضانات"]
  expect found("kit* de emergencia", "kits de emergencia") == ["kits de emergencia"]
}

test "a star doesn't stand for the rest of an address or a negation" {
  expect found("flood*", "floodsafe.com.au has flood advice") == ["flood"]
  expect found("can*", "cannot cancel") == ["cancel"]
  expect found("no*", "no, not nothing") == ["no", "not", "nothing"]
}

test "a phrase is found in text that has no spaces" {
  expect found("应急包", "准备好应急包。") == ["应急包"]
}

test "a phrase doesn't run across punctuation that it lacks" {
  expect found("leave now", "Do not leave. Now wait. Leave") == []
  expect found("St. Kilda", "St. Kilda or St Kilda") == ["St. Kilda", "St Kilda"]
}

test "a phrase with a dot in it matches in any case" {
  expect found("p.m.", "6 p.m. or 6 P.M.") == ["p.m.", "P.M."]
  expect found("st. kilda", "St. Kilda") == ["St. Kilda"]
}

test "a phrase runs across the last dot of a time" {
  expect found(each("6 pm Monday", "6 p.m. monday"), "6 p.m. Monday") == ["6 p.m. Monday"]
}

test "the row for a.m. doesn't match the verb" {
  expect found("a.m.", "I am out at 6 am or six am") == ["am", "am"]
}

test "a phrase is found whatever its case and the text's, and whatever is between its words" {
  between = each(" ", ".", ". ", ", ", "-", " - ", "'", "/", " (", ": ", "! ")
  phrase = "{each("a", "A")}{between}{each("b", "B")}"
  text = "{each("a", "A")}{between}{each("b", "B")}"
  expect found(phrase, text) == [text]
}

test "only entries that are in the original are looked for in the translation" {
  var glossary = Glossary()
  glossary.add("water", "agua")
  glossary.add("fire", "fuego")
  originals = glossary.find_originals(words.split("fire"))
  hits = glossary.find_translations(words.split("agua y fuego"), originals)
  expect hit_texts(hits, "agua y fuego") == ["fuego"]
}

test "each side of an entry needs a word" {
  var glossary = Glossary()
  expect glossary.add("*", "agua") fails NoWords {}
  expect glossary.add("water", "") fails NoWords {}
}

test "only an original may be one sign alone" {
  var glossary = Glossary()
  glossary.add("$", "dólares")
  expect glossary.add(each("°", "$$", "$*"), "dólares") fails NoWords {}
  expect glossary.add("dollars", "$") fails NoWords {}
}

// Each of these is the start, the end or the middle of another.
type Stem = a | b | ab | ba | aba

data Starred { before: Bool, stem: Stem, after: Bool }

type Row = List<Starred> where 1 <= it.size <= 2

fn Starred.written(self) -> Text {
  "{if @before { "*" } else { "" }}{@stem.name}{if @after { "*" } else { "" }}"
}

// Tries every prefix and ending that a stem can have.
fn Starred.stands_for(self, word: Stem) -> Bool {
  extras: List<Text> = ["", "a", "b", "ab", "ba"]
  prefixes = if @before { extras[..] } else { extras[..1] }
  endings = if @after { extras[..] } else { extras[..1] }
  prefixes.any(prefix => endings.any(ending => "{prefix}{@stem.name}{ending}" == word.name))
}

// The claims would allow a search that misses an entry.
test "the search finds all that a plain one does" (rows: List<Row>, stems: List<Stem>) {
  var glossary = Glossary(), expected = List<Hit>()
  for entry, row in rows {
    phrase = row.map(word => word.written()).join(" ")
    glossary.add(phrase, phrase)
    for start in 0..=stems.size - row.size {
      if List.filled_by(row.size, at => row[at].stands_for(stems[start + at])).all(fits => fits) {
        expected.push(Hit { entry, words: Range { start, end: start + row.size } })
      }
    }
  }

  text = words.split(stems.map(stem => stem.name).join(" "))
  originals = glossary.find_originals(text)
  for hits in [originals, glossary.find_translations(text, originals)] {
    expect hits.sorted_by(hit => (hit.entry, hit.words.start)) == expected
  }
}
