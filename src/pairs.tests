import ./helpers { glossary_of }
import ./search

// Writes each pair as its original words and the position of their translation. A ? follows a pair
// that has rivals, and a ! follows a stray one.
fn paired(original_text: Str, translation_text: Str, entries: Str, spans: [Range] = []) -> Text {
  original = Passage(original_text)
  pairing = pair_words(original, Passage(translation_text), glossary_of(entries), spans)
  pairing.pairs
    .sorted_by(pair => pair.words.original.start)
    .map(pair => {
      flag = if pair.is_stray { "!" } else if pair.rivals.is_empty() { "" } else { "?" }
      "{original.text_of(pair.words.original)}@{pair.words.translation.start}{flag}"
    })
    .join(" ")
}

test "neighbors tell repeated words apart, even when clauses swap" {
  expect paired("Call 000 for fire, call 112 for flood", "112 llame, 000 llame", "call=llame")
    == "Call@3 000@2 call@1 112@0"
}

test "neighbors outweigh the order of sentences" {
  expect paired(
    "Boil water. Store water.",
    "Guarde agua. Hierva agua.",
    "boil=hierva; store=guarde; water=agua",
  ) == "Boil@2 water@3 Store@0 water@1"
}

test "without neighbors, the sentence decides" {
  expect paired("Leave. Leave.", "Por favor salga. Salga.", "leave=salga") == "Leave@2 Leave@3"
}

test "a choice that nothing settles is kept as a rival" {
  expect paired("water", "agua o agua", "water=agua") == "water@0?"
  expect paired("water or water", "agua", "water=agua") == "water@0?"
}

test "a lone match in another sentence is stray" {
  expect paired("Boil water. Wait.", "Hiérvala. Espere el agua.", "water=agua") == "water@3!"
}

test "a word isn't paired with part of a longer one that has a pair" {
  expect paired("water in a flood", "洪水中的水", "water=水; flood=洪水") == "water@4 flood@0"
}

test "a phrase beats its words, unless a span cuts it" {
  entries = "flood warning=alerta de crecida; flood=crecida; warning=alerta"
  expect paired("flood warning", "alerta de crecida", entries) == "flood warning@0"
  expect paired("flood warning", "alerta de crecida", entries, [Range { start: 0, end: 1 }])
    == "flood@2 warning@0"
}

// The words that compete are a word's two synonyms, or two words with the same translation.
test "a pair that its neighbors speak against has a rival, however long its words are" {
  near = each("p", "p p", "p p p")
  far = each("q", "q q", "q q q")
  two = each("{near} 1, {far} 2", "2 {far}, 1 {near}")
  (original, translation, entries) =
    each(("w 1, 2", two, "w={near}; w={far}"), (two, "w 1, 2", "{near}=w; {far}=w"))
  (from, to) = (Passage(original), Passage(translation))
  for pair in pair_words(from, to, glossary_of(entries), []).pairs {
    texts = [from.text_of(pair.words.original), to.text_of(pair.words.translation)]
    if texts.has(far) { expect not pair.rivals.is_empty() }
  }
}

table Token | text: Str {
  a         | "a "
  b         | "b "
  seven     | "7 "
  comma     | ", "
  stop      | "! "
}

test "no word is in two pairs" (left: List<Token>, right: List<Token>) {
  original = Passage(left.map(token => token.text).join(""))
  translation = Passage(right.map(token => token.text).join(""))
  pairs = pair_words(original, translation, glossary_of("a=b; a b=a; b=b a"), []).pairs
  for index, pair in pairs {
    for other in pairs[..index] {
      expect not pair.words.original.overlaps(other.words.original)
      expect not pair.words.translation.overlaps(other.words.translation)
    }
  }
}

// Up to this size, every occurrence of a term is compared with every other.
type ShortText = List<Token> where it.size <= search.width

// The claims would allow a pairing with no pairs.
test "two words that could be paired aren't both left over" (left: ShortText, right: ShortText) {
  original = Passage(left.map(token => token.text).join(""))
  translation = Passage(right.map(token => token.text).join(""))
  owners = pair_words(original, translation, glossary_of("a=b; a b=a; b=b a"), []).owners
  for from, word in original.words {
    for to, other in translation.words {
      can_pair = "{word.key}={other.key}" is "a=b" | "7=7"
      if can_pair {
        expect owners.original[from] is not none or owners.translation[to] is not none
      }
    }
  }
}
