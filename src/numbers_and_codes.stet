// Splits an original and its translation into words together, since neither text alone shows where
// each of its numbers and codes ends.
//
// Each text is first split by itself, which is all that most notices need. Two steps may then split
// it again:
// 1. `join_wholes` reads `P2` or `10，000` as one word, where the other text has it too.
// 2. `part_numbers` reads `132 500 24` as two numbers, where a mark of the original parts them.
import unicode
import ./numerals { Wholes }
import ./ranges { Range }
import ./words { Passage, Word }

// A space inside a number. `range` counts bytes of the text.
pub data Space { range: Range, digits_before: Size }

pub fn spaces_in(number: Word, text: Str) -> List<Space> {
  var spaces = List<Space>(), digits_before: Size = 0
  for (offset, char) in unicode.char_indices(number.range.of_text(text)) {
    if unicode.is_digit(char) { digits_before += 1 }
    if char.is_space() {
      start = number.range.start + offset
      spaces.push(Space { range: Range { start, end: start + char.utf8_size() }, digits_before })
    }
  }

  spaces
}

// Returns each space in a number at which a span begins or ends, with that number's key.
fn marked_spaces(original: Passage, span_edges: Set<Size>) -> List<(Text, Space)> {
  original.words.filter(run => run.kind == :number).flat_map(run => {
    spaces_in(run, original.text)
      .filter(space => span_edges.has(space.range.start) or span_edges.has(space.range.end))
      .map(space => (run.key, space))
  })
}

fn starts_of(spaces: [(Text, Space)]) -> Set<Size> {
  Set.of(spaces.map(((_, space)) => space.range.start))
}

// A text as it has been split so far, and the wholes that it was split with.
data Draft { passage: Passage, wholes: Wholes = Wholes.only(Set()) }

fn Draft.new(text: Str, take wholes: Wholes) -> Draft {
  claim result.passage.text == text

  Draft { passage: Passage(text, wholes: wholes), wholes }
}

fn Draft.parted_at(take self, partings: Set<Size>) -> Passage {
  if partings.is_empty() { @passage } else { Passage(@passage.text, partings, @wholes) }
}

fn may_have_wholes(passage: Passage) -> Bool {
  for at in 1..passage.words.size {
    if numerals.may_join(passage.text, passage.words[at - 1], passage.words[at]) { return true }
  }

  false
}

fn numeral_keys(passage: Passage) -> Set<Text> {
  Set.of(passage.words.filter_map(word => if word.kind == :number { word.key } else { none }))
}

// Returns the keys of the wholes that have a mark inside them.
fn cut_keys(passage: Passage, span_edges: Set<Size>) -> Set<Text> {
  Set.of(passage.words.filter_map(word => {
    is_cut = not word.pieces.is_empty()
      and span_edges.any(edge => word.range.start < edge < word.range.end)
    if is_cut { word.key } else { none }
  }))
}

// Returns every key that a number or a code of the original could have. It takes three readings to
// find them all:
// - `apart` joins no wholes, so it has the 10 and the 000 of `10，000`.
// - `joined` joins them all, so it has 10000.
// - `parted` also parts numbers at the marks, so it finds that 10000 in `<b>10，000</b> 24`.
// A whole that still has a mark inside it, as `M<b>1</b>` does, has to stay apart.
fn possible_keys(apart: Passage, span_edges: Set<Size>) -> Set<Text> {
  joined = Draft(apart.text, Wholes.all())
  joined_keys = numeral_keys(joined.passage)
  marked = starts_of(marked_spaces(joined.passage, span_edges))
  parted = joined.parted_at(marked)
  joined_keys.union(numeral_keys(parted))
    .difference(cut_keys(parted, span_edges))
    .union(numeral_keys(apart))
}

// The translation joins whatever the original could have. Then the original joins just those of
// them that the translation turned out to have.
fn join_wholes(
  take original: Passage,
  take translation: Passage,
  span_edges: Set<Size>,
) -> (Draft, Draft) {
  claim result.0.passage.text == old original.text and result.1.passage.text == old translation.text

  if not may_have_wholes(original) and not may_have_wholes(translation) {
    return (Draft { passage: original }, Draft { passage: translation })
  }

  possible = possible_keys(original, span_edges)
  translated = Draft(translation.text, Wholes.only(possible))
  in_both = Set.of(translated.passage.words.map(word => word.key)).intersection(possible)
  (Draft(original.text, Wholes.only(in_both)), translated)
}

// A space at which a span begins or ends parts two numbers, and so does a space at the same place
// in the same whole run of the translation.
fn part_numbers(
  take original: Draft,
  take translation: Draft,
  span_edges: Set<Size>,
) -> (Passage, Passage) {
  claim result.0.text == old original.passage.text and result.1.text == old translation.passage.text

  in_original = marked_spaces(original.passage, span_edges)
  var places_by_run = Map<Text, Set<Size>>()
  for (run, space) in in_original {
    places_by_run.get_or_insert(run, Set()).add(space.digits_before)
  }

  var in_translation = Set<Size>()
  for run in translation.passage.words {
    places = places_by_run.get(run.key) else continue
    for space in spaces_in(run, translation.passage.text) {
      if places.has(space.digits_before) { in_translation.add(space.range.start) }
    }
  }

  (original.parted_at(starts_of(in_original)), translation.parted_at(in_translation))
}

// Splits both texts into words. `spans` count bytes.
pub fn read_passages(
  original_text: Str,
  spans: [Range],
  translation_text: Str,
) -> (Passage, Passage) {
  claim result.0.text == original_text and result.1.text == translation_text

  span_edges = Set.of(spans.flat_map(span => [span.start, span.end]))
  (original, translation) =
    join_wholes(Passage(original_text), Passage(translation_text), span_edges)
  part_numbers(original, translation, span_edges)
}
