// Groups of digits with spaces between them are read as one number, though "132 500 24" is really
// two. Only the original's marks can show where one ends. And only the other text can show that
// "10，000" or "P2" is one word.
import unicode
import ./numerals { Wholes }
import ./ranges { Range }
import ./words { Passage, Word }

// A space inside a number. `range` counts bytes of the text.
data Space { range: Range, digits_before: Size }

fn spaces_in(number: Word, text: Str) -> List<Space> {
  var spaces = List<Space>(), digits_before: Size = 0
  for (offset, char) in unicode.char_indices(number.range.of_text(text)) {
    if unicode.is_digit(char) { digits_before += 1 }
    if char.is_space() {
      start = number.range.start + offset
      spaces.push(Space { range: Range { start, end: start + char.utf8_size() }, digits_before })
    }
  }

  spaces
}

// Returns each space in a number at which a span begins or ends, with that number's key.
fn marked_spaces(original: Passage, span_edges: Set<Size>) -> List<(Text, Space)> {
  original.words.filter(run => run.kind == :number).flat_map(run => {
    spaces_in(run, original.text)
      .filter(space => span_edges.has(space.range.start) or span_edges.has(space.range.end))
      .map(space => (run.key, space))
  })
}

fn starts_of(spaces: [(Text, Space)]) -> Set<Size> {
  Set.of(spaces.map(((_, space)) => space.range.start))
}

fn may_have_wholes(passage: Passage) -> Bool {
  for at in 1..passage.words.size {
    if numerals.may_join(passage.text, passage.words[at - 1], passage.words[at]) { return true }
  }

  false
}

// Returns the keys of the original's numbers and codes, both before and after its marks part them
// at a space. One that's read apart because a mark is inside it is left out.
fn numbers_in(original: Passage, span_edges: Set<Size>) -> Set<Text> {
  joined = Passage(original.text, wholes: Wholes.all())
  partings = starts_of(marked_spaces(joined, span_edges))
  parted = words.split(original.text, partings, Wholes.all())
  cut = Set.of(parted.filter_map(word => {
    is_cut = not word.pieces.is_empty()
      and span_edges.any(edge => word.range.start < edge < word.range.end)
    if is_cut { some(word.key) } else { none }
  }))

  found = original.words + (joined.words + parted).filter(word => not cut.has(word.key))
  Set.of(found.filter(word => word.kind == :number).map(word => word.key))
}

// A text, and the words in it that were read as one because the other text has them.
data Joined { passage: Passage, wholes: Wholes = Wholes.only(Set()) }

fn Joined.parted_at(take self, partings: Set<Size>) -> Passage {
  if partings.is_empty() { @passage } else { Passage(@passage.text, partings, @wholes) }
}

fn read_joined(
  original_text: Str,
  span_edges: Set<Size>,
  translation_text: Str,
) -> (Joined, Joined) {
  claim result.0.passage.text == original_text and result.1.passage.text == translation_text

  (original, translation) = (Passage(original_text), Passage(translation_text))
  if not may_have_wholes(original) and not may_have_wholes(translation) {
    return (Joined { passage: original }, Joined { passage: translation })
  }

  in_original = numbers_in(original, span_edges)
  translated = Passage(translation_text, wholes: Wholes.only(in_original))
  in_both = Wholes.only(Set.of(translated.words.map(word => word.key)).intersection(in_original))
  (
    Joined { passage: Passage(original_text, wholes: in_both), wholes: in_both },
    Joined { passage: translated, wholes: Wholes.only(in_original) },
  )
}

// Splits both texts into words. A space at which a span begins or ends parts two numbers, and so
// does a space at the same place in the same whole run of the translation. `spans` count bytes.
pub fn read_passages(
  original_text: Str,
  spans: [Range],
  translation_text: Str,
) -> (Passage, Passage) {
  claim result.0.text == original_text and result.1.text == translation_text

  span_edges = Set.of(spans.flat_map(span => [span.start, span.end]))
  (original, translation) = read_joined(original_text, span_edges, translation_text)
  in_original = marked_spaces(original.passage, span_edges)
  var places_by_run = Map<Text, Set<Size>>()
  for (run, space) in in_original {
    places_by_run.get_or_insert(run, Set()).add(space.digits_before)
  }

  var in_translation = Set<Size>()
  for run in translation.passage.words {
    places = places_by_run.get(run.key) else continue
    for space in spaces_in(run, translation_text) {
      if places.has(space.digits_before) { in_translation.add(space.range.start) }
    }
  }

  (original.parted_at(starts_of(in_original)), translation.parted_at(in_translation))
}

// A number as it was read. `edges` are the places in its key where a real one could begin or end.
pub type Run { key: Text, edges: Set<Size> }

pub fn Run.new(number: Word, text: Str) -> Run {
  var edges = Set<Size>()
  edges.extend([0, number.key.size])
  for space in spaces_in(number, text) { edges.add(space.digits_before) }
  Run { key: number.key, edges }
}

// Returns true if some whole groups of one run have the same digits as some whole groups of the
// other. So "132 500 24" may share a number with "13 25 00", but not with "2".
pub fn Run.may_share_number(self, other: Run) -> Bool {
  @edges.any(start => other.edges.any(other_start => {
    for size in 1..=min(@key.size - start, other.key.size - other_start) {
      if @key[start + size - 1] != other.key[other_start + size - 1] { break }
      if @edges.has(start + size) and other.edges.has(other_start + size) { return true }
    }

    false
  }))
}
