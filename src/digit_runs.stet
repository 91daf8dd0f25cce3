// Groups of digits with spaces between them are read as one number, though "132 500 24" is really
// two. Only the original's marks can show where one ends.
import unicode
import ./ranges { Range }
import ./words { Passage, Word }

// A space inside a number. `range` counts bytes of the text.
data Space { range: Range, digits_before: Size }

fn spaces_in(number: Word, text: Str) -> List<Space> {
  var spaces = List<Space>(), digits_before: Size = 0
  for (offset, char) in unicode.char_indices(number.range.of_text(text)) {
    if unicode.is_digit(char) { digits_before += 1 }
    if char.is_space() {
      start = number.range.start + offset
      spaces.push(Space { range: Range { start, end: start + char.utf8_size() }, digits_before })
    }
  }

  spaces
}

fn parted_at(take passage: Passage, partings: Set<Size>) -> Passage {
  if partings.is_empty() { passage } else { Passage(passage.text, partings) }
}

// Splits both texts into words. A space at which a span begins or ends parts two numbers, and so
// does a space at the same place in the same whole run of the translation. `spans` count bytes.
pub fn read_passages(
  original_text: Str,
  spans: [Range],
  translation_text: Str,
) -> (Passage, Passage) {
  claim result.0.text == original_text and result.1.text == translation_text

  original = Passage(original_text)
  span_edges = Set.of(spans.flat_map(span => [span.start, span.end]))
  var in_original = Set<Size>(), places_by_run = Map<Text, Set<Size>>()
  for run in original.words {
    if run.kind != :number { continue }
    for space in spaces_in(run, original.text) {
      if span_edges.has(space.range.start) or span_edges.has(space.range.end) {
        in_original.add(space.range.start)
        places_by_run.get_or_insert(run.key, Set()).add(space.digits_before)
      }
    }
  }

  translation = Passage(translation_text)
  var in_translation = Set<Size>()
  for run in translation.words {
    places = places_by_run.get(run.key) else continue
    for space in spaces_in(run, translation.text) {
      if places.has(space.digits_before) { in_translation.add(space.range.start) }
    }
  }

  (parted_at(original, in_original), parted_at(translation, in_translation))
}

// A number as it was read. `edges` are the places in its key where a real one could begin or end.
pub type Run { key: Text, edges: Set<Size> }

pub fn Run.new(number: Word, text: Str) -> Run {
  var edges = Set<Size>()
  edges.extend([0, number.key.size])
  for space in spaces_in(number, text) { edges.add(space.digits_before) }
  Run { key: number.key, edges }
}

// Returns true if some whole groups of one run have the same digits as some whole groups of the
// other. So "132 500 24" may share a number with "13 25 00", but not with "2".
pub fn Run.may_share_number(self, other: Run) -> Bool {
  @edges.any(start => other.edges.any(other_start => {
    for size in 1..=min(@key.size - start, other.key.size - other_start) {
      if @key[start + size - 1] != other.key[other_start + size - 1] { break }
      if @edges.has(start + size) and other.edges.has(other_start + size) { return true }
    }

    false
  }))
}
