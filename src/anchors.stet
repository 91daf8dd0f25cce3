// Finds the words of the translation that a span's own pairs lead to. All ranges count words.
import ./english
import ./pairs { Pair, Pairing }
import ./ranges { Range }
import ./sureness
import ./words { Passage, Word }

pub data Alignment { original: Passage, translation: Passage, pairing: Pairing }

pub data Anchored {
  span: Range,
  pairs: List<Pair>,  // the pairs that place the span, in the translation's order
  core: Range,        // from the first of their translations to the last
}

// Returns the pairs that these words of the original are in.
pub fn Alignment.pairs_in(self, span: Range) -> List<Pair> {
  claim every pair in result { @pairing.pairs.has(pair) }
  claim every pair in @pairing.pairs {
    if pair.words.original.overlaps(span) { result.has(pair) }
  }

  var owners = @pairing.owners.original[span.start..span.end].filter_map(owner => owner)
  prove every index, pair in @pairing.pairs {
    if pair.words.original.overlaps(span) {
      at = max(pair.words.original.start, span.start)
      @pairing.owners.original[span.start..span.end][at - span.start] == index and owners.has(index)
    }
  }

  owners.dedup()

  owners.map(owner => @pairing.pairs[owner])
}

// Returns the words that the original's word at `at` is paired with.
pub fn Alignment.translation_of(self, at: Size) -> Range? {
  @pairing.pairs[try @pairing.owners.original[at]].words.translation
}

// Returns the words that the translation's word at `at` is paired with.
pub fn Alignment.source_of(self, at: Size) -> Range? {
  @pairing.pairs[try @pairing.owners.translation[at]].words.original
}

// Returns the words in this part of the original that have no pair, apart from fillers.
pub fn Alignment.unpaired_in(self, part: Range) -> List<Word> {
  var unpaired = List<Word>()
  for at in part.start..part.end {
    word = @original.words[at]
    if @pairing.owners.original[at] is none and not english.is_filler(word) { unpaired.push(word) }
  }

  unpaired
}

// Estimates how many words the translation needs for this many of the original's.
pub fn Alignment.translated_size(self, count: Int) -> Int {
  (count * @translation.words.size).ceil_div(@original.words.size)
}

fn hull(pairs: [Pair]) -> Range {
  Range {
    start: pairs[0].words.translation.start,
    end: pairs[pairs.size - 1].words.translation.end,
  }
}

// Returns none if the span has no pair. Stray pairs count only if there are no others, since one
// would stretch the span over whole sentences.
pub fn Alignment.anchor(self, span: Range) -> Anchored? {
  claim if result is some(anchored) {
    anchored.span == span
      and (@pairs_in(span).any(pair => pair.is_stray)
        or sureness.has_all_pairs(self, span, anchored.core))
  }

  var pairs = @pairs_in(span)
  if pairs.is_empty() { return none }
  if pairs.any(pair => not pair.is_stray) { pairs.retain(pair => not pair.is_stray) }
  pairs.sort_by(pair => pair.words.translation.start)
  prove every pair in pairs {
    pairs[0].words.translation.start <= pair.words.translation.start
      and pair.words.translation.end <= pairs[pairs.size - 1].words.translation.end
  } by {
    @pairing.ends_in_order(pair, pairs[pairs.size - 1])
  }

  Anchored { span, pairs, core: hull(pairs) }
}

// Splits the core wherever it has a word that's paired with one outside the span.
pub fn Alignment.unbroken_runs(self, anchored: Anchored) -> List<Range> {
  var runs = List<Range>(), first = 0
  for next in 1..anchored.pairs.size {
    gap_start = anchored.pairs[next - 1].words.translation.end
    gap_end = anchored.pairs[next].words.translation.start
    if @pairing.owners.translation[gap_start..gap_end].any(owner => owner is not none) {
      runs.push(hull(anchored.pairs[first..next]))
      first = next
    }
  }

  runs.push(hull(anchored.pairs[first..]))
  runs
}
