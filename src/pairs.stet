// Pairs words of an original with words of its translation. Where a term occurs more than once, its
// neighbors decide which occurrence goes with which.
import ./evidence
import ./glossary { Glossary }
import ./neighbors
import ./ranges { Range }
import ./terms
import ./words { Passage }

// A repeated term is compared with this many occurrences on each side of where it's expected, which
// keeps a long text from taking quadratic time.
const search_width = 24

// A smaller lead in likeness doesn't settle a choice between two occurrences.
const clear_lead = 2

// Both ranges count words.
pub data Match { original: Range, translation: Range }

pub spec fn Match.is_genuine(
  self,
  original: Passage,
  translation: Passage,
  glossary: Glossary,
) -> Bool {
  evidence.is_genuine(original, @original, translation, @translation, glossary)
}

pub data Pair {
  words: Match,
  is_stray: Bool,       // It's in another sentence, and no neighbor agrees with it.
  rivals: List<Match>,  // These would have used the same words about as well.
}

data Candidate {
  words: Match,
  likeness: Int,
  cuts_span: Bool,  // A span starts or ends inside its phrase.
  drift: Int,       // how far it is from where it would be if the word order were kept
}

fn Candidate.size(self) -> Int { @words.original.size() + @words.translation.size() }

fn Candidate.is_stray(self) -> Bool { @likeness == 0 }

// The lowest is chosen first.
fn Candidate.rank(self) -> (Bool, Bool, Int, Int, Int) {
  (@is_stray(), @cuts_span, -@size(), -@likeness, @drift)
}

fn Candidate.clearly_beats(self, other: Candidate) -> Bool {
  @size() > other.size() or @likeness >= other.likeness + clear_lead
}

fn candidates_for(
  original: Passage,
  translation: Passage,
  glossary: Glossary,
  span_edges: Set<Size>,
) -> List<Candidate> {
  claim every candidate in result { candidate.words.is_genuine(original, translation, glossary) }

  shared = terms.find_shared(original, translation, glossary)
  around_original = neighbors.survey(shared.original, original.words)
  around_translation = neighbors.survey(shared.translation, translation.words)
  var by_term = Map<Size, List<Size>>()
  for index, mention in shared.translation {
    invariant every term, indexes in by_term {
      every each in indexes { each < index and shared.translation[each].term == term }
    }

    by_term.get_or_insert(mention.term, []).push(index)
  }

  var candidates = List<Candidate>()
  for index, mention in shared.original {
    invariant every each in candidates { each.words.is_genuine(original, translation, glossary) }

    occurrences = by_term.get(mention.term) else panic("a shared term is in both texts")
    expected = mention.words.start * translation.words.size / original.words.size
    middle = occurrences.partition_point(each => shared.translation[each].words.start < expected)
    var cuts_span = false
    for at in mention.words.start + 1..mention.words.end {
      if span_edges.has(at) { cuts_span = true }
    }

    for other in occurrences[max(middle - search_width, 0)..].first_items(2 * search_width) {
      invariant every each in candidates { each.words.is_genuine(original, translation, glossary) }

      found = shared.translation[other].words
      candidates.push(Candidate {
        words: Match { original: mention.words, translation: found },
        likeness: around_original[index].likeness(around_translation[other]),
        cuts_span,
        drift: (found.start - expected).abs(),
      })
    }
  }

  candidates
}

// Says which pair, if any, each word is in.
pub data Owners { original: List<Size?>, translation: List<Size?> }

fn Owners.of(self, words: Match) -> List<Size> {
  var found = List<Size>()
  for owner in @original[words.original.start..words.original.end] {
    found.push_unique(owner else continue)
  }

  for owner in @translation[words.translation.start..words.translation.end] {
    found.push_unique(owner else continue)
  }

  found
}

fn Owners.assign(edit self, words: Match, pair: Size) {
  for at in words.original.start..words.original.end { @original[at] = pair }
  for at in words.translation.start..words.translation.end { @translation[at] = pair }
}

// No word is in two pairs.
pub data Pairing { pairs: List<Pair>, owners: Owners }

fn Match.overlaps_on_both_sides(self, other: Match) -> Bool {
  @original.overlaps(other.original) and @translation.overlaps(other.translation)
}

// `spans` are the marked words of the original. A phrase that's only partly marked is paired word
// by word, if the glossary allows.
pub fn pair_words(
  original: Passage,
  translation: Passage,
  glossary: Glossary,
  spans: [Range],
) -> Pairing {
  claim every pair in result.pairs { pair.words.is_genuine(original, translation, glossary) }

  span_edges = Set.of(spans.flat_map(span => [span.start, span.end]))
  var candidates = candidates_for(original, translation, glossary, span_edges)
  candidates.sort_by(candidate => candidate.rank())

  var chosen = List<Candidate>(), pairs = List<Pair>()
  var owners = Owners {
    original: List.filled(original.words.size, none),
    translation: List.filled(translation.words.size, none),
  }

  for candidate in candidates {
    invariant every pair in pairs { pair.words.is_genuine(original, translation, glossary) }

    if not owners.of(candidate.words).is_empty() { continue }
    owners.assign(candidate.words, pairs.size)
    chosen.push(candidate)
    pairs.push(Pair { words: candidate.words, is_stray: candidate.is_stray(), rivals: [] })
  }

  for candidate in candidates {
    invariant every pair in pairs { pair.words.is_genuine(original, translation, glossary) }

    winners = owners.of(candidate.words)
    if winners.any(winner => chosen[winner].clearly_beats(candidate)) { continue }
    for winner in winners {
      invariant every pair in pairs { pair.words.is_genuine(original, translation, glossary) }

      if not candidate.words.overlaps_on_both_sides(pairs[winner].words) {
        pairs[winner].rivals.push(candidate.words)
      }
    }
  }

  Pairing { pairs, owners }
}
