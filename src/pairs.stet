// Pairs words of an original with words of its translation.
//
// terms.stet finds what both texts mention. The hard part is a term that's mentioned more than
// once, since each mention has to get the right one of its copies. That takes these steps:
// 1. search.stet lists the copies that are worth comparing with each mention. Each is a candidate.
// 2. Three kinds of evidence are gathered for each candidate, apart from one another:
//    - Its kinship, from sentences.stet, says whether its two sentences or lines go together.
//    - Its fit, from phrases.stet, says whether it keeps a phrase's words side by side within them.
//      That module lists the ways to place each phrase, and seating.stet deduces which are left.
//    - Its likeness, from neighbors.stet, says how many of the same terms are around both.
// 3. candidates.stet ranks them by that evidence. `choose` pairs the best first, and notes as a
//    pair's rivals the losers that it has no clear lead over.
// 4. A sign, an "am" or a "pm" has to follow its number, whose pair is known only now. If
//    companions.stet finds candidates that don't, the choice is made again without them.
// 5. Once a span is placed, doubts.stet sends it to review if a rival would have moved it. A rival
//    that lost only by its position counts just if order.stet finds that the order has changed.
import ./candidates { Candidate, candidates_for }
import ./companions
import ./evidence
import ./glossary { Glossary }
import ./ranges { Range }
import ./words { Passage }

// Both ranges count words.
pub data Match { original: Range, translation: Range }

pub spec fn Match.is_genuine(
  self,
  original: Passage,
  translation: Passage,
  glossary: Glossary,
) -> Bool {
  evidence.is_genuine(original, @original, translation, @translation, glossary)
}

pub data Pair {
  words: Match,
  is_stray: Bool,  // It's in another sentence, and no neighbor agrees with it or a name disagrees.
  rivals: List<Match>,  // These would have used the same words about as well.
  position_rivals: List<Match>,  // So would these, but for their position.
}

// Says which pair, if any, each word is in.
pub data Owners { original: List<Size?>, translation: List<Size?> }

spec fn is_among(at: Int, part: Range) -> Bool { part.start <= at < part.end }

// On one side, each pair has some words, and a word's owner is the pair that it's in.
pub spec fn are_owners_of(owners: [Size?], parts: [Range]) -> Bool {
  (every pair, part in parts {
    part.start < part.end <= owners.size and every at in part.start..part.end { owners[at] == pair }
  })
    and every at, owner in owners {
      if owner is some(pair) { pair < parts.size and is_among(at, parts[pair]) }
    }
}

spec fn Owners.agree_with(self, pairs: [Pair]) -> Bool {
  are_owners_of(@original, pairs.map(pair => pair.words.original))
    and are_owners_of(@translation, pairs.map(pair => pair.words.translation))
}

spec fn is_free(owners: [Size?], part: Range) -> Bool {
  every at in part.start..part.end { owners.get(at) == some(none) }
}

pub fn Owners.new(original: Passage, translation: Passage) -> Owners {
  Owners {
    original: List.filled(original.words.size, none),
    translation: List.filled(translation.words.size, none),
  }
}

pub fn Owners.of(self, words: Match) -> List<Size> {
  claim if result.is_empty() {
    is_free(@original, words.original) and is_free(@translation, words.translation)
  }

  var found = List<Size>()
  for owner in @original[words.original.start..words.original.end] {
    found.push_unique(owner else continue)
  }

  for owner in @translation[words.translation.start..words.translation.end] {
    found.push_unique(owner else continue)
  }

  found
}

spec fn is_assigned(after: [Size?], before: [Size?], part: Range, pair: Size) -> Bool {
  after.size == before.size and every at in 0..after.size {
    after[at] == if is_among(at, part) { pair } else { before[at] }
  }
}

pub fn Owners.assign(edit self, words: Match, pair: Size) {
  claim is_assigned(@original, old @original, words.original, pair)
  claim is_assigned(@translation, old @translation, words.translation, pair)

  for at in words.original.start..words.original.end { @original[at] = pair }
  for at in words.translation.start..words.translation.end { @translation[at] = pair }
}

// No word is in two pairs.
pub type Pairing { pub readonly pairs: List<Pair>, pub readonly owners: Owners }
  claim @owners.agree_with(@pairs)

// Since translations don't overlap, the one that starts last also ends last.
pub proof fn Pairing.ends_in_order(self, first: Pair, second: Pair) {
  require @pairs.has(first), @pairs.has(second)
  require first.words.translation.start <= second.words.translation.start
  claim first.words.translation.end <= second.words.translation.end
}

fn Match.overlaps_on_both_sides(self, other: Match) -> Bool {
  @original.overlaps(other.original) and @translation.overlaps(other.translation)
}

spec fn is_offered(words: Match, candidates: [Candidate]) -> Bool {
  any candidate in candidates { candidate.words == words }
}

// Takes each candidate whose words are still free, so the best have to come first.
fn choose(original: Passage, translation: Passage, candidates: [Candidate]) -> Pairing {
  proved require every candidate in candidates {
    Match { original: from, translation: to } = candidate.words
    from.start < from.end <= original.words.size and to.start < to.end <= translation.words.size
  }

  claim every pair in result.pairs { is_offered(pair.words, candidates) }

  var chosen = List<Candidate>(), pairs = List<Pair>()
  var owners = Owners(original, translation)
  for candidate in candidates {
    // This is why no word ends up in two pairs.
    invariant owners.agree_with(pairs)

    if not owners.of(candidate.words).is_empty() { continue }
    owners.assign(candidate.words, pairs.size)
    chosen.push(candidate)
    pairs.push(Pair {
      words: candidate.words,
      is_stray: candidate.is_stray(),
      rivals: [],
      position_rivals: [],
    })
  }

  for candidate in candidates {
    winners = owners.of(candidate.words)
    leads = winners.map(winner => chosen[winner].lead_over(candidate))
    if leads.has(:by_words) { continue }
    for winner in winners {
      if candidate.words.overlaps_on_both_sides(pairs[winner].words) { continue }
      if leads.has(:by_position) {
        pairs[winner].position_rivals.push(candidate.words)
      } else {
        pairs[winner].rivals.push(candidate.words)
      }
    }
  }

  Pairing { pairs, owners }
}

// `spans` are the marked words of the original. A phrase that's only partly marked is paired word
// by word, if the glossary allows.
pub fn pair_words(
  original: Passage,
  translation: Passage,
  glossary: Glossary,
  spans: [Range],
) -> Pairing {
  claim every pair in result.pairs { pair.words.is_genuine(original, translation, glossary) }

  span_edges = Set.of(spans.flat_map(span => [span.start, span.end]))
  var candidates = candidates_for(original, translation, glossary, span_edges)
  candidates.sort_by(candidate => candidate.rank())
  prove every each in candidates { each.words.is_genuine(original, translation, glossary) }
  draft = choose(original, translation, candidates)

  // The draft shows where the numbers went, and so which matches of their companions are wrong.
  // Leaving those out frees words for other candidates, so everything is chosen again.
  intruders = companions.find_intruders(
    original,
    translation,
    draft,
    candidates.map(candidate => candidate.words),
  )
  if intruders.is_empty() { return draft }
  candidates.retain(candidate => not intruders.has(candidate.words))
  prove every each in candidates { each.words.is_genuine(original, translation, glossary) }
  choose(original, translation, candidates)
}
