// Gathers the evidence for each way to pair a mention, and weighs it. The top of pairs.stet says
// how the kinds of evidence fit together.
import ./glossary { Glossary }
import ./neighbors { Likeness }
import ./pairs { Match }
import ./phrases { Phrasing }
import ./ranges { Range }
import ./search
import ./seating { Fit }
import ./sentences { Distance, Kinship, Layout }
import ./terms { Shared }
import ./words { Passage }

// A smaller lead in likeness doesn't settle a choice between two copies.
const clear_lead = 2

pub type Candidate {
  pub readonly words: Match,
  likeness: Likeness,
  kinship: Kinship,
  fit: Fit,
  sentences: (Size, Size),  // in the original and in the translation
  cuts_span: Bool,          // A span starts or ends inside its phrase.
  drift: Int,               // how far it is from where it would be if the word order were kept
}

fn Candidate.size(self) -> Int { @words.original.size() + @words.translation.size() }

pub fn Candidate.is_stray(self) -> Bool {
  @kinship.is_foreign or (@likeness.total == 0 and not @kinship.is_named())
}

// What counts against a candidate, from the worst down. The lowest rank is chosen first, so a field
// matters only if those above it are equal.
pub data Rank {
  is_stray: Bool,
  cuts_span: Bool,
  shortness: Int,  // A phrase beats its words.
  distance: Distance,
  is_ruled_out: Bool,
  unlikeness: Int,
  drift: Int,
}

Rank is Ordered

pub fn Candidate.rank(self) -> Rank {
  Rank {
    is_stray: @is_stray(),
    cuts_span: @cuts_span,
    shortness: -@size(),
    distance: @kinship.distance(),
    is_ruled_out: @fit == :ruled_out,
    unlikeness: -@likeness.total,
    drift: @drift,
  }
}

// What settles a choice between two candidates, if anything does.
pub type Lead = no_lead | by_position | by_words

// Says why this candidate, which was chosen, is more likely right than another that wanted one of
// its words. The first rule that has an answer decides.
//
// A rank has to choose even when nothing is known, while a lead says whether the choice can be
// trusted. So the same evidence counts differently:
// - Sparing a span, keeping the word order and being a longer synonym only break ties, and give no
//   lead. Nor does it help that the other is stray, unless a name speaks against it.
// - Phrases come after bonds in a rank. They're seated within one sentence of each text, so they
//   mustn't send a word to another sentence. Here they come first, since a copy that its phrase
//   rules out is no rival, however close its sentence is.
pub fn Candidate.lead_over(self, other: Candidate) -> Lead {
  @lead_by_names(other)
    else @lead_by_length(other)
    else @lead_by_phrases(other)
    else @lead_by_bonds(other)
    else @lead_by_neighbors(other)
}

// A candidate that joins two different towns' sentences loses to one that doesn't.
fn Candidate.lead_by_names(self, other: Candidate) -> Lead? {
  if @kinship.is_foreign == other.kinship.is_foreign { return none }
  if @kinship.is_foreign { :no_lead } else { :by_words }
}

fn reads_more_than(part: Range, other: Range) -> Bool {
  part.overlaps(other) and part.size() > other.size()
}

// Length settles a choice between a phrase and a part of it, but not between two synonyms.
fn Candidate.lead_by_length(self, other: Candidate) -> Lead? {
  reads_more = reads_more_than(@words.original, other.words.original)
    or reads_more_than(@words.translation, other.words.translation)
  if reads_more and @size() > other.size() { :by_words } else { none }
}

// Where the phrases are tied, or speak against this copy, the neighbors can't settle it either.
fn Candidate.lead_by_phrases(self, other: Candidate) -> Lead? {
  if other.fit == :ruled_out and @fit != :ruled_out { return :by_words }
  is_doubted = @sentences == other.sentences and (other.fit == :tied or @fit == :ruled_out)
  if is_doubted { :no_lead } else { none }
}

fn Candidate.is_closer_than(self, other: Candidate) -> Bool {
  @kinship.distance() < other.kinship.distance()
}

fn Candidate.has_better_neighbors(self, other: Candidate) -> Bool {
  @likeness.in_clause >= other.likeness.in_clause + clear_lead
}

// A closer bond settles it, unless the other has one too. Only a name's overrules the neighbors.
fn Candidate.lead_by_bonds(self, other: Candidate) -> Lead? {
  if @sentences == other.sentences { return none }
  if other.is_closer_than(self) { return :no_lead }
  is_disputed = other.kinship.has_sentence_bond()
    or (not @kinship.is_named() and other.has_better_neighbors(self))
  if @is_closer_than(other) and not is_disputed { :by_words } else { none }
}

// Likeness also counts a sentence's place in the text, so a lead in it may be only by position.
// That settles nothing between two sentences if this one lacks its name.
fn Candidate.lead_by_neighbors(self, other: Candidate) -> Lead {
  if @likeness.total < other.likeness.total + clear_lead { return :no_lead }
  has_more_words = @is_closer_than(other)
    or @kinship.shared_count > other.kinship.shared_count
    or @has_better_neighbors(other)
  if has_more_words { return :by_words }
  if @kinship.lacks_name and @sentences != other.sentences { :no_lead } else { :by_position }
}

// A mention of the original and a copy in the translation, as their own surroundings show them.
// `index` and `other` are their positions among each text's mentions.
data Comparison {
  index: Size,
  other: Size,
  words: Match,
  sentences: (Size, Size),
  fit: Fit,
  likeness: Likeness,
}

// It's of a mention and one of that mention's options.
spec fn Comparison.is_among(self, shared: Shared, options: [List<Size>]) -> Bool {
  @index < shared.original.size
    and @index < options.size
    and @other < shared.translation.size
    and options[@index].has(@other)
    and @words.original == shared.original[@index].words
    and @words.translation == shared.translation[@other].words
}

fn compare(
  shared: Shared,
  options: [List<Size>],
  original: Passage,
  translation: Passage,
) -> List<Comparison> {
  claim every each in result { each.is_among(shared, options) }

  around_original = neighbors.survey(shared.original, original.words)
  around_translation = neighbors.survey(shared.translation, translation.words)
  phrasing = Phrasing(shared, options, original, translation)
  var comparisons = List<Comparison>()
  comparisons.reserve(options.sum(others => others.size))
  for index, mention in shared.original {
    for other in options[index] {
      found = shared.translation[other].words
      sentences =
        (original.words[mention.words.start].sentence, translation.words[found.start].sentence)
      comparisons.push(Comparison {
        index,
        other,
        words: Match { original: mention.words, translation: found },
        sentences,
        fit: phrasing.fit(sentences, index, other),
        likeness: around_original[index].likeness(around_translation[other]),
      })
    }
  }

  comparisons
}

// For some words of the original and a sentence of the translation, the best likeness among the
// copies there that the phrases rule out.
type RuledOut = Map<(Range, Size), Likeness>

fn best_ruled_out(comparisons: [Comparison]) -> RuledOut {
  var best = RuledOut()
  for each in comparisons {
    if each.fit != :ruled_out { continue }
    edit known = best.get_or_insert((each.words.original, each.sentences.1), Likeness {})
    if known.total < each.likeness.total { known = each.likeness }
  }

  best
}

// The neighbors of a copy that's ruled out still speak for its sentence, so the copy that's seated
// there is at least as alike. Otherwise it could lose to a copy in a sentence just like it.
fn Comparison.fair_likeness(self, ruled_out: RuledOut) -> Likeness {
  if @fit != :seated { return @likeness }
  best = ruled_out.get((@words.original, @sentences.1)) else return @likeness
  if best.total > @likeness.total { best } else { @likeness }
}

fn is_cut(phrase: Range, span_edges: Set<Size>) -> Bool {
  for at in phrase.start + 1..phrase.end {
    if span_edges.has(at) { return true }
  }

  false
}

// `span_edges` are the words of the original at which a span starts or ends.
pub fn candidates_for(
  original: Passage,
  translation: Passage,
  glossary: Glossary,
  span_edges: Set<Size>,
) -> List<Candidate> {
  claim every candidate in result { candidate.words.is_genuine(original, translation, glossary) }

  shared = terms.find_shared(original, translation, glossary)
  options = search.options_for(shared, original.words.size, translation.words.size)
  layout = Layout(shared, options, original, translation)
  comparisons = compare(shared, options, original, translation)
  ruled_out = best_ruled_out(comparisons)
  comparisons.map(each => {
    mention = shared.original[each.index]
    expected = search.expected_start(mention, original.words.size, translation.words.size)
    Candidate {
      words: each.words,
      likeness: each.fair_likeness(ruled_out),
      kinship: layout.kinship(shared, each.index, each.other),
      fit: each.fit,
      sentences: each.sentences,
      cuts_span: is_cut(mention.words, span_edges),
      drift: (each.words.translation.start - expected).abs(),
    }
  })
}
