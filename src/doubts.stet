// Says why a placed span needs a reviewer. A match is weak if it has any doubt. All ranges count
// words.
import ./anchors { Alignment, Anchored }
import ./companions
import ./edges
import ./english
import ./numbers_and_codes { Run }
import ./order
import ./pairs { Match }
import ./ranges { Range }
import ./sureness
import ./words { Passage, Word }

pub table Doubt | message: Str {
  lost_negation | "a negation has no pair"
  lost_number   | "a number or an address has no pair"
  lost_sign     | "a number's sign has no pair"
  lost_meridiem | "a time's am or pm has no pair"
  far_negation  | "a negation is parted from its words"
  few_pairs     | "fewer than half of its words have a pair"
  unsure_edges  | "words with no pair leave its edges unsure"
  ambiguous     | "a repeated word could be paired another way"
  stray         | "a word's pair is in an unrelated sentence"
  mixed         | "it takes in words from outside the span"
  too_long      | "it's much longer than the original"
  narrowed      | "it was narrowed to keep clear of another span"
}

// This looks at fillers too, since the "a" of "a m" is one.
fn has_unpaired(alignment: Alignment, span: Range, is_wanted: fn(Size) -> Bool) -> Bool {
  for at in span.start..span.end {
    if alignment.pairing.owners.original[at] is none and is_wanted(at) { return true }
  }

  false
}

// Returns true if the translation parts the word at `at` from the span's other paired words in its
// clause. It's in another clause, or is on their other side with an unpaired word between.
fn is_parted(alignment: Alignment, span: Range, at: Size) -> Bool {
  Alignment { original, translation, pairing } = alignment
  found = alignment.translation_of(at) else return false
  clause = original.clause(original.words[at].clause)
  others = alignment.pairs_in(Range {
    start: max(span.start, clause.start),
    end: min(span.end, clause.end),
  })
    .map(pair => pair.words)
    .filter(words => words.translation != found)
  if others.is_empty() { return false }

  landing = translation.whole_clauses(found)
  near = others.filter(words => landing.overlaps(words.translation))
  nearest = near.min_by(words => found.gap_to(words.translation).size()) else return true
  leads = found.start < nearest.translation.start
  gap = found.gap_to(nearest.translation)
  near.all(words => (found.start < words.translation.start) == leads)
    and leads != (at < nearest.original.start)
    and pairing.owners.translation[gap.start..gap.end].any(owner => owner is none)
}

fn is_one_clause(passage: Passage, part: Range) -> Bool {
  passage.clause(passage.words[part.start].clause) == part
}

// The pair of such a negation may be another clause's, as in "Evite beberla mientras no hierva".
fn has_far_negation(alignment: Alignment, span: Range, stretch: Range) -> Bool {
  Alignment { original, translation, .. } = alignment
  for at in span.start..span.end {
    if english.is_negation(original.words[at].key) and is_parted(alignment, span, at) {
      return not (is_one_clause(original, span) and is_one_clause(translation, stretch))
    }
  }

  false
}

fn has_few_pairs(alignment: Alignment, span: Range) -> Bool {
  meaningful =
    alignment.original.words[span.start..span.end].count(word => not english.is_filler(word))
  2 * alignment.unpaired_in(span).size > meaningful
}

// Unpaired words are accounted for only if whole clauses went to whole clauses, each clause was
// found, and the stretch has spare words for them.
fn has_unsure_edges(alignment: Alignment, anchored: Anchored, stretch: Range) -> Bool {
  Alignment { original, translation, pairing } = alignment
  if alignment.unpaired_in(anchored.span).is_empty() { return false }
  found_clauses =
    Set.of(anchored.pairs.map(pair => original.words[pair.words.original.start].clause))
  is_accounted_for = edges.owns_its_clauses(alignment, anchored)
    and translation.whole_clauses(stretch) == stretch
    and found_clauses.size == original.clauses_of(anchored.span).size()
    and pairing.owners.translation[stretch.start..stretch.end].any(owner => owner is none)
  not is_accounted_for
}

// Another way to pair a word changes nothing if it lies in both the span and the stretch.
fn would_matter(other: Match, span: Range, stretch: Range) -> Bool {
  not (span.contains(other.original) and stretch.contains(other.translation))
}

fn is_ambiguous(alignment: Alignment, anchored: Anchored, stretch: Range) -> Bool {
  anchored.pairs.any(pair => {
    pair.rivals.any(rival => would_matter(rival, anchored.span, stretch))
      or pair.position_rivals.any(rival => {
        would_matter(rival, anchored.span, stretch)
          and order.has_changed(alignment, pair.words, rival)
      })
  })
}

// Returns the companion with this key, of the number that's translated at `translated`.
fn companion_for(alignment: Alignment, translated: Size, key: Str) -> Size? {
  Alignment { original, pairing, .. } = alignment
  source = pairing.pairs[try pairing.owners.translation[translated]].words.original
  for at in max(source.start - 2, 0)..min(source.end + 2, original.words.size) {
    numbers = companions.numbers_of(original.words, at)
    if original.words[at].key == key
        and numbers.any(number => source.start <= number < source.end) {
      return at
    }
  }

  none
}

// Returns true if the translation of the companion at `at` may be that of a nearer number, outside
// the stretch. Neighbors alone can swap the sixes of "6 am to 6 pm".
fn has_nearer_number(alignment: Alignment, at: Size, number: Size, stretch: Range) -> Bool {
  Alignment { original, translation, pairing } = alignment
  number_pair = pairing.owners.original[number] else return false
  pair = pairing.owners.original[at] else return false
  if pair == number_pair { return false }
  (own, found) =
    (pairing.pairs[number_pair].words.translation, pairing.pairs[pair].words.translation)

  // Of two numbers that are equally near, the one before counts as nearer, as in English.
  nearer = if own.end <= found.start {
    Range { start: found.end, end: found.end + (found.start - own.end) }
  } else {
    Range { start: max(found.start - (own.start - found.end) - 1, 0), end: found.start }
  }

  companion = original.words[at]
  clause = translation.whole_clauses(found)
  own_keys = translation.keys(own) + [original.words[number].key]
  for other in max(nearer.start, clause.start)..min(nearer.end, clause.end) {
    if stretch.start <= other < stretch.end { continue }
    word = translation.words[other]
    could_own_it = match companion_for(alignment, other, companion.key) {
      some(its_own) => pairing.owners.original[its_own] is none

      // The original may have put this number's sign in words.
      none => companion.is_sign()
        and word.kind == :number
        and (other == found.start - 1 or other == found.end)
    }

    if could_own_it or own_keys.has(word.key) { return true }
  }

  false
}

fn has_doubtful_companion(alignment: Alignment, span: Range, stretch: Range) -> Bool {
  for at in span.start..span.end {
    for number in companions.numbers_of(alignment.original.words, at) {
      is_in_span = span.start <= number < span.end
      if is_in_span and has_nearer_number(alignment, at, number, stretch) { return true }
    }
  }

  false
}

// This also finds a glossary phrase that's only partly in the span.
fn is_mixed(alignment: Alignment, span: Range, stretch: Range) -> Bool {
  claim result or sureness.has_only_own_numbers(alignment, span, stretch)

  for marked in stretch.start..stretch.end {
    invariant sureness.has_only_own_numbers(alignment, span, Range { ..stretch, end: marked })

    owner = alignment.pairing.owners.translation[marked] else continue
    source = alignment.pairing.pairs[owner].words.original
    for at in source.start..source.end {
      is_outside = at < span.start or at >= span.end
      if is_outside and not english.is_filler(alignment.original.words[at]) { return true }
    }
  }

  false
}

// A number from outside the span has no pair if the translation repeats it, or if one text runs it
// together with another, and then its digits give it away. Nor has it one if it was rewritten, as
// 6 pm is to 18:00.
fn has_outside_number(alignment: Alignment, span: Range, stretch: Range) -> Bool {
  claim result or sureness.has_no_rewritten_number(alignment, span, stretch)

  Alignment { original, translation, pairing } = alignment
  var unpaired = List<Run>()
  for at in stretch.start..stretch.end {
    invariant not (unpaired.is_empty()
      and sureness.has_loose_number(alignment, Range { ..stretch, end: at }))

    word = translation.words[at]
    if word.kind == :number and pairing.owners.translation[at] is none {
      unpaired.push(Run(word, translation.text))
    }
  }

  if unpaired.is_empty() { return false }

  // A word of the span may have become the number, as "two" does.
  may_be_own = not alignment.unpaired_in(span).is_empty()
  (first, last) = (original.words[span.start].sentence, original.words[span.end - 1].sentence)
  for at, word in original.words {
    if word.kind != :number or span.start <= at < span.end { continue }
    is_near = first <= word.sentence <= last
    if pairing.owners.original[at] is none and (is_near or not may_be_own) { return true }
    outside = Run(word, original.text)
    if unpaired.any(run => run.may_share_number(outside)) { return true }
  }

  false
}

// The doubt that a vital word raises if it has no pair.
spec fn loss_of(word: Word) -> Doubt {
  if word.kind is :number | :address { return :lost_number }
  if word.kind is :sign(_) { return :lost_sign }
  if sureness.is_negation(word.key) { :lost_negation } else { :lost_meridiem }
}

fn applies(doubt: Doubt, alignment: Alignment, anchored: Anchored, stretch: Range) -> Bool {
  claim every at in anchored.span.start..anchored.span.end {
    if sureness.is_lost(alignment, at) and doubt == loss_of(alignment.original.words[at]) { result }
  }

  claim if doubt == :stray {
    result == alignment.pairs_in(anchored.span).any(pair => pair.is_stray)
  }

  claim if doubt == :mixed and not result {
    sureness.has_only_own_numbers(alignment, anchored.span, stretch)
      and sureness.has_no_rewritten_number(alignment, anchored.span, stretch)
  }

  claim if doubt == :narrowed and not result { stretch.contains(anchored.core) }

  span = anchored.span
  text = alignment.original.words
  match doubt {
    :lost_negation => has_unpaired(alignment, span, at => english.is_negation(text[at].key))
    :lost_number => has_unpaired(alignment, span, at => text[at].kind is :number | :address)
    :lost_sign => has_unpaired(alignment, span, at => text[at].is_sign())
    :lost_meridiem => has_unpaired(alignment, span, at => english.is_time_of_day(text, at))
    :far_negation => has_far_negation(alignment, span, stretch)
    :few_pairs => has_few_pairs(alignment, span)
    :unsure_edges => has_unsure_edges(alignment, anchored, stretch)
    :ambiguous =>
      is_ambiguous(alignment, anchored, stretch) or has_doubtful_companion(alignment, span, stretch)
    :stray => alignment.pairs_in(span).any(pair => pair.is_stray)
    :mixed => is_mixed(alignment, span, stretch) or has_outside_number(alignment, span, stretch)
    :too_long => stretch.size() > 2 * alignment.translated_size(span.size() + 1)
    :narrowed => not stretch.contains(edges.widen(alignment, anchored))
  }
}

// Judges the stretch of the translation that the span was placed on.
pub fn doubts_about(alignment: Alignment, span: Range, stretch: Range) -> List<Doubt> {
  claim every at in span.start..span.end {
    if sureness.is_lost(alignment, at) { result.has(loss_of(alignment.original.words[at])) }
  }

  claim if result.is_empty() { sureness.has_all_pairs(alignment, span, stretch) }
  claim if result.is_empty() { sureness.has_only_own_numbers(alignment, span, stretch) }
  claim if result.is_empty() { sureness.has_no_rewritten_number(alignment, span, stretch) }

  anchored = alignment.anchor(span) else panic("a placed span has a pair")
  Doubt.all.filter(doubt => applies(doubt, alignment, anchored, stretch))
}
