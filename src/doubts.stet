// Says why a placed span needs a reviewer. A match is weak if it has any doubt. `applies` leads
// from each doubt to its rule, and the longer rules have modules of their own. All ranges count
// words.
import ./anchors { Alignment, Anchored }
import ./companions
import ./edges
import ./english
import ./negations
import ./order
import ./outside_numbers
import ./pairs { Match }
import ./ranges { Range }
import ./sureness
import ./words { Word }

pub table Doubt | message: Str {
  lost_negation | "a negation has no pair"
  lost_number   | "a number or an address has no pair"
  lost_sign     | "a number's sign has no pair"
  lost_meridiem | "a time's am or pm has no pair"
  far_negation  | "a negation is parted from its words"
  few_pairs     | "fewer than half of its words have a pair"
  unsure_edges  | "words with no pair leave its edges unsure"
  ambiguous     | "a repeated word could be paired another way"
  stray         | "a word's pair is in an unrelated sentence"
  mixed         | "it takes in words from outside the span"
  too_long      | "it's much longer than the original"
  narrowed      | "it was narrowed to keep clear of another span"
}

// This looks at fillers too, since the "a" of "a m" is one.
fn has_unpaired(alignment: Alignment, span: Range, is_wanted: fn(Size) -> Bool) -> Bool {
  for at in span.start..span.end {
    if alignment.pairing.owners.original[at] is none and is_wanted(at) { return true }
  }

  false
}

fn has_few_pairs(alignment: Alignment, span: Range) -> Bool {
  meaningful =
    alignment.original.words[span.start..span.end].count(word => not english.is_filler(word))
  2 * alignment.unpaired_in(span).size > meaningful
}

// Unpaired words are accounted for only if whole clauses went to whole clauses, each clause was
// found, and the stretch has spare words for them.
fn has_unsure_edges(alignment: Alignment, anchored: Anchored, stretch: Range) -> Bool {
  Alignment { original, translation, pairing } = alignment
  if alignment.unpaired_in(anchored.span).is_empty() { return false }
  found_clauses =
    Set.of(anchored.pairs.map(pair => original.words[pair.words.original.start].clause))
  is_accounted_for = edges.owns_its_clauses(alignment, anchored)
    and translation.whole_clauses(stretch) == stretch
    and found_clauses.size == original.clauses_of(anchored.span).size()
    and pairing.owners.translation[stretch.start..stretch.end].any(owner => owner is none)
  not is_accounted_for
}

// Another way to pair a word changes nothing if it lies in both the span and the stretch.
fn would_matter(other: Match, span: Range, stretch: Range) -> Bool {
  not (span.contains(other.original) and stretch.contains(other.translation))
}

fn is_ambiguous(alignment: Alignment, anchored: Anchored, stretch: Range) -> Bool {
  anchored.pairs.any(pair => {
    pair.rivals.any(rival => would_matter(rival, anchored.span, stretch))
      or pair.position_rivals.any(rival => {
        would_matter(rival, anchored.span, stretch)
          and order.has_changed(alignment, pair.words, rival)
      })
  })
}

// This also finds a glossary phrase that's only partly in the span.
fn is_mixed(alignment: Alignment, span: Range, stretch: Range) -> Bool {
  claim result or sureness.has_only_own_numbers(alignment, span, stretch)

  for marked in stretch.start..stretch.end {
    invariant sureness.has_only_own_numbers(alignment, span, Range { ..stretch, end: marked })

    source = alignment.source_of(marked) else continue
    for at in source.start..source.end {
      is_outside = at < span.start or at >= span.end
      if is_outside and not english.is_filler(alignment.original.words[at]) { return true }
    }
  }

  false
}

// The doubt that a vital word raises if it has no pair.
spec fn loss_of(word: Word) -> Doubt {
  if word.kind is :number | :address { return :lost_number }
  if word.kind is :sign(_) { return :lost_sign }
  if sureness.is_negation(word.key) { :lost_negation } else { :lost_meridiem }
}

fn applies(doubt: Doubt, alignment: Alignment, anchored: Anchored, stretch: Range) -> Bool {
  claim every at in anchored.span.start..anchored.span.end {
    if sureness.is_lost(alignment, at) and doubt == loss_of(alignment.original.words[at]) { result }
  }

  claim if doubt == :stray {
    result == alignment.pairs_in(anchored.span).any(pair => pair.is_stray)
  }

  claim if doubt == :mixed and not result {
    sureness.has_only_own_numbers(alignment, anchored.span, stretch)
      and sureness.has_no_rewritten_number(alignment, anchored.span, stretch)
  }

  claim if doubt == :narrowed and not result { stretch.contains(anchored.core) }

  span = anchored.span
  text = alignment.original.words
  match doubt {
    :lost_negation => has_unpaired(alignment, span, at => english.is_negation(text[at].key))
    :lost_number => has_unpaired(alignment, span, at => text[at].kind is :number | :address)
    :lost_sign => has_unpaired(alignment, span, at => text[at].is_sign())
    :lost_meridiem => has_unpaired(alignment, span, at => english.is_time_of_day(text, at))
    :far_negation => negations.has_far_negation(alignment, span, stretch)
    :few_pairs => has_few_pairs(alignment, span)
    :unsure_edges => has_unsure_edges(alignment, anchored, stretch)
    :ambiguous => is_ambiguous(alignment, anchored, stretch)
      or companions.has_doubtful_companion(alignment, span, stretch)
    :stray => alignment.pairs_in(span).any(pair => pair.is_stray)
    :mixed => is_mixed(alignment, span, stretch)
      or outside_numbers.has_outside_number(alignment, span, stretch)
    :too_long => stretch.size() > 2 * alignment.translated_size(span.size() + 1)
    :narrowed => not stretch.contains(edges.widen(alignment, anchored))
  }
}

// Judges the stretch of the translation that the span was placed on.
pub fn doubts_about(alignment: Alignment, span: Range, stretch: Range) -> List<Doubt> {
  claim every at in span.start..span.end {
    if sureness.is_lost(alignment, at) { result.has(loss_of(alignment.original.words[at])) }
  }

  claim if result.is_empty() { sureness.has_all_pairs(alignment, span, stretch) }
  claim if result.is_empty() { sureness.has_only_own_numbers(alignment, span, stretch) }
  claim if result.is_empty() { sureness.has_no_rewritten_number(alignment, span, stretch) }

  anchored = alignment.anchor(span) else panic("a placed span has a pair")
  Doubt.all.filter(doubt => applies(doubt, alignment, anchored, stretch))
}
