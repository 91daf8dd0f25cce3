// Tells whether a translation has parted a negation from the words that it negates. All ranges
// count words.
import ./anchors { Alignment }
import ./english
import ./ranges { Range }
import ./words { Passage }

// Returns true if the translation parts the word at `at` from the span's other paired words in its
// clause. It's in another clause, or is on their other side with an unpaired word between.
fn is_parted(alignment: Alignment, span: Range, at: Size) -> Bool {
  Alignment { original, translation, pairing } = alignment
  found = alignment.translation_of(at) else return false
  clause = original.clause(original.words[at].clause)
  others = alignment.pairs_in(Range {
    start: max(span.start, clause.start),
    end: min(span.end, clause.end),
  })
    .map(pair => pair.words)
    .filter(words => words.translation != found)
  if others.is_empty() { return false }

  landing = translation.whole_clauses(found)
  near = others.filter(words => landing.overlaps(words.translation))
  nearest = near.min_by(words => found.gap_to(words.translation).size()) else return true
  leads = found.start < nearest.translation.start
  gap = found.gap_to(nearest.translation)
  near.all(words => (found.start < words.translation.start) == leads)
    and leads != (at < nearest.original.start)
    and pairing.owners.translation[gap.start..gap.end].any(owner => owner is none)
}

fn is_one_clause(passage: Passage, part: Range) -> Bool {
  passage.clause(passage.words[part.start].clause) == part
}

// The pair of such a negation may be another clause's, as in "Evite beberla mientras no hierva".
pub fn has_far_negation(alignment: Alignment, span: Range, stretch: Range) -> Bool {
  Alignment { original, translation, .. } = alignment
  for at in span.start..span.end {
    if english.is_negation(original.words[at].key) and is_parted(alignment, span, at) {
      return not (is_one_clause(original, span) and is_one_clause(translation, stretch))
    }
  }

  false
}
