// Widens a span's core over words that have no pair, where the neighboring words show that they
// belong to it. All ranges count words.
import ./anchors { Alignment, Anchored }
import ./ranges { Range }
import ./words { Passage }

// An unpaired word of the span may account for this many times its expected share of words.
const slack = 2

fn has_no_pair(owners: [Size?], part: Range) -> Bool {
  part.size() > 0 and owners[part.start..part.end].all(owner => owner is none)
}

// A clause with no pair may have been joined to the next one, or split from it.
fn may_have_regrouped(alignment: Alignment, anchored: Anchored) -> Bool {
  Alignment { original, translation, pairing } = alignment
  if original.clause_count() == translation.clause_count() { return false }
  from = original.clauses_of(anchored.span)
  to = translation.clauses_of(anchored.core)
  [from.start - 1, from.end].any(at => has_no_pair(pairing.owners.original, original.clause(at)))
    or [to.start - 1, to.end].any(
      at => has_no_pair(pairing.owners.translation, translation.clause(at))
    )
}

// Returns true if a clause outside the span was translated beside its core, and has unpaired words.
fn has_competing_clause(alignment: Alignment, anchored: Anchored) -> Bool {
  around = alignment.translation.whole_clauses(anchored.core)
  alignment.pairing.owners.translation[around.start..around.end].any(owner => {
    pair = alignment.pairing.pairs[owner else return false]
    not pair.words.original.overlaps(anchored.span)
      and not alignment.unpaired_in(alignment.original.whole_clauses(pair.words.original))
        .is_empty()
  })
}

// Returns true if the span is made of whole clauses, and no word outside it could account for the
// unpaired words around its core.
pub fn owns_its_clauses(alignment: Alignment, anchored: Anchored) -> Bool {
  alignment.original.whole_clauses(anchored.span) == anchored.span
    and not may_have_regrouped(alignment, anchored)
    and not has_competing_clause(alignment, anchored)
}

// The unpaired words on one side of the core, up to a paired word or the end of a clause.
data Gap { size: Size, ends_clause: Bool, has_unpaired_edge: Bool }

// `owners` runs outward from the core, to the furthest word that the span could reach.
fn gap_in(owners: [Size?], has_unpaired_edge: Bool) -> Gap {
  paired = owners.find_where(owner => owner is not none)
  Gap { size: paired else owners.size, ends_clause: paired is none, has_unpaired_edge }
}

// Returns the gaps before and after the core. A gap reaches one clause further for each clause at
// that end of the span that has no pair.
fn gaps_around(alignment: Alignment, anchored: Anchored) -> (Gap, Gap) {
  Alignment { original, translation, pairing } = alignment
  Anchored { span, core, pairs } = anchored
  first = pairs.map(pair => pair.words.original.start).min() else panic("there's a pair")
  end = pairs.map(pair => pair.words.original.end).max() else panic("there's a pair")
  paired = Range { start: max(first, span.start), end: min(end, span.end) }
  leading = Range { start: span.start, end: paired.start }
  trailing = Range { start: paired.end, end: span.end }

  all_clauses = original.clauses_of(span)
  paired_clauses = original.clauses_of(paired)
  landing = translation.clauses_of(core)
  reach_start = translation.clause(landing.start - (paired_clauses.start - all_clauses.start)).start
  reach_end = translation.clause(landing.end - 1 + (all_clauses.end - paired_clauses.end)).end

  owners = pairing.owners.translation
  (
    gap_in(
      owners[reach_start..core.start].reversed(),
      not alignment.unpaired_in(leading).is_empty(),
    ),
    gap_in(owners[core.end..reach_end], not alignment.unpaired_in(trailing).is_empty()),
  )
}

// A sign may have moved to the other side of its number.
fn keys_with_signs_last(passage: Passage, part: Range) -> List<Str> {
  var keys = List<Str>()
  for wants_signs in [false, true] {
    for word in passage.words[part.start..part.end] {
      if word.is_sign() == wants_signs { keys.push(word.key) }
    }
  }

  keys
}

// A name, a number or an address that was copied as it is needs no other words.
fn is_copied(alignment: Alignment, anchored: Anchored) -> Bool {
  keys_with_signs_last(alignment.original, anchored.span)
    == keys_with_signs_last(alignment.translation, anchored.core)
}

pub fn widen(alignment: Alignment, anchored: Anchored) -> Range {
  claim result.contains(anchored.core)

  if is_copied(alignment, anchored) { return anchored.core }
  Anchored { span, core, .. } = anchored
  (before, after) = gaps_around(alignment, anchored)
  owns_clauses = owns_its_clauses(alignment, anchored)
  lacks_words = not alignment.unpaired_in(span).is_empty()
  unpaired_count =
    alignment.pairing.owners.original[span.start..span.end].count(owner => owner is none)
  room = slack * alignment.translated_size(max(unpaired_count, 1))

  // If only one side has a gap, the missing words are there whatever their order in the original.
  is_one_sided = before.size == 0 or after.size == 0
  [leading, trailing] = [before, after].map(gap => {
    is_wanted =
      (owns_clauses and gap.ends_clause) or gap.has_unpaired_edge or (lacks_words and is_one_sided)
    if is_wanted and gap.size <= room { gap.size } else { 0 }
  }) else panic("there are two gaps")

  Range { start: core.start - leading, end: core.end + trailing }
}
