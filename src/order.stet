// Where only position tells two copies of a word apart, as under headings, checks that the
// translation kept what's between them. All ranges count words.
import ./anchors { Alignment }
import ./english
import ./pairs { Match }
import ./ranges { Range }
import ./terms

// Returns true for a word that shows where in the original one is. In the clause of either copy,
// whose words may be in any order, only a name or a number does.
fn is_signpost(alignment: Alignment, at: Size, copies: [Range]) -> Bool {
  Alignment { original, pairing, .. } = alignment
  word = original.words[at]
  if word.kind == :number { return true }
  if pairing.owners.original[at] is none or english.is_filler(word) { return false }
  copies.all(each => original.words[each.start].clause != word.clause)
    or (original.clause(word.clause).start != at and terms.is_name(word, original.text))
}

// Returns true if this part of the translation has the word at `at`, or another copy of it.
fn has_word(alignment: Alignment, part: Range, at: Size) -> Bool {
  if alignment.translation_of(at) is some(found) and part.contains(found) { return true }
  key = alignment.original.words[at].key
  for other in part.start..part.end {
    source = alignment.source_of(other) else continue
    if alignment.original.words[source.start..source.end].any(word => word.key == key) {
      return true
    }
  }

  false
}

// Returns the words from `own` to another copy. If that's missing, they run to the text's start or
// its end, whichever `is_ahead` says.
fn up_to(other: Range?, own: Range, is_ahead: Bool, text_size: Size) -> Range {
  if other is some(copy_at) { return own.gap_to(copy_at) }
  if is_ahead {
    Range { start: own.end, end: text_size }
  } else {
    Range { start: 0, end: own.start }
  }
}

// `rival` would pair one side of `own` with another copy. Returns true if a signpost between the
// two copies in the original isn't between them in the translation.
pub fn has_changed(alignment: Alignment, own: Match, rival: Match) -> Bool {
  Alignment { original, translation, .. } = alignment
  (other, translated) = if rival.original.overlaps(own.original) {
    (alignment.source_of(rival.translation.start), some(rival.translation))
  } else {
    (some(rival.original), alignment.translation_of(rival.original.start))
  }

  is_ahead =
    rival.original.start >= own.original.end or rival.translation.start >= own.translation.end
  from = up_to(other, own.original, is_ahead, original.words.size)
  to = up_to(translated, own.translation, is_ahead, translation.words.size)
  if other is some(second) {
    for at in from.start..from.end {
      if is_signpost(alignment, at, [own.original, second]) and not has_word(alignment, to, at) {
        return true
      }
    }
  } else {
    // Only the translation has the other copy, so what's between has to come from the same side.
    for at in to.start..to.end {
      source = alignment.source_of(at) else continue
      if is_signpost(alignment, source.start, [own.original]) and not from.contains(source) {
        return true
      }
    }
  }

  false
}
