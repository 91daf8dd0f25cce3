// A companion is a word that goes with a number: its sign, or its "am" or "pm". Neighbors can't
// tell which "de la tarde" is whose in a row of times, since each is between two hours, but the
// pairs of the numbers can. They're used twice: to correct a first pairing, and to doubt a span
// whose companion may still be another number's. All ranges count words.
import ./anchors { Alignment }
import ./english
import ./pairs { Match, Owners, Pairing }
import ./ranges { Range }
import ./signs
import ./words { Passage, Word }

// Returns the numbers that this word of the original is a companion of. An hour may be in words.
fn numbers_of(text: [Word], at: Size) -> List<Size> {
  if at > 0 and english.is_time_of_day(text, at) { [at - 1] } else { signs.numbers_of(text, at) }
}

fn is_companion(text: [Word], part: Range) -> Bool {
  part.size() == 1 and not numbers_of(text, part.start).is_empty()
}

// A match that keeps a companion in the clause of its number's translation, with no other number
// between them.
data Near { words: Match, number: Range, is_adjacent: Bool }

fn near_to(number: Range, words: Match, translation: Passage) -> Near? {
  found = words.translation
  if found.overlaps(number) { return none }
  between = number.gap_to(found)
  is_near = translation.words[between.start - 1].clause == translation.words[between.end].clause
    and not translation.words[between.start..between.end].any(word => word.kind == :number)
  if is_near { Near { words, number, is_adjacent: between.size() == 0 } } else { none }
}

fn owners_of(matches: [Near], take owners: Owners) -> Owners {
  for index, each in matches { owners.assign(each.words, index) }
  owners
}

// A language keeps a companion on one side of its number, so the leftmost of each go together. That
// rules out any match that would take a word from each of two such pairs.
fn in_step(take matches: List<Near>, take owners: Owners) -> List<Near> {
  matches.sort_by(each => (each.words.translation.start, each.number.start))
  for index, each in matches {
    if owners.of(each.words).is_empty() { owners.assign(each.words, index) }
  }

  matches.filter(each => owners.of(each.words).size == 1)
}

// Returns the intruders among the candidates. One pairs a companion by itself, and would take a
// word from a match that's nearer to its number. `draft` is a first pairing, which shows where the
// numbers went.
pub fn find_intruders(
  original: Passage,
  translation: Passage,
  draft: Pairing,
  candidates: [Match],
) -> Set<Match> {
  matches = candidates.filter(words => is_companion(original.words, words.original))
  near = matches.flat_map(words => {
    numbers_of(original.words, words.original.start).filter_map(number => {
      pair = draft.pairs[try draft.owners.original[number]]
      if pair.words.original.contains(words.original) { return none }  // They're one phrase.
      near_to(pair.words.translation, words, translation)
    })
  })

  if near.is_empty() { return Set() }
  no_owners = Owners(original, translation)
  var best = in_step(near, no_owners)
  adjacent = owners_of(best.filter(each => each.is_adjacent), no_owners)
  best.retain(each => each.is_adjacent or adjacent.of(each.words).is_empty())

  taken = owners_of(best, no_owners)
  kept = Set.of(best.map(each => each.words))
  Set.of(matches.filter(words => not kept.has(words) and not taken.of(words).is_empty()))
}

// Returns the companion with this key, of the number that's translated at `translated`.
fn companion_for(alignment: Alignment, translated: Size, key: Str) -> Size? {
  original = alignment.original
  source = try alignment.source_of(translated)
  for at in max(source.start - 2, 0)..min(source.end + 2, original.words.size) {
    numbers = numbers_of(original.words, at)
    if original.words[at].key == key
        and numbers.any(number => source.start <= number < source.end) {
      return at
    }
  }

  none
}

// Returns true if the translation of the companion at `at` may be that of a nearer number, outside
// the stretch. Neighbors alone can swap the sixes of "6 am to 6 pm".
fn has_nearer_number(alignment: Alignment, at: Size, number: Size, stretch: Range) -> Bool {
  Alignment { original, translation, .. } = alignment
  own = alignment.translation_of(number) else return false
  found = alignment.translation_of(at) else return false
  if found == own { return false }  // They're one phrase.

  // Of two numbers that are equally near, the one before counts as nearer, as in English.
  nearer = if own.end <= found.start {
    Range { start: found.end, end: found.end + (found.start - own.end) }
  } else {
    Range { start: max(found.start - (own.start - found.end) - 1, 0), end: found.start }
  }

  companion = original.words[at]
  clause = translation.whole_clauses(found)
  own_keys = translation.keys(own) + [original.words[number].key]
  for other in max(nearer.start, clause.start)..min(nearer.end, clause.end) {
    if stretch.start <= other < stretch.end { continue }
    word = translation.words[other]
    could_own_it = match companion_for(alignment, other, companion.key) {
      some(its_own) => alignment.translation_of(its_own) is none

      // The original may have put this number's sign in words.
      none => companion.is_sign()
        and word.kind == :number
        and (other == found.start - 1 or other == found.end)
    }

    if could_own_it or own_keys.has(word.key) { return true }
  }

  false
}

pub fn has_doubtful_companion(alignment: Alignment, span: Range, stretch: Range) -> Bool {
  for at in span.start..span.end {
    for number in numbers_of(alignment.original.words, at) {
      is_in_span = span.start <= number < span.end
      if is_in_span and has_nearer_number(alignment, at, number, stretch) { return true }
    }
  }

  false
}
