// A companion is a word that goes with a number: its sign, or its "am" or "pm". Neighbors can't
// tell which "de la tarde" is whose in a row of times, since each is between two hours, but the
// pairs of the numbers can. All ranges count words.
import ./english
import ./pairs { Match, Owners, Pairing }
import ./ranges { Range }
import ./signs
import ./words { Passage, Word }

// Returns the numbers that this word of the original is a companion of. An hour may be in words.
pub fn numbers_of(text: [Word], at: Size) -> List<Size> {
  if at > 0 and english.is_time_of_day(text, at) { [at - 1] } else { signs.numbers_of(text, at) }
}

fn is_companion(text: [Word], part: Range) -> Bool {
  part.size() == 1 and not numbers_of(text, part.start).is_empty()
}

// A match that keeps a companion in the clause of its number's translation, with no other number
// between them.
data Near { words: Match, number: Range, is_adjacent: Bool }

fn near_to(number: Range, words: Match, translation: Passage) -> Near? {
  found = words.translation
  if found.overlaps(number) { return none }
  between = Range { start: min(number.end, found.end), end: max(number.start, found.start) }
  is_near = translation.words[between.start - 1].clause == translation.words[between.end].clause
    and not translation.words[between.start..between.end].any(word => word.kind == :number)
  if is_near { Near { words, number, is_adjacent: between.size() == 0 } } else { none }
}

fn owners_of(matches: [Near], take owners: Owners) -> Owners {
  for index, each in matches { owners.assign(each.words, index) }
  owners
}

// A language keeps a companion on one side of its number, so the leftmost of each go together. That
// rules out any match that would take a word from each of two such pairs.
fn in_step(take matches: List<Near>, take owners: Owners) -> List<Near> {
  matches.sort_by(each => (each.words.translation.start, each.number.start))
  for index, each in matches {
    if owners.of(each.words).is_empty() { owners.assign(each.words, index) }
  }

  matches.filter(each => owners.of(each.words).size == 1)
}

// Returns the intruders among the candidates. One pairs a companion by itself, and would take a
// word from a match that's nearer to its number. `draft` is a first pairing, which shows where the
// numbers went.
pub fn find_intruders(
  original: Passage,
  translation: Passage,
  draft: Pairing,
  candidates: [Match],
) -> Set<Match> {
  matches = candidates.filter(words => is_companion(original.words, words.original))
  near = matches.flat_map(words => {
    numbers_of(original.words, words.original.start).filter_map(number => {
      pair = draft.pairs[try draft.owners.original[number]]
      if pair.words.original.contains(words.original) { return none }  // They're one phrase.
      near_to(pair.words.translation, words, translation)
    })
  })

  if near.is_empty() { return Set() }
  no_owners = Owners(original, translation)
  var best = in_step(near, no_owners)
  adjacent = owners_of(best.filter(each => each.is_adjacent), no_owners)
  best.retain(each => each.is_adjacent or adjacent.of(each.words).is_empty())

  taken = owners_of(best, no_owners)
  kept = Set.of(best.map(each => each.words))
  Set.of(matches.filter(words => not kept.has(words) and not taken.of(words).is_empty()))
}
