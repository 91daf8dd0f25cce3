// Finds what an original and its translation have in common.
import unicode
import ./english
import ./evidence
import ./glossary { Glossary, Hit }
import ./ranges { Range }
import ./signs
import ./words { Passage, Word }

// A sign on a number. `leads` is true for a minus or a plus that comes first, since the side of any
// other sign doesn't matter.
pub data Sign { key: Text, number: Text, leads: Bool }

// Something that can be recognized in both languages.
type Term =
  | entry(Size)
  | number(Text)
  | address(Text)
  | name(Text)
  | time(Text, Text)      // a number with its "am" or "pm"
  | meridiem(Text, Text)  // just the "am" or "pm" of that time
  | signed(Sign)          // a number with its sign
  | sign(Sign)            // just the sign of that number

data Sighting { term: Term, words: Range }

// Two mentions of the same term have the same `term`. A copied one needed no glossary.
pub data Mention { term: Size, words: Range, is_copied: Bool }

// Each list runs from left to right, and has only the terms that the other has too.
pub data Shared { original: List<Mention>, translation: List<Mention> }

// A name is carried over with its capital. Common words are ruled out, since "No" or "Do" may start
// a sentence in both languages by chance.
pub fn is_name(word: Word, text: Str) -> Bool {
  claim result == evidence.is_name(word, text)

  chars = word.range.of_text(text).char_list()
  chars.size >= 2
    and unicode.is_upper(chars[0])
    and not word.is_dotted
    and not english.is_filler(word)
    and not english.is_negation(word.key)
}

// The term is at these words of the passage. `hits` are the glossary's entries in it.
spec fn is_seen(sighting: Sighting, passage: Passage, hits: [Hit]) -> Bool {
  Range { start, end } = sighting.words
  if not (start < end <= passage.words.size) { return false }
  last = passage.words[end - 1]
  match sighting.term {
    :entry(entry) => any hit in hits { hit.entry == entry and hit.words == sighting.words }
    :number(key) => end - start == 1 and last.kind == :number and last.key == key
    :address(key) => end - start == 1 and last.kind == :address and last.key == key
    :name(key) => end - start == 1
      and last.kind == :letters
      and last.key == key
      and evidence.is_name(last, passage.text)
    :time(hour, half) => end - start == 2
      and last.kind == :meridiem
      and last.key == half
      and passage.words[end - 2].key == hour
    :meridiem(hour, half) => end - start == 1
      and last.kind == :meridiem
      and last.key == half
      and passage.words[end - 2].key == hour
    :signed(sign) => end - start == 2 and evidence.shows_sign(passage.words, sighting.words, sign)
    :sign(sign) => end - start == 1 and evidence.shows_sign(passage.words, sighting.words, sign)
  }
}

fn term_at(passage: Passage, at: Size) -> Term? {
  word = passage.words[at]
  match word.kind {
    :number => :number(word.key)
    :address => :address(word.key)
    :meridiem => :meridiem(passage.words[at - 1].key, word.key)
    :letters => if is_name(word, passage.text) { :name(word.key) } else { none }
    :sign(_) => none
  }
}

// A sign is also a phrase with its number, so that the 5 of "-5" doesn't go to a plain 5.
fn sign_sightings(passage: Passage, at: Size) -> List<Sighting> {
  claim every sighting in result {
    sighting.term is not :entry(_) and is_seen(sighting, passage, [])
  }

  key = passage.words[at].key
  var sightings = List<Sighting>()
  for number in signs.numbers_of(passage.words, at) {
    leads = at < number and signs.is_minus_or_plus(key)
    sign = Sign { key, number: passage.words[number].key, leads }
    sightings.push(Sighting { term: :sign(sign), words: Range { start: at, end: at + 1 } })
    both = Range { start: min(at, number), end: max(at, number) + 1 }
    if both.size() == 2 {
      sightings.push(Sighting { term: :signed(sign), words: both })
    }
  }

  sightings
}

fn sightings_in(passage: Passage, hits: [Hit]) -> List<Sighting> {
  proved require every hit in hits { hit.words.start < hit.words.end <= passage.words.size }
  claim every sighting in result { is_seen(sighting, passage, hits) }

  var sightings = hits.map(hit => Sighting { term: :entry(hit.entry), words: hit.words })
  for at in 0..passage.words.size {
    if passage.words[at].is_sign() { sightings.append(sign_sightings(passage, at)) }
    term = term_at(passage, at) else continue
    sightings.push(Sighting { term, words: Range { start: at, end: at + 1 } })

    // A time is also a phrase, so that the 6 of "6 am" doesn't go to a "6 pm" beside it.
    if term is :meridiem(hour, half) {
      sightings.push(Sighting {
        term: :time(hour, half),
        words: Range { start: at - 1, end: at + 1 },
      })
    }
  }

  sightings.sort_by(sighting => sighting.words.start)
  sightings
}

fn mentions_of(sightings: [Sighting], ids: Map<Term, Size>) -> List<Mention> {
  claim every mention in result {
    any each in sightings {
      each.words == mention.words and ids.get(each.term) == mention.term
    }
  }

  sightings.filter_map(each => Mention {
    term: try ids.get(each.term),
    words: each.words,
    is_copied: each.term is not :entry(_),
  })
}

pub fn find_shared(original: Passage, translation: Passage, glossary: Glossary) -> Shared {
  claim every from in result.original {
    every to in result.translation {
      if from.term == to.term {
        evidence.is_genuine(original, from.words, translation, to.words, glossary)
      }
    }
  }

  hits = glossary.find_originals(original.words)
  in_original = sightings_in(original, hits)
  in_translation = sightings_in(translation, glossary.find_translations(translation.words, hits))

  original_terms = Set.of(in_original.map(sighting => sighting.term))
  var ids = Map<Term, Size>()
  for sighting in in_translation {
    invariant every _, id in ids { id < ids.size }
    invariant every term, id in ids {
      every other, other_id in ids { id != other_id or term == other }
    }

    if original_terms.has(sighting.term) and not ids.has(sighting.term) {
      ids[sighting.term] = ids.size
    }
  }

  Shared { original: mentions_of(in_original, ids), translation: mentions_of(in_translation, ids) }
}
