// The bilingual word list, and the search for its phrases in a text.
import unicode
import ./english
import ./ranges { Range }
import ./signs
import ./sureness
import ./words { Word }

// One word of a phrase. A * beside it in the list allows any prefix or any ending.
data Pattern {
  key: Text,
  allows_prefix: Bool = false,
  allows_ending: Bool = false,
  follows_pause: Bool = false,
  is_dotted: Bool = false,
}

type Phrase = List<Pattern> where it.size > 0

data Entry { original: Phrase, translation: Phrase }

pub type Glossary {
  entries: List<Entry> = [],

  // Lists each entry under the letters that its original has to start with.
  by_start: Map<List<u8>, List<Size>> = Map(),
  longest_start: Size = 0,
}

// The words at which one side of an entry was found.
pub data Hit { entry: Size, words: Range }

pub type NoWords {}

// The pattern is somewhere in the key, with letters before or after it only where it has a *.
spec fn fits(pattern: Pattern, key: [u8]) -> Bool {
  any start in 0..key.size + 1 {
    appears_at(key, pattern.key, start)
      and (pattern.allows_prefix or start == 0)
      and (pattern.allows_ending or start + pattern.key.size == key.size)
  }
}

// A * changes only the form of a word. It never supplies a negation, or part of a number, an
// address or a time.
spec fn stands_for(pattern: Pattern, word: Word) -> Bool {
  fits(pattern, word.key)
    and (word.kind == :letters or word.key == pattern.key)
    and (sureness.is_negation(pattern.key) or not sureness.is_negation(word.key))
}

// The list is read before any notice, so it has a code such as P2 in pieces.
fn are_pieces_of(patterns: [Pattern], word: Word) -> Bool {
  patterns.size == word.pieces.size and patterns.map(pattern => pattern.key) == word.pieces
}

// The first `count` patterns are the words from `start` to `end`, one for one or in their pieces.
spec fn spells_up_to(phrase: [Pattern], count: Int, text: [Word], start: Int, end: Int) -> Bool {
  if count <= 0 { return end == start }
  if not (count <= phrase.size and 0 <= start < end <= text.size) { return false }
  word = text[end - 1]
  size = word.pieces.size
  (stands_for(phrase[count - 1], word) and spells_up_to(phrase, count - 1, text, start, end - 1))
    or (0 < size <= count
      and are_pieces_of(phrase[count - size..count], word)
      and spells_up_to(phrase, count - size, text, start, end - 1))
}

// This part of the text is the phrase, word for word.
spec fn spells(phrase: [Pattern], text: [Word], part: Range) -> Bool {
  part.start < part.end <= text.size
    and spells_up_to(phrase, phrase.size, text, part.start, part.end)
}

pub spec fn Glossary.has_original(self, entry: Int, text: [Word], part: Range) -> Bool {
  0 <= entry < @entries.size and spells(@entries[entry].original, text, part)
}

pub spec fn Glossary.has_translation(self, entry: Int, text: [Word], part: Range) -> Bool {
  0 <= entry < @entries.size and spells(@entries[entry].translation, text, part)
}

// One entry has this part of the original on one side, and that of the translation on the other.
pub spec fn Glossary.has_entry(
  self,
  original: [Word],
  from: Range,
  translation: [Word],
  to: Range,
) -> Bool {
  any entry in 0..@entries.size {
    @has_original(entry, original, from) and @has_translation(entry, translation, to)
  }
}

// The phrase has the words that were written in the list, and no * that wasn't.
spec fn is_written_as(phrase: [Pattern], text: [u8], parts: [Word]) -> Bool {
  phrase.size == parts.size and every at, pattern in phrase {
    Range { start, end } = parts[at].range
    pattern.key == parts[at].key
      and pattern.allows_prefix == (text.get(start - 1) == '*')
      and pattern.allows_ending == (text.get(end) == '*')
  }
}

// A dot is a pause only before a capital, which the list needn't have.
fn may_pause(text: Str, last: Word, next: Word) -> Bool {
  last.clause != next.clause or text[last.range.end..next.range.start].has('.')
}

fn parse_phrase(text: Str) -> Phrase {
  claim if succeeds { is_written_as(result, text, words.split(text)) }

  parts = words.split(text)
  var patterns = List<Pattern>()
  for index, word in parts {
    patterns.push(Pattern {
      key: word.key,
      allows_prefix: text[..word.range.start].ends_with("*"),
      allows_ending: text[word.range.end..].starts_with("*"),
      follows_pause: index > 0 and may_pause(text, parts[index - 1], word),
      is_dotted: word.is_dotted,
    })
  }

  Phrase.of(patterns) else fail NoWords {}
}

// Returns the key of the sign, if the text is one sign alone. No other word has such a key.
fn lone_sign(text: Str) -> Text? {
  [char] = unicode.trim(text).char_list() else return none
  signs.key_of(char)
}

spec fn is_original_written_as(phrase: [Pattern], text: Str) -> Bool {
  key = lone_sign(text) else return is_written_as(phrase, text, words.split(text))
  phrase.size == 1
    and phrase[0].key == key
    and not phrase[0].allows_prefix
    and not phrase[0].allows_ending
}

fn parse_original(text: Str) -> Phrase {
  claim if succeeds { is_original_written_as(result, text) }

  key = lone_sign(text) else return parse_phrase(text)
  [Pattern { key }]
}

fn Pattern.matches(self, word: Word) -> Bool {
  claim result == stands_for(self, word)

  key = word.key
  prove if key.ends_with(@key) { appears_at(key, @key, key.size - @key.size) }
  has_letters = match (@allows_prefix, @allows_ending) {
    (false, false) => key == @key
    (false, true) => key.starts_with(@key)
    (true, false) => key.ends_with(@key)
    (true, true) => key.contains(@key)
  }

  if not has_letters { return false }
  key == @key
    or (word.kind == :letters and (english.is_negation(@key) or not english.is_negation(key)))
}

// A phrase runs across punctuation only where the list has some too, or where that may be just the
// last dot of "p.m.". The list's "a.m." has the key of the verb "am", but doesn't match it.
fn match_at(phrase: Phrase, text: [Word], start: Size) -> Range? {
  claim if result is some(part) { spells(phrase, text, part) }

  var count: Size = 0, end = start
  while count < phrase.size {
    // The patterns so far spell the words so far.
    invariant spells_up_to(phrase, count, text, start, end)

    (pattern, word) = (phrase[count], try text.get(end))
    if pattern.is_dotted and not english.is_time_of_day(text, end) { return none }
    follows_pause =
      count > 0 and text[end - 1].clause != word.clause and not text[end - 1].is_dotted
    if follows_pause and not pattern.follows_pause { return none }
    size = word.pieces.size
    if pattern.matches(word) {
      count += 1
    } else if 0 < size <= phrase.size - count and are_pieces_of(phrase[count..count + size], word) {
      count += size
    } else {
      return none
    }

    end += 1
  }

  Range { start, end }
}

pub fn Glossary.new() -> Glossary { Glossary {} }

pub fn Glossary.add(edit self, original: Str, translation: Str) {
  claim if fails { @entries == old @entries }
  claim if succeeds {
    added = @entries[@entries.size - 1]
    @entries == old @entries + [added]
      and is_original_written_as(added.original, original)
      and is_written_as(added.translation, translation, words.split(translation))
  }

  entry = Entry { original: parse_original(original), translation: parse_phrase(translation) }
  first = entry.original[0]
  start = if first.allows_prefix { "" } else { first.key[..] }
  @by_start.get_or_insert(start.bytes, []).push(@entries.size)
  @longest_start = max(@longest_start, start.size)
  @entries.push(entry)
}

// Finds every entry's original, from left to right. The hits may overlap.
pub fn Glossary.find_originals(self, text: [Word]) -> List<Hit> {
  claim every hit in result { @has_original(hit.entry, text, hit.words) }

  var hits = List<Hit>()
  for at, word in text {
    for size in 0..=min(word.key.size, @longest_start) {
      for entry in @by_start.get(word.key.bytes[..size]) else continue {
        hits.push(Hit { entry, words: match_at(@entries[entry].original, text, at) else continue })
      }
    }
  }

  hits
}

// Finds the translations of the entries that `originals` name, from left to right.
pub fn Glossary.find_translations(self, text: [Word], originals: [Hit]) -> List<Hit> {
  claim every hit in result { @has_translation(hit.entry, text, hit.words) }

  wanted = Set.of(originals.map(hit => hit.entry))
  var hits = List<Hit>()
  for at in 0..text.size {
    for entry in wanted {
      hits.push(Hit { entry, words: match_at(@entries[entry].translation, text, at) else continue })
    }
  }

  hits
}
