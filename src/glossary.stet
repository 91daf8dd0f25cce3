// The bilingual word list, and the search for its phrases in a text.
import ./ranges { Range }
import ./words { Word }

// One word of a phrase. A * beside it in the list allows any prefix or any ending.
data Pattern { key: Text, allows_prefix: Bool, allows_ending: Bool, follows_pause: Bool }

type Phrase = List<Pattern> where it.size > 0

data Entry { original: Phrase, translation: Phrase }

pub type Glossary {
  entries: List<Entry> = [],

  // Lists each entry under the letters that its original has to start with.
  by_start: Map<List<u8>, List<Size>> = Map(),
  longest_start: Size = 0,
}

// The words at which one side of an entry was found.
pub data Hit { entry: Size, words: Range }

pub type NoWords {}

fn parse_phrase(text: Str) -> Phrase {
  parts = words.split(text)
  var patterns = List<Pattern>()
  for index, word in parts {
    patterns.push(Pattern {
      key: word.key,
      allows_prefix: text[..word.range.start].ends_with("*"),
      allows_ending: text[word.range.end..].starts_with("*"),
      follows_pause: index > 0 and parts[index - 1].clause != word.clause,
    })
  }

  Phrase.of(patterns) else fail NoWords {}
}

fn Pattern.matches(self, key: Str) -> Bool {
  match (@allows_prefix, @allows_ending) {
    (false, false) => key == @key
    (false, true) => key.starts_with(@key)
    (true, false) => key.ends_with(@key)
    (true, true) => key.contains(@key)
  }
}

// A phrase runs across punctuation only where the list has some too.
fn match_at(phrase: Phrase, text: [Word], start: Size) -> Range? {
  for index, pattern in phrase {
    word = try text.get(start + index)
    follows_pause = index > 0 and text[start + index - 1].clause != word.clause
    if not pattern.matches(word.key) or (follows_pause and not pattern.follows_pause) {
      return none
    }
  }

  Range { start, end: start + phrase.size }
}

pub fn Glossary.new() -> Glossary { Glossary {} }

pub fn Glossary.add(edit self, original: Str, translation: Str) {
  entry = Entry { original: parse_phrase(original), translation: parse_phrase(translation) }
  first = entry.original[0]
  start = if first.allows_prefix { "" } else { first.key[..] }
  @by_start.get_or_insert(start.bytes, []).push(@entries.size)
  @longest_start = max(@longest_start, start.size)
  @entries.push(entry)
}

// Finds every entry's original, from left to right. The hits may overlap.
pub fn Glossary.find_originals(self, text: [Word]) -> List<Hit> {
  var hits = List<Hit>()
  for at, word in text {
    for size in 0..=min(word.key.size, @longest_start) {
      for entry in @by_start.get(word.key.bytes[..size]) else continue {
        hits.push(Hit { entry, words: match_at(@entries[entry].original, text, at) else continue })
      }
    }
  }

  hits
}

// Finds the translations of the entries that `originals` name, from left to right.
pub fn Glossary.find_translations(self, text: [Word], originals: [Hit]) -> List<Hit> {
  wanted = Set.of(originals.map(hit => hit.entry))
  var hits = List<Hit>()
  for at in 0..text.size {
    for entry in wanted {
      hits.push(Hit { entry, words: match_at(@entries[entry].translation, text, at) else continue })
    }
  }

  hits
}
