// Splits text in any language into words, and notes where its clauses, sentences and lines begin.
import unicode
import ./addresses
import ./glyphs { Glyph, glyphs_of, range_of }
import ./letters
import ./numerals { Wholes }
import ./pauses
import ./ranges { Range }
import ./signs { Side }
import ./times

// A meridiem is the "am" or "pm" of a time, so the word before it is always a number. A code such
// as P2 counts as a number, if it's read as one word.
pub type Kind = letters | number | address | meridiem | sign(Side)

pub data Word {
  range: Range,  // in bytes
  kind: Kind,
  key: Text,     // the same for two spellings of one word or number
  clause: Size,  // counted from the start of the text, and not of the sentence
  sentence: Size,
  line: Size,
  is_label: Bool,           // It's a lone capital that follows a word or a number, as in "Zone A".
  is_dotted: Bool,          // It's an "a.m." or a "p.m.", whose key has no dots.
  pieces: List<Text> = [],  // for a whole, such as P2, the keys that it has when it's read apart
}

pub fn Word.is_sign(self) -> Bool { @kind is :sign(_) }

// Such a dot is part of the word, and may also end its sentence.
pub fn Word.has_last_dot(self, text: Str) -> Bool {
  @is_dotted and @range.of_text(text).ends_with(".")
}

pub type Passage { pub readonly text: Text, pub readonly words: List<Word> }
  claim are_in_order(@words), are_times_whole(@words)

// No word is empty, and each ends before any later one starts.
spec fn are_in_order(words: [Word]) -> Bool {
  every later in 0..words.size {
    words[later].range.start < words[later].range.end
      and every earlier in 0..later { words[earlier].range.end <= words[later].range.start }
  }
}

spec fn are_times_whole(words: [Word]) -> Bool {
  every at in 0..words.size {
    if words[at].kind == :meridiem {
      at > 0 and words[at - 1].kind == :number and words[at].key is "am" | "pm"
    }
  }
}

pub fn Passage.new(
  text: Str,
  partings: Set<Size> = Set(),
  wholes: Wholes = Wholes.only(Set()),
) -> Passage {
  claim result.text == text

  Passage { text, words: split(text, partings, wholes) }
}

// Returns the bytes from the first of these words to the last. There has to be at least one.
pub fn Passage.bytes_of(self, part: Range) -> Range {
  Range { start: @words[part.start].range.start, end: @words[part.end - 1].range.end }
}

pub fn Passage.text_of(self, part: Range) -> Str { @bytes_of(part).of_text(@text) }

pub fn Passage.keys(self, part: Range) -> List<Text> {
  @words[part.start..part.end].map(word => word.key)
}

// Returns the words that lie at least partly in these bytes.
pub fn Passage.words_in(self, bytes: Range) -> Range {
  claim result.end <= @words.size
  claim every at, word in @words {
    (result.start <= at < result.end) == word.range.overlaps(bytes)
  }

  start = @words.partition_point(word => word.range.end <= bytes.start)
  Range { start, end: start + @words[start..].partition_point(word => word.range.overlaps(bytes)) }
}

// Returns the words of a clause, which are none if there's no such clause.
pub fn Passage.clause(self, clause: Int) -> Range {
  Range {
    start: @words.partition_point(word => word.clause < clause),
    end: @words.partition_point(word => word.clause <= clause),
  }
}

// Returns the numbers of the clauses that these words are in. There has to be at least one word.
pub fn Passage.clauses_of(self, part: Range) -> Range {
  Range { start: @words[part.start].clause, end: @words[part.end - 1].clause + 1 }
}

// Widens some words to the whole clauses that they're in.
pub fn Passage.whole_clauses(self, part: Range) -> Range {
  clauses = @clauses_of(part)
  Range { start: @clause(clauses.start).start, end: @clause(clauses.end - 1).end }
}

pub fn Passage.ends_sentence(self, at: Size) -> Bool {
  @words.get(at + 1)?.sentence != @words[at].sentence
}

pub fn Passage.clause_count(self) -> Int {
  if @words.last() is some(last) { last.clause + 1 } else { 0 }
}

// Returns the size and the key of the word that the glyphs start with, whose first is a letter.
fn read_letters(text: Str, glyphs: [Glyph]) -> (Size, Text) {
  if times.dotted_size(glyphs) is some(size) { return (size, "{glyphs[0].base.lower_ascii()}m") }
  size = letters.size_of(glyphs)
  (size, letters.key_of(range_of(glyphs[..size]).of_text(text)))
}

fn add_word(
  edit words: List<Word>,
  text: Str,
  glyphs: [Glyph],
  kind: Kind,
  take key: Text,
  take pieces: List<Text> = [],
) {
  claim words.size == old words.size + 1 and words[..words.size - 1] == old words
  claim words[words.size - 1].range == range_of(glyphs)
  claim words[words.size - 1].kind == kind and words[words.size - 1].key == old key

  range = range_of(glyphs)
  (clause, sentence, line) = match words.last() {
    none => (0, 0, 0)
    some(last) => match pauses.after(last, text, range.start, glyphs[0].base) {
      :no_pause => (last.clause, last.sentence, last.line)
      :clause => (last.clause + 1, last.sentence, last.line)
      :sentence => (last.clause + 1, last.sentence + 1, last.line)
      :line => (last.clause + 1, last.sentence + 1, last.line + 1)
    }
  }

  is_label = glyphs.size == 1
    and unicode.is_upper(glyphs[0].base)
    and words.last() is some(last)
    and last.clause == clause
    and unicode.trim(text[last.range.end..range.start]) is "" | "-"
  is_dotted = times.dotted_size(glyphs) == glyphs.size
  words.push(Word { range, kind, key, clause, sentence, line, is_label, is_dotted, pieces })
}

fn pieces_of(whole: Str) -> List<Text> { split(whole).map(word => word.key) }

// `partings` are the byte offsets of spaces that are known to part two numbers.
pub fn split(
  text: Str,
  partings: Set<Size> = Set(),
  wholes: Wholes = Wholes.only(Set()),
) -> List<Word> {
  claim are_in_order(result), are_times_whole(result)

  glyphs = glyphs_of(text)
  var words = List<Word>(), at = 0
  while at < glyphs.size {
    invariant every word in words { at > 0 and word.range.end <= glyphs[at - 1].range.end }

    rest = glyphs[at..]
    if addresses.size_at(glyphs, at) is some(size) {
      key = addresses.key_of(range_of(rest[..size]).of_text(text))
      add_word(edit words, text, rest[..size], :address, key)
      at += size
    } else if numerals.read(text, rest, partings, wholes) is some(numeral) {
      own = rest[..numeral.size]
      pieces = if numeral.is_whole { pieces_of(range_of(own).of_text(text)) } else { [] }
      add_word(edit words, text, own, :number, numeral.key, pieces)
      at += numeral.size
    } else if unicode.is_letter(rest[0].base) {
      (size, key) = read_letters(text, rest)
      ends_time =
        words.last() is some(last) and times.is_meridiem(key, text[..rest[0].range.start], last)
      add_word(edit words, text, rest[..size], if ends_time { :meridiem } else { :letters }, key)
      at += size
    } else if signs.read(glyphs, at, words) is some((key, side)) {
      add_word(edit words, text, rest[..1], :sign(side), key)
      at += 1
    } else {
      at += 1
    }
  }

  words
}
