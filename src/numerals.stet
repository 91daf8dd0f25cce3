// Reads a numeral, which is a number such as 132 500 or a code such as P2.
//
// Some can be read in two ways: `10，000` may be two numbers, and `P2` a letter and a number. Read
// as one word, such a numeral is called a whole. numbers_and_codes.stet works out which wholes to
// read.
import unicode
import ./addresses
import ./glyphs { Glyph, range_of }
import ./letters
import ./words { Word }

// The wholes to read as one word. If `keys` is none, that's all of them.
pub type Wholes { keys: Set<Text>?, max_key_size: Size }

pub fn Wholes.all() -> Wholes { Wholes { keys: none, max_key_size: Size.largest() } }

pub fn Wholes.only(take keys: Set<Text>) -> Wholes {
  max_key_size: Size = keys.map(key => key.size).max() else 0
  Wholes { keys, max_key_size }
}

// `size` counts glyphs.
pub data Numeral { size: Size, key: Text, is_whole: Bool = false }

fn Wholes.allows(self, numeral: Numeral) -> Bool {
  not numeral.is_whole or @keys is not some(keys) or keys.has(numeral.key)
}

// Says how a separator between two groups of digits is written in a numeral's key, or returns none
// if it parts two numbers. So 132 500, 132-500 and 132500 are equal, as are 2.5 and 2,5.
fn joint(before: Str, separator: Char, after: Str) -> Str? {
  match separator {
    ',' | '.' | '٬' | '，' | '．' | '\'' | '’' if after.size == 3 => ""
    ',' | '.' | '٫' | ':' | '，' | '．' | '：' if after.size > 0 => "."
    ' ' | '\u{a0}' | '\u{2009}' | '\u{202f}' if after.size >= 2 and not ends_at_space(before) => ""
    '-' | '\u{2011}' if before.size >= 3 and after.size >= 3 => ""
    else => none
  }
}

// A code ends at a space, as in "M1 24 hours", and so does a number with a fraction or minutes.
fn ends_at_space(key: Str) -> Bool { not key[0].is_digit() or key.has('.') }

// These separators are as often between two numbers as inside one, so they join only a whole.
fn is_doubtful(separator: Char) -> Bool { separator is '，' | '．' | '：' | '\'' | '’' }

fn is_latin(char: Char) -> Bool { unicode.script(char) == :latin }

// Returns true if two words that were read apart may be in one whole.
pub fn may_join(text: Str, first: Word, second: Word) -> Bool {
  second.kind == :number and match text[first.range.end..second.range.start].char_list() {
    [] => is_latin(first.range.of_text(text).char_list()[0])
    [separator] => first.kind == :number and is_doubtful(separator)
    else => false
  }
}

fn leading_digits(glyphs: [Glyph]) -> Text {
  var digits = ""
  for glyph in glyphs { digits.add_int(unicode.digit_value(glyph.base) else break) }
  digits
}

// Reads a code's letters and its first group of digits.
fn read_code_start(text: Str, glyphs: [Glyph]) -> Numeral? {
  if not is_latin(glyphs[0].base) { return none }
  size = letters.size_of(glyphs)
  digits = leading_digits(glyphs[size..])
  if digits.is_empty() { return none }
  key = letters.key_of(range_of(glyphs[..size]).of_text(text)) + digits
  Numeral { size: size + digits.size, key, is_whole: true }
}

// A separator and the digits after it.
data Group { size: Size, key: Text, is_doubtful: Bool }

fn Numeral.next_group(self, glyphs: [Glyph], partings: Set<Size>) -> Group? {
  separator = try glyphs.get(@size)
  if partings.has(separator.range.start) { return none }
  digits = leading_digits(glyphs[@size + 1..])
  key = (try joint(@key, separator.base, digits)) + digits
  Group { size: 1 + digits.size, key, is_doubtful: is_doubtful(separator.base) }
}

// Adds each further group to the start of a numeral, and returns the longest reading that `wholes`
// allows. A reading can stop short only at a doubtful separator.
fn Numeral.read_on(take self, glyphs: [Glyph], partings: Set<Size>, wholes: Wholes) -> Numeral? {
  var shorter: Numeral? = none
  while not @is_whole or @key.size <= wholes.max_key_size {
    group = @next_group(glyphs, partings)
      else return if wholes.allows(self) { self } else { shorter }
    if group.is_doubtful {
      if wholes.allows(self) { shorter = self }
      @is_whole = true
    }

    @size += group.size
    @key += group.key
  }

  shorter
}

// Reads the numeral that the glyphs start with, if any. `partings` are the byte offsets of spaces
// that are known to part two numbers.
pub fn read(text: Str, glyphs: [Glyph], partings: Set<Size>, wholes: Wholes) -> Numeral? {
  first = glyphs[0].base
  start = match unicode.category(first) {
    :decimal_number => {
      digits = leading_digits(glyphs)
      Numeral { size: digits.size, key: digits }
    }
    :letter_number | :other_number => return Numeral { size: 1, key: "{first}" }  // Ⅲ or ½
    _ if wholes.max_key_size > 0 and unicode.is_letter(first) => try read_code_start(text, glyphs)
    else => return none
  }

  start.read_on(glyphs, partings, wholes)
}

pub fn starts_number(glyphs: [Glyph], at: Size) -> Bool {
  unicode.category(glyphs[at].base) is :decimal_number | :letter_number | :other_number
    and addresses.size_at(glyphs, at) is none
}
