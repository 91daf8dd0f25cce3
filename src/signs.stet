// Tells a number's sign from any other hyphen or symbol, and says which number it belongs to.
import unicode
import ./glyphs { Glyph }
import ./numerals
import ./words { Word }

// Where a sign is, seen from its number. One that's as near to two numbers belongs to both.
pub type Side = before | after | between

// Returns the key that a character has if it turns out to be a sign.
pub fn key_of(char: Char) -> Text? {
  match char {
    '-' | '−' | '–' | '\u{2010}' | '\u{2011}' | '－' => "-"
    '+' | '＋' => "+"
    '%' | '％' | '٪' => "%"
    else => if unicode.category(char) == :currency_symbol { "{char}" } else { none }
  }
}

pub fn is_minus_or_plus(key: Str) -> Bool { key is "-" | "+" }

// Returns the next glyph that can be seen. `step` is 1 to look ahead, and -1 to look back.
fn next_seen(glyphs: [Glyph], from: Size, step: Int) -> Size? {
  var at = from + step
  while (try glyphs.get(at)).is_unseen() { at += step }
  at
}

// A sign reaches its number across the other sign of -$5 or 50%+, and the dot of -.5. Only a
// percent or a currency sign reaches across a space.
fn reaches_across(key: Str, char: Char, step: Int) -> Bool {
  if key_of(char) is some(other) {
    return is_minus_or_plus(key) != is_minus_or_plus(other) and (step > 0 or other != "-")
  }

  if char == '.' { return step > 0 }
  unicode.category(char) == :space_separator and not is_minus_or_plus(key)
}

// Returns how many characters are between the sign at `at` and a number that it reaches.
fn gap_size(glyphs: [Glyph], at: Size, key: Str, step: Int, is_number: fn(Size) -> Bool) -> Size? {
  next = try next_seen(glyphs, at, step)
  if is_number(next) { return 0 }
  is_reached =
    reaches_across(key, glyphs[next].base, step) and is_number(try next_seen(glyphs, next, step))
  if is_reached { 1 } else { none }
}

// Returns the key and the side of the glyph at `at`, if it's a sign. `earlier` are the words before
// it.
pub fn read(glyphs: [Glyph], at: Size, earlier: [Word]) -> (Text, Side)? {
  key = try key_of(glyphs[at].base)
  last = earlier.last_where(word => not word.is_sign())
  ahead = gap_size(glyphs, at, key, 1, other => numerals.starts_number(glyphs, other))
  if key == "-" {
    is_hyphen =
      next_seen(glyphs, at, -1) is some(previous) and last?.range.end == glyphs[previous].range.end
    return if is_hyphen or ahead is none { none } else { (key, :before) }
  }

  behind = gap_size(glyphs, at, key, -1, other => {
    last is some(word) and word.kind == :number and word.range.end == glyphs[other].range.end
  })

  side: Side = match (behind, ahead) {
    (none, none) => return none
    (none, _) | (some(1), some(0)) => :before
    (_, none) | (some(0), some(1)) => :after
    else => :between
  }

  (key, side)
}

// The word at `at` is a sign, and `number` is on the side that it faces, past at most one sign.
pub spec fn is_sign_of(text: [Word], at: Int, number: Int) -> Bool {
  0 <= at < text.size
    and 0 <= number < text.size
    and text[at].kind is :sign(side)
    and text[number].kind == :number
    and side != (if at < number { Side.after } else { Side.before })
    and ((number - at) is -1 | 1 or ((number - at) is -2 | 2 and text[(at + number) / 2].is_sign()))
}

// Returns the numbers that the word at `at` is the sign of.
pub fn numbers_of(text: [Word], at: Size) -> List<Size> {
  claim every number in result { is_sign_of(text, at, number) }

  :sign(side) = text[at].kind else return []
  var numbers = List<Size>()
  if side != :before {
    numbers.push(if text[at - 1].is_sign() { at - 2 } else { at - 1 })
  }

  if side != :after {
    numbers.push(if text[at + 1].is_sign() { at + 2 } else { at + 1 })
  }

  numbers.filter(number => text[number].kind == :number)
}
