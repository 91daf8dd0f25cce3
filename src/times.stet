// Recognizes the "am" or "pm" of a time, with dots or without.
import unicode
import ./glyphs { Glyph }
import ./letters
import ./words { Word }

// Returns the size of the "a.m." or "p.m." that the glyphs start with. It may have a space in the
// middle, and may lack its last dot.
pub fn dotted_size(glyphs: [Glyph]) -> Size? {
  if glyphs[0].base is not 'a' | 'A' | 'p' | 'P' or glyphs.get(1)?.base != '.' { return none }
  m_at = if unicode.category((try glyphs.get(2)).base) == :space_separator { 3 } else { 2 }
  if (try glyphs.get(m_at)).base is not 'm' | 'M' or letters.size_of(glyphs[m_at..]) > 1 {
    return none
  }

  match glyphs.get(m_at + 1)?.base {
    some('.') => m_at + 2
    some('0'..='9') => none  // "Zone A. M1 is closed."
    else => m_at + 1
  }
}

// `before` is the text up to the word, and `last` is the last word in it.
pub fn is_meridiem(key: Str, before: Str, last: Word) -> Bool {
  key is "am" | "pm" and last.kind == :number and unicode.trim(before[last.range.end..]).is_empty()
}
