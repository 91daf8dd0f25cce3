// Divides a text into the characters that a reader sees.
import unicode
import ./ranges { Range }

// A character as a reader sees it. Words are made of whole glyphs, so that a mark never comes
// between a letter and its accent.
pub data Glyph { range: Range, base: Char }

pub spec fn are_glyphs_in_order(glyphs: [Glyph]) -> Bool {
  every later in 0..glyphs.size {
    glyphs[later].range.start < glyphs[later].range.end
      and every earlier in 0..later { glyphs[earlier].range.end <= glyphs[later].range.start }
  }
}

pub fn glyphs_of(text: Str) -> List<Glyph> {
  claim are_glyphs_in_order(result)

  var glyphs = List<Glyph>(), start: Size = 0
  for grapheme in unicode.graphemes(text) {
    var rest = grapheme
    base = rest.next_char() else panic("a grapheme isn't empty")
    glyphs.push(Glyph { range: Range { start, end: start + grapheme.size }, base })
    start += grapheme.size
  }

  glyphs
}

pub fn range_of(glyphs: [Glyph]) -> Range {
  Range { start: glyphs[0].range.start, end: glyphs[glyphs.size - 1].range.end }
}

// A soft hyphen, a joiner or a direction mark may be inside a word, but a zero-width space ends
// one.
pub fn Glyph.is_unseen(self) -> Bool { unicode.is_default_ignorable(@base) and @base != '\u{200b}' }

// Returns true if a mark at this byte would be inside a letter's glyph. A joiner may be left
// behind.
pub fn parts_accent(text: Str, at: Size) -> Bool {
  start = unicode.grapheme_start(text, at)
  if start == at { return false }
  glyph = unicode.first_graphemes(text[start..], 1)
  glyph[..at - start].chars.any(char => unicode.is_letter(char))
    and not glyph[at - start..].chars.all(char => unicode.is_default_ignorable(char))
}
