// Reads a word that's made of letters, in any script.
import unicode
import ./glyphs { Glyph }

// These look like apostrophes, but Unicode calls them letters. A key has U+02BC for any of them.
const letter_apostrophes: List<Char> =
  "\u{2b9}\u{2bb}\u{2bc}\u{2bd}\u{2c8}\u{2ca}\u{2cb}\u{a78c}".char_list()

// These scripts put no spaces between words, so each glyph counts as a word, and the glossary finds
// the real words as phrases.
fn is_unspaced(script: unicode.Script) -> Bool {
  script is :han | :hiragana | :katakana | :thai | :lao | :khmer | :myanmar | :tibetan
}

// A change of script ends a word, which parts a name from its particle in "Lismore에서".
pub fn size_of(glyphs: [Glyph]) -> Size {
  script = unicode.script(glyphs[0].base)
  if is_unspaced(script) or script == :common { return 1 }
  var size: Size = 1
  for at, glyph in glyphs {
    if glyph.is_unseen() { continue }
    other = unicode.script(glyph.base)
    if not unicode.is_letter(glyph.base) or (other != script and other != :common) { break }
    size = at + 1
  }

  size
}

// Ignores case, and the accents that writers of Greek, Arabic and Hebrew may leave out. Other
// accents count, since in Vietnamese they tell words apart.
pub fn key_of(word: Str) -> Text {
  var key = "", drops_accents = false
  for char in unicode.nfkd(unicode.fold_full(word.replace("İ", "i"))).chars {
    is_accent = unicode.category(char) == :nonspacing_mark
    if not is_accent {
      drops_accents = unicode.script(char) is :greek | :arabic | :hebrew
    }

    if (is_accent and drops_accents) or unicode.is_default_ignorable(char) { continue }
    key.push_char(if letter_apostrophes.has(char) { '\u{2bc}' } else { char })
  }

  key
}
