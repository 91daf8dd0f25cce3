// Reads a web or a mail address as one word.
import ./glyphs { Glyph }

const address_symbols: List<Char> = ".-_/:@?=&#%+~".char_list()

fn is_ascii_word(glyph: Glyph) -> Bool { glyph.base is 'a'..='z' | 'A'..='Z' | '0'..='9' }

fn fits_address(glyph: Glyph) -> Bool { is_ascii_word(glyph) or address_symbols.has(glyph.base) }

// Takes what's before a colon and what's after it.
fn is_scheme(before: [Glyph], after: [Glyph]) -> Bool {
  after.first_items(2).map(glyph => glyph.base) == ['/', '/']
    or before.map(glyph => glyph.base.lower_ascii()) == "mailto".char_list()
}

fn follows_address_part(before: [Glyph]) -> Bool {
  if before.last()?.base == ':' { return false }
  last = before.last_where(glyph => not address_symbols.has(glyph.base)) else return false
  is_ascii_word(last)
}

// Returns the size of the web or mail address that starts at `at`. An address is known by a dot and
// two small letters, as in .au, which "p.m." and "5.30pm" don't have.
pub fn size_at(glyphs: [Glyph], at: Size) -> Size? {
  // Only the first word of a run like a-b-c is tried as an address, so that it's scanned once.
  if not is_ascii_word(glyphs[at]) or follows_address_part(glyphs[..at]) { return none }
  rest = glyphs[at..]
  var has_scheme = false
  for dot in 1..rest.size - 2 {
    if not fits_address(rest[dot]) { break }
    if rest[dot].base == ':' and not has_scheme {
      if not is_scheme(rest[..dot], rest[dot + 1..]) { break }  // It's a label, as in "Web:ses.au".
      has_scheme = true
    }

    if is_ascii_word(rest[dot - 1])
        and rest[dot].base == '.'
        and rest[dot + 1..dot + 3].all(glyph => glyph.base is 'a'..='z') {
      run = rest[..rest.find_where(glyph => not fits_address(glyph)) else rest.size]
      return 1 + (try run.find_last_where(glyph => is_ascii_word(glyph)))
    }
  }

  none
}

pub fn key_of(address: Str) -> Text {
  address.lower_ascii().trim_prefix("https://").trim_prefix("http://").trim_prefix("www.")
}
