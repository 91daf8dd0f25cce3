// Extends a stretch of words over the punctuation that belongs to it. All ranges count bytes.
import unicode
import ./ranges { Range }

const brackets: List<(Text, Text)> = [
  ("(", ")"),
  ("[", "]"),
  ("（", "）"),
  ("«", "»"),
  ("“", "”"),
  ("„", "“"),
  ("「", "」"),
  ("『", "』"),
  ("《", "》"),
  ("¡", "!"),
  ("¿", "?"),
  ("\"", "\""),
]

fn category_of(glyph: Str) -> unicode.Category { unicode.category(glyph.char_list()[0]) }

fn can_lead(glyph: Str) -> Bool {
  category_of(glyph) is :open_punctuation | :initial_punctuation | :currency_symbol
    or brackets.any(((opening, _)) => opening == glyph)
}

fn can_trail(glyph: Str) -> Bool {
  category_of(glyph) is :close_punctuation | :final_punctuation | :other_punctuation
    | :currency_symbol | :other_symbol
}

const minuses: List<Text> = ["-", "−", "–"]

// Returns true for a sign, as in -5, .5 or 65+, that this edge of the original has too.
fn is_kept_sign(glyph: Str, edge: Str) -> Bool {
  if minuses.any(minus => minus == glyph) { return minuses.any(minus => edge.contains(minus)) }
  (category_of(glyph) == :math_symbol or glyph is "." | "#" | "@") and edge.contains(glyph)
}

fn glyph_before(text: Str, at: Size) -> Str? {
  if at == 0 { none } else { text[unicode.grapheme_start(text, at - 1)..at] }
}

fn glyph_after(text: Str, at: Size) -> Str? { unicode.graphemes(text[at..]).first() }

// Returns true if the text has a `bracket` that lacks its `partner`.
fn has_unmatched(text: Str, bracket: Str, partner: Str) -> Bool {
  if bracket == partner {
    text.count(bracket) % 2 == 1
  } else {
    text.count(bracket) > text.count(partner)
  }
}

// Takes in a bracket or a quotation mark that's beside the stretch, if its partner is inside.
fn balance(text: Str, stretch: Range) -> Range {
  var range = stretch
  for (opening, closing) in brackets {
    if glyph_after(text, range.end) == closing[..]
        and has_unmatched(range.of_text(text), opening, closing) {
      range.end += closing.size
    }

    if glyph_before(text, range.start) == opening[..]
        and has_unmatched(range.of_text(text), closing, opening) {
      range.start -= opening.size
    }
  }

  range
}

// `leading` and `trailing` are what the original span has before its first word and after its last.
// The stretch takes in their signs, and as much punctuation as they have, if it's there in `room`.
pub fn include(text: Str, stretch: Range, room: Range, leading: Str, trailing: Str) -> Range {
  var range = stretch, spare = unicode.graphemes(leading).list().count(can_lead)
  for _ in unicode.graphemes(leading) {
    glyph = glyph_before(text[room.start..], range.start - room.start) else break
    if spare > 0 and can_lead(glyph) {
      spare -= 1
    } else if not is_kept_sign(glyph, leading) {
      break
    }

    range.start -= glyph.size
  }

  spare = unicode.graphemes(trailing).list().count(can_trail)
  for _ in unicode.graphemes(trailing) {
    glyph = glyph_after(text[..room.end], range.end) else break
    if spare > 0 and can_trail(glyph) {
      spare -= 1
    } else if not is_kept_sign(glyph, trailing) {
      break
    }

    range.end += glyph.size
  }

  balance(text, range)
}
