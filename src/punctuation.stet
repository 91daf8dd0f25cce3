// Extends a stretch of words over the punctuation that belongs to it. A stretch that comes with an
// alignment counts words, and all other ranges count bytes.
import unicode
import ./anchors { Alignment }
import ./marks { Span }
import ./ranges { Range }

const brackets: List<(Text, Text)> = [
  ("(", ")"),
  ("[", "]"),
  ("（", "）"),
  ("«", "»"),
  ("“", "”"),
  ("„", "“"),
  ("「", "」"),
  ("『", "』"),
  ("《", "》"),
  ("¡", "!"),
  ("¿", "?"),
  ("\"", "\""),
]

fn category_of(glyph: Str) -> unicode.Category { unicode.category(glyph.char_list()[0]) }

fn can_lead(glyph: Str) -> Bool {
  category_of(glyph) is :open_punctuation | :initial_punctuation | :currency_symbol
    or brackets.any(((opening, _)) => opening == glyph)
}

fn can_trail(glyph: Str) -> Bool {
  category_of(glyph) is :close_punctuation | :final_punctuation | :other_punctuation
    | :currency_symbol | :other_symbol
}

// At a span's edge, any of these stands for any other. A number's minus doesn't depend on this
// list, since it's a word and is paired, in all six spellings of `signs.key_of`. The other three
// are hyphens, which this list has never had, so they're marked only as a paired minus.
const dashes: List<Text> = ["-", "−", "–"]

// Returns true for a symbol, as in ±5, .5 or #5, that this edge of the original has too.
fn is_kept_symbol(glyph: Str, edge: Str) -> Bool {
  if dashes.any(dash => dash == glyph) { return dashes.any(dash => edge.contains(dash)) }
  (category_of(glyph) == :math_symbol or glyph is "." | "#" | "@") and edge.contains(glyph)
}

fn glyph_before(text: Str, at: Size) -> Str? {
  if at == 0 { none } else { text[unicode.grapheme_start(text, at - 1)..at] }
}

fn glyph_after(text: Str, at: Size) -> Str? { unicode.graphemes(text[at..]).first() }

// Returns true if the text has a `bracket` that lacks its `partner`.
fn has_unmatched(text: Str, bracket: Str, partner: Str) -> Bool {
  if bracket == partner {
    text.count(bracket) % 2 == 1
  } else {
    text.count(bracket) > text.count(partner)
  }
}

// Takes in a bracket or a quotation mark that's beside the stretch, if its partner is inside.
fn balance(text: Str, stretch: Range) -> Range {
  var range = stretch
  for (opening, closing) in brackets {
    if glyph_after(text, range.end) == closing[..]
        and has_unmatched(range.of_text(text), opening, closing) {
      range.end += closing.size
    }

    if glyph_before(text, range.start) == opening[..]
        and has_unmatched(range.of_text(text), closing, opening) {
      range.start -= opening.size
    }
  }

  range
}

// `leading` and `trailing` are what the original span has before its first word and after its last.
// The stretch takes in their symbols, and as much punctuation as they have, if it's there in
// `room`.
fn include(text: Str, stretch: Range, room: Range, leading: Str, trailing: Str) -> Range {
  var range = stretch, spare = unicode.graphemes(leading).list().count(can_lead)
  for _ in unicode.graphemes(leading) {
    glyph = glyph_before(text[room.start..], range.start - room.start) else break
    if spare > 0 and can_lead(glyph) {
      spare -= 1
    } else if not is_kept_symbol(glyph, leading) {
      break
    }

    range.start -= glyph.size
  }

  spare = unicode.graphemes(trailing).list().count(can_trail)
  for _ in unicode.graphemes(trailing) {
    glyph = glyph_after(text[..room.end], range.end) else break
    if spare > 0 and can_trail(glyph) {
      spare -= 1
    } else if not is_kept_symbol(glyph, trailing) {
      break
    }

    range.end += glyph.size
  }

  balance(text, range)
}

// Returns the bytes that punctuation may widen a stretch to. It keeps out of the words on each
// side, apart from a sign with no pair, which may be a mere symbol in the original.
fn room_around(alignment: Alignment, stretch: Range) -> Range {
  words = alignment.translation.words
  owners = alignment.pairing.owners.translation
  var start = stretch.start, end = stretch.end
  while start > 0 and words[start - 1].is_sign() and owners[start - 1] is none { start -= 1 }
  while end < words.size and words[end].is_sign() and owners[end] is none { end += 1 }
  Range {
    start: if start > 0 { words[start - 1].range.end } else { 0 },
    end: if end < words.size { words[end].range.start } else { alignment.translation.text.size },
  }
}

// Returns true if the span ends its sentence with the dot of a "p.m.", and the stretch ends its own
// with no such dot.
fn lacks_full_stop(alignment: Alignment, span: Span, stretch: Range) -> Bool {
  Alignment { original, translation, .. } = alignment
  last = original.words_in(span.range).end - 1
  var after = original.text[span.range.end..]
  original.words[last].has_last_dot(original.text)
    and original.words[last].range.end <= span.range.end
    and (after.next_char() else ' ').is_space()
    and original.ends_sentence(last)
    and translation.ends_sentence(stretch.end - 1)
    and not translation.words[stretch.end - 1].has_last_dot(translation.text)
}

// Returns the bytes of the stretch, with the punctuation and symbols that the span has at its
// edges.
pub fn extend(alignment: Alignment, span: Span, stretch: Range) -> Range {
  Alignment { original, translation, .. } = alignment
  var worded = original.bytes_of(original.words_in(span.range))
  if lacks_full_stop(alignment, span, stretch) { worded.end -= 1 }
  include(
    translation.text,
    translation.bytes_of(stretch),
    room_around(alignment, stretch),
    leading: original.text[min(span.range.start, worded.start)..worded.start],
    trailing: original.text[worded.end..max(span.range.end, worded.end)],
  )
}
