// Shows a text in a cell of the review, with ⟦ and ⟧ around a part of it.
import ./ranges { Range }

pub fn bracketed(text: Str, part: Range) -> Text {
  "{text[..part.start]}⟦{part.of_text(text)}⟧{text[part.end..]}"
}
