// Tells from what's between two words whether a new clause, sentence or line begins.
import unicode
import ./words { Word }

pub type Pause = no_pause | clause | sentence | line

const line_ends: List<Char> = "\n\r\u{2028}\u{2029}".char_list()
const sentence_ends: List<Char> = "!?。！？؟۔।॥።។။".char_list()
const clause_ends: List<Char> = ",;:()[]–—…•|、，；：（）،؛፣፤၊·".char_list()

// `between` is what parts a word from the one before it, and `next` is its first character.
fn pause_for(between: Str, next: Char) -> Pause {
  chars = between.char_list()
  if chars.any(char => line_ends.has(char)) { return :line }
  if chars.any(char => sentence_ends.has(char)) { return :sentence }

  // A dot before a small letter belongs to an abbreviation.
  if chars.has('.') and not unicode.is_lower(next) { return :sentence }
  if chars.any(char => clause_ends.has(char)) or between.contains(" - ") { return :clause }
  :no_pause
}

// Returns what parts a word from the next, which starts at `end`. That includes its own last dot,
// unless a comma or a dash shows that the sentence goes on.
fn text_after(word: Word, text: Str, end: Size) -> Str {
  between = text[word.range.end..end]
  may_end_sentence = word.has_last_dot(text)
    and unicode.trim(between).char_list().first() is not some(',' | '-' | '–')
  if may_end_sentence { text[word.range.end - 1..end] } else { between }
}

// The next word starts at the byte `start`, with the character `next`.
pub fn after(word: Word, text: Str, start: Size, next: Char) -> Pause {
  pause_for(text_after(word, text, start), next)
}
