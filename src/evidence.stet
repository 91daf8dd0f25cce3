// Defines which words may be paired, for the claims. None of this runs. All ranges count words.
import unicode
import ./english
import ./glossary { Glossary }
import ./ranges { Range }
import ./signs
import ./terms { Sign }
import ./words { Passage, Word }

pub spec fn is_name(word: Word, text: Str) -> Bool {
  chars = word.range.of_text(text).chars.remaining()
  chars.size >= 2
    and unicode.is_upper(chars[0])
    and not word.is_dotted
    and not english.is_filler(word)
    and not english.is_negation(word.key)
}

spec fn are_alike(first: Word, second: Word) -> Bool {
  first.kind == second.kind and first.key == second.key
}

// Both texts have the same number, address or name here, or the "am" or "pm" of the same time.
spec fn is_copy(original: Passage, from: Int, translation: Passage, to: Int) -> Bool {
  (word, other) = (original.words[from], translation.words[to])
  are_alike(word, other) and match word.kind {
    :number | :address => true
    :letters => is_name(word, original.text) and is_name(other, translation.text)
    :meridiem => are_alike(original.words[from - 1], translation.words[to - 1])
    :sign(_) => false
  }
}

// The words are this sign, alone or with its number. Only a minus or a plus has to keep its side.
pub spec fn shows_sign(words: [Word], part: Range, sign: Sign) -> Bool {
  any at in part.start..part.end {
    any number in 0..words.size {
      signs.is_sign_of(words, at, number)
        and words[at].key == sign.key
        and words[number].key == sign.number
        and (sign.key is not "-" | "+" or sign.leads == (at < number))
        and (part.end - part.start == 1
          or (part.end - part.start == 2 and part.start <= number < part.end))
    }
  }
}

// The words are the two sides of a glossary entry, one copied word, a whole copied time, or the
// same sign of the same number.
pub spec fn is_genuine(
  original: Passage,
  from: Range,
  translation: Passage,
  to: Range,
  glossary: Glossary,
) -> Bool {
  size = from.end - from.start
  from.start < from.end <= original.words.size
    and to.start < to.end <= translation.words.size
    and (glossary.has_entry(original.words, from, translation.words, to)
      or (to.end - to.start == size
        and (size == 1 or (size == 2 and original.words[from.end - 1].kind == :meridiem))
        and is_copy(original, from.end - 1, translation, to.end - 1))
      or (to.end - to.start == size and any sign: Sign {
        shows_sign(original.words, from, sign) and shows_sign(translation.words, to, sign)
      }))
}
